import ./catalog
import ./examples { Example }
import ./filters
import ./model
import ./numbers { Depth, Tenths }
import ./optics
import ./samples
import ./stubs { stub }

fn stock() -> List<Tilted> {
  [
    stub("clear", _ => 200, 1.0),
    stub("light", _ => 10_000, 3.0),
    stub("dark", _ => 40_000, 4.0),
    stub("wide", _ => 90_000, 2.0, diameter: :large),
  ]
}

const asked = Request { bands: [Band { from: 532, to: 532, demand: :block(6.0) }] }

fn listed(stock: [Tilted]) -> List<Text> { nearest(stock, asked, 5).map(it => it.code) }

test "the nearest misses fit the mount, and a clear filter doesn't pad them out" {
  expect listed(stock()) == ["light + dark", "dark"]
}

test "a tie goes to the cheaper, even for the last place" {
  alike = [7, 3, 9, 4, 8, 1].map(price => stub("${price}", _ => 40_000, 7.0, price: price))
  expect listed(alike + [stub("half", _ => 20_000, 3.0, price: 1)])
    == ["$1", "half + half", "$3", "$4", "$7"]
}

test "a pair has to gain OD 0.1 on each of its members" {
  grays = [
    stub("faint", _ => 999, 1.0),
    stub("dark", _ => 40_000, 4.0),
    stub("pale", _ => 1000, 1.0),
  ]
  expect listed(grays) == ["dark + pale", "dark"]
  expect listed(grays.reversed()) == ["pale + dark", "dark"]
}

test "each suggested mount is just deep enough" {
  expect mounts_that_would_do(stock(), asked.bands)
    == [Mount { diameter: :standard, depth: 8.0 }, Mount { diameter: :large, depth: 2.0 }]
}

// A slow model of the near misses. It tests shares of light, where the code compares densities.
fn modeled_codes(stock: [Tilted], request: Request) -> List<Text> {
  var found = List<(Int, Int, Text)>()
  for i, first in stock {
    var stacks: List<List<Tilted>> = [[first]]
    for second in stock[i..] { stacks.push([first, second]) }
    for stack in stacks {
      if not is_modeled_miss(stack, request) { continue }
      code = stack.map(item => item.filter.code).join(" + ")
      found.push((modeled_shortfall(stack, request), stack.sum(item => item.filter.price), code))
    }
  }

  found.sort_by(((shortfall, price, _)) => (shortfall, price))
  found[..min(5, found.size)].map(((_, _, code)) => code)
}

fn is_modeled_miss(stack: [Tilted], request: Request) -> Bool {
  if stack.any(item => item.filter.diameter != request.mount.diameter) { return false }
  if stack.sum(item => item.filter.thickness.units) > request.mount.depth.units { return false }
  var halfway = List<Bool>()
  for band in request.bands {
    worst = worst_density(stack, band)
    match band.demand {
      :pass(percent) => if 10.0.pow(2.0 - F64(worst) / 10_000.0) < F64(percent) / 2.0 {
        return false
      }
      :block(od) => halfway.push(worst >= od.units * 500)
    }
  }

  if not halfway.is_empty() and not halfway.has(true) { return false }
  shortfall = modeled_shortfall(stack, request)
  if shortfall == 0 { return false }
  stack.size == 1 or stack.all(item => shortfall + 1000 <= modeled_shortfall([item], request))
}

fn modeled_shortfall(stack: [Tilted], request: Request) -> Int {
  request.bands.sum(band => {
    worst = worst_density(stack, band)
    miss = match band.demand {
      :pass(percent) => worst - spectrum.density_of(2.0 - F64(percent).log10())
      :block(od) => od.units * 1000 - worst
    }

    max(miss, 0)
  })
}

fn worst_density(stack: [Tilted], band: Band) -> Int {
  densities = model.values_in(band, stack).map(it => it.0)
  worst = if band.demand is :pass(_) { densities.max() } else { densities.min() }
  worst else panic("a band has at least one wavelength")
}

// Each step asks for 5% more of the light, or for one more OD.
fn stricter(band: Band, steps: Int) -> Band {
  Band {
    ..band,
    demand: match band.demand {
      :pass(percent) => :pass(min(percent + 5 * steps, 99))
      :block(od) => :block(Tenths.units(min(od.units + 10 * steps, 100)))
    },
  }
}

type Few = Int where 0 <= it <= 3

test "a stricter example has the model's near misses" (
  example: Example,
  steps: [Few; 3],
  tilt: optics.Tilt,
  depth: Depth,
) {
  set_time_limit(120s)
  usual = example.request()
  request = Request {
    bands: List.filled_by(usual.bands.size, i => stricter(usual.bands[i], steps[i])),
    tilt,
    mount: Mount { ..usual.mount, depth },
  }

  tilted = filters.tilt_all(catalog.all(), tilt)
  expect nearest(tilted, request, 5).map(it => it.code) == modeled_codes(tilted, request)
}

test "with a filter of mine, the near misses are still the model's" (
  steps: [Few; 3],
  tilt: optics.Tilt,
  depth: Depth,
) {
  set_time_limit(120s)
  usual = Example.diamond.request()
  request = Request {
    bands: List.filled_by(3, i => stricter(usual.bands[i], steps[i])),
    tilt,
    mount: Mount { ..usual.mount, depth },
  }

  own = samples.added_drawer()
  tilted = filters.tilt_all(catalog.all() + [own.as_filter()], tilt)
  expect nearest(tilted, request, 5).map(it => it.code)
    == modeled_codes(model.stock_at(tilt) + [model.own_at(own, tilt)], request)
}
