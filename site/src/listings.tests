import ./filters { Mount }
import ./model
import ./stubs { stub }

const asked = Request {
  bands: [
    Band { from: 600, to: 610, demand: :pass(20) },
    Band { from: 700, to: 710, demand: :pass(10) },
    Band { from: 500, to: 510, demand: :block(6.0) },
    Band { from: 900, to: 910, demand: :block(2.0) },
  ],
}

// A filter with one density below 550 nm, one up to 650, one up to 800, and one beyond.
fn stepped(code: Str, price: Int, steps: [Density]) -> Tilted {
  stub(code, at => steps[[550, 650, 800].count(edge => at >= edge)], 2.5, price: price)
}

fn stock() -> List<Tilted> {
  [
    stepped("long", 100, [62_000, 10, 2000, 0]),
    stepped("dear", 900, [0, 0, 0, 40_000]),
    stepped("short", 30, [1000, 20, 1010, 30_000]),
    stepped("band", 500, [70_000, 0, 0, 70_000]),
    stepped("bargain", 50, [70_000, 0, 0, 70_000]),
  ]
}

test "a pair's figures are its worst in any band, and its members' totals" {
  pair = describe(stock(), [0, 2], asked)
  expect (pair.code, pair.name) == ("long + short", "Longpass 100 + Longpass 30")
  expect pair.least_passed.map(words.percent) == "50.0%"
  expect pair.least_blocked == 30_000
  expect pair.least_passed_at == 700 and pair.least_blocked_at == 900
  expect pair.weakest == Reading { wavelength: 500, density: 63_000, demand: :block(6.0) }
  expect pair.thickness == 5.0 and pair.price == 130
}

type Level = Int where 0 <= it <= 2

// With so few levels, ties are common, both within a band and between bands in any order.
test "a figure's wavelength is the shortest at which it occurs" (
  request: Request,
  levels: [Level; 4],
) {
  item = stepped("any", 1, levels.map(level => level * 3000))
  var passed = List<(Int, Int)>(), blocked = List<(Int, Int)>()
  for band in request.bands {
    (first, last) = model.reach_of(band)
    for wavelength in first..=last {
      density = item.curve.least_at(wavelength)
      match band.demand {
        :pass(_) => passed.push((-density, wavelength))
        :block(_) => blocked.push((density, wavelength))
      }
    }
  }

  listing = describe([item], [0], request)
  expect listing.least_passed_at == passed.min().map(it => it.1)
  expect listing.least_blocked_at == blocked.min().map(it => it.1)
}

test "finalists are listed with the cheapest first" {
  found = finalists(stock(), asked)
  expect found.singles.map(it => it.code) == ["bargain", "band"]
  expect found.pairs.map(it => it.code) == ["long + short", "long + dear"]
}

test "there are no finalists until a band is marked" {
  expect finalists(stock(), Request {}) == Finalists { singles: [], pairs: [] }
}

test "a listing says why it doesn't fit" {
  parts = [stock()[0].filter]
  expect fit_of(parts, Mount { diameter: :standard, depth: 2.5 }) == :fits
  expect fit_of(parts, Mount { diameter: :standard, depth: 2.4 }) == :too_thick
  expect fit_of(parts, Mount { diameter: :large, depth: 9.0 }) == :wrong_diameter
}
