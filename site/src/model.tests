// A slow model of the search and its rows. It multiplies shares of light, where the search adds
// densities.
import ./bands { Band }
import ./catalog
import ./drawer { OwnFilter }
import ./filters { Filter, Tilted }
import ./optics { Make, Tilt }
import ./request { Request }
import ./scans { MeasuredDensity }
import ./spectrum { Curve, Range }

// A product that's exactly at a limit may be rounded to either side of it. The smallest step in
// density is a factor of 1.0002, so allowing for this hides no real miss.
const rounding = 1.000_000_001

pub fn stock_at(tilt: Tilt) -> List<Tilted> {
  catalog.all().map(filter => Tilted { filter, curve: filter.source.curve(tilt) })
}

// The curve of a file's points, whose wavelengths rise and are in hundredths of a nanometer.
pub fn measured_curve(points: [(Int, MeasuredDensity)], make: Make, tilt: Tilt) -> Curve {
  factor = make.index.map(index => (F64(tilt).to_radians().sin() / index).asin().cos()) else 1.0
  ranges: List<Range?> = List.filled_by(751, i => {
    at = F64((350 + i) * 100)
    below = try points.last_where(it => F64(it.0) * factor <= at)
    above = try points.first_where(it => F64(it.0) * factor >= at)
    if above.0 - below.0 > 1000 { return none }
    near = points.filter(it => (F64(it.0) * factor - at).abs() <= 50.0)
    densities = (near + [below, above]).map(it => it.1).sorted()
    Range { least: densities[0], greatest: densities[densities.size - 1] }
  })

  Curve.of_ranges(ranges)
}

// The curve of the owner's file, which has whole hundredths of a nanometer.
pub fn own_at(own: OwnFilter, tilt: Tilt) -> Tilted {
  points = List.filled_by(own.scan.wavelengths.size, i => {
    ((own.scan.wavelengths[i] * 100.0).round().to_int_clamped(0, 1_000_000), own.scan.densities[i])
  })

  (diameter, thickness, price) = (own.diameter, own.thickness, own.price)
  Tilted {
    filter: Filter {
      code: own.name,
      source: :mine(own.make, own.scan),
      diameter,
      thickness,
      price,
    },
    curve: measured_curve(points, own.make, tilt),
  }
}

// The single filters and then the pairs, in the stock's order.
pub fn finalists(stock: [Tilted], asked: Request) -> List<List<Tilted>> {
  var singles = List<List<Tilted>>(), pairs = List<List<Tilted>>()
  for i, first in stock {
    if would_do([first], asked) { singles.push([first]) }
    for second in stock[i..] {
      if not would_do([first, second], asked) { continue }
      if would_do([first], asked) or would_do([second], asked) { continue }
      pairs.push([first, second])
    }
  }

  singles + pairs
}

// The same, in the table's order.
pub fn rows(stock: [Tilted], asked: Request) -> List<List<Tilted>> {
  finalists(stock, asked).sorted_by(stack => (stack.size, stack.sum(item => item.filter.price)))
}

pub fn would_do(stack: [Tilted], asked: Request) -> Bool {
  if stack.any(item => item.filter.diameter != asked.mount.diameter) { return false }
  if stack.sum(item => item.filter.thickness.units) > asked.mount.depth.units { return false }
  for band in asked.bands {
    (first, last) = reach_of(band)
    for wavelength in first..=last {
      var share = 1.0
      for item in stack {
        share *= 10.0.pow(F64(-tested(item, wavelength, band)) / 10_000.0)
      }

      is_met = match band.demand {
        :pass(percent) => share * 100.0 * rounding >= F64(percent)
        :block(od) => share <= rounding * 10.0.pow(F64(-od.units) / 10.0)
      }

      if not is_met { return false }
    }
  }

  true
}

// The whole nanometers at or just outside a band's edges.
pub fn reach_of(band: Band) -> (Int, Int) { (band.from.to_int(:floor), band.to.to_int(:ceiling)) }

// A blocked band is tested on the brightest, and a passed one on the darkest.
pub fn tested(item: Tilted, wavelength: Int, band: Band) -> Int {
  if band.demand is :block(_) { return item.curve.least[wavelength - 350] }
  item.curve.greatest[wavelength - 350]
}

pub fn code_of(stack: [Tilted]) -> Text { stack.map(item => item.filter.code).join(" + ") }

pub fn stack_of(code: Str, stock: [Tilted]) -> List<Tilted> {
  code.words().list().filter_map(word => stock.first_where(item => item.filter.code == word))
}

// Each density in the band, with its wavelength.
pub fn values_in(band: Band, stack: [Tilted]) -> List<(Int, Int)> {
  var values = List<(Int, Int)>()
  (first, last) = reach_of(band)
  for wavelength in first..=last {
    values.push((stack.sum(item => tested(item, wavelength, band)), wavelength))
  }

  values
}

// The digits come from whole numbers, so nothing is rounded.
pub fn csv_of(stack: [Tilted]) -> Text {
  has_mine = stack.any(item => item.filter.source is :mine(_, _))
  darkest = values_in(Band { from: 350, to: 1100, demand: :pass(1) }, stack)
  lines = values_in(Band { from: 350, to: 1100, demand: :block(1.0) }, stack)
    .map(((density, wavelength)) => {
      greatest = if has_mine { ",{digits_of(darkest[wavelength - 350].0)}" } else { "" }
      "{wavelength},{digits_of(density)}{greatest}\n"
    })

  if not has_mine { return "wavelength_nm,optical_density\n" + lines.join("") }
  "wavelength_nm,least_optical_density,greatest_optical_density\n" + lines.join("")
}

fn digits_of(density: Int) -> Text { "{density / 10_000}.{(density % 10_000).zero_pad(4)}" }

// A finalist's Passes and Blocks figures, as the page writes them.
pub fn figures_of(stack: [Tilted], bands: [Band]) -> List<Text> {
  passed = bands.filter(it => it.demand is :pass(_)).flat_map(band => values_in(band, stack))
  blocked = bands.filter(it => it.demand is :block(_)).flat_map(band => values_in(band, stack))
  var figures = List<Text>()
  if passed.min_by(it => (-it.0, it.1)) is some((density, wavelength)) {
    figures.push("{percent_text(density)} at {wavelength} nm")
  }

  if blocked.min() is some((density, wavelength)) {
    figures.push("{od_text(density)} at {wavelength} nm")
  }

  figures
}

fn percent_text(density: Int) -> Text {
  percent = 10.0.pow(3.0 - F64(density) / 10_000.0).floor() / 10.0
  if percent == 0.0 { "<0.1%" } else { "{percent.to_fixed(1)}%" }
}

fn od_text(density: Int) -> Text { "OD {(F64(density / 100) / 100.0).to_fixed(2)}" }

fn limit_of(band: Band) -> Int {
  match band.demand {
    :pass(percent) => (20_000.0 - 10_000.0 * F64(percent).log10()).floor().to_int_clamped(0, 20_000)
    :block(od) => od.units * 1000
  }
}

// What a row says of the bands that it fails, line by line.
pub fn failure_lines(stack: [Tilted], bands: [Band]) -> List<Text> {
  var misses = List<(Int, Int, Text)>()
  for band in bands {
    all = values_in(band, stack).map(((density, wavelength)) => match band.demand {
      :pass(percent) =>
        (limit_of(band) - density, wavelength, "{percent_text(density)}, needs {percent}%")
      :block(od) => {
        asked = "{od}".replace(".0", "")
        (density - limit_of(band), wavelength, "{od_text(density)}, needs OD {asked}")
      }
    })

    if all.min() is some(worst) and worst.0 < 0 { misses.push(worst) }
  }

  var lines = List<Text>()
  for i, (_, wavelength, figure) in misses.sorted_by(it => (it.0, it.1)) {
    if i == 0 {
      lines += ["Fails at {wavelength} nm", figure]
    } else {
      lines.push("Also at {wavelength} nm: {figure}")
    }
  }

  lines
}

// Where a finalist has the least share of its limit to spare, in millionths. A tie goes to the
// shortest wavelength.
pub fn ring_of(stack: [Tilted], bands: [Band]) -> Int {
  var shares = List<(Int, Int)>()
  for band in bands {
    limit = limit_of(band)
    for (density, wavelength) in values_in(band, stack) {
      shares.push(((density - limit).abs() * 1_000_000 / limit, wavelength))
    }
  }

  (shares.min() else panic("a finalist has met a band")).1
}
