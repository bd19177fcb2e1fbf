// How filters, bands and figures are written. A figure is rounded down, so that a filter never
// looks better than it is.
import ./bands { Band, Demand }
import ./filters { Filter }
import ./numbers { Tenths }
import ./spectrum { Density }
import ./weakest { Reading }

pub fn filter_name(filter: Filter) -> Text {
  :catalog(design) = filter.source else return filter.code
  match design.shape {
    :longpass(edge) => "Longpass {edge}"
    :shortpass(edge) => "Shortpass {edge}"
    :bandpass(center, width) => "Bandpass {center}/{width}"
    :notch(center, width) => "Notch {center}/{width}"
    :neutral => "Neutral density {design.od.to_fixed(0)}"
  }
}

pub fn percent(share: F64) -> Text {
  if share < 0.1 { "<0.1%" } else { "{((share * 10.0).floor() / 10.0).to_fixed(1)}%" }
}

pub fn od(density: Density) -> Text {
  hundredths = density * 100 / spectrum.units_per_od
  "OD {hundredths / 100}.{(hundredths % 100).zero_pad(2)}"
}

// A reading is given in the same terms as what was asked of it.
pub fn measured(reading: Reading) -> Text {
  match reading.demand {
    :pass(_) => percent(spectrum.percent_of(reading.density))
    :block(_) => od(reading.density)
  }
}

// A whole number has no ".0".
pub fn tenths(number: Tenths) -> Text {
  if number.units % 10 == 0 { "{number.units / 10}" } else { "{number}" }
}

pub fn asked(demand: Demand) -> Text {
  match demand {
    :pass(least) => "{least}%"
    :block(least) => "OD {tenths(least)}"
  }
}

pub fn against_limit(reading: Reading) -> Text {
  "{measured(reading)}, needs {asked(reading.demand)}"
}

pub fn verb(demand: Demand) -> Str {
  if demand is :pass(_) { "Pass" } else { "Block" }
}

pub fn range(band: Band) -> Text {
  (from, to) = (band.from, band.to)
  if from == to { "{tenths(from)} nm" } else { "{tenths(from)}–{tenths(to)} nm" }
}

test "a figure that just misses isn't rounded up to its limit" {
  expect od(59_999) == "OD 5.99" and od(60_500) == "OD 6.05"
  expect percent(79.99) == "79.9%" and percent(0.09) == "<0.1%"
  expect measured(Reading { wavelength: 700, density: 3011, demand: :pass(50) }) == "49.9%"
}

expect asked(:block(6.0)) == "OD 6" and asked(:block(0.5)) == "OD 0.5"
expect range(Band { from: 532, to: 532, demand: :pass(1) }) == "532 nm"
expect range(Band { from: 632.8, to: 632.8, demand: :pass(1) }) == "632.8 nm"
expect range(Band { from: 1058.5, to: 1070, demand: :pass(1) }) == "1058.5–1070 nm"
