// Wavelengths, and how much light gets through at each of them.
import ./rules

pub const shortest = 350
pub const longest = 1100

pub const table_size = longest - shortest + 1

// In nanometers. Every curve is tabulated at each of these.
pub type Wavelength = Int where shortest <= it <= longest

pub fn nearest_wavelength(nanometers: Int) -> Wavelength { nanometers.clamp(shortest, longest) }

// Optical density (OD), in ten-thousandths. Each OD cuts the light to a tenth, so the densities of
// stacked filters add up. With whole numbers, that sum and every comparison of it are exact.
pub type Density = Int

pub const units_per_od = 10_000

pub fn od_of(density: Density) -> F64 { F64(density) / F64(units_per_od) }

// This rounds down.
pub fn density_of(od: F64) -> Density {
  (od * F64(units_per_od)).floor().to_int() else panic("a density has to be finite")
}

// The share of the light that gets through, from 0 to 100.
pub fn percent_of(density: Density) -> F64 { 10.0.pow(2.0 - od_of(density)) }

// A transmission curve, as the least and the greatest density at each wavelength. A formula gives
// one value for both, and a file of measurements may leave a range.
pub type Curve {
  pub readonly least: List<Density>,
  pub readonly greatest: List<Density>,
  pub readonly unmeasured: List<Wavelength> = [],
} where least.size == table_size and greatest.size == table_size
  claim every i in 0..table_size { @least[i] <= @greatest[i] }

pub fn Curve.tabulate(density_at: fn(Wavelength) -> Density) -> Curve {
  claim every wavelength in 350..=1100 {
    rules.density_at(result.least, wavelength) == density_at(wavelength)
  }

  claim result.greatest == result.least and result.unmeasured.is_empty()

  densities = List.filled_by(table_size, i => density_at(shortest + i))
  Curve { least: densities, greatest: densities }
}

pub data Range { least: Density, greatest: Density } where least <= greatest

pub const darkest_measurable = 12 * units_per_od

// Where nothing was measured, a filter might do anything. So it neither blocks nor passes.
const unknown = Range { least: 0, greatest: darkest_measurable }

// There's a range for each wavelength, or none if it wasn't measured.
pub fn Curve.of_ranges(ranges: [Range?]) -> Curve {
  require ranges.size == table_size
  claim every wavelength in 350..=1100 {
    (least, greatest) =
      (rules.density_at(result.least, wavelength), rules.density_at(result.greatest, wavelength))
    match ranges[wavelength - 350] {
      some(range) =>
        least == range.least and greatest == range.greatest and result.is_measured_at(wavelength)
      none => least == 0 and greatest == 120_000 and not result.is_measured_at(wavelength)
    }
  }

  var unmeasured = List<Wavelength>()
  for i, range in ranges {
    invariant every wavelength: Wavelength {
      unmeasured.has(wavelength)
        == (wavelength - shortest < i and ranges[wavelength - shortest] is none)
    }

    if range is none { unmeasured.push(shortest + i) }
  }

  Curve {
    least: ranges.map(range => (range else unknown).least),
    greatest: ranges.map(range => (range else unknown).greatest),
    unmeasured,
  }
}

pub fn Curve.is_measured_at(self, wavelength: Wavelength) -> Bool {
  not @unmeasured.has(wavelength)
}

pub fn Curve.least_at(self, wavelength: Wavelength) -> Density {
  claim never panics
  claim result == rules.density_at(@least, wavelength)

  @least[wavelength - shortest]
}

pub fn Curve.greatest_at(self, wavelength: Wavelength) -> Density {
  claim never panics
  claim result == rules.density_at(@greatest, wavelength)

  @greatest[wavelength - shortest]
}

// The curve of two filters, one behind the other.
pub fn Curve.stacked_with(self, other: Curve) -> Curve {
  claim every i, density in result.least { density == @least[i] + other.least[i] }
  claim every i, density in result.greatest { density == @greatest[i] + other.greatest[i] }
  claim every wavelength: Wavelength {
    result.is_measured_at(wavelength)
      == (@is_measured_at(wavelength) and other.is_measured_at(wavelength))
  }

  Curve {
    least: List.filled_by(table_size, i => @least[i] + other.least[i]),
    greatest: List.filled_by(table_size, i => @greatest[i] + other.greatest[i]),
    unmeasured: @unmeasured + other.unmeasured,
  }
}

test "stacking multiplies the shares of light that get through" {
  tenth = Curve.tabulate(_ => 10_000)
  half = Curve.tabulate(_ => 3010)
  expect percent_of(half.least_at(500)).to_fixed(1) == "50.0"
  expect percent_of(tenth.stacked_with(half).least_at(500)).to_fixed(1) == "5.0"
}

test "a curve is tabulated from end to end" {
  curve = Curve.tabulate(wavelength => wavelength)
  expect [curve.least_at(350), curve.least_at(532), curve.least_at(1100)] == [350, 532, 1100]
}
