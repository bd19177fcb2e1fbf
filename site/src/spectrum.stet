// Wavelengths, and how much light gets through at each of them.
import ./rules

pub const shortest = 350
pub const longest = 1100

const table_size = longest - shortest + 1

// In nanometers. Every curve is tabulated at each of these.
pub type Wavelength = Int where shortest <= it <= longest

pub fn nearest_wavelength(nanometers: F64) -> Wavelength {
  nanometers.round().to_int_clamped(shortest, longest)
}

// Optical density (OD), in ten-thousandths. Each OD cuts the light to a tenth, so the densities of
// stacked filters add up. With whole numbers, that sum and every comparison of it are exact.
pub type Density = Int

pub const units_per_od = 10_000

pub fn od_of(density: Density) -> F64 { F64(density) / F64(units_per_od) }

// This rounds down.
pub fn density_of(od: F64) -> Density {
  (od * F64(units_per_od)).floor().to_int() else panic("a density has to be finite")
}

// The share of the light that gets through, from 0 to 100.
pub fn percent_of(density: Density) -> F64 { 10.0.pow(2.0 - od_of(density)) }

// A transmission curve.
pub type Curve { pub readonly densities: List<Density> } where densities.size == table_size

pub fn Curve.tabulate(density_at: fn(Wavelength) -> Density) -> Curve {
  claim every wavelength in 350..=1100 {
    rules.density_at(result.densities, wavelength) == density_at(wavelength)
  }

  Curve { densities: List.filled_by(table_size, i => density_at(shortest + i)) }
}

pub fn Curve.at(self, wavelength: Wavelength) -> Density {
  claim never panics
  claim result == rules.density_at(@densities, wavelength)

  @densities[wavelength - shortest]
}

// The curve of two filters, one behind the other.
pub fn Curve.stacked_with(self, other: Curve) -> Curve {
  claim every i, density in result.densities { density == @densities[i] + other.densities[i] }

  Curve { densities: List.filled_by(table_size, i => @densities[i] + other.densities[i]) }
}

test "stacking multiplies the shares of light that get through" {
  tenth = Curve.tabulate(_ => 10_000)
  half = Curve.tabulate(_ => 3010)
  expect percent_of(half.at(500)).to_fixed(1) == "50.0"
  expect percent_of(tenth.stacked_with(half).at(500)).to_fixed(1) == "5.0"
}

test "a curve is tabulated from end to end" {
  curve = Curve.tabulate(wavelength => wavelength)
  expect [curve.at(350), curve.at(532), curve.at(1100)] == [350, 532, 1100]
}
