// A real filter's measured points, and the curve that they vouch for. Nothing is interpolated or
// averaged.
import json { Json }
import ./optics { Shift }
import ./spectrum { Curve, Range, Wavelength }

// This is 10 nm. As floats, 502.2 and 512.2 are a hair further apart than that.
const widest_gap = 10.000_000_000_001

pub type MeasuredDensity = Int where 0 <= it <= spectrum.darkest_measurable

// Each point has a wavelength, in nanometers at 0°, and the density at the same position.
pub type Scan { pub readonly wavelengths: List<F64>, pub readonly densities: List<MeasuredDensity> }
  where wavelengths.size == densities.size
  claim every i in 1..@wavelengths.size { @wavelengths[i - 1] < @wavelengths[i] }

pub Scan is Json

pub fn Scan.new(take wavelengths: List<F64>, take densities: List<MeasuredDensity>) -> Scan {
  require every i in 1..wavelengths.size { wavelengths[i - 1] < wavelengths[i] }

  Scan { wavelengths, densities }
}

pub fn Scan.curve(self, shift: Shift) -> Curve {
  shifted = @wavelengths.map(it => it * shift)
  Curve.tabulate_ranges(wavelength => @range_at(wavelength, shifted))
}

// The points that count are the nearest on either side, and all those within 0.5 nm.
fn Scan.range_at(self, wavelength: Wavelength, shifted: [F64]) -> Range? {
  at = F64(wavelength)
  below = shifted.partition_point(it => it <= at) - 1
  above = shifted.partition_point(it => it < at)
  if below < 0 or above == shifted.size { return none }
  if below < above and @wavelengths[above] - @wavelengths[below] > widest_gap { return none }

  first = min(below, shifted.partition_point(it => it < at - 0.5))
  last = max(above, shifted.partition_point(it => it <= at + 0.5) - 1)
  counted = @densities[first..=last]
  Range { least: try counted.min(), greatest: try counted.max() }
}
