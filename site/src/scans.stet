// A real filter's measured points, and the curve that they vouch for. Nothing is interpolated or
// averaged.
import json { Json }
import ./bands { Band }
import ./optics { Shift }
import ./rules
import ./spectrum { Curve, Range, Wavelength }

// This is 10 nm. As floats, 502.2 and 512.2 are a hair further apart than that.
const widest_gap = 10.000_000_000_001

pub type MeasuredDensity = Int where 0 <= it <= spectrum.darkest_measurable

// Each point has a wavelength, in nanometers at 0°, and the density at the same position.
pub type Scan { pub readonly wavelengths: List<F64>, pub readonly densities: List<MeasuredDensity> }
  where wavelengths.size == densities.size and wavelengths.size >= 2
  claim every i in 1..@wavelengths.size { @wavelengths[i - 1] < @wavelengths[i] }

pub Scan is Json

pub fn Scan.new(take wavelengths: List<F64>, take densities: List<MeasuredDensity>) -> Scan {
  require every i in 1..wavelengths.size { wavelengths[i - 1] < wavelengths[i] }

  Scan { wavelengths, densities }
}

pub fn Scan.curve(self, shift: Shift) -> Curve {
  claim every wavelength in 350..=1100 {
    follows_the_points(result, wavelength, self, rules.shifted_by(shift, self))
  }

  // No point within a band is overlooked, by the filter alone or in a pair.
  claim every band: Band {
    every point, at in rules.shifted_by(shift, self) {
      if F64(band.from) <= at <= F64(band.to) { is_heeded(@densities[point], band, result) }
    }
  } by {
    some_wavelength_is_near(at, band.first_tested(), band.last_tested())
  }

  // Alone, it meets no band that wasn't measured at each wavelength that's tested.
  claim every band: Band {
    if rules.is_met_everywhere(band, rules.table_of(result)) {
      every wavelength in rules.first_tested(band)..=rules.last_tested(band) {
        rules.is_measured(F64(wavelength), self, rules.shifted_by(shift, self))
      }
    }
  }

  shifted = @wavelengths.map(it => it * shift)
  proof shifts_keep_order(self, shift)
  Curve.of_ranges(
    List.filled_by(spectrum.table_size, i => @range_at(F64(spectrum.shortest + i), shifted))
  )
}

spec fn follows_the_points(
  curve: Curve,
  wavelength: Wavelength,
  scan: Scan,
  shifted: [F64],
) -> Bool {
  least = rules.density_at(curve.least, wavelength)
  greatest = rules.density_at(curve.greatest, wavelength)
  if rules.is_measured(F64(wavelength), scan, shifted) {
    curve.is_measured_at(wavelength)
      and rules.are_the_extremes(least, greatest, F64(wavelength), scan, shifted)
  } else {
    not curve.is_measured_at(wavelength) and least == 0 and greatest == 120_000
  }
}

// Somewhere in the band, the curve is tested on this density or on one that's worse for the band.
spec fn is_heeded(density: Int, band: Band, curve: Curve) -> Bool {
  any wavelength in rules.first_tested(band)..=rules.last_tested(band) {
    tested = rules.tested_at(rules.table_of(curve), wavelength, band.demand)
    rules.spare_of(tested, band.demand) <= rules.spare_of(density, band.demand)
  }
}

proof fn some_wavelength_is_near(at: F64, from: Wavelength, to: Wavelength) {
  decreases max(0, to - from)
  claim if F64(from) - 0.5 <= at <= F64(to) + 0.5 and from <= to {
    any wavelength in from..=to { F64(wavelength) - 0.5 <= at <= F64(wavelength) + 0.5 }
  }

  prove F64(from) + 0.5 == F64(from + 1) - 0.5

  if from < to { some_wavelength_is_near(at, from + 1, to) }
}

spec fn never_fall(numbers: [F64]) -> Bool {
  every later, number in numbers {
    every earlier in 0..=later { numbers[earlier] <= number }
  }
}

proof fn shifts_keep_order(scan: Scan, shift: Shift) {
  claim never_fall(rules.shifted_by(shift, scan))
}

fn Scan.range_at(self, at: F64, shifted: [F64]) -> Range? {
  proved require shifted.size == @wavelengths.size and never_fall(shifted)
  proved require at - 0.5 <= at <= at + 0.5
  claim (result is not none) == rules.is_measured(at, self, shifted)
  claim if result is some(range) {
    rules.are_the_extremes(range.least, range.greatest, at, self, shifted)
  }

  (first, last) = try @counted_at(at, shifted)
  var least = @densities[first], greatest = least
  for density in @densities[first..=last] {
    least = min(least, density)
    greatest = max(greatest, density)
  }

  Range { least, greatest }
}

// The first and last of the points that count: the nearest on either side, and all within 0.5 nm.
fn Scan.counted_at(self, at: F64, shifted: [F64]) -> (Int, Int)? {
  proved require shifted.size == @wavelengths.size and never_fall(shifted)
  proved require at - 0.5 <= at <= at + 0.5
  claim (result is not none) == rules.is_measured(at, self, shifted)
  claim if result is some((first, last)) {
    0 <= first <= last < shifted.size
      and every i in 0..shifted.size { (first <= i <= last) == rules.counts(i, at, shifted) }
  }

  below = count_up_to(at, shifted) - 1
  above = count_under(at, shifted)
  if below < 0 or above == shifted.size { return none }
  if below < above and @wavelengths[above] - @wavelengths[below] > widest_gap { return none }
  (min(below, count_under(at - 0.5, shifted)), max(above, count_up_to(at + 0.5, shifted) - 1))
}

fn count_under(limit: F64, numbers: [F64]) -> Int {
  proved require never_fall(numbers)
  claim 0 <= result <= numbers.size
  claim every i, number in numbers { (i < result) == (number < limit) }

  numbers.partition_point(it => it < limit)
}

fn count_up_to(limit: F64, numbers: [F64]) -> Int {
  proved require never_fall(numbers)
  claim 0 <= result <= numbers.size
  claim every i, number in numbers { (i < result) == (number <= limit) }

  numbers.partition_point(it => it <= limit)
}
