// Reads a scan from the text of a file, which has a line for each point.
import unicode
import ./numbers { Trust }
import ./scans { MeasuredDensity, Scan }
import ./spectrum { Density, units_per_od }

const most_points = 10_000

// `brightest` is 110% in that unit. A file with more than that is probably in another.
// `darkest` is -10%, which is as far as noise goes. No OD stands for less light than none.
pub table Unit | label: Str | darkest: F64? | brightest: F64 {
  percent      | "Percent"  | -10.0         | 110.0
  fraction     | "Fraction" | -0.1          | 1.1
  od           | "OD"       | none          | -0.041_392_685_158_225_04
}

// Lines are counted from 1, with those that were skipped.
pub type Flaw =
  | malformed(line: Int)
  | repeated(line: Int)
  | out_of_order(line: Int)
  | too_bright(line: Int)
  | too_dark(line: Int)
  | too_few_points
  | too_many_points
  | off_the_plot

pub fn Flaw.reason(self) -> Text {
  match self {
    :malformed(line) => "Line {line} isn't two numbers, a wavelength and a value."
    :repeated(line) => "Line {line} repeats a wavelength."
    :out_of_order(line) =>
      "Line {line} is out of order. Wavelengths have to rise or fall throughout."
    :too_bright(line) => "Line {line} is over 110%. Is that the file's unit?"
    :too_dark(line) => "Line {line} is under -10%, which is more than noise. Is it a missing reading, or in decibels?"
    :too_few_points => "The file has fewer than 2 points."
    :too_many_points => "The file has more than {most_points.with_commas()} points."
    :off_the_plot => "No point is within 350–1100 nm. Are the wavelengths in nanometers?"
  }
}

// Excel's "Unicode Text" is UTF-16. Any other encoding matters only in a heading, which is skipped.
pub fn text_of(bytes: [u8]) -> Text {
  if bytes.le16(0) != 0xfeff { return bytes.utf8_lossy() }
  Text.from_utf16(bytes.chunks(2).filter_map(pair => pair.le16(0)))
}

pub fn read(text: Str, unit: Unit, trust: Trust) -> Scan {
  var wavelengths = List<F64>(), densities = List<MeasuredDensity>()
  for i, spaced in text.replace("\r\n", "\n").replace("\r", "\n").lines() {
    line = unicode.trim(spaced)
    if line.is_empty() or (wavelengths.is_empty() and not line[0].is_digit()) { continue }

    (wavelength, value) = read_numbers(line) else fail Flaw.malformed(i + 1)
    if wavelengths.last() == wavelength { fail Flaw.repeated(i + 1) }
    if turns_back(wavelengths, wavelength) { fail Flaw.out_of_order(i + 1) }
    if unit.is_brighter(value, unit.brightest) { fail Flaw.too_bright(i + 1) }
    if unit.darkest is some(darkest) and value < darkest { fail Flaw.too_dark(i + 1) }
    if wavelengths.size == most_points { fail Flaw.too_many_points }
    wavelengths.push(wavelength)
    densities.push(unit.density_of(value, trust))
  }

  if wavelengths.size < 2 { fail Flaw.too_few_points }
  if not wavelengths.any(it => F64(spectrum.shortest) <= it <= F64(spectrum.longest)) {
    fail Flaw.off_the_plot
  }

  if wavelengths[0] < wavelengths[1] { return Scan(wavelengths, densities) }
  Scan(wavelengths.reversed(), densities.reversed())
}

// A line has one separator, so that a decimal comma, as in "404;0,5", can't be misread.
fn read_numbers(line: Str) -> (F64, F64)? {
  parts = match line {
    _ if line.has(',') => line.split(',').list()
    _ if line.has(';') => line.split(';').list()
    else => line.words().list()
  }

  [wavelength, value] = parts else return none
  (try wavelength.trim().to_float(), try value.trim().to_float())
}

// The first two wavelengths say whether they rise or fall.
fn turns_back(earlier: [F64], next: F64) -> Bool {
  earlier.size >= 2 and (earlier[0] < earlier[1]) != (earlier[earlier.size - 1] < next)
}

fn Unit.is_brighter(self, value: F64, other: F64) -> Bool {
  if self == :od { value < other } else { value > other }
}

// This rounds down. A float's product or logarithm may fall just short of a density that the file
// gives exactly, as for OD 0.0665. So the nearest density is checked in the file's own unit.
fn Unit.density_of(self, value: F64, trust: Trust) -> MeasuredDensity {
  noise = trust.units * (units_per_od / 10)
  if self != :od and value <= 0.0 { return noise }

  od = match self {
    :percent => 2.0 - value.log10()
    :fraction => -value.log10()
    :od => value
  }

  if od <= 0.0 { return 0 }
  nearest = (od * F64(units_per_od)).round().to_int_clamped(0, noise)
  if nearest > 0 and @is_brighter(value, @value_at(nearest)) { nearest - 1 } else { nearest }
}

fn Unit.value_at(self, density: Density) -> F64 {
  match self {
    :percent => share_at(density, 100)
    :fraction => share_at(density, 1)
    :od => spectrum.od_of(density)
  }
}

// At a whole OD this divides two exact numbers, so it's the very float that "1e-4" is read as.
fn share_at(density: Density, whole: Int) -> F64 {
  F64(whole) / F64(10.pow(density / units_per_od))
    / 10.0.pow(spectrum.od_of(density % units_per_od))
}
