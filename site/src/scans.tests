import ./bands { Band, are_met, are_met_together }
import ./model
import ./numbers { Tenths }
import ./optics { Make, Tilt }

fn scan_of(points: [(F64, MeasuredDensity)]) -> Scan {
  Scan(points.map(it => it.0), points.map(it => it.1))
}

fn range_of(curve: Curve, wavelength: Wavelength) -> (Int, Int, Bool) {
  (curve.least_at(wavelength), curve.greatest_at(wavelength), curve.is_measured_at(wavelength))
}

const unmeasured = (0, 120_000, false)

test "between two points both count, and at a point only it does" {
  curve = scan_of([(600.0, 60_000), (602.0, 362), (604.0, 500)]).curve(1.0)
  expect [599, 600, 601, 602, 604, 605].map(it => range_of(curve, it)) == [
    unmeasured,
    (60_000, 60_000, true),
    (362, 60_000, true),
    (362, 362, true),
    (500, 500, true),
    unmeasured,
  ]
}

test "a point counts on both sides if it's just half a nanometer away" {
  points = [(531.0, 70), (532.0, 70), (532.5, 30), (533.0, 70), (533.51, 90), (534.0, 70)]
  curve = scan_of(points.map(it => (it.0, MeasuredDensity(it.1)))).curve(1.0)
  expect [531, 532, 533, 534].map(it => range_of(curve, it))
    == [(70, 70, true), (30, 70, true), (30, 70, true), (70, 90, true)]
}

test "a gap of just 10 nm is measured, and only the ends of a wider one are" {
  curve = scan_of([(502.2, 1), (512.2, 2), (522.21, 3), (540.0, 4), (560.0, 5)]).curve(1.0)
  expect [503, 512, 513, 522, 539, 540, 541].map(it => range_of(curve, it))
    == [(1, 2, true), (1, 2, true), unmeasured, unmeasured, unmeasured, (4, 4, true), unmeasured]
}

test "a gap is as wide as it is in the file, though a tilt narrows it" {
  // These go to 529.2 and 538.4 nm.
  curve = scan_of([(600.0, 1), (610.5, 2)]).curve(Make.soft.shift_factor(45))
  expect curve.unmeasured.size == 751
}

test "a tilt brings in points from beyond the plot" {
  curve = scan_of([(1200.0, 1), (1210.0, 2)]).curve(Make.soft.shift_factor(45))
  expect [1058, 1059, 1067, 1068].map(it => range_of(curve, it))
    == [unmeasured, (1, 2, true), (1, 2, true), unmeasured]
}

test "a partner can block where nothing was measured, but nothing can pass there" {
  mine = scan_of([(400.0, 0), (410.0, 0)]).curve(1.0)
  (dark, clear) = (Curve.tabulate(_ => 60_000), Curve.tabulate(_ => 0))
  expect not are_met([Band { from: 411, to: 411, demand: :block(0.1) }], mine)
  expect are_met_together([Band { from: 411, to: 500, demand: :block(6.0) }], mine, dark)
  expect are_met_together([Band { from: 400, to: 410, demand: :pass(99) }], mine, clear)
  expect not are_met_together([Band { from: 400, to: 411, demand: :pass(1) }], mine, clear)
  expect not mine.stacked_with(dark).is_measured_at(411)
  expect not dark.stacked_with(mine).is_measured_at(411)
}

type Start = Int where 300 <= it <= 1200

// In hundredths of a nanometer. These often land on a whole or a half, or on either side of 10 nm.
table Step | hundredths: Int {
  hair     | 1
  quarter  | 25
  half     | 50
  whole    | 100
  odd      | 220
  widest   | 1000
  too_wide | 1001
}

test "a scan's curve is the model's, at any spacing and any tilt" (
  start: Start,
  steps: [(Step, MeasuredDensity); 24],
  make: Make,
  tilt: Tilt,
) {
  var points = List<(Int, MeasuredDensity)>(), hundredths = start * 100
  for (step, density) in steps {
    points.push((hundredths, density))
    hundredths += step.hundredths
  }

  scan = scan_of(points.map(it => (F64(it.0) / 100.0, it.1)))
  for degrees in [0, tilt] {
    expect scan.curve(make.shift_factor(degrees)) == model.measured_curve(points, make, degrees)
  }
}

test "a clear filter passes no band that has any tenth of a nanometer that wasn't measured" (
  steps: [Step; 12],
  make: Make,
  tilt: Tilt,
) {
  hundredths = List.filled_by(12, i => 60_000 + steps[..=i].sum(step => step.hundredths))
  shift = make.shift_factor(tilt)
  curve = scan_of(hundredths.map(it => (F64(it) / 100.0, MeasuredDensity(0)))).curve(shift)
  for tenths in 5000..=7300 {
    edge = Tenths.units(tenths)
    if not are_met([Band { from: edge, to: edge, demand: :pass(99) }], curve) { continue }
    below = hundredths.last_where(it => F64(it) / 100.0 * shift <= F64(edge))
    above = hundredths.first_where(it => F64(it) / 100.0 * shift >= F64(edge))
    expect below is some(low) and above is some(high) and high - low <= 1000
  }
}
