// Where things go on the plot. A position is a percentage of a pane, from its top left corner.
import ./bands { Band, Demand }
import ./numbers { Tenths }
import ./runs { runs_of }
import ./spectrum { Curve, Density, Wavelength }

// Anything darker is drawn along the bottom of the logarithmic pane.
pub const floor_od = 12

// The plot has a pane for each of these.
pub type Scale = linear | log

// The pane on which a demand is easiest to see.
pub fn home_of(demand: Demand) -> Scale {
  if demand is :pass(_) { :linear } else { :log }
}

pub fn Scale.y_of(self, density: Density) -> F64 {
  match self {
    :linear => 100.0 - spectrum.percent_of(density)
    :log => min(100.0, spectrum.od_of(density) * 100.0 / F64(floor_od))
  }
}

// The demand whose limit is nearest to `y`, in whole percents or in steps of half an OD.
pub fn Scale.demand_at(self, y: F64) -> Demand {
  match self {
    :linear => :pass((100.0 - y).round().to_int_clamped(1, numbers.max_percent))
    :log => {
      halves = (y / 100.0 * F64(floor_od * 2)).round().to_int_clamped(1, numbers.max_od * 2)
      :block(Tenths.units(halves * 5))
    }
  }
}

// The position and the label of each level line.
pub fn Scale.ticks(self) -> List<(F64, Text)> {
  match self {
    :linear => [(0.0, "100%"), (50.0, "50%"), (100.0, "0%")]
    :log => List.filled_by(floor_od / 2 + 1, i => {
      od = i * 2
      (@y_of(od * spectrum.units_per_od), if od == floor_od { "≥ {od}" } else { "OD {od}" })
    })
  }
}

// The points of an SVG polyline for the brightest, and of another for the darkest if that differs.
// Their x is in nanometers.
pub fn Scale.lines(self, curve: Curve) -> List<Text> {
  brightest = @points(curve.least).join(" ")
  if curve.least == curve.greatest { return [brightest] }
  [brightest, @points(curve.greatest).join(" ")]
}

// The points of a polygon that lies between those two.
pub fn Scale.spread(self, curve: Curve) -> Text? {
  if curve.least == curve.greatest { return none }
  (@points(curve.least) + @points(curve.greatest).reversed()).join(" ")
}

fn Scale.points(self, densities: [Density]) -> List<Text> {
  List.filled_by(densities.size, i => "{spectrum.shortest + i},{@y_of(densities[i]).to_fixed(2)}")
}

// The wavelengths that are in view.
pub data Span { from: Wavelength, to: Wavelength } where from < to

pub const whole_spectrum = Span { from: spectrum.shortest, to: spectrum.longest }

const narrowest_span = 10

// This keeps to the spectrum, and widens a range that's too narrow to draw.
pub fn Span.covering(low: Int, high: Int) -> Span {
  from = low.clamp(spectrum.shortest, spectrum.longest - narrowest_span)
  Span { from, to: high.clamp(from + narrowest_span, spectrum.longest) }
}

pub fn Span.around(bands: [Band]) -> Span {
  low = bands.map(band => band.first_tested()).min() else spectrum.shortest
  high = bands.map(band => band.last_tested()).max() else spectrum.longest
  Span.covering(low - 20, high + 20)
}

pub fn Span.width(self) -> Int { @to - @from }

pub fn Span.has(self, wavelength: Int) -> Bool { @from <= wavelength <= @to }

pub fn Span.x_of(self, wavelength: Int) -> F64 { @x_at(F64(wavelength)) }

pub fn Span.x_at(self, nanometers: F64) -> F64 { (nanometers - F64(@from)) * 100.0 / F64(@width()) }

// The nearest whole nanometer, even beyond the spectrum.
pub fn Span.wavelength_at(self, x: F64) -> Int {
  (F64(@from) + x / 100.0 * F64(@width())).round().to_int() else panic("a pane has a width")
}

// The left and right of each stretch in view where the curve wasn't measured. It reaches halfway to
// the next wavelength, so that even one alone can be seen.
pub fn Span.unmeasured(self, curve: Curve) -> List<(F64, F64)> {
  half = 50.0 / F64(@width())
  in_view = List.filled_by(@width() + 1, i => @from + i)
  runs_of(in_view.filter(wavelength => not curve.is_measured_at(wavelength)))
    .map(((from, to)) => (max(0.0, @x_of(from) - half), min(100.0, @x_of(to) + half)))
}

// Round wavelengths to label, at most nine of them.
pub fn Span.ticks(self) -> List<Int> {
  step = [1, 2, 5, 10, 20, 50].first_where(it => @width() <= it * 8) else 100
  first = @from.ceil_div(step)
  List.filled_by(@to / step - first + 1, i => (first + i) * step)
}

test "each tenth of the light is an equal step down the logarithmic pane" {
  expect [0, 30_000, 60_000, 130_000].map(it => Scale.log.y_of(it)) == [0.0, 25.0, 50.0, 100.0]
  expect [0, 10_000, 20_000].map(it => Scale.linear.y_of(it)) == [0.0, 90.0, 99.0]
}

test "the labels are round wavelengths that are in view" {
  expect whole_spectrum.ticks() == [400, 500, 600, 700, 800, 900, 1000, 1100]
  expect Span { from: 521, to: 543 }.ticks() == [525, 530, 535, 540]
}
