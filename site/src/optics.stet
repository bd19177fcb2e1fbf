// Makes up a filter's transmission curve from its design, and shifts it for a tilt. The curves
// have the flaws of real ones: sloping edges, ripple, leaks, and blocking that gives out.
import json { Json }
import ./spectrum { Curve }

pub const max_tilt = 45

// In degrees, from facing the beam squarely.
pub type Tilt = Int where 0 <= it <= max_tilt

// `index` is a coating's effective refractive index, which plain glass doesn't have. `loss` is the
// density where the filter is clear, and `slope` is an edge's width as a share of its wavelength.
pub table Make | label: Str            | index: F64? | loss: F64 | slope: F64 {
  steep        | "Ultra-steep coating" | 2.1         | 0.014     | 0.004
  hard         | "Hard coating"        | 2.0         | 0.018     | 0.016
  soft         | "Soft coating"        | 1.5         | 0.06      | 0.04
  glass        | "Absorbing glass"     | none        | 0.04      | 0.08
}

pub Make is Json

// In nanometers. An edge is where about half of the light gets through.
pub type Shape =
  | longpass(edge: Int)
  | shortpass(edge: Int)
  | bandpass(center: Int, width: Int)
  | notch(center: Int, width: Int)
  | neutral

// `od` is the blocking that the maker advertises, and `leak` is a wavelength where it falls short.
pub data Design { shape: Shape, make: Make, od: F64, leak: Int? = none }

// A coating blocks only within this ratio of the wavelength that it was designed for.
const blocking_reach = 1.48
const leak_od = 2.6
const leak_width = 3.0

// A tilt multiplies the wavelength of each of a coating's features by this.
pub type Shift = F64 where 0.0 < it <= 1.0

pub fn Make.shift_factor(self, tilt: Tilt) -> Shift {
  index = @index else return 1.0
  sine = F64(tilt).to_radians().sin() / index
  (1.0 - sine * sine).sqrt()
}

// The curve is shifted first and tabulated afterward, so no value is ever interpolated.
pub fn Design.curve(self, tilt: Tilt) -> Curve {
  factor = @make.shift_factor(tilt)
  Curve.tabulate(wavelength => spectrum.density_of(@untilted_od(F64(wavelength) / factor)))
}

// The wavelength that the filter is named for.
pub fn Shape.nominal(self) -> Int? {
  match self {
    :longpass(edge) | :shortpass(edge) => edge
    :bandpass(center, _) | :notch(center, _) => center
    :neutral => none
  }
}

fn Design.untilted_od(self, nm: F64) -> F64 {
  nominal = F64(@shape.nominal() else return @od * (1.0 + 0.04 * (nm / 70.0).sin()))
  (ripple, reach) = match @make {
    :glass => (0.0, 1.0)
    else => (ripple_at(nominal / nm), reach_at(max(nm / nominal, nominal / nm)))
  }

  clear = @make.loss * (1.0 + 0.5 * ripple)
  dark = @od + 0.5 + 0.3 * ripple - @leak_at(nm)
  clear + dark * reach * @closure_at(nm)
}

// How far the filter is from clear, at 0, to fully dark, at 1.
fn Design.closure_at(self, nm: F64) -> F64 {
  slope = @make.slope * nm
  match @shape {
    :longpass(edge) => @across_edge((F64(edge) - nm) / slope)
    :shortpass(edge) => @across_edge((nm - F64(edge)) / slope)
    :bandpass(center, width) => @across_edge(outside(nm, center, width) / min(slope, F64(width)))
    :notch(center, width) => @across_edge(-outside(nm, center, width) / (F64(width) / 7.0))
    :neutral => 1.0
  }
}

// The same, at this many edge widths into the dark side. The offset puts OD 0.3 at the edge itself.
fn Design.across_edge(self, widths: F64) -> F64 {
  1.0 - bell(max(0.0, widths + (0.3 / (@od + 0.5)).sqrt()))
}

fn Design.leak_at(self, nm: F64) -> F64 {
  center = @leak else return 0.0
  leak_od * bell((nm - F64(center)) / leak_width)
}

fn outside(nm: F64, center: Int, width: Int) -> F64 { (nm - F64(center)).abs() - F64(width) / 2.0 }

// From -1 to 1. Like real fringes, these crowd together toward the blue.
fn ripple_at(phase: F64) -> F64 { 0.6 * (phase * 47.0).sin() + 0.4 * (phase * 113.0).sin() }

fn reach_at(ratio: F64) -> F64 { 0.06 + 0.94 * bell(max(0.0, ratio - blocking_reach) / 0.07) }

fn bell(x: F64) -> F64 { (-x * x).exp() }
