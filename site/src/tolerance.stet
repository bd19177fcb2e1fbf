// How far a filter or a pair can be tilted and still meet the bands.
import ./bands { Band }
import ./optics { Design }
import ./spectrum { Curve }

// The whole degrees at which these filters, stacked, meet every band.
pub fn working_tilts(designs: [Design], wanted: [Band]) -> List<Int> {
  var working = List<Int>()
  for tilt in 0..=optics.max_tilt {
    var curve = Curve.tabulate(_ => 0)
    for design in designs { curve = curve.stacked_with(design.curve(tilt)) }
    if bands.are_met(wanted, curve) { working.push(tilt) }
  }

  working
}

pub fn sentence(tilts: [Int]) -> Text {
  if tilts.is_empty() { return "No tilt makes it meet every band." }

  ranges = runs(tilts).map(((from, to)) => if from == to { "{from}°" } else { "{from}–{to}°" })
  "Meets every band at a tilt of {ranges.join(" or ")}."
}

// The first and last number of each unbroken run in a rising list.
fn runs(numbers: [Int]) -> List<(Int, Int)> {
  var found = List<(Int, Int)>()
  for number in numbers {
    if found.last() is some((_, last)) and last == number - 1 {
      found[found.size - 1].1 = number
    } else {
      found.push((number, number))
    }
  }

  found
}

expect sentence([0, 1, 2, 9, 11, 12]) == "Meets every band at a tilt of 0–2° or 9° or 11–12°."
expect sentence([]) == "No tilt makes it meet every band."

test "a window works for as long as a tilt holds it over the line" {
  // By the formula for the shift, 593 nm reaches 589 at 13.4°, and 607 nm reaches it at 28.9°.
  design = Design { shape: :bandpass(600, 14), make: :hard, od: 6.0 }
  tilts = working_tilts([design], [Band { from: 589, to: 589, demand: :pass(50) }])
  expect sentence(tilts) == "Meets every band at a tilt of 14–28°."
}
