// How far a filter or a pair can be tilted and still meet the bands.
import ./bands { Band }
import ./filters { Source }
import ./optics { Design, Tilt }
import ./rules { table_of }
import ./runs { runs_of }
import ./spectrum { Curve }

// The curves of a row's filters at every tilt. They don't depend on the bands, so a drag or a slide
// needn't work them out again.
pub type Sweep { sources: List<Source>, curves: List<List<Curve>> }
  claim @curves.size == @sources.size
  claim every i, source in @sources {
    @curves[i].size == 46 and every tilt in 0..=45 { @curves[i][tilt] == source.curve(tilt) }
  }

pub fn Sweep.new(sources: [Source]) -> Sweep {
  claim identical(result.sources, sources)

  Sweep {
    sources,
    curves: sources.map(source => List.filled_by(optics.max_tilt + 1, tilt => source.curve(tilt))),
  }
}

// The whole degrees at which these filters, stacked, meet every band.
pub fn Sweep.working_tilts(self, wanted: [Band]) -> List<Int> {
  claim every tilt in 0..=45 { result.has(tilt) == works_at(tilt, @sources, wanted) }
  claim every tilt in result { 0 <= tilt <= 45 }
  claim every at in 1..result.size { result[at - 1] < result[at] }

  var working = List<Int>()
  for tilt in 0..=optics.max_tilt {
    if @is_working(tilt, wanted) { working.push(tilt) }
  }

  working
}

spec fn works_at(tilt: Tilt, sources: [Source], wanted: [Band]) -> Bool {
  opaque

  match sources {
    [only] => rules.meets_all(wanted, table_of(only.curve(tilt)))
    [first, second] => every band in wanted {
      rules.is_met_by_stack(band, table_of(first.curve(tilt)), table_of(second.curve(tilt)))
    }
    else => false
  }
}

fn Sweep.is_working(self, tilt: Tilt, wanted: [Band]) -> Bool {
  claim result == works_at(tilt, @sources, wanted)

  match @curves {
    [only] => bands.are_met(wanted, only[tilt])
    [first, second] => bands.are_met_together(wanted, first[tilt], second[tilt])
    else => panic("a listing has one filter or two")
  }
}

pub fn sentence(tilts: [Int]) -> Text {
  if tilts.is_empty() { return "No tilt makes it meet every band." }

  ranges = runs_of(tilts).map(((from, to)) => if from == to { "{from}°" } else { "{from}–{to}°" })
  "Meets every band at a tilt of {ranges.join(" or ")}."
}

expect sentence([0, 1, 2, 9, 11, 12]) == "Meets every band at a tilt of 0–2° or 9° or 11–12°."
expect sentence([]) == "No tilt makes it meet every band."

test "a window works for as long as a tilt holds it over the line" {
  // By the formula for the shift, 593 nm reaches 589 at 13.4°, and 607 nm reaches it at 28.9°.
  design = Design { shape: :bandpass(600, 14), make: :hard, od: 6.0 }
  tilts = Sweep([:catalog(design)]).working_tilts([Band { from: 589, to: 589, demand: :pass(50) }])
  expect sentence(tilts) == "Meets every band at a tilt of 14–28°."
}
