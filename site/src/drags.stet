// What a drag on the plot does to the bands.
import ./bands { Band, Demand }
import ./numbers { Edge, Tenths, longest_edge, shortest_edge }
import ./request { Request }
import ./scales { Scale }
import ./spectrum { Wavelength }

pub type Part = whole | from_edge | to_edge | level

// A drag either marks a new band, or holds a part of the band at this index.
pub type Grip = new_band | band(index: Int, part: Part)

// `y` is a percentage of the pane's height, and may be outside the pane. So may the wavelength be
// outside the spectrum, or what's held a little beyond its edge could never reach the end.
pub data Spot { wavelength: Int, y: F64 }

pub data Drag { grip: Grip, scale: Scale, start: Wavelength }

// `before` is the request as it was when the drag began.
pub fn Drag.applied_to(self, before: Request, spot: Spot) -> Request {
  match @grip {
    :new_band =>
      before.adding(between(Tenths(@start), Tenths(spot.wavelength), @scale.demand_at(spot.y)))
    :band(index, part) => before.replacing(index, @reshaped(before.bands[index], part, spot))
  }
}

fn Drag.reshaped(self, band: Band, part: Part, spot: Spot) -> Band {
  claim if part == :whole {
    result.to - result.from == band.to - band.from
      and (result.from == 350
        or result.to == 1100
        or result.from.units - band.from.units == (spot.wavelength - @start) * 10)
  }

  moved = Tenths(spot.wavelength - @start)
  match part {
    :whole => {
      step = moved.clamp(shortest_edge - band.from, longest_edge - band.to)
      Band { ..band, from: band.from + step, to: band.to + step }
    }
    :from_edge => between(band.to, band.from + moved, band.demand)
    :to_edge => between(band.from, band.to + moved, band.demand)
    :level => Band { ..band, demand: @scale.demand_at(spot.y) }
  }
}

// The moving end stops at the end of the spectrum, and may cross the fixed one.
fn between(fixed: Edge, moving: Tenths, demand: Demand) -> Band {
  end = moving.clamp(shortest_edge, longest_edge)
  Band { from: min(fixed, end), to: max(fixed, end), demand }
}

type Reach = Int where 0 <= it <= 1500

test "moving a band keeps its width and its demand" (band: Band, start: Wavelength, end: Reach) {
  drag = Drag { grip: :band(0, :whole), scale: :log, start }
  moved = drag.applied_to(Request { bands: [band] }, Spot { wavelength: end, y: 0.0 }).bands[0]
  expect moved.to - moved.from == band.to - band.from and moved.demand == band.demand
  expect moved.from - band.from == Tenths(end - start) or moved.from == 350 or moved.to == 1100
}
