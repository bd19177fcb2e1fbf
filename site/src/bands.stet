// What someone asks of the light in a range of wavelengths, and whether a curve gives it.
import ./numbers { Edge, Od, Percent, Tenths, longest_edge, max_percent, shortest_edge }
import ./rules { is_met_by_stack, is_met_everywhere, table_of }
import ./spectrum { Curve, Density, Wavelength }

// Either at least this much of the light gets through, or the filter is at least this dark.
pub type Demand = pass(Percent) | block(Od)

// Both ends belong to the band.
pub data Band { from: Edge, to: Edge, demand: Demand } where from <= to

// A band is tested out to the whole nanometers around it. Those within it may be none at all, and
// would leave out what a file says of its last few tenths.
pub fn Band.first_tested(self) -> Wavelength {
  claim result == rules.first_tested(self)

  @from.units / 10
}

pub fn Band.last_tested(self) -> Wavelength {
  claim result == rules.last_tested(self)

  (@to.units + 9) / 10
}

// An end that's set past the other takes the whole band along, so ends can be typed in any order.
pub fn Band.starting_at(self, from: Edge) -> Band {
  claim result.from == from and result.demand == @demand
  claim if from <= @to {
    result.to == @to
  } else {
    result.to - from == @to - @from or result.to == 1100
  }

  Band { ..self, from, to: if from <= @to { @to } else { min(from + @width(), longest_edge) } }
}

pub fn Band.ending_at(self, to: Edge) -> Band {
  claim result.to == to and result.demand == @demand
  claim if to >= @from {
    result.from == @from
  } else {
    to - result.from == @to - @from or result.from == 350
  }

  Band { ..self, from: if to >= @from { @from } else { max(to - @width(), shortest_edge) }, to }
}

fn Band.width(self) -> Tenths { @to - @from }

// For 1%, 2% and so on, the greatest density that lets that much through.
const darkest_passing: List<Density> =
  List.filled_by(max_percent, i => { spectrum.density_of((100.0 / F64(i + 1)).log10()) })

// The density at which the demand is only just met.
pub fn Demand.limit(self) -> Density {
  claim result == rules.limit_of(self)

  match self {
    :pass(percent) => darkest_passing[percent - 1]
    :block(od) => od.units * (spectrum.units_per_od / 10)
  }
}

pub fn Demand.allows(self, density: Density) -> Bool {
  claim result == rules.satisfies(density, self)

  match self {
    :pass(_) => density <= @limit()
    :block(_) => density >= @limit()
  }
}

// Where a curve has a range, a demand is tested on the end that's worse for it.
pub fn Demand.tested_at(self, curve: Curve, wavelength: Wavelength) -> Density {
  claim result == rules.tested_at(table_of(curve), wavelength, self)

  match self {
    :pass(_) => curve.greatest_at(wavelength)
    :block(_) => curve.least_at(wavelength)
  }
}

pub fn are_met(bands: [Band], curve: Curve) -> Bool {
  claim result == every band in bands { is_met_everywhere(band, table_of(curve)) }

  for band in bands {
    for wavelength in band.first_tested()..=band.last_tested() {
      if not band.demand.allows(band.demand.tested_at(curve, wavelength)) { return false }
    }
  }

  true
}

// Most pairs fail at once, so this doesn't build their whole curve.
pub fn are_met_together(bands: [Band], first: Curve, second: Curve) -> Bool {
  claim result == every band in bands { is_met_by_stack(band, table_of(first), table_of(second)) }

  for band in bands {
    for wavelength in band.first_tested()..=band.last_tested() {
      total = band.demand.tested_at(first, wavelength) + band.demand.tested_at(second, wavelength)
      if not band.demand.allows(total) { return false }
    }
  }

  true
}

// Whether two bands ask for opposite things at some wavelength, so that nothing could meet both.
pub fn contradict(passed: Band, blocked: Band) -> Bool {
  claim result == (passed.demand is :pass(_) and rules.are_at_odds(passed, blocked))
  claim every curve: Curve {
    not (result
      and is_met_everywhere(passed, table_of(curve))
      and is_met_everywhere(blocked, table_of(curve)))
  }

  // If any density suits both bands, the passed band's limit does.
  prove rules.satisfies(passed.demand.limit(), passed.demand)
  passed.demand is :pass(_)
    and blocked.demand is :block(_)
    and passed.first_tested() <= blocked.last_tested()
    and blocked.first_tested() <= passed.last_tested()
    and passed.demand.limit() < blocked.demand.limit()
}
