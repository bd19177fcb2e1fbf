// Whether a curve that fails comes close, and by how much it falls short.
import ./bands { Band, Demand }
import ./numbers { max_percent }
import ./rules { gives_half_everywhere, is_met_everywhere, table_of }
import ./spectrum { Curve, Density }
import ./weakest

// For 1%, 2% and so on, the greatest density that lets half that much through. Adding OD 0.3010
// to a band's limit would round twice.
const darkest_passing_half: List<Density> =
  List.filled_by(max_percent, i => { spectrum.density_of((200.0 / F64(i + 1)).log10()) })

// Whether this density gives at least half of the percentage, or of the OD, that's asked for.
fn gives_half(demand: Demand, density: Density) -> Bool {
  claim result == rules.half_satisfies(density, demand)

  match demand {
    :pass(percent) => density <= darkest_passing_half[percent - 1]
    :block(_) => density >= demand.limit() / 2
  }
}

pub fn is_close(bands: [Band], curve: Curve) -> Bool {
  claim result == rules.comes_close(bands, table_of(curve))

  passed = bands.filter(band => band.demand is :pass(_))
  blocked = bands.filter(band => band.demand is :block(_))
  passed.all(band => is_half_met(band, curve))
    and (blocked.is_empty() or blocked.any(band => is_half_met(band, curve)))
}

// Most pairs shut out the light that's wanted, and this finds that without building their curve.
pub fn pass_half_together(bands: [Band], first: Curve, second: Curve) -> Bool {
  claim result == every band in bands {
    if band.demand is :pass(_) {
      every wavelength in rules.first_tested(band)..=rules.last_tested(band) {
        total = rules.density_at(first.greatest, wavelength)
          + rules.density_at(second.greatest, wavelength)
        rules.half_satisfies(total, band.demand)
      }
    }
  }

  for band in bands {
    if band.demand is :block(_) { continue }
    for wavelength in band.first_tested()..=band.last_tested() {
      total = first.greatest_at(wavelength) + second.greatest_at(wavelength)
      if not gives_half(band.demand, total) { return false }
    }
  }

  true
}

fn is_half_met(band: Band, curve: Curve) -> Bool {
  claim result == gives_half_everywhere(band, table_of(curve))

  for wavelength in band.first_tested()..=band.last_tested() {
    if not gives_half(band.demand, band.demand.tested_at(curve, wavelength)) { return false }
  }

  true
}

// The sum of each band's worst miss.
pub fn shortfall(bands: [Band], curve: Curve) -> Density {
  claim result == rules.shortfall_of(bands, table_of(curve))
  claim result >= 0
  claim (result == 0) == every band in bands { is_met_everywhere(band, table_of(curve)) }

  bands.sum(band => worst_miss(band, curve))
}

fn worst_miss(band: Band, curve: Curve) -> Density {
  claim result == rules.worst_miss_up_to(rules.last_tested(band), band, table_of(curve))
  claim result >= 0
  claim (result == 0) == is_met_everywhere(band, table_of(curve))

  max(0, -weakest.in_band(band, curve).margin())
}
