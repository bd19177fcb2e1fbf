// Where a curve comes closest to failing, or fails worst.
import ./bands { Band, Demand }
import ./rules { is_met_everywhere, is_nothing_weaker, is_nothing_worse, is_reading_of, table_of }
import ./spectrum { Curve, Density, Wavelength }

// This is more than any limit, so two densities never round to the same share of one.
const parts_per_limit = 1_000_000

// What a curve does at one wavelength, and what was asked of it there.
pub data Reading { wavelength: Wavelength, density: Density, demand: Demand }

fn read_at(wavelength: Wavelength, band: Band, curve: Curve) -> Reading {
  Reading { wavelength, density: band.demand.tested_at(curve, wavelength), demand: band.demand }
}

pub fn Reading.is_met(self) -> Bool {
  claim result == rules.satisfies(@density, @demand)

  @demand.allows(@density)
}

// The lower this is, the weaker the reading. A miss counts by its size in density, which is its
// distance from the limit on the logarithmic plot. Room to spare counts as a share of the limit.
// Otherwise a passed band would always be the weakest, as all of 80% to 100% is under 0.1 OD.
pub fn Reading.margin(self) -> Int {
  claim result == rules.margin_of(@density, @demand)
  claim (result >= 0) == @is_met()

  limit = @demand.limit()
  spare = match @demand {
    :pass(_) => limit - @density
    :block(_) => @density - limit
  }

  if spare < 0 { spare } else { spare * parts_per_limit / limit }
}

// Of equally weak wavelengths, this gives the shortest.
pub fn in_band(band: Band, curve: Curve) -> Reading {
  claim is_reading_of(result, band, table_of(curve))
  claim is_nothing_weaker(result, band, table_of(curve))
  claim is_nothing_worse(result.wavelength, band, table_of(curve))
  claim result.is_met() == is_met_everywhere(band, table_of(curve))

  var weakest = read_at(band.first_tested(), band, curve)
  for wavelength in band.first_tested()..=band.last_tested() {
    invariant is_reading_of(weakest, band, table_of(curve)) and weakest.wavelength <= wavelength

    // Nothing so far has less to spare, and what ties comes no sooner.
    invariant every earlier in band.first_tested()..wavelength {
      lead = rules.spare_of(rules.tested_at(table_of(curve), earlier, band.demand), band.demand)
        - rules.spare_of(weakest.density, band.demand)
      lead > 0 or (lead == 0 and earlier >= weakest.wavelength)
    }

    reading = read_at(wavelength, band, curve)
    if reading.margin() < weakest.margin() { weakest = reading }
  }

  weakest
}

// Each band's weakest reading, the weakest of all first, and the shortest wavelength if tied.
pub fn ranked(bands: [Band], curve: Curve) -> List<Reading> {
  claim result.size == bands.size
  claim rules.are_the_failures(rules.failing(result), bands, table_of(curve))
  claim rules.are_worst_first(rules.failing(result)) by { misses_stay_in_order(result) }
  claim if result.first() is some(found) {
    any band in bands { is_reading_of(found, band, table_of(curve)) }
  }

  claim if result.first() is some(found) {
    every band in bands { is_nothing_weaker(found, band, table_of(curve)) }
  }

  // The mark never reassures anyone about a curve that fails somewhere else.
  claim if result.first() is some(found) {
    found.is_met() == every band in bands { is_met_everywhere(band, table_of(curve)) }
  }

  bands
    .map(band => in_band(band, curve))
    .sorted_by(reading => (reading.margin(), reading.wavelength))
}

proof fn misses_stay_in_order(readings: [Reading]) {
  require every later, reading in readings {
    every earlier in 0..later {
      lead = rules.margin_of(reading.density, reading.demand)
        - rules.margin_of(readings[earlier].density, readings[earlier].demand)
      lead > 0 or (lead == 0 and readings[earlier].wavelength <= reading.wavelength)
    }
  }

  claim rules.are_worst_first(rules.failing(readings))
}
