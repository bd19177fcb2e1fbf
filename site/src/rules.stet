// The rules, in the words that the claims use. Nothing here calls the code that the page runs, or
// uses its constants, so one slip can't change both.
import ./bands { Band, Demand }
import ./filters { Mount, Tilted }
import ./scans { Scan }
import ./spectrum { Curve }
import ./weakest { Reading }

// For p from 1% to 99%, the greatest density d that lets p% through. That's the greatest for which
// p^10000 × 10^d <= 100^10000. It was worked out in whole numbers, where the code takes logarithms.
const pass_limits: List<Int> = [
  20000, 16989, 15228, 13979, 13010, 12218, 11549, 10969, 10457, 10000,
  9586, 9208, 8860, 8538, 8239, 7958, 7695, 7447, 7212, 6989,
  6777, 6575, 6382, 6197, 6020, 5850, 5686, 5528, 5376, 5228,
  5086, 4948, 4814, 4685, 4559, 4436, 4317, 4202, 4089, 3979,
  3872, 3767, 3665, 3565, 3467, 3372, 3279, 3187, 3098, 3010,
  2924, 2839, 2757, 2676, 2596, 2518, 2441, 2365, 2291, 2218,
  2146, 2076, 2006, 1938, 1870, 1804, 1739, 1674, 1611, 1549,
  1487, 1426, 1366, 1307, 1249, 1191, 1135, 1079, 1023, 969,
  915, 861, 809, 757, 705, 655, 604, 555, 506, 457,
  409, 362, 315, 268, 222, 177, 132, 87, 43,
]

// The same for half of p%, with 200 in place of 100.
const half_pass_limits: List<Int> = [
  23010, 20000, 18239, 16989, 16020, 15228, 14559, 13979, 13467, 13010,
  12596, 12218, 11870, 11549, 11249, 10969, 10705, 10457, 10222, 10000,
  9788, 9586, 9393, 9208, 9030, 8860, 8696, 8538, 8386, 8239,
  8096, 7958, 7825, 7695, 7569, 7447, 7328, 7212, 7099, 6989,
  6882, 6777, 6675, 6575, 6478, 6382, 6289, 6197, 6108, 6020,
  5934, 5850, 5767, 5686, 5606, 5528, 5451, 5376, 5301, 5228,
  5157, 5086, 5016, 4948, 4881, 4814, 4749, 4685, 4621, 4559,
  4497, 4436, 4377, 4317, 4259, 4202, 4145, 4089, 4034, 3979,
  3925, 3872, 3819, 3767, 3716, 3665, 3615, 3565, 3516, 3467,
  3419, 3372, 3325, 3279, 3233, 3187, 3142, 3098, 3053,
]

// Here a curve is just its table, whose columns have a density for each nanometer from 350 on.
pub spec data Table { least: [Int], greatest: [Int] }

pub spec fn table_of(curve: Curve) -> Table {
  Table { least: curve.least, greatest: curve.greatest }
}

// No band reaches outside the table, so the 0 only saves each claim from having to show as much.
pub spec fn density_at(densities: [Int], wavelength: Int) -> Int {
  densities.get(wavelength - 350) else 0
}

// A passed band is tested on the darkest that a curve may be, and a blocked one on the brightest.
pub spec fn tested_at(table: Table, wavelength: Int, demand: Demand) -> Int {
  if demand is :pass(_) {
    density_at(table.greatest, wavelength)
  } else {
    density_at(table.least, wavelength)
  }
}

// The table of the filters at these positions in the stock, one behind the other.
pub spec fn stacked(stock: [Tilted], members: [Int]) -> Table {
  opaque

  Table {
    least: range_list(350, 1101).map(wavelength => {
      members.sum(i => if 0 <= i < stock.size {
        density_at(stock[i].curve.least, wavelength)
      } else {
        0
      })
    }),
    greatest: range_list(350, 1101).map(wavelength => {
      members.sum(i => if 0 <= i < stock.size {
        density_at(stock[i].curve.greatest, wavelength)
      } else {
        0
      })
    }),
  }
}

// An OD is asked for in tenths, and a density is in ten-thousandths.
pub spec fn limit_of(demand: Demand) -> Int {
  match demand {
    :pass(percent) => pass_limits[percent - 1]
    :block(od) => od.units * 1000
  }
}

pub spec fn satisfies(density: Int, demand: Demand) -> Bool {
  if demand is :pass(_) { density <= limit_of(demand) } else { density >= limit_of(demand) }
}

pub spec fn half_satisfies(density: Int, demand: Demand) -> Bool {
  match demand {
    :pass(percent) => density <= half_pass_limits[percent - 1]
    :block(od) => density >= od.units * 500
  }
}

// A band is tested from the whole nanometer at or below its first edge, which is in tenths.
pub spec fn first_tested(band: Band) -> Int {
  claim band.from.units - 10 < result * 10 <= band.from.units

  band.from.units.floor_div(10)
}

// It's tested up to the one at or above its last edge.
pub spec fn last_tested(band: Band) -> Int {
  claim band.to.units <= result * 10 < band.to.units + 10

  band.to.units.ceil_div(10)
}

// The rule for a band: it's met at every wavelength that's tested, whatever the average is.
pub spec fn is_met_everywhere(band: Band, table: Table) -> Bool {
  every wavelength in first_tested(band)..=last_tested(band) {
    satisfies(tested_at(table, wavelength, band.demand), band.demand)
  }
}

// The same rule, for two filters whose densities add up.
pub spec fn is_met_by_stack(band: Band, first: Table, second: Table) -> Bool {
  every wavelength in first_tested(band)..=last_tested(band) {
    total = tested_at(first, wavelength, band.demand) + tested_at(second, wavelength, band.demand)
    satisfies(total, band.demand)
  }
}

pub spec fn gives_half_everywhere(band: Band, table: Table) -> Bool {
  every wavelength in first_tested(band)..=last_tested(band) {
    half_satisfies(tested_at(table, wavelength, band.demand), band.demand)
  }
}

// A curve comes close if it gives half throughout every passed band, and throughout one blocked
// band if there are any.
pub spec fn comes_close(bands: [Band], table: Table) -> Bool {
  passes_all = every band in bands {
    if band.demand is :pass(_) { gives_half_everywhere(band, table) }
  }

  blocks_one = any band in bands {
    band.demand is :block(_) and gives_half_everywhere(band, table)
  }

  passes_all and (blocks_one or every band in bands { band.demand is :pass(_) })
}

// How much density there is to spare. For a miss, this is negative.
pub spec fn spare_of(density: Int, demand: Demand) -> Int {
  if demand is :pass(_) { limit_of(demand) - density } else { density - limit_of(demand) }
}

// A miss counts by its size in density, and room to spare in millionths of the limit.
pub spec fn margin_of(density: Int, demand: Demand) -> Int {
  claim if satisfies(density, demand) { result >= 0 } else { result < 0 }

  spare = spare_of(density, demand)
  if spare < 0 { spare } else { spare * 1_000_000 / limit_of(demand) }
}

// Rounding to millionths never hides which of two densities in one band is the worse.
pub proof fn margins_keep_order(first: Int, second: Int, demand: Demand) {
  about margin_of(first, demand), margin_of(second, demand)
  claim (margin_of(first, demand) < margin_of(second, demand))
    == (spare_of(first, demand) < spare_of(second, demand))
}

pub spec fn is_reading_of(reading: Reading, band: Band, table: Table) -> Bool {
  first_tested(band) <= reading.wavelength <= last_tested(band)
    and reading.density == tested_at(table, reading.wavelength, band.demand)
    and reading.demand == band.demand
}

// What ties with the reading isn't at a shorter wavelength, so the order of bands doesn't matter.
pub spec fn is_nothing_weaker(reading: Reading, band: Band, table: Table) -> Bool {
  every wavelength in first_tested(band)..=last_tested(band) {
    lead = margin_of(tested_at(table, wavelength, band.demand), band.demand)
      - margin_of(reading.density, reading.demand)
    lead > 0 or (lead == 0 and wavelength >= reading.wavelength)
  }
}

// Nothing in a passed band is darker than the curve is at `worst`, and nothing in a blocked band is
// brighter. What ties with it isn't at a shorter wavelength. This doesn't rely on margins.
pub spec fn is_nothing_worse(worst: Int, band: Band, table: Table) -> Bool {
  every wavelength in first_tested(band)..=last_tested(band) {
    darker_by = tested_at(table, wavelength, band.demand) - tested_at(table, worst, band.demand)
    is_better = if band.demand is :pass(_) { darker_by < 0 } else { darker_by > 0 }
    is_better or (darker_by == 0 and wavelength >= worst)
  }
}

// There's one reading for each band that's failed, and no other.
pub spec fn are_the_failures(readings: [Reading], bands: [Band], table: Table) -> Bool {
  opaque

  every reading: Reading {
    readings.count(it => it == reading) == bands.count(band => is_failure_of(reading, band, table))
  }
}

// The larger miss in density comes first, and then the shorter wavelength.
pub spec fn are_worst_first(misses: [Reading]) -> Bool {
  opaque

  every later, miss in misses {
    every earlier in 0..later {
      lead = spare_of(miss.density, miss.demand)
        - spare_of(misses[earlier].density, misses[earlier].demand)
      lead > 0 or (lead == 0 and misses[earlier].wavelength <= miss.wavelength)
    }
  }
}

// The band is failed, and this is its worst reading.
pub spec fn is_failure_of(reading: Reading, band: Band, table: Table) -> Bool {
  not is_met_everywhere(band, table)
    and is_reading_of(reading, band, table)
    and is_nothing_worse(reading.wavelength, band, table)
}

pub spec fn failing(readings: [Reading]) -> [Reading] {
  readings.filter(reading => not satisfies(reading.density, reading.demand))
}

// The largest miss from the band's start up to `last`, or 0 if there's none.
pub spec fn worst_miss_up_to(last: Int, band: Band, table: Table) -> Int {
  decreases max(0, last - first_tested(band) + 1)
  claim result >= 0
  claim every wavelength in first_tested(band)..=last {
    result >= -spare_of(tested_at(table, wavelength, band.demand), band.demand)
  }

  claim result == 0 or any wavelength in first_tested(band)..=last {
    result == -spare_of(tested_at(table, wavelength, band.demand), band.demand)
  }

  if last < first_tested(band) { return 0 }
  miss = -spare_of(tested_at(table, last, band.demand), band.demand)
  max(miss, worst_miss_up_to(last - 1, band, table))
}

pub spec fn shortfall_of(bands: [Band], table: Table) -> Int {
  opaque

  claim result >= 0
  claim (result == 0) == every band in bands { is_met_everywhere(band, table) }

  bands.sum(band => worst_miss_up_to(last_tested(band), band, table))
}

// A pair is named in the stock's order alone, so that it can't be listed both ways round.
pub spec fn fits(stock: [Tilted], members: [Int], mount: Mount) -> Bool {
  is_in_stock = match members {
    [only] => 0 <= only < stock.size
    [first, second] => 0 <= first <= second < stock.size
    else => false
  }

  is_in_stock
    and members.all(i => stock[i].filter.diameter == mount.diameter)
    and members.sum(i => stock[i].filter.thickness.units) <= mount.depth.units
}

pub spec fn price_of(stock: [Tilted], members: [Int]) -> Int {
  members.sum(i => stock[i].filter.price)
}

pub spec fn meets_all(bands: [Band], table: Table) -> Bool {
  every band in bands { is_met_everywhere(band, table) }
}

pub spec fn would_do(stock: [Tilted], members: [Int], bands: [Band], mount: Mount) -> Bool {
  fits(stock, members, mount) and meets_all(bands, stacked(stock, members))
}

// A pair is offered only when neither member passes alone.
pub spec fn is_finalist(stock: [Tilted], members: [Int], bands: [Band], mount: Mount) -> Bool {
  opaque

  would_do(stock, members, bands, mount)
    and (members.size == 1 or every i in members { not meets_all(bands, table_of(stock[i].curve)) })
}

// The bands are both tested at some wavelength, and no density there would suit them both.
pub spec fn are_at_odds(first: Band, second: Band) -> Bool {
  share_one =
    first_tested(first) <= last_tested(second) and first_tested(second) <= last_tested(first)
  share_one and every density: Int {
    not (satisfies(density, first.demand) and satisfies(density, second.demand))
  }
}

// From here on, `shifted` has the wavelength of each of a scan's points after the shift. They rise.
pub spec fn shifted_by(shift: F64, scan: Scan) -> [F64] { scan.wavelengths.map(it => it * shift) }

// It's not beyond the ends, or strictly between neighbors that are over 10 nm apart in the file.
// The last digit allows for a float's rounding of the file's decimals.
pub spec fn is_measured(at: F64, scan: Scan, shifted: [F64]) -> Bool {
  if shifted.size != scan.wavelengths.size or shifted.is_empty() { return false }
  shifted[0] <= at <= shifted[shifted.size - 1] and every i in 1..shifted.size {
    is_gap = scan.wavelengths[i] - scan.wavelengths[i - 1] > 10.000_000_000_001
    not (is_gap and shifted[i - 1] < at < shifted[i])
  }
}

// The point is the nearest at or below, or the nearest at or above, or is within 0.5 nm.
pub spec fn counts(point: Int, at: F64, shifted: [F64]) -> Bool {
  if point < 0 or point >= shifted.size { return false }
  is_nearest_below = shifted[point] <= at and every i in point + 1..shifted.size { shifted[i] > at }
  is_nearest_above = shifted[point] >= at and every i in 0..point { shifted[i] < at }
  is_nearest_below or is_nearest_above or at - 0.5 <= shifted[point] <= at + 0.5
}

// These are the brightest and the darkest of the points that count.
pub spec fn are_the_extremes(
  least: Int,
  greatest: Int,
  at: F64,
  scan: Scan,
  shifted: [F64],
) -> Bool {
  has_least = any i, density in scan.densities { counts(i, at, shifted) and density == least }
  has_greatest = any i, density in scan.densities { counts(i, at, shifted) and density == greatest }
  has_least and has_greatest and every i, density in scan.densities {
    if counts(i, at, shifted) { least <= density <= greatest }
  }
}
