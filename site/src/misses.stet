// Help for when nothing meets the bands: what comes closest, and what could be changed.
import ./bands { Band }
import ./closeness
import ./filters { Diameter, Mount, Tilted }
import ./listings { Listing }
import ./request { Request }
import ./search
import ./spectrum
import ./weakest

// A pair has to miss by this much less than its members do. Any clear filter adds a little density,
// so otherwise the best single filter would be listed again with each of them.
const least_gain = spectrum.units_per_od / 10

// This is more than any one miss.
const failed_band_cost = spectrum.units_per_od * 100

// The filters and pairs that fit the mount and miss by the least. It's for a request that has bands
// but no finalists.
pub fn nearest(stock: [Tilted], request: Request, count: Size) -> List<Listing> {
  // No row shuts out the light that's wanted, or looks as if it would do.
  claim every row in result { keeps_half_the_light(stock, row.members, request.bands) }
  claim every row in result { row.weakest is some(reading) and not reading.is_met() }

  // Each row is a near miss, and they're listed once each, in order.
  claim result.size <= count
  claim every row in result { is_near_miss(stock, row.members, request) }
  claim every later, row in result {
    every earlier in 0..later {
      result[earlier].members != row.members
        and may_precede(stock, result[earlier].members, row.members, request.bands)
    }
  }

  // A near miss is left out only when the list is full of ones that are at least as good.
  claim every members: List<Int> {
    if is_near_miss(stock, members, request) and every row in result { row.members != members } {
      result.size == count
        and every row in result { may_precede(stock, row.members, members, request.bands) }
    }
  }

  alone = List.filled_by(stock.size, i => score_of(stock, [i], request.bands))
  var tried = List<(Int, List<Int>)>()
  for i, first in stock {
    if request.mount.holds(first.filter) { tried.push((alone[i], [i])) }
    for j in i..stock.size {
      if not request.mount.holds_both(first.filter, stock[j].filter) { continue }
      together = score_of(stock, [i, j], request.bands)
      if together >= max(alone[i], alone[j]) + least_gain { tried.push((together, [i, j])) }
    }
  }

  tried.sort_by(((score, _)) => -score)
  tried.truncate(count)
  tried.map(((_, members)) => listings.describe(stock, members, request))
}

spec fn keeps_half_the_light(stock: [Tilted], members: [Int], bands: [Band]) -> Bool {
  every band in bands {
    if band.demand is :pass(_) {
      every wavelength in band.from..=band.to {
        closeness.gives_half(band.demand, members.sum(i => stock[i].curve.at(wavelength)))
      }
    }
  }
}

spec fn is_near_miss(stock: [Tilted], members: [Int], request: Request) -> Bool {
  if not fits(stock, members, request.mount) { return false }
  shortfall = shortfall_of(stock, members, request.bands)
  beats_each_member = every i in members {
    closeness.shortfall(request.bands, stock[i].curve) - shortfall >= least_gain
  }

  shortfall > 0
    and closeness.is_close(request.bands, listings.curve_of(stock, members))
    and (members.size == 1 or beats_each_member)
}

// A pair is named in the stock's order alone, so that it can't be listed both ways round.
spec fn fits(stock: [Tilted], members: [Int], mount: Mount) -> Bool {
  is_in_stock = match members {
    [only] => 0 <= only < stock.size
    [first, second] => 0 <= first <= second < stock.size
    else => false
  }

  is_in_stock
    and members.all(i => stock[i].filter.diameter == mount.diameter)
    and members.sum(i => stock[i].filter.thickness.units) <= mount.depth.units
}

spec fn may_precede(stock: [Tilted], first: [Int], second: [Int], bands: [Band]) -> Bool {
  lead = shortfall_of(stock, second, bands) - shortfall_of(stock, first, bands)
  lead > 0 or (lead == 0 and price_of(stock, first) <= price_of(stock, second))
}

spec fn shortfall_of(stock: [Tilted], members: [Int], bands: [Band]) -> Int {
  closeness.shortfall(bands, listings.curve_of(stock, members))
}

spec fn price_of(stock: [Tilted], members: [Int]) -> Int { members.sum(i => stock[i].filter.price) }

// Higher is closer. Failing fewer bands counts first, since a gray filter that's halfway to every
// band is of no use to anyone.
fn score_of(stock: [Tilted], members: [Int], bands: [Band]) -> Int {
  curve = listings.curve_of(stock, members)
  margins = bands.map(band => weakest.in_band(band, curve).margin())
  worst = margins.min() else panic("there are no bands")
  worst - margins.count(margin => margin < 0) * failed_band_cost
}

// For each diameter, the shallowest mount that would hold something that meets the bands.
pub fn mounts_that_would_do(stock: [Tilted], bands: [Band]) -> List<Mount> {
  Diameter.all.filter_map(diameter => {
    deepest = Mount { diameter, depth: filters.max_depth }
    singles = search.singles(stock, bands, deepest).map(i => stock[i].filter.thickness.units)
    pairs = search.pairs(stock, bands, deepest)
      .map(((i, j)) => stock[i].filter.thickness.units + stock[j].filter.thickness.units)
    Mount { diameter, depth: filters.Millimeters.units(try (singles + pairs).min()) }
  })
}

// A passed band and a blocked one that nothing could meet together.
pub fn contradiction(all: [Band]) -> (Band, Band)? {
  for passed in all {
    if all.first_where(it => bands.contradict(passed, it)) is some(blocked) {
      return (passed, blocked)
    }
  }

  none
}
