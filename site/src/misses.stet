// Help for when nothing meets the bands: what comes closest, and what could be changed.
import ./bands { Band }
import ./filters { Diameter, Mount, Tilted }
import ./listings { Listing }
import ./request { Request }
import ./search
import ./spectrum
import ./weakest

// A pair has to miss by this much less than its members do. Any clear filter adds a little density,
// so otherwise the best single filter would be listed again with each of them.
const least_gain = spectrum.units_per_od / 10

// This is more than any one miss.
const failed_band_cost = spectrum.units_per_od * 100

// The filters and pairs that fit the mount and miss by the least. It's for a request that has bands
// but no finalists.
pub fn nearest(stock: [Tilted], request: Request, count: Size) -> List<Listing> {
  alone = List.filled_by(stock.size, i => score_of(stock, [i], request.bands))
  var tried = List<(Int, List<Int>)>()
  for i, first in stock {
    if request.mount.holds(first.filter) { tried.push((alone[i], [i])) }
    for j in i..stock.size {
      if not request.mount.holds_both(first.filter, stock[j].filter) { continue }
      together = score_of(stock, [i, j], request.bands)
      if together >= max(alone[i], alone[j]) + least_gain { tried.push((together, [i, j])) }
    }
  }

  tried.sort_by(((score, _)) => -score)
  tried.truncate(count)
  tried.map(((_, members)) => listings.describe(stock, members, request))
}

// Higher is closer. Failing fewer bands counts first, since a gray filter that's halfway to every
// band is of no use to anyone.
fn score_of(stock: [Tilted], members: [Int], bands: [Band]) -> Int {
  curve = listings.curve_of(stock, members)
  margins = bands.map(band => weakest.in_band(band, curve).margin())
  worst = margins.min() else panic("there are no bands")
  worst - margins.count(margin => margin < 0) * failed_band_cost
}

// For each diameter, the shallowest mount that would hold something that meets the bands.
pub fn mounts_that_would_do(stock: [Tilted], bands: [Band]) -> List<Mount> {
  Diameter.all.filter_map(diameter => {
    deepest = Mount { diameter, depth: filters.max_depth }
    singles = search.singles(stock, bands, deepest).map(i => stock[i].filter.thickness.units)
    pairs = search.pairs(stock, bands, deepest)
      .map(((i, j)) => stock[i].filter.thickness.units + stock[j].filter.thickness.units)
    Mount { diameter, depth: filters.Millimeters.units(try (singles + pairs).min()) }
  })
}

// A passed band and a blocked one that nothing could meet together.
pub fn contradiction(all: [Band]) -> (Band, Band)? {
  for passed in all {
    if all.first_where(it => bands.contradict(passed, it)) is some(blocked) {
      return (passed, blocked)
    }
  }

  none
}
