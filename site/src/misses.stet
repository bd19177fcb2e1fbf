// Help for when nothing meets the bands: what comes closest, and what could be changed.
import ./bands { Band }
import ./closeness
import ./filters { Diameter, Mount, Tilted }
import ./listings { Listing }
import ./numbers { Tenths }
import ./request { Request }
import ./rules { fits, price_of, table_of }
import ./search
import ./spectrum { Curve, Density }

// A pair's shortfall has to be this much less than each member's. Any clear filter adds a little
// density, so otherwise the best single filter would be listed again with each of them.
const least_gain = spectrum.units_per_od / 10

// The near misses that have the least shortfall, with ties going to the cheaper.
pub fn nearest(stock: [Tilted], request: Request, count: Size) -> List<Listing> {
  // No row shuts out the light that's wanted, or looks as if it would do.
  claim every row in result { keeps_half_the_light(stock, row.members, request.bands) }
  claim every row in result { row.weakest is some(reading) and not reading.is_met() }

  claim every row in result { listings.is_true_row(row, stock, request) }

  // Each row is a near miss, and they're listed once each, in order.
  claim result.size <= count
  claim every row in result { is_near_miss(stock, row.members, request) }
  claim every later, row in result {
    every earlier in 0..later {
      result[earlier].members != row.members
        and may_precede(stock, result[earlier].members, row.members, request.bands)
    }
  }

  // A near miss is left out only when the list is full of ones that are at least as good.
  claim every members: List<Int> {
    if is_near_miss(stock, members, request) and every row in result { row.members != members } {
      result.size == count
        and every row in result { may_precede(stock, row.members, members, request.bands) }
    }
  }

  var found = all_near_misses(stock, request)
  found.sort_by(miss => (miss.shortfall, miss.price))
  prove every miss in found {
    is_near_miss(stock, miss.members, request) and has_true_figures(stock, miss, request.bands)
  }

  prove every later, miss in found {
    every earlier in 0..later {
      found[earlier].members != miss.members
        and may_precede(stock, found[earlier].members, miss.members, request.bands)
    }
  }

  found.truncate(count)
  prove every miss in found { keeps_half_the_light(stock, miss.members, request.bands) } by {
    near_miss_keeps_half(stock, miss.members, request)
  }

  found.map(miss => listings.describe(stock, miss.members, request))
}

spec fn keeps_half_the_light(stock: [Tilted], members: [Int], bands: [Band]) -> Bool {
  every band in bands {
    if band.demand is :pass(_) {
      every wavelength in rules.first_tested(band)..=rules.last_tested(band) {
        total = members.sum(i => rules.density_at(stock[i].curve.greatest, wavelength))
        rules.half_satisfies(total, band.demand)
      }
    }
  }
}

proof fn near_miss_keeps_half(stock: [Tilted], members: [Int], request: Request) {
  claim if is_near_miss(stock, members, request) {
    keeps_half_the_light(stock, members, request.bands)
  }
}

spec fn is_near_miss(stock: [Tilted], members: [Int], request: Request) -> Bool {
  opaque

  if not fits(stock, members, request.mount) { return false }
  shortfall = shortfall_of(stock, members, request.bands)
  beats_each_member = every i in members {
    // This is OD 0.1.
    rules.shortfall_of(request.bands, table_of(stock[i].curve)) - shortfall >= 1000
  }

  shortfall > 0
    and rules.comes_close(request.bands, rules.stacked(stock, members))
    and (members.size == 1 or beats_each_member)
}

spec fn may_precede(stock: [Tilted], first: [Int], second: [Int], bands: [Band]) -> Bool {
  opaque

  lead = shortfall_of(stock, second, bands) - shortfall_of(stock, first, bands)
  lead > 0 or (lead == 0 and price_of(stock, first) <= price_of(stock, second))
}

spec fn shortfall_of(stock: [Tilted], members: [Int], bands: [Band]) -> Int {
  rules.shortfall_of(bands, rules.stacked(stock, members))
}

data Miss { members: List<Int>, shortfall: Density, price: Int }

spec fn has_true_figures(stock: [Tilted], miss: Miss, bands: [Band]) -> Bool {
  miss.shortfall == shortfall_of(stock, miss.members, bands)
    and miss.price == price_of(stock, miss.members)
}

fn all_near_misses(stock: [Tilted], request: Request) -> List<Miss> {
  claim every miss in result {
    is_near_miss(stock, miss.members, request) and has_true_figures(stock, miss, request.bands)
  }

  claim every members: List<Int> {
    if is_near_miss(stock, members, request) { result.any(miss => miss.members == members) }
  }

  claim every later, miss in result {
    every earlier in 0..later { result[earlier].members != miss.members }
  }

  alone = stock.map(item => closeness.shortfall(request.bands, item.curve))
  stacks = stacks_that_fit(stock, request.mount)
  var found = List<Miss>()
  for at, members in stacks {
    invariant every miss in found { stacks[..at].has(miss.members) }

    // No near miss has been passed over so far.
    invariant every tried in stacks[..at] {
      if is_near_miss(stock, tried, request) { found.any(miss => miss.members == tried) }
    }

    if as_near_miss(stock, members, request, alone) is some(miss) { found.push(miss) }
  }

  found
}

// `alone` has each filter's own shortfall, so that it isn't worked out again for every pair.
fn as_near_miss(stock: [Tilted], members: [Int], request: Request, alone: [Density]) -> Miss? {
  proved require fits(stock, members, request.mount)
  proved require alone.size == stock.size
  proved require every i, item in stock {
    alone[i] == rules.shortfall_of(request.bands, table_of(item.curve))
  }

  claim (result is not none) == is_near_miss(stock, members, request)
  claim if result is some(miss) {
    miss.members == members and has_true_figures(stock, miss, request.bands)
  }

  if members is [first, second]
      and not closeness.pass_half_together(request.bands, stock[first].curve, stock[second].curve) {
    proof near_miss_keeps_half(stock, members, request)
    return none
  }

  curve = listings.curve_of(stock, members)
  if not closeness.is_close(request.bands, curve) { return none }
  shortfall = closeness.shortfall(request.bands, curve)
  if shortfall == 0 { return none }
  if members.size == 2 and members.any(i => shortfall > alone[i] - least_gain) { return none }
  Miss { members, shortfall, price: members.sum(i => stock[i].filter.price) }
}

// The members of each filter and each pair that the mount holds.
fn stacks_that_fit(stock: [Tilted], mount: Mount) -> List<List<Int>> {
  claim every members in result { fits(stock, members, mount) }
  claim every members: List<Int> {
    if fits(stock, members, mount) { result.has(members) }
  }

  claim every later, members in result {
    every earlier in 0..later { result[earlier] != members }
  }

  var found = List<List<Int>>()
  for i, first in stock {
    invariant every members: List<Int> {
      if fits(stock, members, mount) and members[0] < i { found.has(members) }
    }

    if mount.holds(first.filter) { found.push([i]) }
    for j in i..stock.size {
      // The stacks are found in order, so none comes twice.
      invariant every members in found {
        members[0] < i or (members[0] == i and (members.size == 1 or members[1] < j))
      }

      if mount.holds_both(first.filter, stock[j].filter) { found.push([i, j]) }
    }
  }

  found
}

// For each diameter, the shallowest mount that would hold something that meets the bands.
pub fn mounts_that_would_do(stock: [Tilted], bands: [Band]) -> List<Mount> {
  claim every mount in result { is_shallowest(mount, stock, bands) }
  claim every mount: Mount {
    if has_finalist(mount, stock, bands) { result.any(it => it.diameter == mount.diameter) }
  }

  claim every later, mount in result {
    every earlier in 0..later { result[earlier].diameter != mount.diameter }
  }

  Diameter.all.filter_map(diameter => shallowest_mount(diameter, stock, bands))
}

fn shallowest_mount(diameter: Diameter, stock: [Tilted], bands: [Band]) -> Mount? {
  claim if result is some(mount) {
    mount.diameter == diameter and is_shallowest(mount, stock, bands)
  }

  claim if result is none {
    every mount: Mount {
      if mount.diameter == diameter { not has_finalist(mount, stock, bands) }
    }
  }

  deepest = Mount { diameter, depth: numbers.max_depth }
  proof only_thickness_matters(deepest, stock, bands)
  depths = search.stacks(stock, bands, deepest)
    .map(members => members.sum(i => stock[i].filter.thickness.units))
  Mount { diameter, depth: Tenths.units(try depths.min()) }
}

spec fn has_finalist(mount: Mount, stock: [Tilted], bands: [Band]) -> Bool {
  any members: List<Int> { rules.is_finalist(stock, members, bands, mount) }
}

spec fn is_shallowest(mount: Mount, stock: [Tilted], bands: [Band]) -> Bool {
  has_finalist(mount, stock, bands) and every other: Mount {
    if other.diameter == mount.diameter and other.depth < mount.depth {
      not has_finalist(other, stock, bands)
    }
  }
}

// A mount's finalists are those of a deeper one that are thin enough.
proof fn only_thickness_matters(deeper: Mount, stock: [Tilted], bands: [Band]) {
  claim every mount: Mount {
    every members: List<Int> {
      if mount.diameter == deeper.diameter and mount.depth <= deeper.depth {
        rules.is_finalist(stock, members, bands, mount)
          == (rules.is_finalist(stock, members, bands, deeper) and fits(stock, members, mount))
      }
    }
  }
}

// A passed band and a blocked one that nothing could meet together.
pub fn contradiction(all: [Band]) -> (Band, Band)? {
  claim if result is some((passed, blocked)) {
    all.has(passed)
      and all.has(blocked)
      and passed.demand is :pass(_)
      and blocked.demand is :block(_)
      and rules.are_at_odds(passed, blocked)
  }

  claim if result is none {
    every first in all {
      every second in all { not rules.are_at_odds(first, second) }
    }
  }

  // Nobody is told to move bands that some curve would meet.
  claim every curve: Curve {
    if rules.meets_all(all, table_of(curve)) { result is none }
  }

  // Some density suits any two bands of one kind, so it's enough to try a passed and a blocked one.
  prove every band in all {
    rules.satisfies(if band.demand is :pass(_) { 0 } else { 100_000 }, band.demand)
  }

  for passed in all {
    if all.first_where(it => bands.contradict(passed, it)) is some(blocked) {
      return (passed, blocked)
    }
  }

  none
}
