// Finds the filters and the pairs that will do. Each filter is known by its position in `stock`.
import ./bands { Band, are_met, are_met_together }
import ./filters { Mount, Tilted }
import ./rules { is_finalist, is_met_by_stack, meets_all, table_of }

// The members of every filter and every pair that will do.
pub fn stacks(stock: [Tilted], bands: [Band], mount: Mount) -> List<List<Int>> {
  claim every members in result { is_finalist(stock, members, bands, mount) }
  claim every members: List<Int> {
    if is_finalist(stock, members, bands, mount) { result.has(members) }
  }

  claim every later, members in result {
    every earlier in 0..later { result[earlier] != members }
  }

  proof searches_follow_the_rule(stock, bands, mount)
  alone: List<List<Int>> = singles(stock, bands, mount).map(i => [i])
  together: List<List<Int>> = pairs(stock, bands, mount).map(((i, j)) => [i, j])
  alone + together
}

pub fn singles(stock: [Tilted], bands: [Band], mount: Mount) -> List<Int> {
  claim every i: Int {
    result.has(i) == (0 <= i < stock.size and is_good_single(stock[i], bands, mount))
  }

  // Each filter is listed once.
  claim every later, i in result {
    every earlier in 0..later { result[earlier] != i }
  }

  var found = List<Int>()
  for i, item in stock {
    if mount.holds(item.filter) and are_met(bands, item.curve) { found.push(i) }
  }

  found
}

pub fn pairs(stock: [Tilted], bands: [Band], mount: Mount) -> List<(Int, Int)> {
  // Only good pairs are offered, and no good pair is missed.
  claim every (i, j) in result {
    0 <= i <= j < stock.size and is_good_pair(stock[i], stock[j], bands, mount)
  }

  claim every i in 0..stock.size {
    every j in i..stock.size {
      if is_good_pair(stock[i], stock[j], bands, mount) { result.has((i, j)) }
    }
  }

  // Each pair is listed once, whatever its order.
  claim every later, (i, j) in result {
    every earlier in 0..later { result[earlier] != (i, j) and result[earlier] != (j, i) }
  }

  var found = List<(Int, Int)>()
  for i in 0..stock.size {
    // This starts at i, since two of the same filter make a pair too.
    for j in i..stock.size {
      // The pairs are found in order, so none comes twice, and every good one so far is there.
      invariant every (first, second) in found { first < i or (first == i and second < j) }
      invariant every a in 0..=i {
        every b in a..if a < i { stock.size } else { j } {
          if is_good_pair(stock[a], stock[b], bands, mount) { found.has((a, b)) }
        }
      }

      if should_offer(stock[i], stock[j], bands, mount) { found.push((i, j)) }
    }
  }

  found
}

fn should_offer(first: Tilted, second: Tilted, bands: [Band], mount: Mount) -> Bool {
  claim result == is_good_pair(first, second, bands, mount)

  // So it's enough to try each pair in one order.
  claim result == is_good_pair(second, first, bands, mount)

  mount.holds_both(first.filter, second.filter)
    and are_met_together(bands, first.curve, second.curve)
    and not are_met(bands, first.curve)
    and not are_met(bands, second.curve)
}

spec fn is_good_single(item: Tilted, bands: [Band], mount: Mount) -> Bool {
  fits = item.filter.diameter == mount.diameter and item.filter.thickness <= mount.depth
  fits and meets_all(bands, table_of(item.curve))
}

spec fn is_good_pair(first: Tilted, second: Tilted, bands: [Band], mount: Mount) -> Bool {
  both_fit = first.filter.diameter == mount.diameter
    and second.filter.diameter == mount.diameter
    and first.filter.thickness + second.filter.thickness <= mount.depth
  neither_passes_alone =
    not meets_all(bands, table_of(first.curve)) and not meets_all(bands, table_of(second.curve))
  pass_together = every band in bands {
    is_met_by_stack(band, table_of(first.curve), table_of(second.curve))
  }

  both_fit and neither_passes_alone and pass_together
}

// The two searches together look for just what the rule calls a finalist.
proof fn searches_follow_the_rule(stock: [Tilted], bands: [Band], mount: Mount) {
  claim every i in 0..stock.size {
    is_finalist(stock, [i], bands, mount) == is_good_single(stock[i], bands, mount)
  } by {
    prove rules.stacked(stock, [i]) == table_of(stock[i].curve)
  }

  claim every i in 0..stock.size {
    every j in i..stock.size {
      is_finalist(stock, [i, j], bands, mount) == is_good_pair(stock[i], stock[j], bands, mount)
    }
  }
}
