// A filter or a pair, summed up for a row of the results.
import fields
import ./bands { Band }
import ./filters { Tilted }
import ./numbers { Tenths }
import ./request { Request }
import ./rules { Table, table_of }
import ./search
import ./spectrum { Curve, Density, Wavelength }
import ./weakest { Reading }
import ./words

pub table Fit    | problem: Str? {
  fits           | none
  wrong_diameter | "Wrong diameter for the mount"
  too_thick      | "Too thick for the mount"
}

pub data Listing {
  key code: Text,
  name: Text,
  members: List<Int>,  // These are positions in the stock.
  fit: Fit,
  least_passed: F64?,  // This is a percentage.
  least_passed_at: Wavelength?,
  least_blocked: Density?,
  least_blocked_at: Wavelength?,
  weakest: Reading?,
  also_failed: List<Reading>,  // These are for the failed bands other than the weakest.
  margin: Int?,
  thickness: Tenths,
  price: Int,
}

pub Listing is fields.Fields

// Both lists have the cheapest first.
pub data Finalists { singles: List<Listing>, pairs: List<Listing> }

pub fn finalists(stock: [Tilted], request: Request) -> Finalists {
  claim lists_finalists(result.singles, 1, stock, request)
  claim lists_finalists(result.pairs, 2, stock, request)

  // With no bands, nothing has been asked yet.
  if request.bands.is_empty() { return Finalists { singles: [], pairs: [] } }

  stacks = search.stacks(stock, request.bands, request.mount)
  Finalists {
    singles: cheapest_first(stock, stacks.filter(members => members.size == 1), request),
    pairs: cheapest_first(stock, stacks.filter(members => members.size == 2), request),
  }
}

// The rows are just the finalists that have `size` members, once each and with the cheapest first.
spec fn lists_finalists(rows: [Listing], size: Int, stock: [Tilted], request: Request) -> Bool {
  if request.bands.is_empty() { return rows.is_empty() }
  are_all_right = every row in rows {
    row.members.size == size
      and rules.is_finalist(stock, row.members, request.bands, request.mount)
      and is_true_row(row, stock, request)
  }

  is_none_missed = every members: List<Int> {
    if members.size == size and rules.is_finalist(stock, members, request.bands, request.mount) {
      rows.any(row => row.members == members)
    }
  }

  are_all_right and is_none_missed and are_distinct_and_in_order(rows)
}

spec fn are_distinct_and_in_order(rows: [Listing]) -> Bool {
  every later, row in rows {
    every earlier in 0..later {
      rows[earlier].members != row.members and rows[earlier].price <= row.price
    }
  }
}

fn cheapest_first(stock: [Tilted], stacks: [List<Int>], request: Request) -> List<Listing> {
  proved require every later, members in stacks {
    every earlier in 0..later { stacks[earlier] != members }
  }

  claim every row in result { stacks.has(row.members) and is_true_row(row, stock, request) }
  claim every members in stacks { result.any(row => row.members == members) }
  claim are_distinct_and_in_order(result)

  stacks.map(members => describe(stock, members, request)).sorted_by(row => row.price)
}

pub fn whole_stock(stock: [Tilted], request: Request) -> List<Listing> {
  claim result.size == stock.size
  claim every i, row in result { row.members == [i] and is_true_row(row, stock, request) }

  List.filled_by(stock.size, i => describe(stock, [i], request))
}

pub fn describe(stock: [Tilted], members: [Int], request: Request) -> Listing {
  claim result.members == members
  claim is_true_row(result, stock, request) by {
    prove has_true_passes(result, request.bands, rules.stacked(stock, members))
    prove has_true_blocks(result, request.bands, rules.stacked(stock, members))
    prove has_true_ring(result, request.bands, rules.stacked(stock, members))
    prove has_true_failures(result, request.bands, rules.stacked(stock, members))
    prove has_true_totals(result, stock, request.mount)
    prove has_true_code(result, stock)
  }

  // No row keeps quiet about light that leaks or is lost, or complains of light that's fine.
  claim every band in request.bands {
    rules.is_met_everywhere(band, rules.stacked(stock, members))
      or any reading in named_failures(result.weakest, result.also_failed) {
        rules.is_reading_of(reading, band, rules.stacked(stock, members))
      }
  }

  claim every reading in result.also_failed { not reading.is_met() }

  curve = curve_of(stock, members)
  parts = members.map(i => stock[i].filter)
  darkest = darkest_passed(request.bands, curve)
  brightest = brightest_blocked(request.bands, curve)
  readings = weakest.ranked(request.bands, curve)
  weakest_reading = readings.first()
  Listing {
    code: parts.map(part => part.code).join(" + "),
    name: parts.map(part => words.filter_name(part)).join(" + "),
    members,
    fit: fit_of(parts, request.mount),
    least_passed: darkest.map(reading => spectrum.percent_of(reading.density)),
    least_passed_at: darkest?.wavelength,
    least_blocked: brightest?.density,
    least_blocked_at: brightest?.wavelength,
    weakest: weakest_reading,
    also_failed: also_failed(readings),
    margin: weakest_reading?.margin(),
    thickness: thickness_of(parts),
    price: parts.sum(part => part.price),
  }
}

// The first reading is the ring, which the row names already.
fn also_failed(ranked: [Reading]) -> List<Reading> {
  claim named_failures(ranked.first(), result) == rules.failing(ranked)

  if ranked.is_empty() { return [] }
  ranked[1..].filter(reading => not reading.is_met())
}

fn darkest_passed(bands: [Band], curve: Curve) -> Reading? {
  claim (result is none) == passed_bands(bands).is_empty()
  claim if result is some(worst) {
    is_worst_in(passed_bands(bands), worst.wavelength, table_of(curve))
      and worst.density == rules.density_at(curve.greatest, worst.wavelength)
  }

  bands
    .filter(band => band.demand is :pass(_))
    .map(band => weakest.in_band(band, curve))
    .min_by(reading => (-reading.density, reading.wavelength))
}

fn brightest_blocked(bands: [Band], curve: Curve) -> Reading? {
  claim (result is none) == blocked_bands(bands).is_empty()
  claim if result is some(worst) {
    is_worst_in(blocked_bands(bands), worst.wavelength, table_of(curve))
      and worst.density == rules.density_at(curve.least, worst.wavelength)
  }

  bands
    .filter(band => band.demand is :block(_))
    .map(band => weakest.in_band(band, curve))
    .min_by(reading => (reading.density, reading.wavelength))
}

pub fn curve_of(stock: [Tilted], members: [Int]) -> Curve {
  claim table_of(result) == rules.stacked(stock, members)
  claim every wavelength: Wavelength {
    result.is_measured_at(wavelength)
      == every i in members { stock[i].curve.is_measured_at(wavelength) }
  }

  match members {
    [only] => stock[only].curve
    [first, second] => stock[first].curve.stacked_with(stock[second].curve)
    else => panic("a listing has one filter or two")
  }
}

fn thickness_of(parts: [filters.Filter]) -> Tenths {
  Tenths.units(parts.sum(part => part.thickness.units))
}

fn fit_of(parts: [filters.Filter], mount: filters.Mount) -> Fit {
  if parts.any(part => part.diameter != mount.diameter) { return :wrong_diameter }
  if thickness_of(parts) > mount.depth { :too_thick } else { :fits }
}

// All that a row says is true of its own members, and of their curve.
pub spec fn is_true_row(row: Listing, stock: [Tilted], request: Request) -> Bool {
  opaque

  table = rules.stacked(stock, row.members)
  has_true_passes(row, request.bands, table)
    and has_true_blocks(row, request.bands, table)
    and has_true_ring(row, request.bands, table)
    and has_true_failures(row, request.bands, table)
    and has_true_totals(row, stock, request.mount)
    and has_true_code(row, stock)
}

spec fn has_true_passes(row: Listing, bands: [Band], table: Table) -> Bool {
  passed = passed_bands(bands)
  worst = row.least_passed_at else return passed.is_empty() and row.least_passed is none
  is_worst_in(passed, worst, table) and any density: Density {
    density == rules.density_at(table.greatest, worst)
      and identical(row.least_passed, some(spectrum.percent_of(density)))
  }
}

spec fn has_true_blocks(row: Listing, bands: [Band], table: Table) -> Bool {
  blocked = blocked_bands(bands)
  worst = row.least_blocked_at else return blocked.is_empty() and row.least_blocked is none
  is_worst_in(blocked, worst, table)
    and row.least_blocked is some(density)
    and density == rules.density_at(table.least, worst)
}

spec fn passed_bands(bands: [Band]) -> [Band] { bands.filter(band => band.demand is :pass(_)) }

spec fn blocked_bands(bands: [Band]) -> [Band] { bands.filter(band => band.demand is :block(_)) }

spec fn is_worst_in(bands: [Band], wavelength: Int, table: Table) -> Bool {
  opaque

  is_in_a_band = any band in bands {
    rules.first_tested(band) <= wavelength <= rules.last_tested(band)
  }

  is_in_a_band and every band in bands { rules.is_nothing_worse(wavelength, band, table) }
}

spec fn has_true_ring(row: Listing, bands: [Band], table: Table) -> Bool {
  ring = row.weakest else return bands.is_empty() and row.margin is none
  is_on_the_curve = any band in bands { rules.is_reading_of(ring, band, table) }
  is_weakest = every band in bands { rules.is_nothing_weaker(ring, band, table) }
  is_on_the_curve
    and is_weakest
    and row.margin is some(margin)
    and margin == rules.margin_of(ring.density, ring.demand)
}

spec fn has_true_failures(row: Listing, bands: [Band], table: Table) -> Bool {
  named = named_failures(row.weakest, row.also_failed)
  rules.are_the_failures(named, bands, table) and rules.are_worst_first(named)
}

// What a row shows after "Fails at", and then after each "Also at".
spec fn named_failures(ring: Reading?, others: [Reading]) -> [Reading] {
  opaque

  if ring is some(reading) { rules.failing([reading]) + others } else { others }
}

spec fn has_true_totals(row: Listing, stock: [Tilted], mount: filters.Mount) -> Bool {
  if any i in row.members { i < 0 or i >= stock.size } { return false }
  parts = row.members.map(i => stock[i].filter)
  has_diameter = every part in parts { part.diameter == mount.diameter }
  row.price == parts.sum(part => part.price)
    and row.thickness.units == parts.sum(part => part.thickness.units)
    and (row.fit == :wrong_diameter) == not has_diameter
    and (row.fit == :fits) == (has_diameter and row.thickness <= mount.depth)
}

// People order by the code, so it has to name the filters that were tested.
spec fn has_true_code(row: Listing, stock: [Tilted]) -> Bool {
  if any i in row.members { i < 0 or i >= stock.size } { return false }
  match row.members {
    [only] => row.code == stock[only].filter.code
    [first, second] => row.code == "{stock[first].filter.code} + {stock[second].filter.code}"
    else => false
  }
}
