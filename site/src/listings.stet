// A filter or a pair, summed up for a row of the results.
import fields
import ./filters { Tilted }
import ./request { Request }
import ./rules
import ./search
import ./spectrum { Curve, Density, Wavelength }
import ./weakest { Reading }
import ./words

pub table Fit    | problem: Str? {
  fits           | none
  wrong_diameter | "Wrong diameter for the mount"
  too_thick      | "Too thick for the mount"
}

pub data Listing {
  key code: Text,
  name: Text,
  members: List<Int>,  // These are positions in the stock.
  fit: Fit,
  least_passed: F64?,  // This is a percentage.
  least_passed_at: Wavelength?,
  least_blocked: Density?,
  least_blocked_at: Wavelength?,
  weakest: Reading?,
  margin: Int?,
  thickness: filters.Millimeters,
  price: Int,
}

pub Listing is fields.Fields

// Both lists have the cheapest first.
pub data Finalists { singles: List<Listing>, pairs: List<Listing> }

pub fn finalists(stock: [Tilted], request: Request) -> Finalists {
  // With no bands, nothing has been asked yet.
  if request.bands.is_empty() { return Finalists { singles: [], pairs: [] } }

  singles = search.singles(stock, request.bands, request.mount)
  pairs = search.pairs(stock, request.bands, request.mount)
  Finalists {
    singles: singles.map(i => describe(stock, [i], request)).sorted_by(it => it.price),
    pairs: pairs.map(((i, j)) => describe(stock, [i, j], request)).sorted_by(it => it.price),
  }
}

pub fn whole_stock(stock: [Tilted], request: Request) -> List<Listing> {
  List.filled_by(stock.size, i => describe(stock, [i], request))
}

pub fn describe(stock: [Tilted], members: [Int], request: Request) -> Listing {
  claim result.members == members

  curve = curve_of(stock, members)
  parts = members.map(i => stock[i].filter)
  readings = request.bands.map(band => weakest.in_band(band, curve))
  passed = readings.filter(reading => reading.demand is :pass(_))
  blocked = readings.filter(reading => reading.demand is :block(_))
  darkest = passed.min_by(reading => (-reading.density, reading.wavelength))
  brightest = blocked.min_by(reading => (reading.density, reading.wavelength))
  weakest_reading = weakest.overall(request.bands, curve)
  Listing {
    code: parts.map(part => part.code).join(" + "),
    name: parts.map(part => words.filter_name(part.design)).join(" + "),
    members,
    fit: fit_of(parts, request.mount),
    least_passed: darkest.map(reading => spectrum.percent_of(reading.density)),
    least_passed_at: darkest?.wavelength,
    least_blocked: brightest?.density,
    least_blocked_at: brightest?.wavelength,
    weakest: weakest_reading,
    margin: weakest_reading?.margin(),
    thickness: thickness_of(parts),
    price: parts.sum(part => part.price),
  }
}

pub fn curve_of(stock: [Tilted], members: [Int]) -> Curve {
  claim result.densities == rules.stacked(stock, members)

  match members {
    [only] => stock[only].curve
    [first, second] => stock[first].curve.stacked_with(stock[second].curve)
    else => panic("a listing has one filter or two")
  }
}

fn thickness_of(parts: [filters.Filter]) -> filters.Millimeters {
  filters.Millimeters.units(parts.sum(part => part.thickness.units))
}

fn fit_of(parts: [filters.Filter], mount: filters.Mount) -> Fit {
  if parts.any(part => part.diameter != mount.diameter) { return :wrong_diameter }
  if thickness_of(parts) > mount.depth { :too_thick } else { :fits }
}
