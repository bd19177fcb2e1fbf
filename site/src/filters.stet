// Filters as things to buy, and the mount that has to hold them.
import json { Json }
import ./numbers { Depth }
import ./optics { Design, Make, Tilt }
import ./scans { Scan }
import ./spectrum { Curve }

pub table Diameter | label: Str {
  small            | "12.5"
  standard         | "25"
  large            | "50"
}

pub Diameter is Json

// A filter's curve comes from the catalog's formula, or from its owner's measurements.
pub type Source = catalog(Design) | mine(make: Make, scan: Frozen<Scan>)

pub fn Source.make(self) -> Make {
  match self {
    :catalog(design) => design.make
    :mine(make, _) => make
  }
}

pub fn Source.curve(self, tilt: Tilt) -> Curve {
  match self {
    :catalog(design) => design.curve(tilt)
    :mine(make, scan) => scan.curve(make.shift_factor(tilt))
  }
}

// The price is in whole dollars.
pub data Filter { code: Text, source: Source, diameter: Diameter, thickness: Depth, price: Int }

pub fn Filter.is_mine(self) -> Bool { @source is :mine(_, _) }

pub data Mount { diameter: Diameter, depth: Depth }

pub fn Mount.holds(self, filter: Filter) -> Bool {
  filter.diameter == @diameter and filter.thickness <= @depth
}

pub fn Mount.holds_both(self, first: Filter, second: Filter) -> Bool {
  @holds(first) and @holds(second) and first.thickness + second.thickness <= @depth
}

// A filter, with its curve at the tilt at which it will be mounted.
pub data Tilted { filter: Filter, curve: Curve }

pub fn tilt_all(filters: [Filter], tilt: Tilt) -> List<Tilted> {
  filters.map(filter => Tilted { filter, curve: filter.source.curve(tilt) })
}

// Filters at one tilt. Other files can't make or change one, so its curves are always that tilt's.
pub type Stock { pub readonly tilt: Tilt, pub readonly items: List<Tilted> }
  claim every item in @items { item.curve == item.filter.source.curve(@tilt) }

pub fn Stock.new(filters: [Filter], tilt: Tilt) -> Stock {
  claim result.tilt == tilt and result.items.size == filters.size
  claim every i, filter in filters { identical(result.items[i].filter, filter) }

  Stock { tilt, items: tilt_all(filters, tilt) }
}

// The page keeps its stock between requests, where no proof can follow it. So each search names
// its tilt here, and a stale stock is a panic instead of a wrong answer.
pub fn Stock.at(self, tilt: Tilt) -> [Tilted] {
  require tilt == @tilt
  claim identical(result, @items[..])
  claim every item in result { item.curve == item.filter.source.curve(tilt) }

  @items
}
