// The filters that someone owns, and has added from files.
import json { Json }
import unicode
import ./catalog
import ./filters { Diameter, Filter }
import ./numbers { Depth, Price, Trust }
import ./optics { Make }
import ./scans { Scan }

pub const capacity = 10

// A pair's code joins its members' with "+", so a name that had one could be taken for a pair.
pub type Name = Text where 1 <= it.char_count() <= 24 and not it.has('+')

// The scan has been cut off at `trust` already. It's frozen so that rows and undo steps share it.
pub data OwnFilter {
  key name: Name,
  diameter: Diameter,
  thickness: Depth,
  price: Price,
  make: Make,
  trust: Trust,
  scan: Frozen<Scan>,
}

pub OwnFilter is Json

pub fn OwnFilter.as_filter(self) -> Filter {
  Filter {
    code: @name,
    source: :mine(@make, @scan),
    diameter: @diameter,
    thickness: @thickness,
    price: @price,
  }
}

// Why there's no place in the drawer for another filter.
pub type Conflict = full | name_taken(code: Text)

pub fn Conflict.reason(self) -> Text {
  match self {
    :full => "You have ten filters, which is the most. Remove one first."
    :name_taken(code) => "There's already a filter called {code}."
  }
}

// They're in the order that they were added.
pub type Drawer { pub readonly filters: List<OwnFilter> }
  claim @filters.size <= 10
  // allow(slow-guard): there are ten at most.
  claim every later, own in @filters {
    every earlier in 0..later { @filters[earlier].name != own.name }
  }

pub Drawer is Json

pub fn Drawer.new() -> Drawer { Drawer { filters: [] } }

pub fn Drawer.adding(self, own: OwnFilter) -> Drawer {
  claim if succeeds { identical(result.filters, @filters + [own]) }
  claim if succeeds {
    every other in @filters { not are_alike(other.name, own.name) }
  }

  if @filters.size == capacity { fail Conflict.full }
  codes = catalog.all().map(filter => filter.code) + @filters.map(it => it.name)
  if codes.first_where(code => are_alike(code, own.name)) is some(code) {
    fail Conflict.name_taken(code)
  }

  Drawer { filters: (copy @filters) + [own] }
}

pub fn Drawer.removing(self, name: Str) -> Drawer {
  Drawer { filters: @filters.filter(own => own.name != name) }
}

// A filter that had to give way to those that another tab has saved.
pub data Loss { name: Name, conflict: Conflict }

pub fn Loss.reason(self) -> Text {
  cause = match @conflict {
    :full => "you can have only ten filters"
    :name_taken(code) => "another tab has saved a filter called {code}"
  }

  "This tab's {@name} couldn't be kept, since {cause}."
}

pub data Merged { drawer: Drawer, losses: List<Loss> }

// Makes the changes that led from `before` to `after`, in a drawer that may have changed meanwhile.
pub fn Drawer.merging(self, before: Drawer, after: Drawer) -> Merged {
  // A filter that's here stays, unless that very filter was removed.
  claim every own in @filters {
    result.drawer.filters.has(own) or (before.filters.has(own) and not after.filters.has(own))
  }

  // One that was added is kept, or is named as lost.
  claim every own in after.filters {
    before.filters.has(own)
      or result.drawer.filters.has(own)
      or result.losses.any(loss => loss.name == own.name)
  }

  // Nothing that either side has removed comes back.
  claim every own in result.drawer.filters {
    not before.filters.has(own) or (@filters.has(own) and after.filters.has(own))
  }

  var drawer = Drawer {
    filters: @filters.filter(own => after.filters.has(own) or not before.filters.has(own)),
  }

  var losses = List<Loss>()
  for own in after.filters {
    if before.filters.has(own) { continue }
    drawer = drawer.adding(own) catch conflict {
      losses.push(Loss { name: own.name, conflict })
      continue
    }
  }

  Merged { drawer, losses }
}

// All that there is to search.
pub fn Drawer.after_catalog(self) -> List<Filter> {
  catalog.all() + @filters.map(own => own.as_filter())
}

fn are_alike(first: Str, second: Str) -> Bool {
  unicode.name_key(first) == unicode.name_key(second)
}
