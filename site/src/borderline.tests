// Drawn requests that a filter or a pair only just meets, or only just misses, against the model.
import test_tabs { BrowserTab, css, open_tab }
import ./bands { Band, Demand }
import ./catalog
import ./drawer { Drawer, OwnFilter }
import ./filters { Mount, Tilted }
import ./helpers { codes, figures, summary }
import ./links
import ./listings
import ./model
import ./numbers { Edge, Tenths }
import ./optics { Make, Tilt }
import ./request { Request }
import ./scans { Scan }
import ./spectrum { Wavelength }
import ./stubs { stub }

type Position = Int where 0 <= it < 94
type Width = Tenths where 0.0 <= it <= 30.0
type Place = Int where 0 <= it <= 2

// The second filter is left out if it has another diameter.
data Draw { first: Position, second: Position?, tilt: Tilt, ranges: [(Edge, Width); 3] }

fn Draw.stack(self, stock: [Tilted]) -> List<Tilted> {
  other = @second else return [stock[@first]]
  if stock[other].filter.diameter != stock[@first].filter.diameter { return [stock[@first]] }
  [stock[@first], stock[other]]
}

// The drawn stack only just meets this, and only just fits its mount.
fn Draw.request(self, stock: [Tilted]) -> Request {
  stack = @stack(stock)
  depth = Tenths.units(stack.sum(item => item.filter.thickness.units))
  Request {
    bands: @ranges.map(((from, width)) => strictest_band(from, min(from + width, 1100), stack)),
    tilt: @tilt,
    mount: Mount { diameter: stack[0].filter.diameter, depth },
  }
}

// A range that spans an edge may be neither passed nor blocked, and is then cut short.
fn strictest_band(from: Edge, to: Edge, stack: [Tilted]) -> Band {
  values = model.values_in(Band { from, to, demand: :pass(1) }, stack).sorted()
  (brightest, darkest) = (values[0].0, values[values.size - 1].0)
  percent = 10.0.pow(2.0 - F64(darkest) / 10_000.0).floor().to_int_clamped(0, 99)
  if percent > 0 { return Band { from, to, demand: :pass(percent) } }
  if brightest < 1000 { return strictest_band(from, from, stack) }
  Band { from, to, demand: :block(Tenths.units(min(brightest / 1000, 100))) }
}

// This asks for the next step up in one band, if there's any.
fn stricter(request: Request, place: Place) -> Request {
  band = request.bands[place]
  demand: Demand = match band.demand {
    :pass(percent) => :pass(min(percent + 1, 99))
    :block(od) => :block(Tenths.units(min(od.units + 1, 100)))
  }

  request.replacing(place, Band { ..band, demand })
}

fn shallower(request: Request) -> Request {
  Request { ..request, mount: Mount { ..request.mount, depth: request.mount.depth - 0.1 } }
}

fn expect_modeled_finalists(stock: [Tilted], request: Request) {
  found = listings.finalists(stock, request)
  expect (found.singles + found.pairs).map(row => (row.code, row.weakest?.wavelength else 0))
    == model.rows(stock, request).map(it => (model.code_of(it), model.ring_of(it, request.bands)))
}

test "the catalog's finalists are the model's, on both sides of a borderline" (
  draw: Draw,
  place: Place,
) {
  set_time_limit(120s)
  stock = model.stock_at(draw.tilt)
  met = draw.request(stock)
  for request in [met, stricter(met, place), shallower(met)] {
    expect model.would_do(draw.stack(stock), request) == (request == met)
    expect_modeled_finalists(stock, request)
  }
}

type Spacing = Int where 3 <= it <= 104

// A file of a 25 mm filter from the catalog, with a point every so many tenths of a nanometer.
data Measuring { of: Position, from: Wavelength, spacing: Spacing, make: Make, price: Place }

fn Measuring.own(self, name: drawer.Name) -> OwnFilter {
  curve = catalog.all()[@of].source.curve(0)
  tenths = List.filled_by(400, i => (@from - 200) * 10 + i * @spacing)
  scan = Scan(
    tenths.map(it => F64(it) / 10.0),
    tenths.map(it => scans.MeasuredDensity(curve.least_at((it / 10).clamp(350, 1100)))),
  )
  OwnFilter {
    name,
    diameter: :standard,
    thickness: 2.0,
    price: @price * 100,
    make: @make,
    trust: 12.0,
    scan: Frozen.of(scan),
  }
}

test "with filters of mine, the finalists are the model's, on both sides of a borderline" (
  files: [Measuring; 2],
  draw: Draw,
  place: Place,
) {
  set_time_limit(120s)
  (one, two) = (files[0].own("One"), files[1].own("Two"))
  modeled = model.stock_at(draw.tilt) + [one, two].map(own => model.own_at(own, draw.tilt))
  stock = filters.tilt_all(Drawer().adding(one).adding(two).after_catalog(), draw.tilt)
  expect stock == modeled

  // The first of mine is alone, or is stacked with itself, the second, or one from the catalog.
  stack: List<Tilted> = match draw.second {
    none => [stock[94]]
    some(i) if i < 47 and stock[i].filter.diameter == :standard => [stock[i], stock[94]]
    some(i) => [stock[94], stock[94 + i % 2]]
  }

  met = Request {
    bands: draw.ranges.flat_map(
      ((from, width)) => strictest_bands(from, min(from + width, 1100), stack)
    ),
    mount: Mount {
      diameter: :standard,
      depth: Tenths.units(stack.sum(it => it.filter.thickness.units)),
    },
  }

  if met.bands.is_empty() { return }
  for request in [met, stricter(met, place % met.bands.size), shallower(met)] {
    expect model.would_do(stack, request) == (request == met)
    expect_modeled_finalists(stock, request)
  }
}

// There's no band at all where the stack can't be relied on either to pass or to block.
fn strictest_bands(from: Edge, to: Edge, stack: [Tilted]) -> List<Band> {
  passed = List.filled_by(99, i => Band { from, to, demand: :pass(99 - i) })
  blocked = List.filled_by(100, i => Band { from, to, demand: :block(Tenths.units(100 - i)) })
  mount = Mount { diameter: :standard, depth: 20.0 }
  [passed, blocked].filter_map(all => all.first_where(band => model.would_do(stack, Request {
    bands: [band],
    mount,
  })))
}

type Nudge = Int where -1 <= it <= 1
type Offset = Int where -1 <= it <= 3

// A filter that's at both bands' limits, or halfway to them, but for a nudge in or beside a band.
data NearLimit {
  is_half: Bool,
  is_nudged_in_pass: Bool,
  offset: Offset,
  nudge: Nudge,
  price: Place,
}

fn NearLimit.tilted(self, code: Str, blocking: Int, loss: Int) -> Tilted {
  stub(code, at => @density_at(at, if at < 600 { blocking } else { loss }), 3.5, price: @price)
}

fn NearLimit.density_at(self, wavelength: Wavelength, limit: Int) -> Int {
  nudged_at = @offset + if @is_nudged_in_pass { 700 } else { 500 }
  usual = if @is_half { limit / 2 } else { limit }
  if wavelength == nudged_at { usual + @nudge } else { usual }
}

test "OD 0.0001 at one wavelength decides as it does in the model" (
  near_limits: [NearLimit; 4],
  percent: numbers.Percent,
  od: numbers.Od,
) {
  loss = spectrum.density_of(2.0 - F64(percent).log10())
  stock = List.filled_by(4, i => near_limits[i].tilted("{i}", od.units * 1000, loss))
  blocked = Band { from: 500, to: 502, demand: :block(od) }
  passed = Band { from: 700, to: 702, demand: :pass(percent) }
  expect_modeled_finalists(stock, Request { bands: [blocked, passed] })
}

// This counts all of the rows, and reads those on the first three pages.
fn expect_modeled_rows(tab: BrowserTab, request: Request) {
  rows = model.rows(model.stock_at(request.tilt), request)
  expect tab.count(css("#summary.missed")) == if rows.is_empty() { 1 } else { 0 }
  if rows.is_empty() { return }

  singles = rows.count(stack => stack.size == 1)
  opening = if singles > 0 {
    "{singles} single"
  } else {
    "No single filter will do, but {rows.size} "
  }

  expect summary(tab).starts_with(opening)
  if 0 < singles < rows.size {
    tab.click(
      "Also list {(rows.size - singles).with_noun("pair", "pairs")} of filters that fail alone"
    )
  }

  if rows.size > 5 {
    expect tab.texts(css("#range")) == ["Plotting 1–5 of {rows.size}"]
  }

  for page in 0..min(3, rows.size.ceil_div(5)) {
    if page > 0 { tab.click("Page {page + 1}") }
    shown = rows[page * 5..min(page * 5 + 5, rows.size)]
    expect codes(tab) == shown.map(stack => model.code_of(stack))
    expect figures(tab) == shown.flat_map(stack => model.figures_of(stack, request.bands))
    expect tab.texts(css(".weakest span"))
      == shown.map(stack => "{model.ring_of(stack, request.bands)} nm")
  }
}

test "the page's rows are the model's, on both sides of a borderline" (draw: Draw, place: Place)
    with test_tabs {
  set_time_limit(10m)
  met = draw.request(model.stock_at(draw.tilt))
  for request in [met, stricter(met, place)] {
    // The page starts at another tilt, so that it has a stock to replace.
    tab = open_tab("/?find={links.write(Request { ..request, tilt: 45 - request.tilt })}")
    tab.type("Tilt", "{request.tilt}")
    expect_modeled_rows(tab, request)
    tab.close()
  }
}
