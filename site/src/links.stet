// A request as a short text for the page's address, such as "25_7.0_0_pass-650-735.5-80". That
// has the mount's diameter and depth, the tilt, and then each band.
import ./bands { Band, Demand }
import ./filters { Diameter, Mount }
import ./numbers { Depth, Edge, Od, Percent, Tenths }
import ./optics { Tilt }
import ./request { Request }
import ./words

pub fn write(request: Request) -> Text {
  var text = "{request.mount.diameter.label}_{request.mount.depth}_{request.tilt}"
  for band in request.bands {
    edges = "{words.tenths(band.from)}-{words.tenths(band.to)}"
    text.add(match band.demand {
      :pass(percent) => "_pass-{edges}-{percent}"
      :block(od) => "_block-{edges}-{od}"
    })
  }

  text
}

// If any part can't be read, none of it is, since a search that lacked a band would mislead.
pub fn read(text: Str) -> Request? {
  parts = text.split('_').list()
  [diameter, depth, tilt, ..] = parts else return none
  mount = Mount {
    diameter: try Diameter.all.first_where(it => it.label == diameter),
    depth: try Depth.of(try Tenths.read(depth)),
  }

  var request = Request { tilt: try Tilt.of(try tilt.to_int()), mount }
  for part in parts[3..] { request.bands.push(try read_band(part)) }

  request
}

fn read_band(text: Str) -> Band? {
  [verb, first, last, level] = text.split('-').list() else return none
  from = try Edge.of(try Tenths.read(first))
  to = try Edge.of(try Tenths.read(last))
  if from > to { return none }
  Band { from, to, demand: try read_demand(verb, level) }
}

fn read_demand(verb: Str, level: Str) -> Demand? {
  match verb {
    "pass" => :pass(try Percent.of(try level.to_int()))
    "block" => :block(try Od.of(try Tenths.read(level)))
    else => none
  }
}

test "a request reads back as it was written" (request: Request) {
  expect read(write(request)) == request
}

test "an edge has its tenths in a link, unless it's whole" {
  request = read("25_7.0_0_pass-650.0-735-80_block-632.8-1099.9-6.0") else panic("it's sound")
  expect write(request) == "25_7.0_0_pass-650-735-80_block-632.8-1099.9-6.0"
}

test "a damaged link isn't read" {
  expect read(each("", "25_7.0", "26_7.0_0", "25_0.5_0", "25_7.0_46", "25_7.0_0_")) is none
  band = each(
    "pass-700-600-80",
    "pass-600-700",
    "pass-1-700-80",
    "pass-349.9-700-80",
    "pass-600-1100.1-80",
    "pass-600.2-600.1-80",
    "block-526.55-537-6.0",
    "pass-600-700-100",
    "block-600-700-0",
    "keep-600-700-5",
  )
  expect read("25_7.0_0_{band}") is none
}
