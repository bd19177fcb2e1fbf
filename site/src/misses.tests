import ./filters { Depth, Filter }
import ./optics { Design }

// A filter that has one density everywhere.
fn gray(code: Str, density: Int, thickness: Depth, diameter: Diameter = :standard) -> Tilted {
  design = Design { shape: :neutral, make: :glass, od: 1.0 }
  Tilted {
    filter: Filter { code, design, diameter, thickness, price: 1 },
    curve: spectrum.Curve.tabulate(_ => density),
  }
}

fn stock() -> List<Tilted> {
  [
    gray("clear", 200, 1.0),
    gray("light", 10_000, 3.0),
    gray("dark", 40_000, 4.0),
    gray("wide", 90_000, 2.0, diameter: :large),
  ]
}

const asked = Request { bands: [Band { from: 532, to: 532, demand: :block(6.0) }] }

test "the nearest misses fit the mount, and a clear filter doesn't pad them out" {
  expect nearest(stock(), asked, 4).map(it => it.code)
    == ["light + dark", "dark", "light + light", "light"]
}

test "each suggested mount is just deep enough" {
  expect mounts_that_would_do(stock(), asked.bands)
    == [Mount { diameter: :standard, depth: 8.0 }, Mount { diameter: :large, depth: 2.0 }]
}
