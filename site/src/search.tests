import ./filters { Diameter }
import ./numbers { Depth }
import ./stubs { stub }

const needs = [
  Band { from: 530, to: 534, demand: :block(6.0) },
  Band { from: 650, to: 750, demand: :pass(50) },
]

const holder = Mount { diameter: :standard, depth: 6.0 }

// A filter that has this OD below 600 nm, and the density `loss` above.
fn longpass(
  od: Int,
  thickness: Depth = 3.0,
  diameter: Diameter = :standard,
  loss: Int = 0,
) -> Tilted {
  stub("test", at => if at < 600 { od * 10_000 } else { loss }, thickness, diameter: diameter)
}

test "a single filter has to pass and to fit" {
  stock = [
    longpass(5), longpass(6), longpass(6, thickness: 6.0), longpass(6, thickness: 6.1),
    longpass(6, diameter: :small), longpass(6, diameter: :large),
  ]
  expect singles(stock, needs, holder) == [1, 2]
}

test "a pair is listed once, and may be two of one filter" {
  expect pairs([longpass(2), longpass(4), longpass(1)], needs, holder) == [(0, 1), (1, 1)]
}

test "a filter that passes alone is in no pair" {
  expect pairs([longpass(1), longpass(6), longpass(2)], needs, holder).is_empty()
}

test "a pair has to fit the mount together" {
  expect pairs([longpass(3, thickness: 3.0)], needs, holder) == [(0, 0)]
  expect pairs([longpass(3, thickness: 3.1)], needs, holder).is_empty()
  expect pairs([longpass(2), longpass(4, diameter: :small)], needs, holder).is_empty()
}

test "a pair's losses add up too" {
  expect pairs([longpass(3, loss: 1505)], needs, holder) == [(0, 0)]
  expect pairs([longpass(3, loss: 1506)], needs, holder).is_empty()
}

test "with no bands every filter passes alone, so there are no pairs" {
  expect singles([longpass(1), longpass(2)], [], holder) == [0, 1]
  expect pairs([longpass(1), longpass(2)], [], holder).is_empty()
}
