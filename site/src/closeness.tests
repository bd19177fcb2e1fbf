const glow = Band { from: 650, to: 750, demand: :pass(90) }
const line = Band { from: 800, to: 810, demand: :pass(20) }
const laser = Band { from: 530, to: 534, demand: :block(6.0) }
const leak = Band { from: 1060, to: 1070, demand: :block(4.0) }

// A curve that meets those four bands with room to spare, except at its flaws.
fn flawed(flaws: [(Int, Density)]) -> Curve {
  Curve.tabulate(wavelength => {
    usual = if 600 <= wavelength <= 900 { 0 } else { 90_000 }
    flaws.first_where(flaw => flaw.0 == wavelength).map(flaw => flaw.1) else usual
  })
}

test "half of a percentage ends at the last density that lets that much through" {
  percent = each(1..=99)
  var last = 0
  while gives_half(:pass(percent), last + 1) { last += 1 }
  expect spectrum.percent_of(last) >= F64(percent) / 2.0
  expect spectrum.percent_of(last + 1) < F64(percent) / 2.0
}

expect gives_half(:block(0.1), 500) and not gives_half(:block(0.1), 499)

test "one dip below half, in any passed band, keeps a curve from being close" {
  all = [glow, line, laser]
  expect is_close(all, flawed([(700, 3467), (805, 10_000)]))
  expect not is_close(all, flawed([each((650, 3468), (750, 3468), (805, 10_001))]))
}

test "it's enough to get halfway in one blocked band, if there are any" {
  expect is_close([glow, laser, leak], flawed([(532, 0), (1070, 20_000)]))
  expect not is_close([glow, laser, leak], flawed([(532, 29_999), (1070, 19_999)]))
  expect is_close([glow], Curve.tabulate(_ => 0))
}

test "a shortfall adds up each band's worst miss, and room to spare doesn't count" {
  all = [glow, line, laser, leak]
  expect shortfall(all, flawed([])) == 0

  // This gives 45% for 90%.
  expect shortfall(all, flawed([(700, 3467)])) == 3010
  expect shortfall(all, flawed([(700, 3467), (530, 55_000), (534, 40_000)])) == 23_010
}
