fn flat_but(usual: Density, odd_at: Wavelength, odd: Density) -> Curve {
  Curve.tabulate(wavelength => if wavelength == odd_at { odd } else { usual })
}

test "one leak fails a blocked band, even at an end, and however dark the rest is" {
  laser = [Band { from: 530, to: 534, demand: :block(6.0) }]
  expect not are_met(laser, flat_but(90_000, each(530, 532, 534), 59_999))
  expect are_met(laser, flat_but(60_000, each(529, 535), 0))
}

test "one dip fails a passed band, even at an end, and however clear the rest is" {
  glow = [Band { from: 650, to: 750, demand: :pass(50) }]
  expect not are_met(glow, flat_but(0, each(650, 701, 750), 3011))
  expect are_met(glow, flat_but(3010, each(649, 751), 90_000))
}

test "every band has to be met" {
  both = [
    Band { from: 650, to: 750, demand: :pass(50) },
    Band { from: 532, to: 532, demand: :block(6.0) },
  ]
  expect are_met(both, flat_but(0, 532, 60_000))
  expect not are_met(both, Curve.tabulate(_ => 0))
  expect not are_met(both, Curve.tabulate(_ => 60_000))
}

test "a percentage's limit is the last density that lets that much through" {
  percent = each(1..=99)
  limit = Demand.pass(percent).limit()
  expect spectrum.percent_of(limit) >= F64(percent)
  expect spectrum.percent_of(limit + 1) < F64(percent)
}

test "bands contradict each other only where both are tested and they leave no room" {
  passed = Band { from: 500, to: 600, demand: :pass(10) }
  expect contradict(passed, Band { from: 600, to: 700, demand: :block(1.1) })
  expect contradict(passed, Band { from: 600.9, to: 700, demand: :block(1.1) })
  expect not contradict(passed, Band { from: 601, to: 700, demand: :block(1.1) })
  expect not contradict(passed, Band { from: 550, to: 700, demand: :block(1.0) })
}

test "a band is tested out to the whole nanometers around it, even if there's none within it" {
  (from, to, first, last) = each(
    (Edge(526.5), Edge(537.2), 526, 538),
    (Edge(526.9), Edge(537.0), 526, 537),
    (Edge(632.8), Edge(632.8), 632, 633),
  )
  laser = [Band { from, to, demand: :block(6.0) }]
  expect not are_met(laser, flat_but(90_000, each(first, last), 59_999))
  expect are_met(laser, flat_but(60_000, each(first - 1, last + 1), 0))
}
