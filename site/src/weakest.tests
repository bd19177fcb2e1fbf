const laser = Band { from: 530, to: 534, demand: :block(6.0) }
const glow = Band { from: 650, to: 750, demand: :pass(50) }

// A longpass filter with a leak at 533 nm and a dip at 700 nm.
fn longpass(leak: Density, dip: Density) -> Curve {
  Curve.tabulate(wavelength => match wavelength {
    533 => leak
    700 => dip
    else => if wavelength < 600 { 120_000 } else { 0 }
  })
}

fn weakest_wavelength(curve: Curve) -> Int? { ranked([laser, glow], curve).first()?.wavelength }

test "a band's weakest reading is its worst leak or its deepest dip" {
  curve = longpass(66_000, 1500)
  expect in_band(laser, curve) == Reading { wavelength: 533, density: 66_000, demand: :block(6.0) }
  expect in_band(glow, curve) == Reading { wavelength: 700, density: 1500, demand: :pass(50) }
}

test "room to spare is compared as a share of each limit" {
  // The leak has 10% to spare. The first dip has 50%, and the second has 7%.
  expect weakest_wavelength(longpass(66_000, 1505)) == 533
  expect weakest_wavelength(longpass(66_000, 2800)) == 700
}

test "a miss is weaker than anything that's met, and the largest miss is the weakest" {
  expect weakest_wavelength(longpass(60_000, 3011)) == 700
  expect weakest_wavelength(longpass(50_000, 9000)) == 533
  expect weakest_wavelength(longpass(55_000, 9000)) == 700
}

test "a tie goes to the shortest wavelength, and with no bands nothing is weakest" {
  flat = Curve.tabulate(_ => 70_000)
  expect in_band(laser, flat).wavelength == 530
  expect ranked([], flat).is_empty()
}
