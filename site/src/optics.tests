import ./catalog

// The first and last wavelengths at which about half of the light gets through.
fn half_power(design: Design, tilt: Tilt) -> (Int?, Int?) {
  curve = design.curve(tilt)
  clear = List.filled_by(751, i => 350 + i).filter(wavelength => curve.least_at(wavelength) <= 3400)
  (clear.first(), clear.last())
}

test "an untilted bandpass filter is as wide as its name says" {
  design = Design { shape: :bandpass(700, 100), make: :hard, od: 6.0 }
  expect half_power(design, 0) == (650, 750)
}

test "a tilt moves a coating's edges toward the blue" {
  // At 30°, with an index of 2, the factor is the root of 15/16. So 650 goes to 629.4, and 750 to
  // 726.2.
  design = Design { shape: :bandpass(700, 100), make: :hard, od: 6.0 }
  expect half_power(design, 30) == (630, 726)
}

// Where the curve crosses OD 1, to the nearest half nanometer.
fn edges(curve: Curve) -> List<F64> {
  List
    .filled_by(750, i => 350 + i)
    .filter(
      wavelength => (curve.least_at(wavelength) < 10_000)
        != (curve.least_at(wavelength + 1) < 10_000)
    )
    .map(wavelength => F64(wavelength) + 0.5)
}

// The claims and the search's model take these curves as given. By Snell's law, a coating's edges
// go by the cosine of the ray inside it.
test "every edge in the catalog moves as its coating says, at every tilt" {
  set_time_limit(120s)
  tilt = each(1..=45)
  sine = F64(tilt).to_radians().sin()
  for filter in catalog.all() {
    :catalog(design) = filter.source else panic("the catalog is made up")
    factor = match design.make {
      :steep => (sine / 2.1).asin().cos()
      :hard => (sine / 2.0).asin().cos()
      :soft => (sine / 1.5).asin().cos()
      :glass => 1.0
    }

    (untilted, tilted) = (edges(design.curve(0)), edges(design.curve(tilt)))
    expect design.shape == :neutral or not untilted.is_empty()
    for expected in untilted.map(edge => edge * factor).filter(edge => edge > 351.0) {
      expect tilted.any(edge => (edge - expected).abs() <= 1.0)
    }
  }
}

test "a soft coating shifts further than a hard one" {
  expect Make.hard.shift_factor(45).to_fixed(4) == "0.9354"
  expect Make.soft.shift_factor(45).to_fixed(4) == "0.8819"
}

test "a tilt doesn't shift glass" {
  design = Design { shape: :longpass(600), make: :glass, od: 5.0 }
  expect design.curve(45) == design.curve(0)
}

test "a leak is narrow, and moves with the tilt" {
  design = Design { shape: :longpass(600), make: :hard, od: 6.0, leak: 533 }
  expect design.curve(0).least_at(533) < 45_000 and design.curve(0).least_at(516) >= 60_000
  expect design.curve(30).least_at(516) < 45_000 and design.curve(30).least_at(533) >= 60_000
}

test "a coating blocks as advertised near its edge, and gives out far from it" {
  curve = Design { shape: :shortpass(600), make: :hard, od: 6.0 }.curve(0)
  for wavelength in 625..=880 { expect curve.least_at(wavelength) >= 60_000 }
  expect curve.least_at(1064) < 10_000
}

test "a notch blocks its center and passes either side" {
  curve = Design { shape: :notch(532, 18), make: :hard, od: 6.0 }.curve(0)
  expect curve.least_at(532) >= 60_000 and curve.least_at(520) < 400 and curve.least_at(544) < 400
}
