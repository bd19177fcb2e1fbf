// The owner's two filters, as they'd be typed into the form.

pub data Sample {
  name: Text,
  text: Text,
  unit: Text,
  price: Text = "0",
  trust: Text = "6.0",
  thickness: Text = "2.0",
  diameter: Text = "25 mm",
  make: Text = "Hard coating",
}

pub fn drawer(dark: Str = "0", without: List<Int> = []) -> Sample {
  var text = "Wavelength (nm),%T\n"
  for wavelength in 400..=800 by 2 {
    if without.has(wavelength) { continue }
    text.add("{wavelength},{if wavelength <= 600 { dark } else { "92" }}\n")
  }

  Sample { name: "Drawer", text, unit: "Percent" }
}

pub fn fine(is_flawed: Bool = false) -> Sample {
  var text = ""
  for step in 0..=3750 {
    tenths = 11_000 - step * 2
    od = match tenths {
      5324 if is_flawed => "3"
      7006 if is_flawed => "1"
      6400..=7500 => "0.02"
      else => "7"
    }

    text.add("{tenths / 10}.{tenths % 10}\t{od}\r\n")
  }

  Sample { name: "Fine", text, unit: "OD", price: "200", trust: "12" }
}
