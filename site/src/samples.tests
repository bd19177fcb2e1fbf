// The owner's two filters, as they'd be typed into the form.
import test_tabs { BrowserTab, becomes_true, css }
import ./drawer { OwnFilter }
import ./scan_files

pub data Sample {
  name: Text,
  text: Text,
  unit: Text,
  price: Text = "0",
  trust: Text = "6.0",
  thickness: Text = "2.0",
  diameter: Text = "25 mm",
  make: Text = "Hard coating",
}

pub fn drawer(dark: Str = "0", without: List<Int> = []) -> Sample {
  var text = "Wavelength (nm),%T\n"
  for wavelength in 400..=800 by 2 {
    if without.has(wavelength) { continue }
    text.add("{wavelength},{if wavelength <= 600 { dark } else { "92" }}\n")
  }

  Sample { name: "Drawer", text, unit: "Percent" }
}

// The same, as it is once it's been added.
pub fn added_drawer() -> OwnFilter {
  OwnFilter {
    name: "Drawer",
    diameter: :standard,
    thickness: 2.0,
    price: 0,
    make: :hard,
    trust: 6.0,
    scan: Frozen.of(scan_files.read(drawer().text, :percent, 6.0)),
  }
}

pub fn fine(is_flawed: Bool = false) -> Sample {
  var text = ""
  for step in 0..=3750 {
    tenths = 11_000 - step * 2
    od = match tenths {
      5324 if is_flawed => "3"
      7006 if is_flawed => "1"
      6400..=7500 => "0.02"
      else => "7"
    }

    text.add("{tenths / 10}.{tenths % 10}\t{od}\r\n")
  }

  Sample { name: "Fine", text, unit: "OD", price: "200", trust: "12" }
}

pub fn choose_file(tab: BrowserTab, name: Str, contents: [u8]) {
  tab.add_file(name, "text/csv", contents)
  tab.type("Choose a file", name)
  expect becomes_true(5s, () => tab.texts(css(".file")) == [name])
}

pub fn fill_in(tab: BrowserTab, sample: Sample) {
  choose_file(tab, "scan.csv", sample.text.bytes)
  tab.type("Name", sample.name)
  tab.type("Filter diameter", sample.diameter)
  tab.type("Thickness in mm", sample.thickness)
  tab.type("Price in dollars", sample.price)
  tab.type("Make", sample.make)
  tab.type("File's unit", sample.unit)
  tab.type("Trust up to OD", sample.trust)
}

pub fn add(tab: BrowserTab, sample: Sample) {
  fill_in(tab, sample)
  tab.click("Add filter")
  expect own_names(tab).last() == sample.name
}

pub fn own_names(tab: BrowserTab) -> List<Text> { tab.texts(css(".own strong")) }

pub fn warnings(tab: BrowserTab) -> List<Text> { tab.texts(css(".drawer > [role=alert]")) }

pub fn form_values(tab: BrowserTab) -> List<Text> {
  [
    "Name", "Filter diameter", "Thickness in mm", "Price in dollars", "Make", "File's unit",
    "Trust up to OD",
  ].map(field => tab.value(field))
}
