import test_tabs { BrowserTab, css, open_tab }
import ./helpers { pairs_only, summary }
import ./samples { Sample, add, choose_file, fill_in, form_values, own_names }

with test_tabs

fn problem(tab: BrowserTab) -> Text { tab.texts(css("#form-problem")).join("") }

test "a refusal gives its reason, adds nothing, and keeps what was typed" {
  set_time_limit(120s)
  usual = Sample { ..samples.drawer(), diameter: "50 mm", make: "Soft coating", price: "12" }
  bad_name = "Give it a name of 1 to 24 characters, without “+”."
  (sample, reason): (Sample, Text) = each(
    (Sample { ..usual, unit: "Fraction" }, "Line 103 is over 110%. Is that the file's unit?"),
    (
      Sample { ..usual, text: usual.text.replace("404,0", "404;0,5") },
      "Line 4 isn't two numbers, a wavelength and a value.",
    ),
    (
      Sample { ..usual, text: usual.text.replace("404,0", "402,0") },
      "Line 4 repeats a wavelength.",
    ),
    (
      Sample { ..usual, text: usual.text.replace("404,0", "401,0") },
      "Line 4 is out of order. Wavelengths have to rise or fall throughout.",
    ),
    (
      Sample { ..usual, text: "0.4,50\n0.8,50\n" },
      "No point is within 350–1100 nm. Are the wavelengths in nanometers?",
    ),
    (Sample { ..usual, text: "" }, "The file has fewer than 2 points."),
    (Sample { ..usual, unit: "Choose…" }, "Choose the file's unit."),
    (Sample { ..usual, name: "bp690-h25" }, "There's already a filter called BP690-H25."),
    (Sample { ..usual, name: " BP690-H25 " }, "There's already a filter called BP690-H25."),
    (Sample { ..usual, name: "A + B" }, bad_name),
    (Sample { ..usual, name: "  " }, bad_name),
    (Sample { ..usual, thickness: "20.1" }, "Give a thickness from 1.0 to 20.0 mm, in tenths."),
    (Sample { ..usual, price: "9.5" }, "Give a price in whole dollars, from 0 to 9,999."),
    (Sample { ..usual, trust: "13" }, "Trust it up to an OD from 3.0 to 12.0, in tenths."),
  )
  tab = open_tab("/")
  fill_in(tab, sample)
  before = form_values(tab)
  tab.click("Add filter")
  expect problem(tab) == reason and form_values(tab) == before
  expect own_names(tab).is_empty() and tab.is_disabled("Undo") and summary(tab) == pairs_only(18)
}

test "the trust is refused first, then the name, the thickness, the price and a name that's taken" {
  tab = open_tab("/")
  fill_in(tab, Sample { ..samples.drawer(), trust: "2", thickness: "0", price: "x", name: "a+b" })
  tab.click("Add filter")
  expect problem(tab) == "Trust it up to an OD from 3.0 to 12.0, in tenths."
  for (field, text, next_reason) in [
    ("Trust up to OD", "6", "Give it a name of 1 to 24 characters, without “+”."),
    ("Name", "bp690-h25", "Give a thickness from 1.0 to 20.0 mm, in tenths."),
    ("Thickness in mm", "2", "Give a price in whole dollars, from 0 to 9,999."),
    ("Price in dollars", "0", "There's already a filter called BP690-H25."),
    ("Name", "Drawer", ""),
  ] {
    tab.type(field, text)
    expect problem(tab) == next_reason
  }

  tab.click("Add filter")
  expect summary(tab) == pairs_only(22)
}

test "an eleventh filter is refused until another is removed" {
  set_time_limit(120s)
  tab = open_tab("/")
  for i in 1..=10 { add(tab, Sample { ..samples.drawer(), name: "No. {i}" }) }
  fill_in(tab, samples.drawer())
  tab.click("Add filter")
  expect problem(tab) == "You have ten filters, which is the most. Remove one first."
  expect own_names(tab).size == 10
  tab.click("Remove No. 4")
  tab.click("Add filter")
  expect own_names(tab)[2..]
    == ["No. 3", "No. 5", "No. 6", "No. 7", "No. 8", "No. 9", "No. 10", "Drawer"]
}

test "each new filter starts with no unit, and trusted to OD 6" {
  tab = open_tab("/")
  fill_in(tab, samples.fine())
  tab.click(each("Add filter", "Cancel"))
  expect tab.is_focused("Choose a file")
  choose_file(tab, "next.csv", samples.drawer().text.bytes)
  expect form_values(tab) == ["", "standard", "", "", "hard", "", "6.0"] and problem(tab) == ""
}

test "a flawed file is named at once, and another can take its place" {
  tab = open_tab("/")
  fill_in(tab, Sample { ..samples.drawer(), text: "400,0\n" })
  expect problem(tab) == "The file has fewer than 2 points."

  // This heading has a degree sign in Latin-1, as an old instrument would write it.
  choose_file(tab, "mended.csv", concat(["At 0", [u8(0xb0)], "\n", samples.drawer().text]))
  expect problem(tab) == ""
  tab.click("Add filter")
  expect own_names(tab) == ["Drawer"] and summary(tab) == pairs_only(22)
}

// How far down the preview's logarithmic pane the brightest line is at 500 and at 700 nm.
fn previewed(tab: BrowserTab) -> List<Text> {
  line =
    tab.attribute(css(".still-log polyline:first-of-type"), "points") else panic("it has points")
  [500, 700].map(wavelength => line.split(' ').list()[wavelength - 350])
}

test "the curve shows before it's added, and follows the unit and the trust" {
  tab = open_tab("/")
  tab.type("Tilt", "30")
  choose_file(tab, "drawer.csv", samples.drawer().text.bytes)
  expect tab.count(css(".preview")) == 0
  tab.type("File's unit", "Percent")
  expect previewed(tab) == ["500,50.00", "700,0.30"]
    and tab.count(css(".still-log .unmeasured")) == 2
  expect tab.texts(css("#points")) == ["201 points, from 400.0 to 800.0 nm, at a tilt of 0°."]
  tab.type("Trust up to OD", "3")
  expect previewed(tab) == ["500,25.00", "700,0.30"]
  tab.type("File's unit", "OD")
  expect previewed(tab) == ["500,0.00", "700,25.00"]
  tab.type("File's unit", "Fraction")
  expect tab.count(css(".preview")) == 0 and own_names(tab).is_empty()
}

test "a file with missing readings, or in decibels, is refused at its first such line" {
  text = samples.drawer().text
  var with_gaps = text
  for wavelength in 700..=750 by 2 {
    with_gaps = with_gaps.replace("{wavelength},92", "{wavelength},-9999")
  }

  in_decibels = samples.drawer(dark: "-60").text.replace(",92", ",-0.4")
  (flawed, line): (Text, Int) = each((with_gaps, 152), (in_decibels, 2))
  tab = open_tab("/")
  fill_in(tab, Sample { ..samples.drawer(), text: flawed })
  tab.click("Add filter")
  expect own_names(tab).is_empty() and problem(tab) == too_negative(line)
}

fn too_negative(line: Int) -> Text {
  "Line {line} is under -10%, which is more than noise. Is it a missing reading, or in decibels?"
}

test "noise may go down to -10%, in Percent or in Fraction" {
  (unit, bright, least, under) =
    each(("Percent", ",92", "-10", "-10.1"), ("Fraction", ",0.92", "-0.1", "-0.11"))
  tab = open_tab("/")
  text = samples.drawer(dark: under).text.replace(",92", bright)
  fill_in(tab, Sample { ..samples.drawer(), text, unit })
  expect problem(tab) == too_negative(2)
  add(tab, Sample { ..samples.drawer(), text: text.replace(under, least), unit })
  expect summary(tab) == pairs_only(22)
}
