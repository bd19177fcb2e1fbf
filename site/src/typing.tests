// Numbers that are typed a key at a time.
import test_tabs { BrowserTab, css, open_blank_tab }
import ./helpers {
  alerts, band_rows, diamond_rows, enter, link, move_to_chromium, pairs_only, summary,
}
import ./samples { Sample, fill_in, own_names }

with test_tabs

// What a field does with a key is up to the browser, so this opens a real one.
fn open_in(language: Str = "en-US") -> BrowserTab {
  tab = open_blank_tab()
  tab.set_language(language)
  tab.visit("/")
  move_to_chromium(tab)
  tab
}

test "the form refuses a number with a comma, and says why" {
  set_time_limit(120s)
  tab = open_in()
  for (field, text) in [
    ("Thickness in mm", "1,5"),
    ("Price in dollars", "12,50"),
    ("Price in dollars", "1,250"),
    ("Trust up to OD", "5,5"),
  ] {
    fill_in(tab, samples.drawer())
    tab.type(field, text)
    tab.click("Add filter")
    expect own_names(tab).is_empty() and tab.value(field) == text
    expect alerts(tab).contains("You typed {text}, which has a comma.")
  }

  samples.add(tab, Sample { ..samples.drawer(), thickness: "1.5" })
  expect tab.has_text(css(".own"), "25 × 1.5 mm") and summary(tab) == pairs_only(22)
}

test "an edge with a comma, or one that's far too fine, is refused with its reason" {
  tab = open_in()
  (text, reason) = each(
    ("52,8", "You typed 52,8, which has a comma."),
    ("526.5000000001", "nearest valid values are 526.5 and 526.6"),
  )
  tab.type("Band 2 from", text)
  tab.press(each("enter", "tab"))
  expect alerts(tab).contains(reason)
  tab.focus("Tilt")
  expect band_rows(tab) == diamond_rows and link(tab) == "/" and summary(tab) == pairs_only(18)
}

// A number with one stray key anywhere in it, or written in another way, or left out.
fn variations(number: Str) -> List<Text> {
  var texts: List<Text> = ["", "0{number}", "{number}e0", "{number}.0", "{number}.00000000001"]
  for at in 0..=number.size {
    for stray in [",", " ", ".", "/", "-", "o"] {
      texts.push("{number[..at]}{stray}{number[at..]}")
    }
  }

  texts
}

fn is_a_reason(text: Str) -> Bool {
  ["comma", "a number", "equal to", "nearest valid", "in tenths", "whole dollars"].any(
    words => text.contains(words)
  )
}

test "in a band or the mount, a number is taken as it was typed, or refused with its reason" {
  set_time_limit(120s)
  tab = open_in()
  (field, number): (Text, Text) = each(
    ("Depth in mm", "15"),
    ("Band 1 least percent", "85"),
    ("Band 2 from", "528"),
    ("Band 2 to", "538"),
    ("Band 3 least density", "10"),
  )
  before = tab.value(field)
  for text in variations(number) {
    tab.type(field, text)
    tab.press("tab")
    if alerts(tab).is_empty() {
      expect tab.value(field).to_float() == text.trim().to_float()
      tab.click("Undo")
    } else {
      expect alerts(tab).starts_with(field) and is_a_reason(alerts(tab))
    }

    expect tab.value(field) == before and tab.is_disabled("Undo")
  }
}

test "in the form, a number is taken as it was typed, or refused with its reason" {
  set_time_limit(5m)
  tab = open_in()
  (field, word_before) =
    each(("Thickness in mm", "× "), ("Price in dollars", "$"), ("Trust up to OD", "OD "))
  for text in variations("12") {
    if tab.count(css("form")) == 0 { fill_in(tab, samples.drawer()) }
    tab.type(field, text)
    tab.click("Add filter")
    if tab.texts(css(".own small")).first() is some(line) {
      taken = (line.cut_text(word_before).1 else panic("it's listed")).cut(' ').0.cut(',').0
      expect taken.to_float() == text.trim().to_float()
      tab.click("Undo")
    } else {
      expect is_a_reason(alerts(tab)) and tab.value(field) == text
    }
  }
}

test "a decimal comma is taken only if that's how the browser's language writes numbers" {
  set_time_limit(120s)
  (language, is_taken) = each(("de-DE", true), ("fr", true), ("ja", false), ("en-ZA", false))
  tab = open_in(language: language)
  enter(tab, "Band 2 from", "526,5")
  expect link(tab).contains("_block-526.5-537-") == is_taken
  expect alerts(tab).contains("comma") != is_taken
  fill_in(tab, Sample { ..samples.drawer(), thickness: "1,5", price: "12,00", trust: "5,5" })
  tab.click("Add filter")
  expect tab.texts(css(".own small")).has("Hard coating, 25 × 1.5 mm, $12, trusted to OD 5.5")
    == is_taken
}

test "the arrow keys and Depth's buttons go by each field's own step, and search at once" {
  tab = open_in()
  tab.press_in("Band 1 least percent", "up")
  tab.press_in("Band 2 least density", "down")
  tab.press_in("Depth in mm", "down")
  for _ in 0..2 { tab.click(css("[aria-label=Mount] .up")) }
  expect link(tab) == "/?find=25_7.1_0_pass-650-735-81_block-527-537-5.9_block-1058-1070-4.0"
}

test "Depth's buttons don't hide that an entry won't do" {
  tab = open_in()
  tab.type("Depth in mm", "4,5")
  tab.click(css("[aria-label=Mount] .up"))
  expect tab.value("Depth in mm") == "4,5" and tab.is_disabled("Undo")
}

test "a number's field lies under its label, and matches the select beside it" {
  tab = open_in()
  fill_in(tab, samples.drawer())
  for (field, beside) in [("Depth in mm", "Diameter"), ("Price in dollars", "Make")] {
    (box, other) = (tab.bounding_box(field), tab.bounding_box(beside))
    expect [box.y - other.y, box.width - other.width, box.height - other.height].all(
      it => it.abs() < 1.0
    )
  }
}

test "a refusal is still there after the next field has been filled in" {
  tab = open_in()
  tab.type("Band 2 from", "52,8")
  enter(tab, "Band 2 to", "540")
  expect band_rows(tab)[1] == "Block 527 540 6.0" and alerts(tab).starts_with("Band 2 from: ")
}

test "a refusal stays until it's dismissed or the entry is mended, and fits a phone" {
  tab = open_in()
  tab.resize(320, 600)
  enter(tab, "Depth in mm", "1,{"5".repeat(80)}")
  expect tab.attribute("Depth in mm", "aria-invalid") == "true"
  box = tab.bounding_box(css(".refusal"))
  expect box.x >= 0.0 and box.x + box.width <= 320.0 and box.y + box.height <= 600.0
  if each(true, false) { tab.click("Dismiss") } else { enter(tab, "Depth in mm", "7") }
  expect alerts(tab).is_empty() and tab.value("Depth in mm") == "7.0"
}
