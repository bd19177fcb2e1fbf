// Typing a number, in a band, the mount or the form.
import test_tabs { BrowserTab, css, open_blank_tab, open_tab, role, wait }
import ./hands { Place, Pointer, drag, gesture_starts, press }
import ./helpers {
  alerts, band_rows, codes, diamond_rows, enter, figures, link, move_to_chromium, number_fields,
  open_touch_screen, pairs_only, shown, summary,
}
import ./samples { Sample, choose_file, fill_in, form_values, own_names }

with test_tabs

// What a field does with a key is up to the browser, so this opens a real one.
fn open_in(language: Str = "en-US") -> BrowserTab {
  tab = open_blank_tab()
  tab.set_language(language)
  tab.visit("/")
  move_to_chromium(tab)
  tab
}

// What's taken.

test "a typed edge is searched, and is kept through Undo, Redo, a reload and a link" {
  tab = open_tab("/")
  enter(tab, "Band 3 from", "1058.5")
  expect summary(tab) == pairs_only(18) and codes(tab)[0] == "SP790-G25 + BP690-H25"
  expect figures(tab)[1] == "OD 6.05 at 1070 nm" and tab.is_visible("Block 1058.5–1070 nm")
  wait(1s)
  expect tab.address().ends_with("block-1058.5-1070-4.0")
  tab.click("Undo")
  expect band_rows(tab) == diamond_rows
  typed = diamond_rows[..2] + ["Block 1058.5 1070 4.0"]
  tab.click("Redo")
  expect band_rows(tab) == typed
  wait(1s)
  tab.reload()
  expect band_rows(tab) == typed
  expect band_rows(open_tab(tab.address(), browser: "another")) == typed
}

test "hydrogen's line can be given to a tenth" {
  tab = open_tab("/")
  tab.click("Nebula camera")
  enter(tab, "Band 1 from", "655.3")
  enter(tab, "Band 1 to", "656.7")
  expect band_rows(tab)[0] == "Pass 655.3 656.7 70"
  expect summary(tab) == "2 single filters meet every band" and codes(tab)[0] == "BP656-S50"
  expect tab.texts(css("tbody td"))[5] == "$264" and figures(tab)[1] == "OD 4.13 at 630 nm"
  expect tab.texts(css("#tolerance")) == ["Meets every band at a tilt of 0–8°."]
}

test "a whole edge has no \".0\", even if it was typed with one" {
  tab = open_tab("/")
  enter(tab, "Band 1 from", "650.0")
  expect band_rows(tab) == diamond_rows and tab.is_disabled("Undo")
  tab.click("Copy link")
  expect tab.address() == "/?find=25_7.0_0_pass-650-735-80_block-527-537-6.0_block-1058-1070-4.0"
}

test "an end that's typed past the other takes the band along" {
  tab = open_tab("/")
  enter(tab, "Band 2 from", "800")
  enter(tab, "Band 3 from", "1095")
  enter(tab, "Band 1 to", "400")
  expect band_rows(tab) == ["Pass 350 400 80", "Block 800 810 6.0", "Block 1095 1100 4.0"]
}

test "an edge that's typed past the other takes the band along, with its width in tenths" {
  tab = open_tab("/")
  enter(tab, "Band 2 from", "526.5")
  enter(tab, "Band 2 to", "537.2")
  enter(tab, "Band 2 from", "600.2")
  expect band_rows(tab)[1] == "Block 600.2 610.9 6.0"
  enter(tab, "Band 2 to", "600.1")
  expect band_rows(tab)[1] == "Block 589.4 600.1 6.0"
}

test "a whole percent may be typed with a point, and with spaces around it" {
  tab = open_tab("/")
  enter(tab, "Band 1 least percent", " 85.0 ")
  expect band_rows(tab)[0] == "Pass 650 735 85" and alerts(tab).is_empty()
}

// What's refused.

test "an entry that makes no sense changes nothing" {
  tab = open_tab("/")
  (field, text) = each(
    ("Band 1 from", "200"),
    ("Band 1 to", "red"),
    ("Band 1 to", ""),
    ("Band 1 least percent", "100"),
    ("Band 2 least density", "0"),
    ("Depth in mm", "-1"),
  )
  enter(tab, field, text)
  tab.focus("Tilt")
  expect band_rows(tab) == diamond_rows and tab.value("Depth in mm") == "7.0"
  expect tab.is_disabled("Undo")
}

test "an edge that's too fine or out of range is refused with its reason" {
  tab = open_tab("/")
  (text, reason) = each(
    ("526.55", "nearest valid values are 526.5 and 526.6"),
    ("349.9", "greater than or equal to 350"),
    ("1100.1", "less than or equal to 1100"),
  )
  tab.type("Band 2 from", text)
  tab.press(each("enter", "tab"))
  expect tab.has_text(role(:alert), reason)
  tab.focus("Tilt")
  expect summary(tab) == pairs_only(18) and band_rows(tab) == diamond_rows
  expect tab.is_disabled("Undo")
}

test "an edge with a comma, or one that's far too fine, is refused with its reason" {
  tab = open_in()
  (text, reason) = each(
    ("52,8", "You typed 52,8, which has a comma."),
    ("526.5000000001", "nearest valid values are 526.5 and 526.6"),
  )
  tab.type("Band 2 from", text)
  tab.press(each("enter", "tab"))
  expect alerts(tab).contains(reason)
  tab.focus("Tilt")
  expect band_rows(tab) == diamond_rows and link(tab) == "/" and summary(tab) == pairs_only(18)
}

test "the form refuses a number with a comma, and says why" {
  set_time_limit(120s)
  tab = open_in()
  for (field, text) in [
    ("Thickness in mm", "1,5"),
    ("Price in dollars", "12,50"),
    ("Price in dollars", "1,250"),
    ("Trust up to OD", "5,5"),
  ] {
    fill_in(tab, samples.drawer())
    tab.type(field, text)
    tab.click("Add filter")
    expect own_names(tab).is_empty() and tab.value(field) == text
    expect alerts(tab).contains("You typed {text}, which has a comma.")
  }

  samples.add(tab, Sample { ..samples.drawer(), thickness: "1.5" })
  expect tab.has_text(css(".own"), "25 × 1.5 mm") and summary(tab) == pairs_only(22)
}

test "a decimal comma is taken only if that's how the browser's language writes numbers" {
  set_time_limit(120s)
  (language, is_taken) = each(("de-DE", true), ("fr", true), ("ja", false), ("en-ZA", false))
  tab = open_in(language: language)
  enter(tab, "Band 2 from", "526,5")
  expect link(tab).contains("_block-526.5-537-") == is_taken
  expect alerts(tab).contains("comma") != is_taken
  fill_in(tab, Sample { ..samples.drawer(), thickness: "1,5", price: "12,00", trust: "5,5" })
  tab.click("Add filter")
  expect tab.texts(css(".own small")).has("Hard coating, 25 × 1.5 mm, $12, trusted to OD 5.5")
    == is_taken
}

test "a refusal is still there after the next field has been filled in" {
  tab = open_in()
  tab.type("Band 2 from", "52,8")
  enter(tab, "Band 2 to", "540")
  expect band_rows(tab)[1] == "Block 527 540 6.0" and alerts(tab).starts_with("Band 2 from: ")
}

test "a refusal stays until it's dismissed or the entry is mended, and fits a phone" {
  tab = open_in()
  tab.resize(320, 600)
  enter(tab, "Depth in mm", "1,{"5".repeat(80)}")
  expect tab.attribute("Depth in mm", "aria-invalid") == "true"
  box = tab.bounding_box(css(".refusal"))
  expect box.x >= 0.0 and box.x + box.width <= 320.0 and box.y + box.height <= 600.0
  if each(true, false) { tab.click("Dismiss") } else { enter(tab, "Depth in mm", "7") }
  expect alerts(tab).is_empty() and tab.value("Depth in mm") == "7.0"
}

test "Ctrl+Z takes back a refused entry with its refusal, and Escape leaves an entry alone" {
  tab = open_in()
  enter(tab, "Band 2 from", "52,8")
  expect alerts(tab).starts_with("Band 2 from: You typed 52,8")
  tab.press("ctrl+z")
  expect tab.value("Band 2 from") == "527" and alerts(tab).is_empty()
  tab.type("Band 2 from", "520")
  tab.press("escape")
  expect tab.value("Band 2 from") == "520" and summary(tab) == pairs_only(18)
  tab.press("tab")
  expect band_rows(tab)[1] == "Block 520 537 6.0" and summary(tab) == pairs_only(14)
}

// A number with one stray key anywhere in it, or written in another way, or left out.
fn variations(number: Str) -> List<Text> {
  var texts: List<Text> = ["", "0{number}", "{number}e0", "{number}.0", "{number}.00000000001"]
  for at in 0..=number.size {
    for stray in [",", " ", ".", "/", "-", "o"] {
      texts.push("{number[..at]}{stray}{number[at..]}")
    }
  }

  texts
}

fn is_a_reason(text: Str) -> Bool {
  ["comma", "a number", "equal to", "nearest valid", "in tenths", "whole dollars"].any(
    words => text.contains(words)
  )
}

test "in a band or the mount, a number is taken as it was typed, or refused with its reason" {
  set_time_limit(120s)
  tab = open_in()
  (field, number): (Text, Text) = each(
    ("Depth in mm", "15"),
    ("Band 1 least percent", "85"),
    ("Band 2 from", "528"),
    ("Band 2 to", "538"),
    ("Band 3 least density", "10"),
  )
  before = tab.value(field)
  for text in variations(number) {
    tab.type(field, text)
    tab.press("tab")
    if alerts(tab).is_empty() {
      expect tab.value(field).to_float() == text.trim().to_float()
      tab.click("Undo")
    } else {
      expect alerts(tab).starts_with(field) and is_a_reason(alerts(tab))
    }

    expect tab.value(field) == before and tab.is_disabled("Undo")
  }
}

test "in the form, a number is taken as it was typed, or refused with its reason" {
  set_time_limit(5m)
  tab = open_in()
  (field, word_before) =
    each(("Thickness in mm", "× "), ("Price in dollars", "$"), ("Trust up to OD", "OD "))
  for text in variations("12") {
    if tab.count(css("form")) == 0 { fill_in(tab, samples.drawer()) }
    tab.type(field, text)
    tab.click("Add filter")
    if tab.texts(css(".own small")).first() is some(line) {
      taken = (line.cut_text(word_before).1 else panic("it's listed")).cut(' ').0.cut(',').0
      expect taken.to_float() == text.trim().to_float()
      tab.click("Undo")
    } else {
      expect is_a_reason(alerts(tab)) and tab.value(field) == text
    }
  }
}

// The arrow keys, and the small buttons.

test "the arrow keys and Depth's buttons go by each field's own step, and search at once" {
  tab = open_in()
  tab.press_in("Band 1 least percent", "up")
  tab.press_in("Band 2 least density", "down")
  tab.press_in("Depth in mm", "down")
  for _ in 0..2 { tab.click(css("[aria-label=Mount] .up")) }
  expect link(tab) == "/?find=25_7.1_0_pass-650-735-81_block-527-537-5.9_block-1058-1070-4.0"
}

test "the arrow keys move an edge by a nanometer" {
  tab = open_tab("/")
  enter(tab, "Band 3 to", "1099.5")
  tab.press_in("Band 3 to", "up")
  tab.press_in("Band 1 from", "down")
  tab.type("Band 2 from", "526.5")
  tab.press("up")
  expect band_rows(tab) == ["Pass 649 735 80", "Block 527.5 537 6.0", "Block 1058 1100 4.0"]
}

test "an arrow key goes on from what was typed, even through the edge's old value" {
  tab = open_tab("/")
  tab.type("Band 2 from", "528")
  for key in ["down", "down", "down", "enter"] { tab.press(key) }
  expect band_rows(tab)[1] == "Block 525 537 6.0"
}

test "an arrow key doesn't round an entry that will be refused" {
  tab = open_tab("/")
  tab.type("Band 2 from", each("526.55", "52", ""))
  tab.press("up")
  tab.focus("Tilt")
  expect band_rows(tab) == diamond_rows and tab.is_disabled("Undo")
}

test "an arrow key takes an empty depth or percent to its least" {
  tab = open_tab("/")
  for (field, key, least) in [("Depth in mm", "up", "1.0"), ("Band 1 least percent", "down", "1")] {
    tab.type(field, "")
    tab.press(key)
    expect tab.value(field) == least
  }
}

test "an arrow key at a number's limit changes nothing, and isn't a step" {
  tab = open_tab("/?find=25_20.0_0_pass-650-735-99_block-527-537-10.0")
  before = shown(tab)
  for field in ["Depth in mm", "Band 1 least percent", "Band 2 least density"] {
    tab.press_in(field, "up")
    expect shown(tab) == before and tab.is_disabled("Undo")
  }
}

test "Depth's buttons don't hide that an entry won't do" {
  tab = open_in()
  tab.type("Depth in mm", "4,5")
  tab.click(css("[aria-label=Mount] .up"))
  expect tab.value("Depth in mm") == "4,5" and tab.is_disabled("Undo")
}

test "the arrow keys step the form's numbers, within their limits" {
  tab = open_tab("/")
  choose_file(tab, "drawer.csv", samples.drawer().text.bytes)
  for _ in 0..2 { tab.press_in("Thickness in mm", "up") }
  tab.type("Price in dollars", "9998")
  for _ in 0..2 { tab.press("up") }
  tab.press_in("Trust up to OD", "down")
  expect form_values(tab) == ["", "standard", "1.1", "9999", "hard", "", "5.9"]
}

test "Depth's buttons first take or refuse what was typed in another field" {
  tab = open_in()
  (text, edge) = each(("660.5", "660.5"), ("66,5", "650"))
  tab.type("Band 1 from", text)
  tab.hover("Depth in mm")
  tab.click(css("[aria-label=Mount] .up"))
  expect link(tab).contains("25_7.1_0_pass-{edge}-735-80_")
  expect alerts(tab).starts_with("Band 1 from: ") == (edge != text)
  tab.click("Undo")
  expect (tab.value("Band 1 from"), tab.value("Depth in mm")) == (edge, "7.0")
}

// What else may happen before an entry has been entered.

test "removing a band keeps what was being typed in a later one" {
  tab = open_tab("/")
  tab.type("Band 2 to", "540")
  tab.click("Remove band 1")
  expect band_rows(tab) == ["Block 527 540 6.0", "Block 1058 1070 4.0"]
}

test "a tap that adds a band first takes the edge that was typed, as a step of its own" {
  tab = open_touch_screen()
  tab.type("Band 1 from", "660.5")
  tab.tap("Pass band")
  typed: List<Text> = ["Pass 660.5 735 80"] + diamond_rows[1..]
  expect band_rows(tab) == typed + ["Pass 680 700 80"]
  tab.tap("Undo")
  expect band_rows(tab) == typed
  tab.tap("Undo")
  expect band_rows(tab) == diamond_rows
}

test "a tap on an example first takes the depth that was typed, as a step of its own" {
  tab = open_touch_screen()
  tab.type("Depth in mm", "5.5")
  tab.tap("Microscope")
  tab.tap("Undo")
  expect band_rows(tab) == diamond_rows and tab.value("Depth in mm") == "5.5"
  expect summary(tab) == "No single filter will do, but 1 stacked pair meets every band"
  tab.tap("Undo")
  expect tab.value("Depth in mm") == "7.0" and summary(tab) == pairs_only(18)
}

test "a change first takes what was typed, even if the field keeps the focus" {
  tab = open_tab("/")
  tab.type("Band 1 from", "660.5")
  tab.fire_event(each("Block band", "Remove band 3", "Clear"), "click")
  expect not link(tab).contains("pass-650")
  tab.fire_event("Undo", "click")
  expect link(tab) == "/?find=25_7.0_0_pass-660.5-735-80_block-527-537-6.0_block-1058-1070-4.0"
}

test "a click on Undo first takes what was typed, and so takes back just that" {
  tab = open_tab("/")
  tab.click("Remove band 3")
  tab.type("Depth in mm", "3")
  tab.click("Undo")
  expect tab.value("Depth in mm") == "7.0" and band_rows(tab) == diamond_rows[..2]
  expect summary(tab) == "4 single filters meet every band"
  tab.click("Redo")
  expect tab.value("Depth in mm") == "3.0"
  expect summary(tab) == "Nothing that fits the mount meets every band"
}

test "updating the address leaves alone what's being typed" {
  tab = open_tab("/")

  // The second change reaches the address only after the typing has begun.
  for button in ["Remove band 3", "Remove band 2"] { tab.click(button) }
  tab.type("Band 1 to", "7")
  before = tab.address()
  wait(1s)
  expect tab.address() != before
  expect tab.is_focused("Band 1 to") and tab.value("Band 1 to") == "7"
}

fn open_phone() -> BrowserTab { open_touch_screen(size: (390, 844)) }

test "a finger's slide first takes the depth that was typed, as a step of its own" {
  tab = open_phone()
  tab.type("Depth in mm", "4")
  drag(tab, :tilt(0), :tilt(10), pointer: :finger)
  expect summary(tab) == "Nothing that fits the mount meets every band"
  expect link(tab).contains("25_4.0_10_")
  tab.click("Undo")
  expect (tab.value("Depth in mm"), tab.value("Tilt")) == ("4.0", "0")
  tab.click("Undo")
  expect tab.value("Depth in mm") == "7.0" and summary(tab) == pairs_only(18)
}

test "a finger's slide first refuses a depth that won't do" {
  tab = open_phone()
  tab.type("Depth in mm", "40")
  drag(tab, :tilt(0), :tilt(10), pointer: :finger)
  expect alerts(tab).contains("less than or equal to 20")
  expect (tab.value("Depth in mm"), tab.value("Tilt")) == ("7.0", "10")
  expect summary(tab) == pairs_only(10)
}

test "a finger's drag first takes the edge that was typed, even if it's then interrupted" {
  tab = open_phone()
  tab.type("Band 1 from", "660.5")
  hand = press(tab, :upper(695, 0.8), pointer: :finger)

  // A finger has to go some way before the browser says that it has moved.
  for wavelength in [760, 715] { hand.move_to(:upper(wavelength, 0.8)) }
  if each(false, true) {
    hand.interrupt()
  } else {
    hand.lift()
    expect band_rows(tab)[0] == "Pass 680.5 755 80"
    tab.click("Undo")
  }

  expect band_rows(tab)[0] == "Pass 660.5 735 80" and link(tab).contains("_pass-660.5-735-80_")
  tab.click("Undo")
  expect band_rows(tab)[0] == "Pass 650 735 80" and tab.is_disabled("Undo")
}

type Timing = before | refused_before | during

test "once a gesture ends, the results and the link are for the numbers that the fields show" {
  set_time_limit(5m)
  tab = open_touch_screen()
  start = each(gesture_starts() + [Place.share_of("Shortest wavelength in view", 0.08, 0.5)])
  pointer = each(Pointer.mouse, Pointer.finger)
  timing = each(Timing.all)
  fresh = open_tab("/", browser: "another")
  for i, (field, number) in number_fields {
    tab.visit("/")
    if timing != :during {
      tab.type(field, if timing == :before { number } else { "2000" })
    }

    hand = press(tab, start, pointer: pointer)
    hand.move_by(40.0)
    if timing == :during { tab.type(field, number) }
    if pointer == :finger and i % 2 == 1 { hand.interrupt() } else { hand.lift() }

    expect (tab.value(field) == number) == (timing != :refused_before)
    expect alerts(tab).starts_with(field) == (timing == :refused_before)
    fresh.visit(link(tab))
    expect shown(fresh) == shown(tab)
  }
}

// How a field looks.

test "a number's field lies under its label, and matches the select beside it" {
  tab = open_in()
  fill_in(tab, samples.drawer())
  for (field, beside) in [("Depth in mm", "Diameter"), ("Price in dollars", "Make")] {
    (box, other) = (tab.bounding_box(field), tab.bounding_box(beside))
    expect [box.y - other.y, box.width - other.width, box.height - other.height].all(
      it => it.abs() < 1.0
    )
  }
}

test "the longest edges fit their fields at any width, in a touch screen's larger type" {
  tab = open_touch_screen(address: "/?find=25_7.0_0_block-1088.8-1099.9-10.0")
  for width in [320, 360, 389, 390, 414, 1041] {
    tab.resize(width, 800)
    expect not tab.overflows_horizontally(css("html"))
    expect not tab.overflows_horizontally("Band 1 least density")

    // At 54 pixels the text is cut short, by too little to count as an overflow.
    for field in ["Band 1 from", "Band 1 to"] {
      expect not tab.overflows_horizontally(field) and tab.bounding_box(field).width >= 60.0
    }
  }
}
