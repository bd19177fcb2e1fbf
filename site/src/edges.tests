// Bands whose edges have tenths, from the fields and the link to the figures.
import test_tabs { css, open_tab, role, wait }
import ./helpers {
  band_rows, codes, diamond_rows, downloaded, enter, figures, open_touch_screen, pairs_only,
  summary,
}

with test_tabs

test "a typed edge is searched, and is kept through Undo, Redo, a reload and a link" {
  tab = open_tab("/")
  enter(tab, "Band 3 from", "1058.5")
  expect summary(tab) == pairs_only(18) and codes(tab)[0] == "SP790-G25 + BP690-H25"
  expect figures(tab)[1] == "OD 6.05 at 1070 nm" and tab.is_visible("Block 1058.5–1070 nm")
  wait(1s)
  expect tab.address().ends_with("block-1058.5-1070-4.0")
  tab.click("Undo")
  expect band_rows(tab) == diamond_rows
  typed = diamond_rows[..2] + ["Block 1058.5 1070 4.0"]
  tab.click("Redo")
  expect band_rows(tab) == typed
  wait(1s)
  tab.reload()
  expect band_rows(tab) == typed
  expect band_rows(open_tab(tab.address(), browser: "another")) == typed
}

test "a link brings its tenths, and the CSV still has whole nanometers" {
  tab = open_tab("/?find=25_7.0_0_pass-680.5-720.5-80_block-627.8-637.8-5.0")
  expect band_rows(tab) == ["Pass 680.5 720.5 80", "Block 627.8 637.8 5.0"]
  expect summary(tab) == "2 single filters meet every band" and codes(tab)[0] == "NF633-H25"
  expect tab.texts(css("tbody td"))[5] == "$560" and figures(tab)[0] == "96.3% at 700 nm"
  text = downloaded(tab).text()
  expect text.lines()[1..].map(line => line.cut(',').0.to_int() else 0)
    == List.filled_by(751, i => 350 + i)
}

test "hydrogen's line can be given to a tenth" {
  tab = open_tab("/")
  tab.click("Nebula camera")
  enter(tab, "Band 1 from", "655.3")
  enter(tab, "Band 1 to", "656.7")
  expect band_rows(tab)[0] == "Pass 655.3 656.7 70"
  expect summary(tab) == "2 single filters meet every band" and codes(tab)[0] == "BP656-S50"
  expect tab.texts(css("tbody td"))[5] == "$264" and figures(tab)[1] == "OD 4.13 at 630 nm"
  expect tab.texts(css("#tolerance")) == ["Meets every band at a tilt of 0–8°."]
}

test "an edge that's too fine or out of range is refused with its reason" {
  tab = open_tab("/")
  (text, reason) = each(
    ("526.55", "nearest valid values are 526.5 and 526.6"),
    ("349.9", "greater than or equal to 350"),
    ("1100.1", "less than or equal to 1100"),
  )
  tab.type("Band 2 from", text)
  tab.press(each("enter", "tab"))
  expect tab.has_text(role(:alert), reason)
  tab.focus("Tilt")
  expect summary(tab) == pairs_only(18) and band_rows(tab) == diamond_rows
  expect tab.is_disabled("Undo")
}

test "a whole edge has no \".0\", even if it was typed with one" {
  tab = open_tab("/")
  enter(tab, "Band 1 from", "650.0")
  expect band_rows(tab) == diamond_rows and tab.is_disabled("Undo")
  tab.click("Copy link")
  expect tab.address() == "/?find=25_7.0_0_pass-650-735-80_block-527-537-6.0_block-1058-1070-4.0"
}

test "a link with an edge that's too fine is damaged" {
  tab = open_tab("/?find=25_7.0_0_pass-650-735-80_block-526.55-537-6.0")
  expect tab.is_visible("That link is damaged, so its bands couldn't be loaded.")
}

test "an edge that's typed past the other takes the band along, with its width in tenths" {
  tab = open_tab("/")
  enter(tab, "Band 2 from", "526.5")
  enter(tab, "Band 2 to", "537.2")
  enter(tab, "Band 2 from", "600.2")
  expect band_rows(tab)[1] == "Block 600.2 610.9 6.0"
  enter(tab, "Band 2 to", "600.1")
  expect band_rows(tab)[1] == "Block 589.4 600.1 6.0"
}

test "the arrow keys still move an edge by a nanometer" {
  tab = open_tab("/")
  enter(tab, "Band 3 to", "1099.5")
  tab.press_in("Band 3 to", "up")
  tab.press_in("Band 1 from", "down")
  tab.type("Band 2 from", "526.5")
  tab.press("up")
  expect band_rows(tab) == ["Pass 649 735 80", "Block 527.5 537 6.0", "Block 1058 1100 4.0"]
}

test "an arrow key goes on from what was typed, even through the edge's old value" {
  tab = open_tab("/")
  tab.type("Band 2 from", "528")
  for key in ["down", "down", "down", "enter"] { tab.press(key) }
  expect band_rows(tab)[1] == "Block 525 537 6.0"
}

test "an arrow key doesn't round an entry that will be refused" {
  tab = open_tab("/")
  tab.type("Band 2 from", each("526.55", "52", ""))
  tab.press("up")
  tab.focus("Tilt")
  expect band_rows(tab) == diamond_rows and tab.is_disabled("Undo")
}

test "the advice gives the edges of bands that overlap" {
  tab = open_tab("/?find=25_7.0_0_pass-650.5-735-80_block-700.2-710.8-6.0")
  expect summary(tab) == "Two bands contradict each other"
  expect tab.texts(css(".advice"))[0].starts_with("Where 650.5–735 nm and 700.2–710.8 nm overlap")
}

test "bands that only share a tested nanometer aren't said to overlap" {
  (edges, opening) = each(
    ("600-650.3-80_block-650.6-700", "600–650.3 nm and 650.6–700 nm are both tested at 650 nm"),
    ("651-700-80_block-600-650.1", "651–700 nm and 600–650.1 nm are both tested at 651 nm"),
  )
  tab = open_tab("/?find=25_7.0_0_pass-{edges}-6.0")
  expect tab.texts(css(".advice"))
    == ["{opening}, where no filter can both pass 80% and block to OD 6. Move them apart."]
}

test "the longest edges fit their fields at any width, in a touch screen's larger type" {
  tab = open_touch_screen(address: "/?find=25_7.0_0_block-1088.8-1099.9-10.0")
  for width in [320, 360, 389, 390, 414, 1041] {
    tab.resize(width, 800)
    expect not tab.overflows_horizontally(css("html"))
    expect not tab.overflows_horizontally("Band 1 least density")

    // At 54 pixels the text is cut short, by too little to count as an overflow.
    for field in ["Band 1 from", "Band 1 to"] {
      expect not tab.overflows_horizontally(field) and tab.bounding_box(field).width >= 60.0
    }
  }
}
