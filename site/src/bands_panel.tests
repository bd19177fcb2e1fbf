import test_tabs { open_tab, role }
import ./helpers { band_rows, codes, diamond_rows, enter, summary }

with test_tabs

test "without the infrared band single filters will do, until more blocking is asked for" {
  tab = open_tab("/")
  tab.click("Remove band 3")
  expect band_rows(tab) == diamond_rows[..2]
  expect summary(tab) == "4 single filters meet every band"
  expect codes(tab)[..4] == ["BP690-H25", "NF532-H25", "LP540-U25", "LP642-U25"]
  enter(tab, "Band 2 least density", "7.5")
  expect summary(tab).starts_with("No single filter will do")
}

test "an end that's typed past the other takes the band along" {
  tab = open_tab("/")
  enter(tab, "Band 2 from", "800")
  enter(tab, "Band 3 from", "1095")
  enter(tab, "Band 1 to", "400")
  expect band_rows(tab) == ["Pass 350 400 80", "Block 800 810 6.0", "Block 1095 1100 4.0"]
}

test "an entry that makes no sense changes nothing" {
  tab = open_tab("/")
  (field, text) = each(
    ("Band 1 from", "200"),
    ("Band 1 to", "red"),
    ("Band 1 to", ""),
    ("Band 1 least percent", "100"),
    ("Band 2 least density", "0"),
    ("Depth in mm", "-1"),
  )
  enter(tab, field, text)
  tab.focus("Tilt")
  expect band_rows(tab) == diamond_rows and tab.value("Depth in mm") == "7.0"
  expect tab.is_disabled("Undo")
}

test "an entry that's out of range is told the limit" {
  tab = open_tab("/")
  tab.type("Band 1 from", "200")
  tab.press("tab")
  expect tab.has_text(role(:alert), "350")
}

test "removing a band keeps what was being typed in a later one" {
  tab = open_tab("/")
  tab.type("Band 2 to", "540")
  tab.click("Remove band 1")
  expect band_rows(tab) == ["Block 527 540 6.0", "Block 1058 1070 4.0"]
}

test "clearing and adding can be undone and redone" {
  tab = open_tab("/")
  for button in ["Clear", "Pass band", "Block band"] { tab.click(button) }
  expect band_rows(tab) == ["Pass 680 700 80", "Block 480 500 4.0"]
  tab.click("Undo")
  tab.click("Undo")
  tab.press("ctrl+z")
  expect band_rows(tab) == diamond_rows and tab.is_disabled("Undo")
  tab.click("Redo")
  expect band_rows(tab).is_empty() and codes(tab).is_empty()
}
