// Ctrl+Z and Ctrl+Shift+Z in a field.
import test_tabs { css, open_tab }
import ./helpers { band_rows, diamond_rows, enter, link, pairs_only, summary }

with test_tabs

test "Ctrl+Z after Enter takes back the whole change, and Ctrl+Shift+Z makes it again" {
  tab = open_tab("/")
  enter(tab, "Band 2 from", "600.2")
  for key in ["ctrl+z", "ctrl+shift+z", "ctrl+z"] {
    tab.press(key)
    expect (band_rows(tab)[1], summary(tab))
      == if key == "ctrl+z" {
        ("Block 527 537 6.0", pairs_only(18))
      } else {
        ("Block 600.2 610.2 6.0", pairs_only(10))
      }
  }

  tab.press("tab")
  expect link(tab).contains("block-527-537-6.0")
  tab.press_in("Band 2 from", "up")
  expect tab.value("Band 2 from") == "528"
  tab.press("ctrl+z")
  expect tab.value("Band 2 from") == "527"
  enter(tab, "Depth in mm", "4")
  tab.press("ctrl+z")
  expect tab.value("Depth in mm") == "7.0" and summary(tab) == pairs_only(18)
  expect tab.is_focused("Depth in mm")
}

test "Ctrl+Z takes back only typing while there's some that hasn't been entered" {
  tab = open_tab("/")
  tab.click("Remove band 3")
  tab.type("Band 2 from", "600")
  tab.press("ctrl+z")
  expect band_rows(tab) == diamond_rows[..2] and summary(tab) == "4 single filters meet every band"
  tab.press("ctrl+z")
  expect band_rows(tab) == diamond_rows
}
