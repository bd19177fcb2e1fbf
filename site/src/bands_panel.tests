import test_tabs { open_tab }
import ./helpers { band_rows, codes, diamond_rows, enter, summary }

with test_tabs

test "without the infrared band single filters will do, until more blocking is asked for" {
  tab = open_tab("/")
  tab.click("Remove band 3")
  expect band_rows(tab) == diamond_rows[..2]
  expect summary(tab) == "4 single filters meet every band"
  expect codes(tab)[..4] == ["BP690-H25", "NF532-H25", "LP540-U25", "LP642-U25"]
  enter(tab, "Band 2 least density", "7.5")
  expect summary(tab).starts_with("No single filter will do")
}
