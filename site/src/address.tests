import test_tabs { open_tab, wait }
import ./helpers { band_rows, codes, diamond_rows }

with test_tabs

test "a link brings its bands, its mount and its tilt" {
  tab = open_tab("/?find=12.5_3.5_4_pass-650-735-80_block-527-537-6.0")
  expect band_rows(tab) == diamond_rows[..2]
  expect tab.value("Tilt") == "4" and tab.value("Depth in mm") == "3.5"
  expect codes(tab) == ["BP690-H12", "NF532-H12"]
}

test "a reload keeps the request, even one with no bands" {
  tab = open_tab("/")
  tab.click(each("Remove band 1", "Clear"))
  before = band_rows(tab)
  wait(1s)
  tab.reload()
  expect band_rows(tab) == before
}

test "the copied link has the very latest change" {
  tab = open_tab("/")
  tab.click("Remove band 3")
  tab.click("Copy link")
  link = tab.copied() else panic("nothing was copied")
  expect link.starts_with("http")
    and link.ends_with("/?find=25_7.0_0_pass-650-735-80_block-527-537-6.0")
}

test "a damaged link says so, and offers no filters" {
  tab = open_tab("/?find=25_7.0_0_pass-650-735-80_blo")
  expect tab.is_visible("That link is damaged, so its bands couldn't be loaded.")
  expect codes(tab).is_empty()
}

test "updating the address leaves alone what's being typed" {
  tab = open_tab("/")
  tab.click("Remove band 3")
  tab.type("Band 1 to", "7")
  wait(1s)
  expect tab.is_focused("Band 1 to") and tab.value("Band 1 to") == "7"
}
