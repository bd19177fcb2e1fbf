import test_tabs { css, open_tab }
import ./helpers { band_rows, diamond_rows, pairs_only, summary }
import ./samples { Sample, add, own_names }

with test_tabs

test "a filter is listed as it was given" {
  tab = open_tab("/")
  add(tab, Sample { ..samples.fine(), diameter: "12.5 mm", make: "Soft coating", price: "1200" })
  expect tab.texts(css(".own > *"))
    == ["Fine", "Soft coating, 12.5 × 2.0 mm, $1,200, trusted to OD 12.0"]
}

test "adding or removing is one step to undo, in turn with the search's own" {
  tab = open_tab("/")
  add(tab, samples.drawer())
  tab.click("Remove band 3")
  add(tab, samples.fine())
  tab.click("Remove Drawer")
  states: List<(List<Text>, Int)> = [
    ([], 3),
    (["Drawer"], 3),
    (["Drawer"], 2),
    (["Drawer", "Fine"], 2),
    (["Fine"], 2),
  ]
  for (names, band_count) in reverse states[..4] {
    tab.click("Undo")
    expect own_names(tab) == names and band_rows(tab) == diamond_rows[..band_count]
  }

  expect tab.is_disabled("Undo") and summary(tab) == pairs_only(18)
  for (names, band_count) in states[1..] {
    tab.click("Redo")
    expect own_names(tab) == names and band_rows(tab) == diamond_rows[..band_count]
  }
}

test "my filters outlast Clear and the examples" {
  tab = open_tab("/")
  add(tab, samples.drawer())
  for button in ["Clear", "Microscope", "Diamond sensor"] { tab.click(button) }
  expect own_names(tab) == ["Drawer"] and summary(tab) == pairs_only(22)
}

test "undoing some typing in the form doesn't take back a filter" {
  tab = open_tab("/")
  add(tab, samples.drawer())
  samples.fill_in(tab, samples.fine())
  tab.press_in(each("Name", "Price in dollars"), "ctrl+z")
  expect own_names(tab) == ["Drawer"]
}
