// Undo and Redo, by their buttons and by their keys.
import test_tabs { open_tab, wait }
import ./helpers {
  alerts, band_rows, codes, diamond_rows, enter, link, number_fields, pairs_only, shown, summary,
}
import ./samples { add, own_names }

with test_tabs

test "clearing and adding can be undone and redone" {
  tab = open_tab("/")
  for button in ["Clear", "Pass band", "Block band"] { tab.click(button) }
  expect band_rows(tab) == ["Pass 680 700 80", "Block 480 500 4.0"]
  tab.click("Undo")
  tab.click("Undo")
  tab.press("ctrl+z")
  expect band_rows(tab) == diamond_rows and tab.is_disabled("Undo")
  tab.click("Redo")
  expect band_rows(tab).is_empty() and codes(tab).is_empty()
}

test "adding or removing is one step to undo, in turn with the search's own" {
  set_time_limit(120s)
  tab = open_tab("/")
  add(tab, samples.drawer())
  tab.click("Remove band 3")
  add(tab, samples.fine())
  tab.click("Remove Drawer")
  states: List<(List<Text>, Int)> = [
    ([], 3),
    (["Drawer"], 3),
    (["Drawer"], 2),
    (["Drawer", "Fine"], 2),
    (["Fine"], 2),
  ]
  for (names, band_count) in reverse states[..4] {
    tab.click("Undo")
    expect own_names(tab) == names and band_rows(tab) == diamond_rows[..band_count]
  }

  expect tab.is_disabled("Undo") and summary(tab) == pairs_only(18)
  for (names, band_count) in states[1..] {
    tab.click("Redo")
    expect own_names(tab) == names and band_rows(tab) == diamond_rows[..band_count]
  }
}

test "Ctrl+Z after Enter takes back the whole change, and Ctrl+Shift+Z makes it again" {
  tab = open_tab("/")
  enter(tab, "Band 2 from", "600.2")
  for key in ["ctrl+z", "ctrl+shift+z", "ctrl+z"] {
    tab.press(key)
    expect (band_rows(tab)[1], summary(tab))
      == if key == "ctrl+z" {
        ("Block 527 537 6.0", pairs_only(18))
      } else {
        ("Block 600.2 610.2 6.0", pairs_only(10))
      }
  }

  tab.press("tab")
  expect link(tab).contains("block-527-537-6.0")
  tab.press_in("Band 2 from", "up")
  expect tab.value("Band 2 from") == "528"
  tab.press("ctrl+z")
  expect tab.value("Band 2 from") == "527"
  enter(tab, "Depth in mm", "4")
  tab.press("ctrl+z")
  expect tab.value("Depth in mm") == "7.0" and summary(tab) == pairs_only(18)
  expect tab.is_focused("Depth in mm")
}

test "Ctrl+Z takes back only typing while there's some that hasn't been entered" {
  tab = open_tab("/")
  tab.click("Remove band 3")
  tab.type("Band 2 from", "600")
  tab.press("ctrl+z")
  expect band_rows(tab) == diamond_rows[..2] and summary(tab) == "4 single filters meet every band"
  tab.press("ctrl+z")
  expect band_rows(tab) == diamond_rows
}

// One tab is given the keys. In the other, Undo and Redo are clicked, and typing that's going to be
// taken back is never done.
test "in any field, the keys do what the buttons do, apart from taking back typing" {
  set_time_limit(120s)
  (field, number) = each(number_fields)
  (keys, buttons) = (open_tab("/"), open_tab("/", browser: "another"))
  for tab in [keys, buttons] { tab.click("Pass band") }
  for last_key in ["enter", "up", "down"] {
    for typing in [none, some(number), some("600"), some("1,5")] {
      for tab in [keys, buttons] {
        tab.type(field, number)
        tab.press(last_key)
      }

      if typing is some(text) {
        keys.type(field, text)
        keys.press("ctrl+z")
        expect shown(keys) == shown(buttons)
      }

      for (key, button) in [("ctrl+z", "Undo"), ("ctrl+shift+z", "Redo"), ("ctrl+z", "Undo")] {
        keys.press(key)
        buttons.click(button)
        expect shown(keys) == shown(buttons) and keys.is_focused(field)
      }
    }
  }

  keys.press("tab")
  expect link(keys) == link(buttons) and alerts(keys).is_empty()
}

test "however often it's pressed elsewhere, Ctrl+Z takes back only what was typed there" {
  set_time_limit(120s)
  tab = open_tab("/")
  tab.click("Whole catalog")
  samples.choose_file(tab, "drawer.csv", samples.drawer().text.bytes)
  for (field, number) in number_fields { enter(tab, field, number) }
  elsewhere = each("Search by name or code", "Name", "Price in dollars")
  before = shown(tab)
  tab.type(elsewhere, "12")
  for _ in 0..4 { tab.press("ctrl+z") }
  expect tab.value(elsewhere) == "" and tab.is_focused(elsewhere)
  tab.press("tab")
  wait(1s)
  expect shown(tab) == before
}

test "Ctrl+Shift+Z makes one step again, and never drops what's being typed" {
  tab = open_tab("/")
  for key in ["up", "up", "up", "ctrl+z", "ctrl+z", "ctrl+z", "ctrl+shift+z"] {
    tab.press_in("Band 2 from", key)
  }

  expect tab.value("Band 2 from") == "528"

  // As with the button, the entry is made first, and then there's nothing to redo.
  tab.type("Band 2 from", "520")
  tab.press("ctrl+shift+z")
  expect link(tab).contains("block-520-537") and tab.is_disabled("Redo")
  tab.type("Band 2 from", "5")
  tab.press("ctrl+shift+z")
  expect tab.value("Band 2 from") == "5" and alerts(tab).is_empty()
}

test "Ctrl+Z in a band's field can take back that band, and the keys go on working" {
  tab = open_tab("/")
  tab.click("Pass band")
  tab.press_in("Band 4 to", "ctrl+z")
  expect band_rows(tab) == diamond_rows
  tab.press("ctrl+shift+z")
  expect band_rows(tab).size == 4
}

test "undoing some typing in the form doesn't take back a filter" {
  set_time_limit(120s)
  tab = open_tab("/")
  add(tab, samples.drawer())
  samples.fill_in(tab, samples.fine())
  tab.press_in(each("Name", "Price in dollars"), "ctrl+z")
  expect own_names(tab) == ["Drawer"]
}
