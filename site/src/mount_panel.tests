import test_tabs { css, open_tab }
import ./hands { drag, hold, press }
import ./helpers { codes, enter, open_touch_screen, open_wide, summary }

with test_tabs

test "a 600 nm filter finds the sodium line only when it's tilted" {
  tab = open_tab("/")
  tab.click("Tilted sodium line")
  expect codes(tab) == ["BP600-H25"]
  expect tab.texts(css("#shift"))
    == ["Shift to the blue: hard coatings 1.8%, soft 3.2%, glass none."]
  tab.type("Tilt", "0")
  expect summary(tab) == "Nothing that fits the mount meets every band"
  tab.click("Undo")
  expect tab.value("Tilt") == "22" and codes(tab) == ["BP600-H25"]
}

test "a shallow mount leaves only the pair that fits it" {
  tab = open_tab("/")
  enter(tab, "Depth in mm", "5.5")
  expect codes(tab) == ["SP790-G25 + BP690-H25"]
  enter(tab, "Depth in mm", "5.4")
  expect summary(tab) == "Nothing that fits the mount meets every band"
}

test "both members of a pair have the mount's diameter" {
  tab = open_tab("/")
  tab.type("Diameter", "50 mm")
  expect codes(tab) == [
    "SP775-H50 + BP690-H50", "SP950-H50 + BP690-H50", "BP690-H50 + BP690-H50",
    "SP775-H50 + NF532-H50", "SP950-H50 + NF532-H50",
  ]
}

test "the chosen row stays in sight as the tilt changes, and other results start at the top" {
  tab = open_tab("/")
  tab.click("Page 2")
  tab.click("SP850-H25 + NF532-H25")
  tab.type("Tilt", "1")
  expect tab.attribute("SP850-H25 + NF532-H25", "aria-pressed") == "true"
  tab.click("Remove band 3")
  expect codes(tab)[0] == "BP690-H25"
}

test "a chosen row at the foot of its page stays in sight too" {
  tab = open_tab("/")
  tab.click("BP690-H25 + BP690-H25")
  tab.type("Tilt", "1")
  expect tab.attribute("BP690-H25 + BP690-H25", "aria-pressed") == "true"
}

test "a slide of the tilt that's interrupted is called off" {
  tab = open_touch_screen()
  hand = hold(tab, :tilt(0), :tilt(17), pointer: :finger)
  expect tab.value("Tilt") != "0"
  hand.interrupt()
  expect tab.value("Tilt") == "0" and tab.is_disabled("Undo")
}

test "a whole slide of the tilt is one step to undo" {
  tab = open_wide()
  hand = press(tab, :tilt(0))
  for degrees in [8, 17] { hand.move_to(:tilt(degrees)) }
  hand.lift()
  expect tab.value("Tilt") != "0"
  tab.click("Undo")
  expect tab.value("Tilt") == "0" and tab.is_disabled("Undo")
}

test "Escape calls off a whole slide, and the next one works as usual" {
  tab = open_wide()
  hand = hold(tab, :tilt(0), :tilt(17))
  expect tab.value("Tilt") == "17"
  tab.press("escape")
  for degrees in [18, 26] {
    hand.move_to(:tilt(degrees))
    expect tab.value("Tilt") == "0"
  }

  hand.lift()
  expect tab.value("Tilt") == "0" and tab.is_disabled("Undo")
  expect summary(tab) == "No single filter will do, but 18 stacked pairs meet every band"

  drag(tab, :tilt(26), :tilt(17))
  expect tab.value("Tilt") == "17"
  tab.click("Undo")
  expect tab.value("Tilt") == "0" and tab.is_disabled("Undo")
}

test "the arrow keys work after a slide that's called off, even if it ends far from the slider" {
  tab = open_wide()
  hand = press(tab, :tilt(17))
  if each(true, false) {
    tab.press("escape")
    hand.move_by(500.0, down: 290.0)
    hand.lift()
  } else {
    tab.fire_event("Tilt", "contextmenu")
  }

  for _ in 0..2 { tab.press("right") }
  expect tab.value("Tilt") == "2"
  tab.press("ctrl+z")
  expect tab.value("Tilt") == "1"
}

test "a second finger doesn't bring back a slide that's been called off" {
  tab = open_touch_screen()
  hand = press(tab, :tilt(17), pointer: :finger)
  tab.press("escape")
  press(tab, :tilt(35), pointer: :second_finger).lift()
  hand.move_to(:tilt(26))
  hand.lift()
  expect tab.value("Tilt") == "0" and tab.is_disabled("Undo")
}

test "a finger that scrolls the page from the slider leaves the tilt alone" {
  tab = open_touch_screen()
  hand = press(tab, :tilt(17), pointer: :finger)
  for up in [10.0, 30.0, 90.0] { hand.move_by(up / 2.0, down: -up) }
  hand.lift()
  expect tab.value("Tilt") == "0" and tab.is_disabled("Undo")
}
