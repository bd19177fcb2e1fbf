// A slide or a drag that comes while a number has been typed and not entered.
import test_tabs { BrowserTab }
import ./hands { drag, press }
import ./helpers { alerts, band_rows, link, open_touch_screen, pairs_only, summary }

with test_tabs

fn open_phone() -> BrowserTab { open_touch_screen(size: (390, 844)) }

test "a finger's slide first takes the depth that was typed, as a step of its own" {
  tab = open_phone()
  tab.type("Depth in mm", "4")
  drag(tab, :tilt(0), :tilt(10), pointer: :finger)
  expect summary(tab) == "Nothing that fits the mount meets every band"
  expect link(tab).contains("25_4.0_10_")
  tab.click("Undo")
  expect (tab.value("Depth in mm"), tab.value("Tilt")) == ("4.0", "0")
  tab.click("Undo")
  expect tab.value("Depth in mm") == "7.0" and summary(tab) == pairs_only(18)
}

test "a finger's slide first refuses a depth that won't do" {
  tab = open_phone()
  tab.type("Depth in mm", "40")
  drag(tab, :tilt(0), :tilt(10), pointer: :finger)
  expect alerts(tab).contains("less than or equal to 20")
  expect (tab.value("Depth in mm"), tab.value("Tilt")) == ("7.0", "10")
  expect summary(tab) == pairs_only(10)
}

test "a finger's drag first takes the edge that was typed, even if it's then interrupted" {
  tab = open_phone()
  tab.type("Band 1 from", "660.5")
  hand = press(tab, :upper(695, 0.8), pointer: :finger)

  // A finger has to go some way before the browser says that it has moved.
  for wavelength in [760, 715] { hand.move_to(:upper(wavelength, 0.8)) }
  if each(false, true) {
    hand.interrupt()
  } else {
    hand.lift()
    expect band_rows(tab)[0] == "Pass 680.5 755 80"
    tab.click("Undo")
  }

  expect band_rows(tab)[0] == "Pass 660.5 735 80" and link(tab).contains("_pass-660.5-735-80_")
  tab.click("Undo")
  expect band_rows(tab)[0] == "Pass 650 735 80" and tab.is_disabled("Undo")
}
