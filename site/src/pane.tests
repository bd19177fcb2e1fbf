import test_tabs { BrowserTab, css }
import ./hands { drag, hold, press }
import ./helpers { band_rows, diamond_rows, enter, open_touch_screen, open_wide, summary }

with test_tabs

test "a drag marks a passed band above and a blocked one below, in either direction" {
  tab = open_wide()
  tab.click("Clear")
  drag(tab, :upper(600, 0.5), :upper(700, 0.25))
  drag(tab, :lower(540, 0.1), :lower(500, 0.375))
  expect band_rows(tab) == ["Pass 600 700 75", "Block 500 540 4.5"]
  tab.click("Undo")
  expect band_rows(tab) == ["Pass 600 700 75"]
}

test "a band is moved, widened and deepened by its grips" {
  tab = open_wide()
  drag(tab, :upper(670, 0.8), :upper(690, 0.8))
  drag(tab, :lower(524, 0.1), :lower(504, 0.1))
  drag(tab, :lower(520, 0.5), :lower(520, 0.625))
  drag(tab, :lower(1073, 0.05), :lower(1003, 0.05))
  expect band_rows(tab) == ["Pass 670 755 80", "Block 507 537 7.5", "Block 1000 1058 4.0"]
}

test "a drag that leaves the pane stops at the ends of the scales" {
  tab = open_wide()
  drag(tab, :lower(400, 0.5), :lower(320, 1.1))
  expect band_rows(tab)[3] == "Block 350 400 10.0"
}

fn open_with_tenths() -> BrowserTab {
  tab = open_wide()
  for (field, text) in [("from", "526.5"), ("to", "537.2"), ("from", "600.2")] {
    enter(tab, "Band 2 {field}", text)
  }

  tab
}

test "a dragged band keeps its tenths and its width, until it stops at an end" {
  tab = open_with_tenths()
  moves = [
    (605, 615, "Block 610.2 620.9 6.0"),
    (615, 330, "Block 350 360.7 6.0"),
    (355, 1110, "Block 1089.3 1100 6.0"),
  ]
  for (from, to, moved) in moves {
    before = band_rows(tab)
    hand = hold(tab, :lower(from, 0.1), :lower(to, 0.1))
    expect band_rows(tab)[1] == moved
    tab.press("escape")
    hand.lift()
    expect band_rows(tab) == before
    drag(tab, :lower(from, 0.1), :lower(to, 0.1))
    expect band_rows(tab)[1] == moved
  }
}

test "a dragged edge keeps its tenths, even past the other, until it stops at an end" {
  tab = open_with_tenths()
  (from, to, moved) = each(
    (597, 587, "Block 590.2 610.9 6.0"),
    (614, 594, "Block 590.9 600.2 6.0"),
    (597, 330, "Block 350 610.9 6.0"),
    (614, 1110, "Block 600.2 1100 6.0"),
  )
  drag(tab, :lower(from, 0.1), :lower(to, 0.1))
  expect band_rows(tab)[1] == moved
}

test "a band that's held just inside its first edge can still be dragged to 350" {
  tab = open_with_tenths()
  pane = css(".pane-log")
  enter(tab, "Band 2 to", "410.9")
  tab.type("Longest wavelength in view", "450")
  drag(tab, :share_of(pane, 0.504, 0.1), :share_of(pane, -0.1, 0.1))
  expect band_rows(tab)[1] == "Block 350 360.7 6.0"
}

test "a click marks nothing" {
  tab = open_wide()
  drag(tab, :lower(900, 0.5), :lower(901, 0.5))
  expect band_rows(tab) == diamond_rows and tab.is_disabled("Undo")
}

test "the results follow a drag, and Escape calls it off" {
  tab = open_wide()
  hand = hold(tab, :upper(400, 0.1), :upper(1000, 0.1))
  expect summary(tab) == "Two bands contradict each other"
  tab.press("escape")
  hand.move_to(:upper(900, 0.1))
  hand.lift()
  expect band_rows(tab) == diamond_rows and tab.is_disabled("Undo")
}

test "undoing the band that's being dragged ends the drag" {
  tab = open_wide()
  drag(tab, :lower(800, 0.5), :lower(900, 0.5))
  hand = hold(tab, :lower(820, 0.1), :lower(840, 0.1))
  tab.press("ctrl+z")
  hand.move_to(:lower(860, 0.1))
  hand.lift()
  expect band_rows(tab) == diamond_rows and not tab.is_disabled("Redo")
}

test "a second finger doesn't disturb the first one's drag" {
  tab = open_touch_screen()
  hand = hold(tab, :lower(800, 0.5), :lower(875, 0.5), pointer: :finger)
  press(tab, :lower(365, 0.1), pointer: :second_finger).lift()
  hand.move_to(:lower(950, 0.5))
  hand.lift()
  expect band_rows(tab) == diamond_rows + ["Block 800 950 6.0"]
}

test "a shallow band's label doesn't cover the grip that deepens it" {
  tab = open_wide()
  drag(tab, :lower(800, 0.5), :lower(900, 0.04))
  drag(tab, :lower(850, 0.04), :lower(850, 0.25))
  expect band_rows(tab)[3] == "Block 800 900 3.0"
}

test "a finger that scrolls the page marks nothing" {
  tab = open_touch_screen()
  hand = press(tab, :lower(815, 0.75), pointer: :finger)
  for up in [8.0, 30.0, 100.0] { hand.move_by(0.0, down: -up) }
  hand.lift()
  expect band_rows(tab) == diamond_rows and tab.is_disabled("Undo")
}
