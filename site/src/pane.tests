import test_tabs { BrowserTab, css }
import ./helpers { band_rows, diamond_rows, enter, open_touch_screen, open_wide, summary }

with test_tabs

// Points at a wavelength, this share of the way down a pane.
fn point(tab: BrowserTab, scale: Scale, place: (Int, F64)) {
  pane = css(".pane-{scale.name}")
  box = tab.bounding_box(pane)
  tab.point_at(pane, F64(place.0 - 350) / 750.0 * box.width, place.1 * box.height)
}

fn hold(tab: BrowserTab, scale: Scale, from: (Int, F64), to: (Int, F64)) {
  point(tab, scale, from)
  tab.pointer_down()
  point(tab, scale, to)
}

fn drag(tab: BrowserTab, scale: Scale, from: (Int, F64), to: (Int, F64)) {
  hold(tab, scale, from, to)
  tab.pointer_up()
}

test "a drag marks a passed band above and a blocked one below, in either direction" {
  tab = open_wide()
  tab.click("Clear")
  drag(tab, :linear, (600, 0.5), (700, 0.25))
  drag(tab, :log, (540, 0.1), (500, 0.375))
  expect band_rows(tab) == ["Pass 600 700 75", "Block 500 540 4.5"]
  tab.click("Undo")
  expect band_rows(tab) == ["Pass 600 700 75"]
}

test "a band is moved, widened and deepened by its grips" {
  tab = open_wide()
  drag(tab, :linear, (670, 0.8), (690, 0.8))
  drag(tab, :log, (524, 0.1), (504, 0.1))
  drag(tab, :log, (520, 0.5), (520, 0.625))
  drag(tab, :log, (1073, 0.05), (1003, 0.05))
  expect band_rows(tab) == ["Pass 670 755 80", "Block 507 537 7.5", "Block 1000 1058 4.0"]
}

test "a drag that leaves the pane stops at the ends of the scales" {
  tab = open_wide()
  drag(tab, :log, (400, 0.5), (320, 1.1))
  expect band_rows(tab)[3] == "Block 350 400 10.0"
}

fn open_with_tenths() -> BrowserTab {
  tab = open_wide()
  for (field, text) in [("from", "526.5"), ("to", "537.2"), ("from", "600.2")] {
    enter(tab, "Band 2 {field}", text)
  }

  tab
}

test "a dragged band keeps its tenths and its width, until it stops at an end" {
  tab = open_with_tenths()
  moves = [
    (605, 615, "Block 610.2 620.9 6.0"),
    (615, 330, "Block 350 360.7 6.0"),
    (355, 1110, "Block 1089.3 1100 6.0"),
  ]
  for (from, to, moved) in moves {
    before = band_rows(tab)
    hold(tab, :log, (from, 0.1), (to, 0.1))
    expect band_rows(tab)[1] == moved
    tab.press("escape")
    tab.pointer_up()
    expect band_rows(tab) == before
    drag(tab, :log, (from, 0.1), (to, 0.1))
    expect band_rows(tab)[1] == moved
  }
}

test "a dragged edge keeps its tenths, even past the other, until it stops at an end" {
  tab = open_with_tenths()
  (from, to, moved) = each(
    (597, 587, "Block 590.2 610.9 6.0"),
    (614, 594, "Block 590.9 600.2 6.0"),
    (597, 330, "Block 350 610.9 6.0"),
    (614, 1110, "Block 600.2 1100 6.0"),
  )
  drag(tab, :log, (from, 0.1), (to, 0.1))
  expect band_rows(tab)[1] == moved
}

test "a band that's held just inside its first edge can still be dragged to 350" {
  tab = open_with_tenths()
  pane = css(".pane-log")
  enter(tab, "Band 2 to", "410.9")
  tab.type("Longest wavelength in view", "450")
  width = tab.bounding_box(pane).width
  tab.point_at(pane, width * 0.504, 20.0)
  tab.pointer_down()
  tab.point_at(pane, width * -0.1, 20.0)
  tab.pointer_up()
  expect band_rows(tab)[1] == "Block 350 360.7 6.0"
}

test "a click marks nothing" {
  tab = open_wide()
  drag(tab, :log, (900, 0.5), (901, 0.5))
  expect band_rows(tab) == diamond_rows and tab.is_disabled("Undo")
}

test "the results follow a drag, and Escape calls it off" {
  tab = open_wide()
  hold(tab, :linear, (400, 0.1), (1000, 0.1))
  expect summary(tab) == "Two bands contradict each other"
  tab.press("escape")
  point(tab, :linear, (900, 0.1))
  tab.pointer_up()
  expect band_rows(tab) == diamond_rows and tab.is_disabled("Undo")
}

test "undoing the band that's being dragged ends the drag" {
  tab = open_wide()
  drag(tab, :log, (800, 0.5), (900, 0.5))
  hold(tab, :log, (820, 0.1), (840, 0.1))
  tab.press("ctrl+z")
  point(tab, :log, (860, 0.1))
  tab.pointer_up()
  expect band_rows(tab) == diamond_rows and not tab.is_disabled("Redo")
}

test "a second finger doesn't disturb the first one's drag" {
  tab = open_touch_screen()
  pane = css(".pane-log")
  box = tab.bounding_box(pane)
  tab.finger_down(pane, box.width * 0.6, box.height / 2.0)
  tab.finger_move(pane, box.width * 0.7, box.height / 2.0)
  tab.finger_down(pane, 20.0, 20.0, finger: 2)
  tab.finger_up(finger: 2)
  tab.finger_move(pane, box.width * 0.8, box.height / 2.0)
  tab.finger_up()
  expect band_rows(tab) == diamond_rows + ["Block 800 950 6.0"]
}

test "a shallow band's label doesn't cover the grip that deepens it" {
  tab = open_wide()
  drag(tab, :log, (800, 0.5), (900, 0.04))
  drag(tab, :log, (850, 0.04), (850, 0.25))
  expect band_rows(tab)[3] == "Block 800 900 3.0"
}

test "a finger that scrolls the page marks nothing" {
  tab = open_touch_screen()
  pane = css(".pane-log")
  tab.finger_down(pane, 600.0, 200.0)
  for y in [192.0, 170.0, 100.0] { tab.finger_move(pane, 600.0, y) }
  tab.finger_up()
  expect band_rows(tab) == diamond_rows and tab.is_disabled("Undo")
}
