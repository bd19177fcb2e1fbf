// What drags and slides have in common. pane.tests and mount_panel.tests have the rest.
import test_tabs { BrowserTab, css, wait }
import ./hands { Pointer, gesture_starts, hold, press }
import ./helpers { band_rows, diamond_rows, link, open_touch_screen, pairs_only, summary }

with test_tabs

// All that a gesture could leave its mark on.
fn state_of(tab: BrowserTab) -> List<Text> {
  steps = "{tab.is_enabled("Undo")} {tab.is_enabled("Redo")}"
  [tab.value("Tilt"), tab.address(), steps]
    + band_rows(tab)
    + tab.texts(css("[aria-label=Mount], .results, .datasheet"))
}

test "a gesture that's called off leaves no trace, and the next one is one step" {
  set_time_limit(120s)
  tab = open_touch_screen()
  (start, pointer) = (each(gesture_starts()), each(Pointer.mouse, Pointer.finger))

  // There is a step to redo and none to undo, and the table is on its last page.
  tab.click("Remove band 3")
  tab.click("Undo")
  tab.click("Page 4")
  wait(1s)
  before = state_of(tab)

  hand = press(tab, start, pointer: pointer)
  if each(true, false) {
    hand.move_by(90.0)
    expect state_of(tab) != before
  }

  tab.press(each("escape", "ctrl+z"))
  expect state_of(tab) == before

  // The last of these is off the target.
  for (across, down) in [(92.0, 0.0), (150.0, 0.0), (150.0, 200.0)] {
    hand.move_by(across, down: down)
    expect state_of(tab) == before
  }

  hand.lift()
  wait(1s)
  expect state_of(tab) == before

  next = press(tab, start, pointer: pointer)
  for across in [50.0, 90.0] { next.move_by(across) }
  next.lift()
  tab.click("Undo")
  expect tab.is_disabled("Undo") and tab.value("Tilt") == "0"
}

test "a second finger's slide calls off the first one's drag" {
  set_time_limit(120s)
  tab = open_touch_screen()
  dragging = hold(tab, :lower(800, 0.5), :lower(875, 0.5), pointer: :finger)
  expect band_rows(tab) == diamond_rows + ["Block 800 875 6.0"]
  sliding = hold(tab, :tilt(0), :tilt(17), pointer: :second_finger)
  expect band_rows(tab) == diamond_rows
  for hand in each([dragging, sliding], [sliding, dragging]) { hand.lift() }
  expect band_rows(tab) == diamond_rows and summary(tab) == pairs_only(4)
  expect link(tab).contains("25_7.0_17_")
}
