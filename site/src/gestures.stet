// A drag on the plot or a slide of Tilt, from the press until it's finished or called off. After
// either, its pointer may stay down, but moving it does nothing.
import ./activity { Gesture }
import ./drags { Spot }
import ./history
import ./optics { Tilt }
import ./request { Request }
import ./typing

// Follows the first pointer that's pressed on a control until it lifts, and ignores any other. A
// finger takes no focus from a field, so what's been typed is finished at both ends of the press.
pub helper one_pointer() {
  var id: Int? = none

  pub live is_down = @id is not none

  pub fn is_source_of(event: PointerEvent) -> Bool { @id == event.id }

  // Returns false if the press is ignored. If not, its gesture replaces one on any other control.
  pub fn press(event: PointerEvent, gesture: Gesture) -> Bool {
    if event.button != 0 or (@is_down and not is_source_of(event)) { return false }
    @id = event.id
    typing.finish()
    activity.set(:gesture(gesture, none))
    true
  }

  pub fn lift(event: PointerEvent) {
    if not is_source_of(event) { return }
    @id = none
    finish()
    typing.finish()
  }

  // The browser has taken the pointer, as it does to scroll.
  pub fn interrupt(event: PointerEvent) {
    if not is_source_of(event) { return }
    abandon()
    typing.finish()
  }

  pub fn abandon() {
    @id = none
    call_off()
  }
}

pub fn drag_to(spot: Spot) {
  :gesture(:drag(drag), _) = activity.current else return
  activity.set(:gesture(:drag(drag), drag.applied_to(history.settled, spot)))
}

pub fn slide_to(tilt: Tilt) {
  if activity.current is not :gesture(:slide, _) { return }
  activity.set(:gesture(:slide, Request { ..history.settled, tilt }))
}

// Keeps what the gesture has done, as one step.
pub fn finish() {
  :gesture(_, preview) = activity.current else return
  activity.set(:idle)
  if preview is some(request) { history.set_request(request) }
}

// Leaves no trace of the gesture. If there's typing instead, that goes on.
pub fn call_off() {
  if activity.current is :gesture(_, _) { activity.set(:idle) }
}
