// A drag on the plot or a slide of Tilt, from the press until it's finished or called off. After
// either, its pointer may stay down, but moving it does nothing.
import ./activity { Gesture }
import ./drags { Spot }
import ./history
import ./optics { Tilt }
import ./request { Request }
import ./typing

pub fn start(gesture: Gesture) {
  typing.finish()

  // This takes the place of any gesture that another pointer is making.
  activity.set(:gesture(gesture, none))
}

pub fn drag_to(spot: Spot) {
  :gesture(:drag(drag), _) = activity.current else return
  activity.set(:gesture(:drag(drag), drag.applied_to(history.settled, spot)))
}

pub fn slide_to(tilt: Tilt) {
  if activity.current is not :gesture(:slide, _) { return }
  activity.set(:gesture(:slide, Request { ..history.settled, tilt }))
}

// Keeps what the gesture has done, as one step.
pub fn finish() {
  :gesture(_, preview) = activity.current else return
  activity.set(:idle)
  if preview is some(request) { history.set_request(request) }
}

// Leaves no trace of the gesture. If there's typing instead, that goes on.
pub fn call_off() {
  if activity.current is :gesture(_, _) { activity.set(:idle) }
}

// A number may have been typed while the pointer was down, and a finger takes no focus from it.
pub fn lift() {
  finish()
  typing.finish()
}

pub fn interrupt() {
  call_off()
  typing.finish()
}
