// The request that's being searched, and what the page's buttons and keys do to it. Each of these
// ends any gesture, whose next move would bring its preview back, perhaps for a band that has gone.
import ./activity
import ./bands { Band }
import ./drawer { Drawer }
import ./filters { Diameter, Mount }
import ./gestures
import ./history
import ./numbers { Tenths }
import ./optics { Tilt }
import ./request { Field, Request }
import ./typing

pub live asked = activity.preview else history.settled

// Makes one step. What's been typed is a step before it, and `changed` is given the request that
// results, so no caller has to count on a field having lost the focus.
fn change(changed: fn(Request) -> Request) {
  typing.finish()
  history.set_request(changed(@asked))
  gestures.call_off()
}

pub fn set_request(request: Request) { change(_ => request) }

pub fn set_mount(mount: Mount) { change(it => Request { ..it, mount }) }

pub fn set_diameter(diameter: Diameter) {
  change(it => Request { ..it, mount: Mount { ..it.mount, diameter } })
}

pub fn set_tilt(tilt: Tilt) { change(it => Request { ..it, tilt }) }

pub fn add_band(band: Band) { change(it => it.adding(band)) }

pub fn remove_band(index: Int) { change(it => it.removing(index)) }

pub fn clear_bands() { change(it => Request { ..it, bands: [] }) }

// The number takes the place of what's been typed in its field.
pub fn set_number(field: Field, number: Tenths) {
  typing.take_back(field)
  change(it => field.set_in(it, number))
}

// This step leaves the request alone, so any typing can go on.
pub fn set_mine(wanted: Drawer) {
  gestures.call_off()
  history.set_mine(wanted)
}

pub fn undo() {
  typing.finish()
  gestures.call_off()
  history.step_back()
}

pub fn redo() {
  typing.finish()
  gestures.call_off()
  history.step_forward()
}
