// The request that's being edited. Other files change it only by the functions here.
import extra/undo { History }
import ./address
import ./bands { Band }
import ./drags { Drag, Spot }
import ./filters { Mount }
import ./optics { Tilt }
import ./request { Request }

pub var settled = address.linked_request()

// The request as it would be if the drag or the slide that's under way ended now.
var draft: Request? = none
var drag: Drag? = none
var is_sliding = false
var history = History<Request>.new()

pub live asked = @draft else @settled
pub live is_previewing = @draft is not none
pub live can_undo = @history.can_undo()
pub live can_redo = @history.can_redo()

// Makes one step, which Undo takes back.
pub fn set(request: Request) {
  @history.change(edit @settled, it => it = request)
  drop_preview()
}

fn preview(request: Request) { @draft = request }

pub fn keep_preview() { set(@asked) }

// This ends a drag or a slide too, so that its next move can't bring the preview back. The band
// that a drag holds may also be about to change or go.
pub fn drop_preview() {
  @draft = none
  @drag = none
  @is_sliding = false
}

pub fn start_drag(started: Drag) {
  drop_preview()
  @drag = started
}

pub fn drag_to(spot: Spot) {
  if @drag is some(drag) { preview(drag.applied_to(@settled, spot)) }
}

pub fn start_slide() {
  drop_preview()
  @is_sliding = true
}

pub fn slide_to(tilt: Tilt) {
  if @is_sliding { preview(Request { ..@settled, tilt }) }
}

pub fn undo() {
  drop_preview()
  @history.undo(edit @settled)
}

pub fn redo() {
  drop_preview()
  @history.redo(edit @settled)
}

pub fn set_mount(mount: Mount) { set(Request { ..@asked, mount }) }

pub fn set_tilt(tilt: Tilt) { set(Request { ..@asked, tilt }) }

pub fn add_band(band: Band) { set(@asked.adding(band)) }

pub fn set_band(index: Int, band: Band) { set(@asked.replacing(index, band)) }

pub fn remove_band(index: Int) { set(@asked.removing(index)) }
