// The request that's being edited, and my filters. Other files change them only by the functions
// here.
import storage
import extra/undo { History }
import ./address
import ./bands { Band }
import ./drags { Drag, Spot }
import ./drawer { Drawer }
import ./filters { Mount }
import ./optics { Tilt }
import ./request { Request }

// All that Undo can bring back.
data Bench { request: Request, mine: Drawer }

pub var settled = address.linked_request()

// The request as it would be if the drag or the slide that's under way ended now.
var draft: Request? = none
var drag: Drag? = none
var is_sliding = false
var history = History<Bench>.new()

// Once another tab has changed my filters, a step from before that would erase its work.
live saved =
  storage.slot("my-filters", Drawer(), shows_notice: false, on.outside_change: @history.clear())

pub live mine = @saved.value
pub live has_save_failed = @saved.has_failed
pub live is_save_unreadable = @saved.is_unreadable
pub live asked = @draft else @settled
pub live is_previewing = @draft is not none
pub live can_undo = @history.can_undo()
pub live can_redo = @history.can_redo()

// Makes one step, which Undo takes back.
pub fn set(request: Request) { step_to(Bench { request, mine: @mine }) }

// So does this.
pub fn set_mine(mine: Drawer) { step_to(Bench { request: @settled, mine }) }

fn step_to(next: Bench) {
  var bench = current()
  @history.change(edit bench, it => it = next)
  restore(bench)
}

fn current() -> Bench { Bench { request: @settled, mine: @mine } }

fn restore(bench: Bench) {
  @settled = bench.request
  if bench.mine != @mine { @saved.set(bench.mine) }
  drop_preview()
}

fn preview(request: Request) { @draft = request }

pub fn keep_preview() { set(@asked) }

// This ends a drag or a slide too, so that its next move can't bring the preview back. The band
// that a drag holds may also be about to change or go.
pub fn drop_preview() {
  @draft = none
  @drag = none
  @is_sliding = false
}

pub fn start_drag(started: Drag) {
  drop_preview()
  @drag = started
}

pub fn drag_to(spot: Spot) {
  if @drag is some(drag) { preview(drag.applied_to(@settled, spot)) }
}

pub fn start_slide() {
  drop_preview()
  @is_sliding = true
}

pub fn slide_to(tilt: Tilt) {
  if @is_sliding { preview(Request { ..@settled, tilt }) }
}

pub fn undo() {
  var bench = current()
  @history.undo(edit bench)
  restore(bench)
}

pub fn redo() {
  var bench = current()
  @history.redo(edit bench)
  restore(bench)
}

pub fn set_mount(mount: Mount) { set(Request { ..@asked, mount }) }

pub fn set_tilt(tilt: Tilt) { set(Request { ..@asked, tilt }) }

pub fn add_band(band: Band) { set(@asked.adding(band)) }

pub fn set_band(index: Int, band: Band) { set(@asked.replacing(index, band)) }

pub fn remove_band(index: Int) { set(@asked.removing(index)) }
