// The request that's being edited, and my filters. Other files change them only by the functions
// here.
import storage
import extra/undo { History }
import ./address
import ./bands { Band }
import ./drags { Drag, Spot }
import ./drawer { Drawer, Loss }
import ./filters { Mount }
import ./optics { Tilt }
import ./request { Request }

// All that Undo can bring back.
data Bench { request: Request, mine: Drawer }

pub var settled = address.linked_request()

// The request as it would be if the drag or the slide that's under way ended now.
var draft: Request? = none
var drag: Drag? = none
var is_sliding = false
var history = History<Bench>.new()

// A slot whose save has failed no longer hears other tabs, so the one that reads never saves.
live reader = storage.slot("my-filters", Drawer(), on.outside_change: catch_up())
live writer = storage.slot("my-filters", Drawer(), shows_notice: false)

// `mine` is what this tab last knew to be saved, with any changes that it couldn't save.
var saved = @reader.value
pub var mine = @reader.value
pub var losses: List<Loss> = []

pub live has_save_failed = @mine != @saved
pub live is_save_unreadable = @reader.is_unreadable
pub live asked = @draft else @settled
pub live is_previewing = @draft is not none
pub live can_undo = @history.can_undo()
pub live can_redo = @history.can_redo()

// Makes one step, which Undo takes back.
pub fn set(request: Request) { step_to(Bench { request, mine: @mine }) }

// So does this.
pub fn set_mine(wanted: Drawer) {
  shown = @mine
  @losses = []
  catch_up()
  merged = @mine.merging(shown, wanted)
  @losses += merged.losses
  step_to(Bench { request: @settled, mine: merged.drawer })
}

// Takes in what other tabs have saved. This comes before any step that may save, since a tab that
// was frozen hasn't heard of that.
fn catch_up() {
  @reader.read_again()
  if @reader.value == @saved { return }
  merged = @reader.value.merging(@saved, @mine)
  @saved = @reader.value
  @mine = merged.drawer
  @losses += merged.losses

  // A step from before this would erase the other tab's work.
  @history.clear()
}

fn save(mine: Drawer) {
  @mine = mine
  @writer.set(mine)
  if not @writer.has_failed { @saved = mine }
}

fn step_to(next: Bench) {
  var bench = current()
  @history.change(edit bench, it => it = next)
  restore(bench)
}

fn current() -> Bench { Bench { request: @settled, mine: @mine } }

fn restore(bench: Bench) {
  @settled = bench.request
  if bench.mine != @mine { save(bench.mine) }
  drop_preview()
}

fn preview(request: Request) { @draft = request }

pub fn keep_preview() { set(@asked) }

// This ends a drag or a slide too, so that its next move can't bring the preview back. The band
// that a drag holds may also be about to change or go.
pub fn drop_preview() {
  @draft = none
  @drag = none
  @is_sliding = false
}

pub fn start_drag(started: Drag) {
  drop_preview()
  @drag = started
}

pub fn drag_to(spot: Spot) {
  if @drag is some(drag) { preview(drag.applied_to(@settled, spot)) }
}

pub fn start_slide() {
  drop_preview()
  @is_sliding = true
}

pub fn slide_to(tilt: Tilt) {
  if @is_sliding { preview(Request { ..@settled, tilt }) }
}

pub fn undo() {
  catch_up()
  var bench = current()
  @history.undo(edit bench)
  restore(bench)
}

pub fn redo() {
  catch_up()
  var bench = current()
  @history.redo(edit bench)
  restore(bench)
}

pub fn set_mount(mount: Mount) { set(Request { ..@asked, mount }) }

pub fn set_tilt(tilt: Tilt) { set(Request { ..@asked, tilt }) }

pub fn add_band(band: Band) { set(@asked.adding(band)) }

pub fn set_band(index: Int, band: Band) { set(@asked.replacing(index, band)) }

pub fn remove_band(index: Int) { set(@asked.removing(index)) }
