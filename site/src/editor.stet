// The request that's being edited, and my filters. Other files change them only by the functions
// here.
import storage
import extra/undo { History }
import ./address
import ./bands { Band, Tenths }
import ./drags { Drag, Spot }
import ./drawer { Drawer, Loss }
import ./fields { Field }
import ./filters { Mount }
import ./number_input
import ./optics { Tilt }
import ./request { Request }

// All that Undo can bring back.
data Bench { request: Request, mine: Drawer }

// What's been typed in a field, and not yet entered.
data Typing { field: Field, text: Text }

pub data Refused { field: Field, reason: Text }

pub var settled = address.linked_request()

// The request as it would be if the drag or the slide that's under way ended now.
var draft: Request? = none
var drag: Drag? = none
var is_sliding = false
var history = History<Bench>.new()

// This is kept here and not in its field, since a finger can change the request without taking the
// focus from that field. There's never both typing and a draft.
var typing: Typing? = none
pub var refusal: Refused? = none

// A slot whose save has failed no longer hears other tabs, so the one that reads never saves.
live reader = storage.slot("my-filters", Drawer(), on.outside_change: catch_up())
live writer = storage.slot("my-filters", Drawer(), shows_notice: false)

// `mine` is what this tab last knew to be saved, with any changes that it couldn't save.
var saved = @reader.value
pub var mine = @reader.value
pub var losses: List<Loss> = []

pub live has_save_failed = @mine != @saved
pub live is_save_unreadable = @reader.is_unreadable
pub live asked = @draft else @settled
pub live is_previewing = @draft is not none
pub live can_undo = @history.can_undo()
pub live can_redo = @history.can_redo()

// Makes one step, which Undo takes back.
pub fn set(request: Request) {
  finish_typing()
  step_to(Bench { request, mine: @mine })
}

// So does this.
pub fn set_mine(wanted: Drawer) {
  shown = @mine
  @losses = []
  catch_up()
  merged = @mine.merging(shown, wanted)
  @losses += merged.losses
  step_to(Bench { request: @settled, mine: merged.drawer })
}

// Takes in what other tabs have saved. This comes before any step that may save, since a tab that
// was frozen hasn't heard of that.
fn catch_up() {
  @reader.read_again()
  if @reader.value == @saved { return }
  merged = @reader.value.merging(@saved, @mine)
  @saved = @reader.value
  @mine = merged.drawer
  @losses += merged.losses

  // A step from before this would erase the other tab's work.
  @history.clear()
}

fn save(mine: Drawer) {
  @mine = mine
  @writer.set(mine)
  if not @writer.has_failed { @saved = mine }
}

fn step_to(next: Bench) {
  var bench = current()
  @history.change(edit bench, it => it = next)
  restore(bench)
}

fn current() -> Bench { Bench { request: @settled, mine: @mine } }

fn restore(bench: Bench) {
  @settled = bench.request
  if bench.mine != @mine { save(bench.mine) }
  drop_preview()
}

fn preview(request: Request) { @draft = request }

pub fn keep_preview() {
  finish_typing()
  set(@asked)
}

// Ends a drag or a slide that's been interrupted.
pub fn call_off() {
  drop_preview()
  finish_typing()
}

// This ends a drag or a slide too, so that its next move can't bring the preview back. The band
// that a drag holds may also be about to change or go.
pub fn drop_preview() {
  @draft = none
  @drag = none
  @is_sliding = false
}

pub fn start_drag(started: Drag) {
  call_off()
  @drag = started
}

pub fn drag_to(spot: Spot) {
  if @drag is some(drag) { preview(drag.applied_to(@settled, spot)) }
}

pub fn start_slide() {
  call_off()
  @is_sliding = true
}

pub fn slide_to(tilt: Tilt) {
  if @is_sliding { preview(Request { ..@settled, tilt }) }
}

pub fn undo() {
  finish_typing()
  catch_up()
  var bench = current()
  @history.undo(edit bench)
  restore(bench)
}

pub fn redo() {
  finish_typing()
  catch_up()
  var bench = current()
  @history.redo(edit bench)
  restore(bench)
}

pub fn set_mount(mount: Mount) { set(Request { ..@asked, mount }) }

pub fn set_tilt(tilt: Tilt) {
  finish_typing()
  set(Request { ..@asked, tilt })
}

pub fn add_band(band: Band) { set(@asked.adding(band)) }

pub fn remove_band(index: Int) { set(@asked.removing(index)) }

pub fn typed_in(field: Field) -> Text? {
  typed = try @typing
  if typed.field == field { typed.text } else { none }
}

// Typing ends a drag or a slide where it is, since the field may be of the band that it's marking.
pub fn type_in(field: Field, text: Str) {
  if @typing?.field != field { keep_preview() }
  @typing = Typing { field, text }
  forget_refusal_of(field)
}

// An entry that's refused stays in its field, to be mended.
pub fn enter_typing() {
  Typing { field, text } = @typing else return
  respelled = number_input.respelled(text)
  match field.quantity().read(respelled) {
    some(number) => set_number(field, number)
    none => @refusal = Refused { field, reason: field.quantity().reason_against(respelled) }
  }
}

// Takes or refuses the entry, so that every field shows what's being searched.
pub fn finish_typing() {
  enter_typing()
  @typing = none
}

pub fn drop_typing(field: Field) {
  @typing = none
  forget_refusal_of(field)
}

pub fn set_number(field: Field, number: Tenths) {
  drop_typing(field)
  set(field.set_in(@asked, number))
}

// Another field's refusal stays, or someone who tabs from field to field would never see it.
fn forget_refusal_of(field: Field) {
  if @refusal?.field == field { dismiss_refusal() }
}

pub fn dismiss_refusal() { @refusal = none }
