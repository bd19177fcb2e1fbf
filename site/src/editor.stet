// The request that's being edited, and my filters. Other files change them only by the functions
// here.
import ./bands { Band, Tenths }
import ./drags { Drag, Spot }
import ./drawer { Drawer }
import ./fields { Field }
import ./filters { Mount }
import ./history
import ./number_input
import ./optics { Tilt }
import ./request { Request }

// What's been typed in a field, and not yet entered.
data Typing { field: Field, text: Text }

pub data Refused { field: Field, reason: Text }

// The request as it would be if the drag or the slide that's under way ended now.
var draft: Request? = none
var drag: Drag? = none
var is_sliding = false

// This is kept here and not in its field, since a finger can change the request without taking the
// focus from that field. There's never both typing and a draft.
var typing: Typing? = none
pub var refusal: Refused? = none

pub live asked = @draft else history.settled
pub live is_previewing = @draft is not none

// Makes one step, which Undo takes back.
pub fn set(request: Request) {
  finish_typing()
  history.set_request(request)
  drop_preview()
}

// So does this.
pub fn set_mine(wanted: Drawer) {
  history.set_mine(wanted)
  drop_preview()
}

pub fn undo() {
  call_off()
  history.step_back()
}

pub fn redo() {
  call_off()
  history.step_forward()
}

fn preview(request: Request) { @draft = request }

pub fn keep_preview() {
  finish_typing()
  set(@asked)
}

// Ends a drag or a slide that's been interrupted.
pub fn call_off() {
  drop_preview()
  finish_typing()
}

// This ends a drag or a slide too, so that its next move can't bring the preview back. The band
// that a drag holds may also be about to change or go.
pub fn drop_preview() {
  @draft = none
  @drag = none
  @is_sliding = false
}

pub fn start_drag(started: Drag) {
  call_off()
  @drag = started
}

pub fn drag_to(spot: Spot) {
  if @drag is some(drag) { preview(drag.applied_to(history.settled, spot)) }
}

pub fn start_slide() {
  call_off()
  @is_sliding = true
}

pub fn slide_to(tilt: Tilt) {
  if @is_sliding { preview(Request { ..history.settled, tilt }) }
}

pub fn set_mount(mount: Mount) { set(Request { ..@asked, mount }) }

pub fn set_tilt(tilt: Tilt) {
  finish_typing()
  set(Request { ..@asked, tilt })
}

pub fn add_band(band: Band) { set(@asked.adding(band)) }

pub fn remove_band(index: Int) { set(@asked.removing(index)) }

pub fn typed_in(field: Field) -> Text? {
  typed = try @typing
  if typed.field == field { typed.text } else { none }
}

// Typing ends a drag or a slide where it is, since the field may be of the band that it's marking.
pub fn type_in(field: Field, text: Str) {
  if @typing?.field != field { keep_preview() }
  @typing = Typing { field, text }
  forget_refusal_of(field)
}

// An entry that's refused stays in its field, to be mended.
pub fn enter_typing() {
  Typing { field, text } = @typing else return
  respelled = number_input.respelled(text)
  match field.quantity().read(respelled) {
    some(number) => set_number(field, number)
    none => @refusal = Refused { field, reason: field.quantity().reason_against(respelled) }
  }
}

// Takes or refuses the entry, so that every field shows what's being searched.
pub fn finish_typing() {
  enter_typing()
  @typing = none
}

pub fn drop_typing(field: Field) {
  @typing = none
  forget_refusal_of(field)
}

pub fn set_number(field: Field, number: Tenths) {
  drop_typing(field)
  set(field.set_in(@asked, number))
}

// Another field's refusal stays, or someone who tabs from field to field would never see it.
fn forget_refusal_of(field: Field) {
  if @refusal?.field == field { dismiss_refusal() }
}

pub fn dismiss_refusal() { @refusal = none }
