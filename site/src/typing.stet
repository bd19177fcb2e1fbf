// Typing a number in a band or the mount, from the first key until it's taken or refused.
import ./activity { Typing }
import ./entries { Entry }
import ./gestures
import ./history
import ./request { Field }

pub data Refusal { field: Field, reason: Text }

pub var refusal: Refusal? = none

pub fn entry_in(field: Field) -> Entry? {
  typed = try activity.typed
  if typed.field == field { typed.entry } else { none }
}

// Typing ends a drag or a slide where it is, since the field may be of the band that it's marking.
pub fn type_in(field: Field, entry: Entry) {
  gestures.finish()
  if activity.typed?.field != field { finish() }
  activity.set(:typing(Typing { field, entry }))
  forget_refusal_of(field)
}

// This is what Enter does. An entry that's refused stays in its field, to be mended.
pub fn take_or_refuse() {
  Typing { field, entry } = activity.typed else return
  match entry.read_as(field.quantity()) {
    some(number) => {
      take_back(field)
      history.set_request(field.set_in(history.settled, number))
    }
    none => @refusal = Refusal { field, reason: entry.reason_against(field.quantity()) }
  }
}

// Even an entry that's refused goes, so that every field shows what's being searched.
pub fn finish() {
  if activity.typed is none { return }
  take_or_refuse()
  activity.set(:idle)
}

pub fn take_back(field: Field) {
  if activity.typed?.field == field { activity.set(:idle) }
  forget_refusal_of(field)
}

// Another field's refusal stays, or someone who tabs from field to field would never see it.
fn forget_refusal_of(field: Field) {
  if @refusal?.field == field { dismiss_refusal() }
}

pub fn dismiss_refusal() { @refusal = none }
