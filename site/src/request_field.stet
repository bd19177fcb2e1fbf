// A number of a band or of the mount, to type over.
import widgets/shortcuts
import ./editor
import ./entries { Entry }
import ./history
import ./number_input { NumberInput }
import ./numbers { Tenths }
import ./request { Field }
import ./typing

pub view RequestField(field: Field, number: Tenths) {
  <NumberInput
    quantity={field.quantity()}
    entry={typing.entry_in(field) else Entry.of(number, field.quantity())}
    aria-label={field.label()}
    on.type={typing.type_in(field, value)}
    on.step={editor.set_number(field, value)}
    on.keydown.enter={typing.take_or_refuse()}
    on.keydown={undo_or_redo(event, field)}
    on.blur={typing.finish()}
    on.beforeinput={
      // A browser has one history for all of a page's fields, so its undo may come from another.
      if event.input_type.starts_with("history") { event.prevent_default() }
    }
  />
}

// The page's own shortcuts leave these keys to a text field, which would put back only its text.
fn undo_or_redo(event: KeyEvent, field: Field) {
  match shortcuts.keys_of(event) else "" {
    "mod+z" => if typing.entry_in(field) is none { editor.undo() } else { typing.take_back(field) }
    "mod+shift+z" => if history.can_redo { editor.redo() }
    else => return
  }

  event.prevent_default()
}

// This lies over the page, so that nothing moves under a finger when it appears.
pub view RefusalNotice() {
  <div class="refusal">
    <p role="alert">
      if typing.refusal is some(refusal) { "{refusal.field.label()}: {refusal.reason}" }
    </p>
    if typing.refusal is not none {
      <button class="link" on.click={typing.dismiss_refusal()}>"Dismiss"</button>
    }
  </div>
}
