// A number of a band or of the mount, to type over.
import ./bands { Tenths }
import ./editor
import ./fields { Field }
import ./number_input { NumberInput }

pub view RequestField(field: Field, number: Tenths) {
  <NumberInput
    quantity={field.quantity()}
    text={editor.typed_in(field) else field.quantity().write(number)}
    aria-label={field.label()}
    on.type={editor.type_in(field, value)}
    on.step={editor.set_number(field, value)}
    on.keydown.enter={editor.enter_typing()}
    on.blur={editor.finish_typing()}
  />
}

// This lies over the page, so that nothing moves under a finger when it appears.
pub view Refusal() {
  <div class="refusal">
    <p role="alert">{editor.refusal else ""}</p>
    if editor.refusal is not none {
      <button class="link" on.click={editor.dismiss_refusal()}>"Dismiss"</button>
    }
  </div>
}
