// A field for a number. It holds text, since a browser's own number field drops any key that it has
// no use for, and so takes 1,5 for 15.
import browser
import ./numbers { Quantity, Tenths }

var has_decimal_comma = is_decimal_comma_in(navigator.language)

fn is_decimal_comma_in(language: Str) -> Bool {
  language.cut('-').0 != "en" and NumberFormat(language).format(0.5).has(',')
}

// What was typed, with a point for a comma if that's how the browser's language writes decimals.
pub fn respelled(text: Str) -> Text {
  if @has_decimal_comma { text.replace(",", ".") } else { text }
}

pub view NumberInput(quantity: Quantity, text: Str, on.type: Text, on.step: Tenths, ...input) {
  fn step(strides: Int) {
    if quantity.stepped(respelled(text), strides) is some(number) { on.step(number) }
  }

  taken = quantity.read(respelled(text))

  <span class="number-input">
    <input
      role="spinbutton"
      inputmode="decimal"
      autocomplete="off"
      aria-valuemin="{quantity.least}"
      aria-valuemax="{quantity.most}"
      aria-valuenow={taken.map(it => "{it}")}
      aria-invalid={taken is none and not text.is_blank()}
      value={text}
      on.input={on.type(value)}
      on.keydown.up.prevent={step(1)}
      on.keydown.down.prevent={step(-1)}
      ...
    />
    // A press on these leaves the focus, and so the typing, in the field.
    <span class="arrows" aria-hidden="true" on.mousedown.prevent={}>
      <span class="up" role="presentation" on.click={step(1)}></span>
      <span class="down" role="presentation" on.click={step(-1)}></span>
    </span>
  </span>
}
