// A field for a number. It holds text, since a browser's own number field drops any key that it has
// no use for, and so takes 1,5 for 15.
import browser
import ./entries { Entry }
import ./numbers { Quantity, Tenths }

var has_decimal_comma = is_decimal_comma_in(navigator.language)

fn is_decimal_comma_in(language: Str) -> Bool {
  language.cut('-').0 != "en" and NumberFormat(language).format(0.5).has(',')
}

pub view NumberInput(quantity: Quantity, entry: Entry, on.type: Entry, on.step: Tenths, ...input) {
  fn step(strides: Int) {
    if entry.stepped(quantity, strides) is some(number) { on.step(number) }
  }

  taken = entry.read_as(quantity)

  <span class="number-input">
    <input
      role="spinbutton"
      inputmode="decimal"
      autocomplete="off"
      aria-valuemin="{quantity.least}"
      aria-valuemax="{quantity.most}"
      aria-valuenow={taken.map(it => "{it}")}
      aria-invalid={taken is none and not entry.text.is_blank()}
      value={entry.text}
      on.input={on.type(Entry { text: value, has_decimal_comma: @has_decimal_comma })}
      on.keydown.up.prevent={step(1)}
      on.keydown.down.prevent={step(-1)}
      ...
    />
    // A press on these leaves the focus, and so the typing, in the field.
    <span class="arrows" aria-hidden="true" on.mousedown.prevent={}>
      <span class="up" role="presentation" on.click={step(1)}></span>
      <span class="down" role="presentation" on.click={step(-1)}></span>
    </span>
  </span>
}
