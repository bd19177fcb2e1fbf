// What's been typed in a number's field, and the reason when it won't do.
import ./numbers { Quantity, Tenths }
import ./words

// The field notes whether the browser's language has a decimal comma, so no reader has to ask.
pub data Entry { text: Text = "", has_decimal_comma: Bool = false }

// What a field shows for this number.
pub fn Entry.of(number: Tenths, quantity: Quantity) -> Entry {
  Entry { text: if quantity.keeps_point { "{number}" } else { words.tenths(number) } }
}

// Nothing is rounded, and nothing but the spaces around it is left out.
pub fn Entry.read_as(self, quantity: Quantity) -> Tenths? {
  number = try Tenths.read(@respelled())
  if quantity.holds(number) { number } else { none }
}

// Where an arrow key takes it. That doesn't round an entry that would be refused.
pub fn Entry.stepped(self, quantity: Quantity, strides: Int) -> Tenths? {
  // A blank edge stays blank, since its least would stretch or take its band to the spectrum's end.
  if @text.is_blank() and quantity != :edge { return quantity.least }
  ((try @read_as(quantity)) + quantity.stride * strides).clamp(quantity.least, quantity.most)
}

// Why `read_as` refuses it.
pub fn Entry.reason_against(self, quantity: Quantity) -> Text {
  if @comma_remark() is some(remark) {
    return "{remark} Use a point for decimals, and nothing between thousands."
  }

  (least, most) = (words.tenths(quantity.least), words.tenths(quantity.most))
  number = @respelled().to_float() else return "Give a number from {least} to {most}."
  if number < F64(quantity.least) { return "It must be greater than or equal to {least}." }
  if number > F64(quantity.most) { return "It must be less than or equal to {most}." }

  tenths = Tenths.from_float(number, :down) else panic("it's within the limits")
  below = min(tenths - tenths % quantity.grain, quantity.most - quantity.grain)
  nearest = [below, below + quantity.grain].map(it => Entry.of(it, quantity).text)
  "That's too fine. The nearest valid values are {nearest.join(" and ")}."
}

pub fn Entry.comma_remark(self) -> Text? {
  if @respelled().has(',') { "You typed {@text.trim()}, which has a comma." } else { none }
}

fn Entry.respelled(self) -> Text {
  if @has_decimal_comma { @text.trim().replace(",", ".") } else { @text.trim() }
}

test "each refusal has its own reason" {
  (quantity, text, reason) = each(
    (Quantity.depth, "", "Give a number from 1 to 20."),
    (Quantity.depth, "1 5", "Give a number from 1 to 20."),
    (Quantity.density, "0", "It must be greater than or equal to 0.1."),
    (Quantity.percent, "1e99", "It must be less than or equal to 99."),
    (Quantity.percent, "80.5", "That's too fine. The nearest valid values are 80 and 81."),
    (Quantity.depth, "4.05", "That's too fine. The nearest valid values are 4.0 and 4.1."),
    (
      Quantity.edge,
      "1,050",
      "You typed 1,050, which has a comma. Use a point for decimals, and nothing between thousands.",
    ),
  )
  entry = Entry { text }
  expect entry.read_as(quantity) is none and entry.reason_against(quantity) == reason
}

test "any text is read or has a reason" (quantity: Quantity, entry: Entry, number: F64) {
  typed = each(entry, Entry { text: "{number}" })
  expect typed.read_as(quantity) is not none or not typed.reason_against(quantity).is_empty()
}
