// The numbers that someone may type, and the reason when one won't do.
import ./bands { Tenths }
import ./words

// `grain` is the finest that one may be, and `stride` is how far an arrow key moves it.
pub table Quantity | least: Tenths | most: Tenths | grain: Tenths | stride: Tenths {
  edge             | 350           | 1100         | 0.1           | 1
  percent          | 1             | 99           | 1             | 1
  density          | 0.1           | 10           | 0.1           | 0.1
  depth            | 1             | 20           | 0.1           | 0.1
  price            | 0             | 9999         | 1             | 1
  trust            | 3             | 12           | 0.1           | 0.1
}

// Nothing is rounded, and nothing but the spaces around it is left out.
pub fn Quantity.read(self, text: Str) -> Tenths? {
  number = try Tenths.read(text.trim())
  if @least <= number <= @most and number.units % @grain.units == 0 { number } else { none }
}

pub fn Quantity.write(self, number: Tenths) -> Text {
  if @stride == 1 { words.tenths(number) } else { "{number}" }
}

// Where an arrow key takes this text. It doesn't round an entry that would be refused.
pub fn Quantity.stepped(self, text: Str, strides: Int) -> Tenths? {
  if text.is_blank() and self != :edge { return @least }
  ((try @read(text)) + @stride * strides).clamp(@least, @most)
}

// Why `read` refuses this text.
pub fn Quantity.reason_against(self, text: Str) -> Text {
  if comma_in(text) is some(reason) {
    return "{reason} Use a point for decimals, and nothing between thousands."
  }

  (least, most) = (words.tenths(@least), words.tenths(@most))
  number = text.trim().to_float() else return "Give a number from {least} to {most}."
  if number < F64(@least) { return "It must be greater than or equal to {least}." }
  if number > F64(@most) { return "It must be less than or equal to {most}." }

  tenths = Tenths.from_float(number, :down) else panic("it's within the limits")
  below = min(Tenths.units(tenths.units - tenths.units % @grain.units), @most - @grain)
  "That's too fine. The nearest valid values are {@write(below)} and {@write(below + @grain)}."
}

pub fn comma_in(text: Str) -> Text? {
  if text.has(',') { "You typed {text.trim()}, which has a comma." } else { none }
}

test "each refusal has its own reason" {
  (quantity, text, reason) = each(
    (Quantity.depth, "", "Give a number from 1 to 20."),
    (Quantity.depth, "1 5", "Give a number from 1 to 20."),
    (Quantity.density, "0", "It must be greater than or equal to 0.1."),
    (Quantity.percent, "1e99", "It must be less than or equal to 99."),
    (Quantity.percent, "80.5", "That's too fine. The nearest valid values are 80 and 81."),
    (Quantity.depth, "4.05", "That's too fine. The nearest valid values are 4.0 and 4.1."),
    (
      Quantity.edge,
      "1,050",
      "You typed 1,050, which has a comma. Use a point for decimals, and nothing between thousands.",
    ),
  )
  expect quantity.read(text) is none and quantity.reason_against(text) == reason
}

test "any text is read or has a reason" (quantity: Quantity, text: Text, number: F64) {
  typed = each(text, "{number}")
  expect quantity.read(typed) is not none or not quantity.reason_against(typed).is_empty()
}
