// The numbers that someone may give. Each limit is written here once, and the types, the fields and
// the reasons for a refusal all take it from here.
import ./spectrum
import ./words

pub type Tenths = Decimal(1)

// In nanometers. Unlike a Wavelength, it may lie between two that are tabulated.
pub type Edge = Tenths where shortest_edge <= it <= longest_edge
pub const shortest_edge = spectrum.shortest
pub const longest_edge = spectrum.longest

pub type Percent = Int where min_percent <= it <= max_percent
const min_percent = 1
pub const max_percent = 99

pub type Od = Tenths where min_od <= it <= max_od
const min_od = 0.1
pub const max_od = 10

// In millimeters, for a mount or a filter.
pub type Depth = Tenths where min_depth <= it <= max_depth
const min_depth = 1
pub const max_depth = 20

// In whole dollars.
pub type Price = Int where min_price <= it <= max_price
const min_price = 0
const max_price = 9999

// The OD past which an instrument shows only its own noise.
pub type Trust = Tenths where min_trust <= it <= max_trust
const min_trust = 3
const max_trust = 12

// How each of those types is typed. `grain` is the finest that it may be, and `stride` is how far
// an arrow key moves it. If it `keeps_point`, a whole one is written as in "7.0".
pub table Quantity | least: Tenths | most: Tenths | grain: Tenths | stride: Tenths
    | keeps_point: Bool {
  edge    | shortest_edge | longest_edge | 0.1 | 1   | false
  percent | min_percent   | max_percent  | 1   | 1   | false
  density | min_od        | max_od       | 0.1 | 0.1 | true
  depth   | min_depth     | max_depth    | 0.1 | 0.1 | true
  price   | min_price     | max_price    | 1   | 1   | false
  trust   | min_trust     | max_trust    | 0.1 | 0.1 | true
}

// Nothing is rounded, and nothing but the spaces around it is left out.
pub fn Quantity.read(self, text: Str) -> Tenths? {
  number = try Tenths.read(text.trim())
  if @least <= number <= @most and number.units % @grain.units == 0 { number } else { none }
}

pub fn Quantity.write(self, number: Tenths) -> Text {
  if @keeps_point { "{number}" } else { words.tenths(number) }
}

// Where an arrow key takes this text. It doesn't round an entry that would be refused.
pub fn Quantity.stepped(self, text: Str, strides: Int) -> Tenths? {
  // A blank edge stays blank, since its least would stretch or take its band to the spectrum's end.
  if text.is_blank() and self != :edge { return @least }
  ((try @read(text)) + @stride * strides).clamp(@least, @most)
}

// Why `read` refuses this text.
pub fn Quantity.reason_against(self, text: Str) -> Text {
  if comma_in(text) is some(reason) {
    return "{reason} Use a point for decimals, and nothing between thousands."
  }

  (least, most) = (words.tenths(@least), words.tenths(@most))
  number = text.trim().to_float() else return "Give a number from {least} to {most}."
  if number < F64(@least) { return "It must be greater than or equal to {least}." }
  if number > F64(@most) { return "It must be less than or equal to {most}." }

  tenths = Tenths.from_float(number, :down) else panic("it's within the limits")
  below = min(Tenths.units(tenths.units - tenths.units % @grain.units), @most - @grain)
  "That's too fine. The nearest valid values are {@write(below)} and {@write(below + @grain)}."
}

pub fn comma_in(text: Str) -> Text? {
  if text.has(',') { "You typed {text.trim()}, which has a comma." } else { none }
}

test "each refusal has its own reason" {
  (quantity, text, reason) = each(
    (Quantity.depth, "", "Give a number from 1 to 20."),
    (Quantity.depth, "1 5", "Give a number from 1 to 20."),
    (Quantity.density, "0", "It must be greater than or equal to 0.1."),
    (Quantity.percent, "1e99", "It must be less than or equal to 99."),
    (Quantity.percent, "80.5", "That's too fine. The nearest valid values are 80 and 81."),
    (Quantity.depth, "4.05", "That's too fine. The nearest valid values are 4.0 and 4.1."),
    (
      Quantity.edge,
      "1,050",
      "You typed 1,050, which has a comma. Use a point for decimals, and nothing between thousands.",
    ),
  )
  expect quantity.read(text) is none and quantity.reason_against(text) == reason
}

test "any text is read or has a reason" (quantity: Quantity, text: Text, number: F64) {
  typed = each(text, "{number}")
  expect quantity.read(typed) is not none or not quantity.reason_against(typed).is_empty()
}
