// The numbers that someone may give. Each limit is written here once, and the types, the fields and
// the reasons for a refusal all take it from here.
import ./spectrum

pub type Tenths = Decimal(1)

// In nanometers. Unlike a Wavelength, it may lie between two that are tabulated.
pub type Edge = Tenths where shortest_edge <= it <= longest_edge
pub const shortest_edge = spectrum.shortest
pub const longest_edge = spectrum.longest

pub type Percent = Int where min_percent <= it <= max_percent
const min_percent = 1
pub const max_percent = 99

pub type Od = Tenths where min_od <= it <= max_od
const min_od = 0.1
pub const max_od = 10

// In millimeters, for a mount or a filter.
pub type Depth = Tenths where min_depth <= it <= max_depth
const min_depth = 1
pub const max_depth = 20

// In whole dollars.
pub type Price = Int where min_price <= it <= max_price
const min_price = 0
const max_price = 9999

// The OD past which an instrument shows only its own noise.
pub type Trust = Tenths where min_trust <= it <= max_trust
const min_trust = 3
const max_trust = 12

// How each of those types is typed. `grain` is the finest that it may be, and `stride` is how far
// an arrow key moves it. If it `keeps_point`, a whole one is written as in "7.0".
pub table Quantity | least: Tenths | most: Tenths | grain: Tenths | stride: Tenths
    | keeps_point: Bool {
  edge    | shortest_edge | longest_edge | 0.1 | 1   | false
  percent | min_percent   | max_percent  | 1   | 1   | false
  density | min_od        | max_od       | 0.1 | 0.1 | true
  depth   | min_depth     | max_depth    | 0.1 | 0.1 | true
  price   | min_price     | max_price    | 1   | 1   | false
  trust   | min_trust     | max_trust    | 0.1 | 0.1 | true
}

pub fn Quantity.holds(self, number: Tenths) -> Bool {
  @least <= number <= @most and number % @grain == 0
}
