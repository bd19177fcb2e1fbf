// What's typed into the form for a new filter, and the reason if it won't do.
import unicode
import ./drawer { Drawer, Name, OwnFilter }
import ./entries { Entry }
import ./filters { Diameter }
import ./numbers { Depth, Price, Quantity, Trust }
import ./optics { Make }
import ./scan_files { Unit }
import ./scans { Scan }

// The numbers are kept as they were typed, so that a refusal loses none of them.
pub data NewFilter {
  name: Text = "",
  diameter: Diameter = :standard,
  thickness: Entry = Entry {},
  price: Entry = Entry {},
  make: Make = :hard,
  unit: Unit? = none,
  trust: Entry = Entry { text: "6.0" },
}

pub type Checked<T> = accepted(T) | refused(reason: Text)

// A file's points, cut off at the OD that they're trusted to.
pub data Measurement { scan: Frozen<Scan>, trust: Trust }

pub fn measurement(text: Str, unit: Unit?, typed_trust: Entry) -> Checked<Measurement> {
  chosen = unit else return :refused("Choose the file's unit.")
  trust = read_trust(typed_trust)
    else return refusing(typed_trust, "Trust it up to an OD from {range_of(:trust)}, in tenths.")
  scan = scan_files.read(text, chosen, trust) catch flaw { return :refused(flaw.reason()) }
  :accepted(Measurement { scan: Frozen.of(scan), trust })
}

// The drawer as it would be with this filter in it.
pub fn NewFilter.added_to(self, before: Drawer, measured: Measurement) -> Checked<Drawer> {
  own = OwnFilter {
    name: Name.of(unicode.trim(@name))
      else return :refused("Give it a name of 1 to 24 characters, without “+”."),
    diameter: @diameter,
    thickness: read_thickness(@thickness)
      else return refusing(@thickness, "Give a thickness from {range_of(:depth)} mm, in tenths."),
    price: read_price(@price)
      else return refusing(@price, "Give a price in whole dollars, from {range_of(:price)}."),
    make: @make,
    trust: measured.trust,
    scan: measured.scan,
  }

  :accepted(before.adding(own) catch conflict { return :refused(conflict.reason()) })
}

fn refusing<T>(entry: Entry, rule: Str) -> Checked<T> {
  :refused(if entry.comma_remark() is some(remark) { "{remark} {rule}" } else { rule })
}

fn range_of(quantity: Quantity) -> Text {
  [quantity.least, quantity.most]
    .map(it => if quantity.keeps_point { "{it}" } else { it.to_int(:down).with_commas() })
    .join(" to ")
}

fn read_trust(entry: Entry) -> Trust? { Trust.of(try entry.read_as(:trust)) }

fn read_thickness(entry: Entry) -> Depth? { Depth.of(try entry.read_as(:depth)) }

fn read_price(entry: Entry) -> Price? { Price.of((try entry.read_as(:price)).to_int(:down)) }

test "each number is taken up to the ends of its range, and is never rounded" {
  expect ["1", "20.0", "2.50"].filter_map(text => read_thickness(Entry { text }))
    == [1.0, 20.0, 2.5]
  expect read_thickness(Entry { text: each("", "0.9", "20.1", "2.05") }) is none
  expect ["0", "9999", "45.00"].filter_map(text => read_price(Entry { text })) == [0, 9999, 45]
  expect read_price(Entry { text: each("", "-1", "10000", "9.50") }) is none
  expect ["3", "12.0"].filter_map(text => read_trust(Entry { text })) == [3.0, 12.0]
  expect read_trust(Entry { text: each("", "2.9", "12.1", "6.05") }) is none
}
