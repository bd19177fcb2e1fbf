import ./bands { Edge, Od, Percent }
import ./drawer { Price }
import ./filters { Depth, Millimeters }
import ./scan_files { Trust }

test "each quantity takes just the numbers that its type holds" {
  for units in -10..=100_010 {
    number = Tenths.units(units)
    is_whole = units % 10 == 0
    for quantity in Quantity.all {
      is_held = match quantity {
        :edge => Edge.of(number) is not none
        :percent => is_whole and Percent.of(units / 10) is not none
        :density => Od.of(number) is not none
        :depth => Depth.of(Millimeters.units(units)) is not none
        :price => is_whole and Price.of(units / 10) is not none
        :trust => Trust.of(number) is not none
      }

      expect quantity.read(quantity.write(number)) == if is_held { number } else { none }
    }
  }
}
