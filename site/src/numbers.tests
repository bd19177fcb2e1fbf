import ./entries { Entry }

test "each quantity and its type hold just the numbers that README.md allows" {
  for units in -10..=100_010 {
    number = Tenths.units(units)
    is_whole = units % 10 == 0
    for quantity in Quantity.all {
      (is_allowed, is_held) = match quantity {
        :edge => (350 <= number <= 1100, Edge.of(number) is not none)
        :percent =>
          (is_whole and 1 <= number <= 99, is_whole and Percent.of(units / 10) is not none)
        :density => (0.1 <= number <= 10, Od.of(number) is not none)
        :depth => (1 <= number <= 20, Depth.of(number) is not none)
        :price => (is_whole and 0 <= number <= 9999, is_whole and Price.of(units / 10) is not none)
        :trust => (3 <= number <= 12, Trust.of(number) is not none)
      }

      expect is_held == is_allowed
      expect Entry.of(number, quantity).read_as(quantity) == if is_allowed { number } else { none }
    }
  }
}
