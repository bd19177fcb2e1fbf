fn named(name: Name) -> OwnFilter {
  scan = Frozen.of(Scan([400.0, 402.0], [0, 0]))
  OwnFilter { name, diameter: :standard, thickness: 2.0, price: 0, make: :hard, trust: 6.0, scan }
}

test "my filters follow the catalog's, in the order that they were added" {
  drawer = Drawer().adding(named("z")).adding(named("a")).adding(named("m")).removing("a")
  expect drawer.adding(named("A")).after_catalog()[94..].map(it => it.code) == ["z", "m", "A"]
}

test "a name can't be another filter's, in any case" {
  drawer = Drawer().adding(named("Grün"))
  expect drawer.adding(named("bp690-h25")) fails Conflict.name_taken("BP690-H25")
  expect drawer.adding(named(each("GRÜN", "gru\u{308}n"))) fails Conflict.name_taken("Grün")
  expect drawer.adding(named("Grun")).filters.size == 2
}

test "a name has 1 to 24 characters, and no plus sign" {
  expect Name.of("ü".repeat(24)) is not none
  expect Name.of(each("", "a".repeat(25), "a+b")) is none
}

test "there's room for ten" {
  var drawer = Drawer()
  for i in 1..=10 { drawer = drawer.adding(named("No. {i}")) }
  expect drawer.adding(named("No. 11")) fails Conflict.full
  expect drawer.removing("No. 3").adding(named("No. 11")).filters.size == 10
}
