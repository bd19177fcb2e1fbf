import test_tabs { BrowserTab, css, open_tab, wait }
import ./helpers {
  band_rows, codes, diamond_rows, enter, look_up, move_to_chromium, open_touch_screen, pairs_only,
  summary, weakest_lines,
}
import ./samples { Sample, add, own_names, warnings }

with test_tabs

test "a filter is listed as it was given" {
  tab = open_tab("/")
  add(tab, Sample { ..samples.fine(), diameter: "12.5 mm", make: "Soft coating", price: "1200" })
  expect tab.texts(css(".own > *"))
    == ["Fine", "Soft coating, 12.5 × 2.0 mm, $1,200, trusted to OD 12.0"]
}

test "adding or removing is one step to undo, in turn with the search's own" {
  set_time_limit(120s)
  tab = open_tab("/")
  add(tab, samples.drawer())
  tab.click("Remove band 3")
  add(tab, samples.fine())
  tab.click("Remove Drawer")
  states: List<(List<Text>, Int)> = [
    ([], 3),
    (["Drawer"], 3),
    (["Drawer"], 2),
    (["Drawer", "Fine"], 2),
    (["Fine"], 2),
  ]
  for (names, band_count) in reverse states[..4] {
    tab.click("Undo")
    expect own_names(tab) == names and band_rows(tab) == diamond_rows[..band_count]
  }

  expect tab.is_disabled("Undo") and summary(tab) == pairs_only(18)
  for (names, band_count) in states[1..] {
    tab.click("Redo")
    expect own_names(tab) == names and band_rows(tab) == diamond_rows[..band_count]
  }
}

test "my filters outlast Clear and the examples" {
  tab = open_tab("/")
  add(tab, samples.drawer())
  for button in ["Clear", "Microscope", "Diamond sensor"] { tab.click(button) }
  expect own_names(tab) == ["Drawer"] and summary(tab) == pairs_only(22)
}

test "undoing some typing in the form doesn't take back a filter" {
  set_time_limit(120s)
  tab = open_tab("/")
  add(tab, samples.drawer())
  samples.fill_in(tab, samples.fine())
  tab.press_in(each("Name", "Price in dollars"), "ctrl+z")
  expect own_names(tab) == ["Drawer"]
}

const show_drawer = "Show Drawer in the whole catalog"

fn expect_drawer_chosen(tab: BrowserTab) {
  expect tab.value("Search by name or code") == ""
  expect tab.texts(css("tr:has([aria-pressed=true]) .code")) == ["Drawer"]
  expect tab.texts(css(".datasheet h2")) == ["Drawer"] and tab.is_focused("Drawer")
}

test "pressing a name shows how the filter did, whatever was searched for, and isn't a step" {
  set_time_limit(120s)
  tab = open_tab("/")
  add(tab, Sample { ..samples.drawer(), trust: "5" })
  expect summary(tab) == pairs_only(18)
  if each(none, some(0s), some(1s)) is some(pause) {
    tab.click("Whole catalog")
    tab.type("Search by name or code", "notch")
    wait(pause)
  }

  tab.click(show_drawer)
  wait(1s)
  expect_drawer_chosen(tab)
  expect tab.texts(css("#range")) == ["Plotting 91–95 of 95"]
  expect weakest_lines(tab, "Drawer") == [
    "Fails at 1058 nm",
    "OD 0.00, needs OD 4 not measured",
    "Also at 527 nm: OD 5.00, needs OD 6",
  ]
  tab.click("Undo")
  expect own_names(tab).is_empty() and tab.is_disabled("Undo")
}

test "a pressed name's row is found from another page, in the order that the catalog is in" {
  set_time_limit(120s)
  tab = open_tab("/")
  for sample in [samples.drawer(), samples.fine()] { add(tab, sample) }
  tab.click("Show Fine in the whole catalog")
  expect codes(tab) == ["Fine"]
  for button in ["Price", "Page 20", show_drawer] { tab.click(button) }
  expect_drawer_chosen(tab)
  expect codes(tab)[0] == "Drawer" and tab.texts(css("#range")) == ["Plotting 1–5 of 96"]
}

test "all of a pressed name's row comes into view, on a phone too" {
  set_time_limit(120s)
  (width, height) = each((360, 640), (1400, 700))
  tab = open_touch_screen(size: (width, height))
  add(tab, Sample { ..samples.drawer(), trust: "5" })
  for is_searched in [false, true] {
    if is_searched { tab.type("Search by name or code", "notch") }
    tab.tap(show_drawer)
    wait(1s)
    expect_drawer_chosen(tab)
    row = tab.bounding_box(css("tr:has([aria-pressed=true])"))
    expect row.y >= -1.0 and row.y + row.height <= F64(height) + 1.0
  }
}

test "a reload keeps my filters as they were after an addition, a removal or an undo" {
  set_time_limit(120s)
  tab = open_tab("/")
  add(tab, samples.drawer())
  tab.reload()
  expect own_names(tab) == ["Drawer"] and summary(tab) == pairs_only(22)
  for button in ["Remove Drawer", "Undo"] { tab.click(button) }
  tab.reload()
  expect summary(tab) == pairs_only(22)
  tab.click("Remove Drawer")
  tab.reload()
  expect own_names(tab).is_empty() and summary(tab) == pairs_only(18) and warnings(tab).is_empty()
}

test "a filter that can't be saved is still searched, and the page says so until it's saved" {
  set_time_limit(120s)
  tab = open_tab("/")
  tab.set_storage_full(true)
  add(tab, samples.drawer())
  expect summary(tab) == pairs_only(22)
  expect warnings(tab) == [
    "This browser couldn't save your filters, so a reload will lose your latest changes to them.",
  ]
  tab.set_storage_full(false)
  add(tab, samples.fine())
  expect warnings(tab).is_empty()
  tab.reload()
  expect own_names(tab) == ["Drawer", "Fine"]
}

test "saved filters that are damaged aren't searched, and the page says so" {
  set_time_limit(120s)
  tab = open_tab("/")
  add(tab, samples.drawer())
  text = tab.stored(:local, "my-filters") else panic("nothing was saved")
  damaged = each(
    text[..100],
    text.replace("402", "300"),
    text.replace("60000,", ""),
    text.replace("362", "-1"),
  )
  tab.store(:local, "my-filters", damaged)
  tab.reload()
  expect summary(tab) == pairs_only(18)
  expect warnings(tab) == ["Your saved filters couldn't be read. Please add them again."]
  add(tab, samples.drawer())
  expect warnings(tab).is_empty()
}

test "two tabs that add filters at the same time lose none, even to Undo" {
  set_time_limit(120s)
  (first, second) = (open_tab("/"), open_tab("/"))
  samples.fill_in(first, samples.drawer())
  samples.fill_in(second, samples.fine())
  first.click("Remove band 3")
  for tab in [first, second] { tab.click("Add filter") }
  wait(1s)
  expect first.is_disabled("Undo")
  for tab in [first, second] { expect own_names(tab) == ["Drawer", "Fine"] }
  second.click("Undo")
  wait(1s)
  for tab in [first, second] { expect own_names(tab) == ["Drawer"] }
}

test "the longest name and the form fit the page at any width" {
  set_time_limit(120s)
  longest = Sample {
    ..samples.drawer(),
    name: "W".repeat(24),
    make: "Ultra-steep coating",
    price: "9999",
  }

  tab = open_tab("/?find=25_7.0_0_pass-900-1000-99_block-1058-1070-9.5_block-350-360-10.0")
  add(tab, longest)
  expect look_up(tab, longest.name).count(line => line.ends_with("not measured")) == 3
  samples.fill_in(tab, longest)
  tab.click("Add filter")
  for width in [320, 390, 700, 833, 1041, 1240, 1500] {
    tab.resize(width, 800)
    expect not tab.overflows_horizontally(css("html"))
    for panel in [".results", ".datasheet", ".drawer"] {
      frame = tab.bounding_box(css(panel))
      boxes =
        tab.bounding_boxes(css("{panel} :is(td, strong, em, input, select, #refusal, .preview)"))
      expect boxes.all(box => box.x + box.width < frame.x + frame.width)
    }
  }
}

test "on a phone, my filter leaves the headline's sentence where it was" {
  tab = open_tab("/")
  tab.resize(390, 800)
  distance = tab.bounding_box(css(".echo")).y - tab.bounding_box(css(".plot")).y
  add(tab, samples.drawer())
  expect tab.texts(css(".echo > :first-child")) == [pairs_only(22)]
  expect (tab.bounding_box(css(".echo")).y - tab.bounding_box(css(".plot")).y - distance).abs()
    < 0.1
}

// Its wavelengths have all of a float's digits, so that it takes the most room to save.
fn longest_file(number: Int) -> Sample {
  lines = List.filled_by(10_000, i => {
    wavelength = 380.0 + F64(i) * 0.065_000_000_123_456_7 + F64(number) / 7.0
    "{wavelength}\t{if 640.0 < wavelength < 750.0 { 0.02 } else { 11.5 }}"
  })

  Sample { name: "No. {number}", text: lines.join("\n"), unit: "OD", trust: "12" }
}

test "a real browser has room for ten files of 10,000 points" {
  set_time_limit(5m)
  tab = open_tab("/?find=25_2.0_0_pass-650-735-80_block-527-537-10.0")
  move_to_chromium(tab)
  for number in 1..=10 { add(tab, longest_file(number)) }
  for button in ["Remove No. 3", "Undo"] { tab.click(button) }
  expect warnings(tab).is_empty() and tab.is_enabled("Redo")
  tab.reload()
  expect summary(tab) == "10 single filters meet every band"

  // Each of them is dark at 640 nm or just above it.
  enter(tab, "Band 1 from", "640.1")
  tab.click("Show No. 10 in the whole catalog")
  expect weakest_lines(tab, "No. 10")[0] == "Fails at 640 nm"
}

test "random clicking and typing breaks nothing, with a filter added and another in the form" {
  set_time_limit(120s)
  tab = open_tab("/")
  add(tab, samples.drawer())
  samples.fill_in(tab, samples.fine())
  tab.run_random_steps(60)
}
