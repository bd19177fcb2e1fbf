import test_tabs { BrowserTab, css, open_tab, wait }
import ./helpers { codes, look_up, open_touch_screen, pairs_only, summary, weakest_lines }
import ./samples { Sample, add, own_names }

with test_tabs

test "a filter is listed as it was given" {
  tab = open_tab("/")
  add(tab, Sample { ..samples.fine(), diameter: "12.5 mm", make: "Soft coating", price: "1200" })
  expect tab.texts(css(".own > *"))
    == ["Fine", "Soft coating, 12.5 × 2.0 mm, $1,200, trusted to OD 12.0"]
}

test "my filters outlast Clear and the examples" {
  tab = open_tab("/")
  add(tab, samples.drawer())
  for button in ["Clear", "Microscope", "Diamond sensor"] { tab.click(button) }
  expect own_names(tab) == ["Drawer"] and summary(tab) == pairs_only(22)
}

const show_drawer = "Show Drawer in the whole catalog"

fn expect_drawer_chosen(tab: BrowserTab) {
  expect tab.value("Search by name or code") == ""
  expect tab.texts(css("tr:has([aria-pressed=true]) .code")) == ["Drawer"]
  expect tab.texts(css(".datasheet h2")) == ["Drawer"] and tab.is_focused("Drawer")
}

test "pressing a name shows how the filter did, whatever was searched for, and isn't a step" {
  set_time_limit(120s)
  tab = open_tab("/")
  add(tab, Sample { ..samples.drawer(), trust: "5" })
  expect summary(tab) == pairs_only(18)
  if each(none, some(0s), some(1s)) is some(pause) {
    tab.click("Whole catalog")
    tab.type("Search by name or code", "notch")
    wait(pause)
  }

  tab.click(show_drawer)
  wait(1s)
  expect_drawer_chosen(tab)
  expect tab.texts(css("#range")) == ["Plotting 91–95 of 95"]
  expect weakest_lines(tab, "Drawer") == [
    "Fails at 1058 nm",
    "OD 0.00, needs OD 4 not measured",
    "Also at 527 nm: OD 5.00, needs OD 6",
  ]
  tab.click("Undo")
  expect own_names(tab).is_empty() and tab.is_disabled("Undo")
}

test "a pressed name's row is found from another page, in the order that the catalog is in" {
  set_time_limit(120s)
  tab = open_tab("/")
  for sample in [samples.drawer(), samples.fine()] { add(tab, sample) }
  tab.click("Show Fine in the whole catalog")
  expect codes(tab) == ["Fine"]
  for button in ["Price", "Page 20", show_drawer] { tab.click(button) }
  expect_drawer_chosen(tab)
  expect codes(tab)[0] == "Drawer" and tab.texts(css("#range")) == ["Plotting 1–5 of 96"]
}

test "all of a pressed name's row comes into view, on a phone too" {
  set_time_limit(120s)
  (width, height) = each((360, 640), (1400, 700))
  tab = open_touch_screen(size: (width, height))
  add(tab, Sample { ..samples.drawer(), trust: "5" })
  for is_searched in [false, true] {
    if is_searched { tab.type("Search by name or code", "notch") }
    tab.tap(show_drawer)
    wait(1s)
    expect_drawer_chosen(tab)
    row = tab.bounding_box(css("tr:has([aria-pressed=true])"))
    expect row.y >= -1.0 and row.y + row.height <= F64(height) + 1.0
  }
}

test "the longest name and the form fit the page at any width" {
  set_time_limit(120s)
  longest = Sample {
    ..samples.drawer(),
    name: "W".repeat(24),
    make: "Ultra-steep coating",
    price: "9999",
  }

  tab = open_tab("/?find=25_7.0_0_pass-900-1000-99_block-1058-1070-9.5_block-350-360-10.0")
  add(tab, longest)
  expect look_up(tab, longest.name).count(line => line.ends_with("not measured")) == 3
  samples.fill_in(tab, longest)
  tab.click("Add filter")
  for width in [320, 390, 700, 833, 1041, 1240, 1500] {
    tab.resize(width, 800)
    expect not tab.overflows_horizontally(css("html"))
    for panel in [".results", ".datasheet", ".drawer"] {
      frame = tab.bounding_box(css(panel))
      boxes = tab.bounding_boxes(
        css("{panel} :is(td, strong, em, input, select, #form-problem, .preview)")
      )
      expect boxes.all(box => box.x + box.width < frame.x + frame.width)
    }
  }
}

test "on a phone, my filter leaves the headline's sentence where it was" {
  tab = open_tab("/")
  tab.resize(390, 800)
  distance = tab.bounding_box(css(".echo")).y - tab.bounding_box(css(".plot")).y
  add(tab, samples.drawer())
  expect tab.texts(css(".echo > :first-child")) == [pairs_only(22)]
  expect (tab.bounding_box(css(".echo")).y - tab.bounding_box(css(".plot")).y - distance).abs()
    < 0.1
}

test "random clicking and typing breaks nothing, with a filter added and another in the form" {
  set_time_limit(120s)
  tab = open_tab("/")
  add(tab, samples.drawer())
  samples.fill_in(tab, samples.fine())
  tab.run_random_steps(60)
}
