// Saving my filters, in one tab or several, even when that fails or a tab misses a save.
import json
import test_tabs { BrowserTab, becomes_true, css, open_tab, wait }
import ./drawer { Drawer, OwnFilter }
import ./helpers { codes, enter, move_to_chromium, pairs_only, summary, weakest_lines }
import ./numbers
import ./samples { Sample, add, own_names, warnings }

with test_tabs

const unsaved =
  "This browser couldn't save your filters, so a reload will lose your latest changes to them."

fn named(name: Str) -> Sample { Sample { ..samples.drawer(), name } }

test "a reload keeps my filters as they were after an addition, a removal or an undo" {
  set_time_limit(120s)
  tab = open_tab("/")
  add(tab, samples.drawer())
  tab.reload()
  expect own_names(tab) == ["Drawer"] and summary(tab) == pairs_only(22)
  for button in ["Remove Drawer", "Undo"] { tab.click(button) }
  tab.reload()
  expect summary(tab) == pairs_only(22)
  tab.click("Remove Drawer")
  tab.reload()
  expect own_names(tab).is_empty() and summary(tab) == pairs_only(18) and warnings(tab).is_empty()
}

test "a filter that an earlier release saved still opens" {
  tab = open_tab("/")
  sizes = `"diameter":"large","thickness":2.5,"price":1200,"make":"soft","trust":5.5`
  scan = `{"wavelengths":[520,530,540],"densities":[55000,55000,23010]}`
  tab.store(:local, "my-filters", `{"filters":[{"name":"Old",` + sizes + `,"scan":` + scan + "}]}")
  tab.reload()
  expect tab.texts(css(".own > *"))
    == ["Old", "Soft coating, 50 × 2.5 mm, $1,200, trusted to OD 5.5"]
}

test "a filter that can't be saved is still searched, and the page says so until it's saved" {
  set_time_limit(120s)
  tab = open_tab("/")
  tab.set_storage_full(true)
  add(tab, samples.drawer())
  expect summary(tab) == pairs_only(22)
  expect warnings(tab) == [unsaved]
  tab.set_storage_full(false)
  add(tab, samples.fine())
  expect warnings(tab).is_empty()
  tab.reload()
  expect own_names(tab) == ["Drawer", "Fine"]
}

test "Undo takes away a filter that couldn't be saved with its warning, and Redo saves it" {
  set_time_limit(120s)
  tab = open_tab("/")
  tab.set_storage_full(true)
  add(tab, samples.drawer())
  expect warnings(tab) == [unsaved]
  tab.click("Undo")
  expect own_names(tab).is_empty() and warnings(tab).is_empty()
  tab.set_storage_full(false)
  tab.click("Redo")
  expect own_names(tab) == ["Drawer"] and warnings(tab).is_empty()
  tab.reload()
  expect own_names(tab) == ["Drawer"] and summary(tab) == pairs_only(22)
}

test "saved filters that are damaged aren't searched, and the page says so" {
  set_time_limit(120s)
  tab = open_tab("/")
  add(tab, samples.drawer())
  text = tab.stored(:local, "my-filters") else panic("nothing was saved")
  damaged = each(
    text[..100],
    text.replace("402", "300"),
    text.replace("60000,", ""),
    text.replace("362", "-1"),
  )
  tab.store(:local, "my-filters", damaged)
  tab.reload()
  expect summary(tab) == pairs_only(18)
  expect warnings(tab) == ["Your saved filters couldn't be read. Please add them again."]
  add(tab, samples.drawer())
  expect warnings(tab).is_empty()
}

// Its wavelengths have all of a float's digits, so that it takes the most room to save.
fn longest_file(number: Int) -> Sample {
  lines = List.filled_by(10_000, i => {
    wavelength = 380.0 + F64(i) * 0.065_000_000_123_456_7 + F64(number) / 7.0
    "{wavelength}\t{if 640.0 < wavelength < 750.0 { 0.02 } else { 11.5 }}"
  })

  Sample { name: "No. {number}", text: lines.join("\n"), unit: "OD", trust: "12" }
}

test "a real browser has room for ten files of 10,000 points" {
  set_time_limit(5m)
  tab = open_tab("/?find=25_2.0_0_pass-650-735-80_block-527-537-10.0")
  move_to_chromium(tab)
  for number in 1..=10 { add(tab, longest_file(number)) }
  for button in ["Remove No. 3", "Undo"] { tab.click(button) }
  expect warnings(tab).is_empty() and tab.is_enabled("Redo")
  tab.reload()
  expect summary(tab) == "10 single filters meet every band"

  // Each of them is dark at 640 nm or just above it.
  enter(tab, "Band 1 from", "640.1")
  tab.click("Show No. 10 in the whole catalog")
  expect weakest_lines(tab, "No. 10")[0] == "Fails at 640 nm"
}

test "two tabs that add filters at the same time lose none, even to Undo" {
  set_time_limit(120s)
  (first, second) = (open_tab("/"), open_tab("/"))
  samples.fill_in(first, samples.drawer())
  samples.fill_in(second, samples.fine())
  first.click("Remove band 3")
  for tab in [first, second] { tab.click("Add filter") }
  wait(1s)
  expect first.is_disabled("Undo")
  for tab in [first, second] { expect own_names(tab) == ["Drawer", "Fine"] }
  second.click("Undo")
  wait(1s)
  for tab in [first, second] { expect own_names(tab) == ["Drawer"] }
}

// A is saved, and the first tab also has Big, for which a real browser had no room.
fn open_with_big_unsaved() -> (BrowserTab, BrowserTab) {
  first = open_tab("/?find=25_2.0_0_pass-650-735-80")
  move_to_chromium(first)
  add(first, named("A"))
  second = open_tab("/")

  // Chromium keeps 5 * 2^20 characters for a site.
  first.store(:local, "another page's", "x".repeat(5 * 2.pow(20) - 52_000))
  lines = List.filled_by(10_000, i => "{400.0 + F64(i) / 25.0},92")
  add(first, Sample { name: "Big", text: lines.join("\n"), unit: "Percent" })
  expect warnings(first) == [unsaved]
  (first, second)
}

test "removing a filter that couldn't be saved leaves one that another tab has saved" {
  set_time_limit(120s)
  (first, second) = open_with_big_unsaved()
  add(second, named("C"))
  expect becomes_true(5s, () => own_names(first) == ["A", "C", "Big"])
  expect codes(first).has("Big") and warnings(first) == [unsaved]
  first.click("Remove Big")
  wait(1s)
  for tab in [first, second] {
    expect own_names(tab) == ["A", "C"] and warnings(tab).is_empty()
    tab.reload()
    expect own_names(tab) == ["A", "C"]
  }
}

test "a saved filter keeps its name from one that couldn't be saved, and the page says so" {
  set_time_limit(120s)
  (first, second) = open_with_big_unsaved()
  name = each("Big", "BIG")
  add(second, Sample { ..named(name), price: "7" })
  expect becomes_true(5s, () => {
    warnings(first)
      == ["This tab's Big couldn't be kept, since another tab has saved a filter called {name}."]
  })

  for tab in [first, second] {
    expect own_names(tab) == ["A", name] and tab.has_text(css(".own", showing: name), "$7")
  }

  add(first, named("D"))
  expect warnings(first).is_empty()
}

test "a filter that couldn't be saved gives way to ten that were, and the page says so" {
  set_time_limit(120s)
  (first, second) = (open_tab("/"), open_tab("/"))
  first.set_storage_full(true)
  add(first, named("Unsaved"))
  first.set_storage_full(false)
  names = List.filled_by(10, i => "No. {i + 1}")
  for name in names { add(second, named(name)) }
  wait(1s)
  for tab in [first, second] { expect own_names(tab) == names }
  expect warnings(first)
    == ["This tab's Unsaved couldn't be kept, since you can have only ten filters."]
}

test "a removal that couldn't be saved is saved with the next change, beside another tab's" {
  set_time_limit(120s)
  (first, second) = (open_tab("/"), open_tab("/"))
  for name in ["A", "B"] { add(first, named(name)) }
  first.set_storage_full(true)
  first.click("Remove A")
  first.set_storage_full(false)
  add(second, named("C"))
  wait(1s)
  expect own_names(first) == ["B", "C"] and warnings(first) == [unsaved]
  add(first, named("D"))
  wait(1s)
  for tab in [first, second] {
    expect own_names(tab) == ["B", "C", "D"] and warnings(tab).is_empty()
  }
}

test "a tab that was frozen takes in what it missed before it saves" {
  tab = open_tab("/")
  add(tab, named("A"))
  fuller = saved_in(tab).adding(samples.added_drawer())
  tab.store(:local, "my-filters", json.encode(fuller), is_heard: false)
  (button, left): (Text, List<Text>) = each(("Undo", ["A", "Drawer"]), ("Remove A", ["Drawer"]))
  tab.click(button)
  expect own_names(tab) == left and saved_in(tab).filters.map(own => own.name) == left
}

type Tag = a | b | c
type Deed = add(Tag) | remove(Tag) | undo | redo | reload | miss_a_save(Tag)
data Step { is_first: Bool, is_full: Bool, deed: Deed }

fn saved_in(tab: BrowserTab) -> Drawer {
  json.decode<Drawer>(tab.stored(:local, "my-filters") else return Drawer())
}

// Names come back, so each filter is known by its price, which no other has.
fn saved_prices(tab: BrowserTab) -> List<Int> { saved_in(tab).filters.map(own => own.price) }

fn listed_prices(tab: BrowserTab) -> List<Int> {
  tab.texts(css(".own small")).filter_map(line => (try line.cut('$').1).cut(',').0.to_int())
}

// What's been done in a tab. `given_up` has what the person has asked to be rid of there.
data Diary { added: List<Int> = [], removed: List<Int> = [], given_up: List<Int> = [] }

fn Diary.act(edit self, tab: BrowserTab, deed: Deed, price: numbers.Price) {
  before = listed_prices(tab)
  match deed {
    :add(tag) if not own_names(tab).has(tag.name) => {
      samples.fill_in(tab, Sample { ..named(tag.name), text: "400,1\n402,1", price: "{price}" })
      tab.click("Add filter")
      @added.push(price)
    }
    :remove(tag) => {
      gone = before[own_names(tab).find(tag.name) else return]
      tab.click("Remove {tag.name}")
      expect not listed_prices(tab).has(gone)
      @removed.push(gone)
      @given_up.push(gone)
    }
    :undo if tab.is_enabled("Undo") => {
      tab.click("Undo")
      @given_up += before.filter(it => @added.has(it) and not listed_prices(tab).has(it))
    }
    :redo if tab.is_enabled("Redo") => {
      tab.click("Redo")
      @given_up += before.filter(it => @removed.has(it) and not listed_prices(tab).has(it))
    }
    :reload => tab.reload()
    :miss_a_save(tag) => {
      own = OwnFilter { ..samples.added_drawer(), name: tag.name, price }
      fuller = saved_in(tab).adding(own) catch _ { return }
      tab.store(:local, "my-filters", json.encode(fuller), is_heard: false)
    }
    else => {}
  }

  @given_up = @given_up.filter(it => not listed_prices(tab).has(it))
}

test "whatever two tabs do, a saved filter goes only when it's removed or its addition is undone" (
  steps: [Step; 10],
) {
  set_time_limit(5m)
  tabs = [open_tab("/?find=25_7.0_0"), open_tab("/?find=25_7.0_0")]
  var diaries = [Diary {}, Diary {}]
  for price, step in steps {
    which = if step.is_first { 0 } else { 1 }
    tab = tabs[which]
    before = saved_prices(tab)
    tab.set_storage_full(step.is_full and step.deed is not :miss_a_save(_))
    diaries[which].act(tab, step.deed, price)
    wait(10ms)
    (saved, listed) = (saved_prices(tab), listed_prices(tab))
    expect before.all(it => saved.has(it) or diaries[which].given_up.has(it))

    // Nor is a new filter lost, or left unsaved, without a word.
    if diaries[which].added.has(price) and warnings(tab).is_empty() {
      expect saved.has(price) and listed == saved
    }
  }
}
