// My filters in two tabs, when saving fails or a tab misses what the other has saved.
import test_tabs { BrowserTab, becomes_true, css, open_tab, wait }
import ./helpers { codes }
import ./samples { Sample, add, own_names, warnings }

with test_tabs

const unsaved =
  "This browser couldn't save your filters, so a reload will lose your latest changes to them."

fn named(name: Str) -> Sample { Sample { ..samples.drawer(), name } }

// A is saved, and the first tab also has Big, for which a real browser had no room.
fn open_with_big_unsaved() -> (BrowserTab, BrowserTab) {
  first = open_tab("/?find=25_2.0_0_pass-650-735-80")

  // Asking about the layout moves the test to Chromium, which keeps 5 * 2^20 characters for a site.
  expect not first.overflows_horizontally(css("html"))
  add(first, named("A"))
  second = open_tab("/")
  first.store(:local, "another page's", "x".repeat(5 * 2.pow(20) - 52_000))
  lines = List.filled_by(10_000, i => "{400.0 + F64(i) / 25.0},92")
  add(first, Sample { name: "Big", text: lines.join("\n"), unit: "Percent" })
  expect warnings(first) == [unsaved]
  (first, second)
}

test "removing a filter that couldn't be saved leaves one that another tab has saved" {
  set_time_limit(120s)
  (first, second) = open_with_big_unsaved()
  add(second, named("C"))
  expect becomes_true(5s, () => own_names(first) == ["A", "C", "Big"])
  expect codes(first).has("Big") and warnings(first) == [unsaved]
  first.click("Remove Big")
  wait(1s)
  for tab in [first, second] {
    expect own_names(tab) == ["A", "C"] and warnings(tab).is_empty()
    tab.reload()
    expect own_names(tab) == ["A", "C"]
  }
}

test "a saved filter keeps its name from one that couldn't be saved, and the page says so" {
  set_time_limit(120s)
  (first, second) = open_with_big_unsaved()
  name = each("Big", "BIG")
  add(second, Sample { ..named(name), price: "7" })
  expect becomes_true(5s, () => {
    warnings(first)
      == ["This tab's Big couldn't be kept, since another tab has saved a filter called {name}."]
  })

  for tab in [first, second] {
    expect own_names(tab) == ["A", name] and tab.has_text(css(".own", showing: name), "$7")
  }

  add(first, named("D"))
  expect warnings(first).is_empty()
}

test "a filter that couldn't be saved gives way to ten that were, and the page says so" {
  set_time_limit(120s)
  (first, second) = (open_tab("/"), open_tab("/"))
  first.set_storage_full(true)
  add(first, named("Unsaved"))
  first.set_storage_full(false)
  names = List.filled_by(10, i => "No. {i + 1}")
  for name in names { add(second, named(name)) }
  wait(1s)
  for tab in [first, second] { expect own_names(tab) == names }
  expect warnings(first)
    == ["This tab's Unsaved couldn't be kept, since you can have only ten filters."]
}
