import test_tabs { css, open_tab, wait }
import ./hands { gesture_starts, press }
import ./helpers {
  band_rows, codes, diamond_rows, downloaded, enter, figures, open_touch_screen, pairs_only,
  summary,
}
import ./samples

with test_tabs

test "a link brings its bands, its mount and its tilt" {
  tab = open_tab("/?find=12.5_3.5_4_pass-650-735-80_block-527-537-6.0")
  expect band_rows(tab) == diamond_rows[..2]
  expect tab.value("Tilt") == "4" and tab.value("Depth in mm") == "3.5"
  expect codes(tab) == ["BP690-H12", "NF532-H12"]
}

test "a reload keeps the request, even one with no bands" {
  tab = open_tab("/")
  tab.click(each("Remove band 1", "Clear"))
  before = band_rows(tab)
  wait(1s)
  tab.reload()
  expect band_rows(tab) == before
}

test "a reload straight after a change keeps it" {
  tab = open_tab("/")
  wait(1s)
  tab.click("Remove band 3")
  tab.reload()
  expect band_rows(tab) == diamond_rows[..2]
}

// In each tenth of a second, the mount is either made deeper or left alone.
test "the address keeps up with any run of changes, without changing too often" (
  deepens: [Bool; 12],
) {
  set_time_limit(120s)
  tab = open_tab("/?find=25_1.0_0")
  var asked: List<Int> = [1], kept: List<Int> = [1]
  for tick, is_deepened in deepens {
    depth = asked[tick] + if is_deepened { 1 } else { 0 }
    if is_deepened { enter(tab, "Depth in mm", "{depth}") }
    linked = links.read(tab.address().cut('=').1 else "") else panic("the address has a request")
    asked.push(depth)
    kept.push(linked.mount.depth.units / 10)

    // A change is kept at once if it follows a pause, and otherwise within 0.4 s.
    if asked[max(0, tick - 7)] == asked[tick] { expect kept[tick + 1] == depth }
    expect kept[tick + 1] >= asked[max(0, tick - 3)]
    wait(100ms)
  }

  expect Set.of(kept[1..]).size <= 5
}

test "the copied link has the very latest change" {
  tab = open_tab("/")

  // The last change is still waiting for its turn in the address.
  for button in ["Pass band", "Remove band 4", "Remove band 3"] { tab.click(button) }
  tab.click("Copy link")
  link = tab.copied() else panic("nothing was copied")
  expect link.starts_with("http")
    and link.ends_with("/?find=25_7.0_0_pass-650-735-80_block-527-537-6.0")
}

test "a link doesn't carry my filters, and copying one says so when I have any" {
  tab = open_tab("/")
  tab.click("Copy link")
  expect tab.is_visible("Copied a link to this search.")
  bare = tab.copied()
  samples.add(tab, samples.drawer())
  tab.click("Copy link")
  expect tab.is_visible("Copied a link to this search. Your own filters aren't in it.")
  expect tab.copied() == bare and summary(tab) == pairs_only(22)
  expect summary(open_tab(tab.address(), browser: "another")) == pairs_only(18)
}

test "a damaged link says so, and offers no filters" {
  tab = open_tab("/?find=25_7.0_0_pass-650-735-80_blo")
  expect tab.is_visible("That link is damaged, so its bands couldn't be loaded.")
  expect codes(tab).is_empty()
}

type Ending = lifted | canceled | escaped | moved_back | undone_and_moved_back

test "however a gesture ends, the address has the request that's on the page" {
  set_time_limit(120s)
  tab = open_touch_screen()
  tab.type("Tilt", "17")
  hand = press(tab, each(gesture_starts(tilt: 17)), pointer: :finger)
  hand.move_by(60.0)
  ending = each(Ending.all)
  if ending == :escaped { tab.press("escape") }
  if ending == :undone_and_moved_back { tab.press("ctrl+z") }
  if ending is :moved_back | :undone_and_moved_back { hand.move_by(0.0) }
  if ending == :canceled { hand.interrupt() } else { hand.lift() }

  shown = (band_rows(tab), tab.value("Tilt"))
  wait(1s)
  tab.reload()
  expect (band_rows(tab), tab.value("Tilt")) == shown
}

test "a link brings its tenths, and the CSV still has whole nanometers" {
  tab = open_tab("/?find=25_7.0_0_pass-680.5-720.5-80_block-627.8-637.8-5.0")
  expect band_rows(tab) == ["Pass 680.5 720.5 80", "Block 627.8 637.8 5.0"]
  expect summary(tab) == "2 single filters meet every band" and codes(tab)[0] == "NF633-H25"
  expect tab.texts(css("tbody td"))[5] == "$560" and figures(tab)[0] == "96.3% at 700 nm"
  text = downloaded(tab).text()
  expect text.lines()[1..].map(line => line.cut(',').0.to_int() else 0)
    == List.filled_by(751, i => 350 + i)
}

test "a link with an edge that's too fine is damaged" {
  tab = open_tab("/?find=25_7.0_0_pass-650-735-80_block-526.55-537-6.0")
  expect tab.is_visible("That link is damaged, so its bands couldn't be loaded.")
}

test "a link may leave out a depth's or a density's point, but a percent can't have one" {
  tab = open_tab("/?find=25_7_0_pass-650-735-80_block-527-537-6_block-1058-1070-4")
  expect summary(tab) == pairs_only(18)
  expect tab.value("Depth in mm") == "7.0" and band_rows(tab) == diamond_rows
  tab.visit("/?find=25_7.0_0_pass-650-735-80.0")
  expect tab.is_visible("That link is damaged, so its bands couldn't be loaded.")
}
