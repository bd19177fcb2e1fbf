import test_tabs { BrowserTab, css, open_blank_tab, open_tab, role, wait }

// The controls, all of the plot and the results are in view at this size.
const wide = (1500, 1000)

pub fn open_wide(address: Str = "/") -> BrowserTab {
  tab = open_tab(address)
  tab.resize(wide.0, wide.1)
  tab
}

pub fn open_touch_screen(address: Str = "/", size: (Int, Int) = wide) -> BrowserTab {
  tab = open_blank_tab()
  tab.add_touch_screen()
  tab.visit(address)
  tab.resize(size.0, size.1)
  tab
}

// A test runs in a simulated browser until it asks about the layout.
pub fn move_to_chromium(tab: BrowserTab) { expect not tab.overflows_horizontally(css("html")) }

pub fn enter(tab: BrowserTab, field: Str, text: Str) {
  tab.type(field, text)
  tab.press("enter")
}

pub fn summary(tab: BrowserTab) -> Text { tab.texts(css("#summary")).join("") }

pub fn codes(tab: BrowserTab) -> List<Text> { tab.texts(css(".code")) }

// The Passes and Blocks figures, row by row, as in "85.8% at 718 nm".
pub fn figures(tab: BrowserTab) -> List<Text> {
  tab.texts(css(".figure > *")).chunks(2).map(lines => lines.join(" "))
}

// The lines in the "Weakest at" cell of the row that has this code.
pub fn weakest_lines(tab: BrowserTab, code: Str) -> List<Text> {
  tab.texts(css("tr:has([aria-label='{code}']) .weakest > *"))
}

// What the bands' fields say, as in "Pass 650 735 80".
pub fn band_rows(tab: BrowserTab) -> List<Text> {
  var rows = List<Text>()
  for i, verb in tab.texts(css(".band strong")) {
    level = if verb == "Pass" { "least percent" } else { "least density" }
    values = ["from", "to", level].map(field => tab.value("Band {i + 1} {field}"))
    rows.push("{verb} {values.join(" ")}")
  }

  rows
}

pub const diamond_rows: List<Text> = ["Pass 650 735 80", "Block 527 537 6.0", "Block 1058 1070 4.0"]

pub fn pairs_only(count: Int) -> Text {
  "No single filter will do, but {count} stacked pairs meet every band"
}

pub fn downloaded(tab: BrowserTab) -> test_tabs.TestFile {
  tab.click("Download the curve as CSV")

  // A browser starts only ten downloads in a burst, and the next has to wait its turn.
  wait(2s)
  tab.downloads().last() else panic("nothing was downloaded")
}

pub fn look_up(tab: BrowserTab, code: Str) -> List<Text> {
  tab.click("Whole catalog")
  tab.type("Search by name or code", code)
  wait(1s)
  weakest_lines(tab, code)
}

pub fn alerts(tab: BrowserTab) -> Text { tab.texts(role(:alert)).join("") }

// The address, once it has had time to follow.
pub fn link(tab: BrowserTab) -> Text {
  wait(1s)
  tab.address()
}

// A field of each kind, with a number that it takes. In Diamond sensor, that changes the search.
pub const number_fields: List<(Text, Text)> = [
  ("Depth in mm", "5.5"),
  ("Band 1 least percent", "85"),
  ("Band 2 from", "520.5"),
  ("Band 2 to", "540.5"),
  ("Band 3 least density", "6.5"),
]

// The search as the fields show it, and what has been found.
pub fn shown(tab: BrowserTab) -> List<Text> {
  band_rows(tab)
    + ["Diameter", "Depth in mm", "Tilt"].map(it => tab.value(it))
    + [summary(tab)]
    + codes(tab)
}
