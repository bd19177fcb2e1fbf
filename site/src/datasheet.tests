import test_tabs { css, open_tab }
import ./helpers { codes, downloaded, enter, figures }
import ./model

with test_tabs

test "a pair's datasheet has its members, which add up to its row" {
  tab = open_tab("/")
  expect tab.texts(css(".parts li"))
    == ["SP790-G25 Absorbing glass, 2.0 mm, $45", "BP690-H25 Hard coating, 3.5 mm, $310"]
  expect tab.texts(css("tbody td"))[4..6] == ["5.5 mm", "$355"]
  expect tab.count(css(".pane-log .member")) == 2
  tab.click("Microscope")
  expect tab.count(css(".pane-log .member")) == 0
}

test "the figures in the datasheet and the row are the worst of the downloaded curve" {
  tab = open_tab("/")
  tab.click("Download the curve as CSV")
  file = tab.downloads()[0]
  expect file.name == "SP790-G25 + BP690-H25 at 0 degrees.csv"
  text = file.text()
  values = text.lines()[1..].filter_map(line => {
    (wavelength, od) = line.cut(',')
    (try od?.to_float(), try wavelength.to_int())
  })

  expect values.size == 751

  // OD 0.0665 lets 85.80% through.
  expect values.filter(it => 650 <= it.1 <= 735).max() == some((0.0665, 718))
  expect values.filter(it => 527 <= it.1 <= 537).min() == some((6.3435, 527))
  expect values.filter(it => 1058 <= it.1 <= 1070).min() == some((6.0507, 1070))
  expect tab.texts(css(".worst")) == ["85.8% at 718 nm", "OD 6.34 at 527 nm", "OD 6.05 at 1070 nm"]
  expect figures(tab)[..2] == ["85.8% at 718 nm", "OD 6.05 at 1070 nm"]
}

test "the CSV is the chosen row's curve at the mount's tilt, even beyond the plot's OD 12" {
  tab = open_tab("/?find=25_7.0_10_pass-650-735-80_block-527-537-6.0_block-1058-1070-4.0")
  expect codes(tab)[4] == "BP690-H25 + BP690-H25"
  tab.click("BP690-H25 + BP690-H25")
  file = downloaded(tab)
  expect file.name == "BP690-H25 + BP690-H25 at 10 degrees.csv"
  text = file.text()
  lines = text.lines()[1..]
  expect lines.size == 751 and lines.has("532,12.9630") and lines.has("700,0.0388")
}

test "every line of any row's CSV is the model's, on any page and after any tilt" {
  set_time_limit(120s)
  tab = open_tab("/")
  tab.type("Tilt", "10")
  (shelf, page) = each(("Finalists", 1), ("Finalists", 2), ("Whole catalog", 2))
  tab.click(shelf)
  tab.click("Page {page}")

  // The fifth finalist at 10° goes past OD 12, and a mount that's 4 mm deep has only near misses.
  for (tilt, depth) in [(10, "7"), (45, "7"), (0, "4")] {
    tab.type("Tilt", "{tilt}")
    enter(tab, "Depth in mm", depth)
    stock = model.stock_at(tilt)
    expect codes(tab).size >= 2
    for code in codes(tab) {
      tab.click(code)
      file = downloaded(tab)
      expect file.name == "{code} at {tilt} degrees.csv"
      expect file.text() == model.csv_of(model.stack_of(code, stock))
    }
  }
}

test "a near miss shows which band it fails" {
  tab = open_tab("/")
  enter(tab, "Depth in mm", "4")
  expect tab.count(css(".checks .met")) == 2
  expect tab.count(css(".checks li:last-child .missed")) == 1
  expect tab.texts(css("#tolerance")) == ["No tilt makes it meet every band."]
}

test "a filter is a finalist at just the tilts that its datasheet names" {
  tab = open_tab("/")
  tab.click("Tilted sodium line")
  expect tab.texts(css("#tolerance")) == ["Meets every band at a tilt of 19–25°."]
  for (tilt, is_finalist) in [(18, false), (19, true), (25, true), (26, false)] {
    tab.type("Tilt", "{tilt}")
    expect tab.is_visible("1 single filter meets every band") == is_finalist
  }
}

test "a pair takes only the tilts that both of its members do" {
  // The longpass edge only gets further from the glow, but the shortpass edge reaches it at 39°.
  tab = open_tab("/")
  tab.type("Tilt", "35")
  tab.click("LP642-U25 + SP775-H25")
  expect tab.texts(css("#tolerance")) == ["Meets every band at a tilt of 0–38°."]
  expect tab.count(css(".degrees .works")) == 39
  expect tab.count(css(".degrees .works:nth-of-type(39), .degrees .current:nth-of-type(36)")) == 2
}
