import test_tabs { BrowserTab, css, open_tab }
import ./hands { hover, press }
import ./helpers { enter, look_up, open_wide, pairs_only, summary }
import ./optics { Design }
import ./samples

with test_tabs

// The wavelength and the OD, in tenths, at the center of each of these on the logarithmic pane.
fn centers(tab: BrowserTab, selector: Str) -> List<(F64, F64)> {
  pane = tab.bounding_box(css(".pane-log"))
  tab.bounding_boxes(css(".pane-log {selector}")).map(box => {
    across = (box.x + box.width / 2.0 - pane.x) / pane.width
    down = (box.y + box.height / 2.0 - pane.y) / pane.height
    ((350.0 + across * 750.0).round(), (down * 120.0).round())
  })
}

fn points(tab: BrowserTab, selector: Str) -> List<Text> {
  text = tab.attribute(css(selector), "points") else panic("a curve has points")
  text.split(' ').list().map(point => "{point}")
}

test "a pair is drawn as the sum of its members' densities, on both panes" {
  tab = open_tab("/")
  shortpass = Design { shape: :shortpass(775), make: :hard, od: 5.0 }.curve(0)
  bandpass = Design { shape: :bandpass(690, 104), make: :hard, od: 6.0 }.curve(0)
  log = points(tab, ".pane-log polyline.trace-1")
  linear = points(tab, ".pane-linear polyline.trace-1")
  expect log.size == 751 and tab.count(css(".pane-log polyline:not(.member)")) == 5
  for wavelength in [350, 532, 640, 700, 1100] {
    od = F64(shortpass.least_at(wavelength) + bandpass.least_at(wavelength)) / 10_000.0
    expect log[wavelength - 350] == "{wavelength},{(od * 100.0 / 12.0).to_fixed(2)}"
    expect linear[wavelength - 350] == "{wavelength},{(100.0 - 100.0 / 10.0.pow(od)).to_fixed(2)}"
  }
}

test "each finalist is ringed where its row says that it's weakest" {
  tab = open_tab("/")
  expect tab.texts(css(".weakest span")) == ["527 nm", "527 nm", "527 nm", "527 nm", "1070 nm"]
  expect tab.texts(css(".weakest small"))[3..] == ["OD 6.32, needs OD 6", "OD 5.02, needs OD 4"]
  expect centers(tab, ".mark")
    == [(527.0, 63.0), (527.0, 63.0), (527.0, 63.0), (527.0, 63.0), (1070.0, 50.0)]
}

test "a blocked band hangs from the top of the pane down to its density" {
  expect centers(open_tab("/"), ".zone") == [(532.0, 30.0), (1064.0, 20.0)]
}

test "choosing a row brings out its curve, and the plot follows the table's page" {
  tab = open_tab("/")
  expect tab.texts(css(".callout")) == ["527 nm · OD 6.34"]
  tab.click("BP690-H25 + BP690-H25")
  expect tab.texts(css(".callout")) == ["1070 nm · OD 5.02"]
  expect tab.count(css(".pane-log polyline.chosen.trace-4")) == 1
  tab.click("Page 4")
  expect tab.texts(css("#range")) == ["Plotting 16–18 of 18"]
  expect tab.count(css(".pane-log .mark")) == 3
}

test "a click at the far end of a row chooses it too" {
  tab = open_tab("/")
  tab.resize(1400, 1200)
  press(tab, :share_of(css("tbody tr:has(.trace-4)"), 0.98, 0.5)).lift()
  expect tab.texts(css(".datasheet h2")) == ["Bandpass 690/104 + Bandpass 690/104"]
}

test "the dashed curves are the chosen pair's members, at the mount's tilt" {
  tab = open_tab("/")
  tab.type("Tilt", "10")
  glass = Design { shape: :shortpass(790), make: :glass, od: 3.0 }.curve(10)
  bandpass = Design { shape: :bandpass(690, 104), make: :hard, od: 6.0 }.curve(10)
  expect [points(tab, ".pane-log .member:has(+ .member)").join(" ")]
    == scales.Scale.log.lines(glass)
  expect [points(tab, ".pane-log .member + .member").join(" ")] == scales.Scale.log.lines(bandpass)
}

test "a weak spot in a passed band is ringed on both panes" {
  tab = open_tab("/")
  tab.click("Raman probe")
  expect tab.texts(css(".weakest span")) == ["787 nm", "787 nm", "816 nm", "821 nm", "827 nm"]
  expect centers(tab, ".mark").map(center => center.0) == [787.0, 787.0, 816.0, 821.0, 827.0]
  expect tab.count(css(".pane-linear .mark")) == 3
}

test "each level line is at the density that it's labeled with" {
  tab = open_tab("/")
  expect tab.texts(css(".pane-log .level"))
    == ["OD 0", "OD 2", "OD 4", "OD 6", "OD 8", "OD 10", "≥ 12"]
  expect centers(tab, ".level").map(center => center.1)
    == [0.0, 20.0, 40.0, 60.0, 80.0, 100.0, 120.0]
}

test "a passed band stands on the floor of the upper pane, as high as its percentage" {
  tab = open_tab("/")
  pane = tab.bounding_box(css(".pane-linear"))
  zone = tab.bounding_box(css(".pane-linear .zone"))
  expect [zone.y - pane.y, zone.height].map(it => (it * 100.0 / pane.height).round())
    == [20.0, 80.0]
}

// Whether the one band's label is all inside the pane, which cuts off whatever isn't.
fn is_label_whole(tab: BrowserTab) -> Bool {
  (label, pane) = (tab.bounding_box(css(".demand")), tab.bounding_box(css(".pane-log")))
  label.x >= pane.x - 1.0 and label.x + label.width <= pane.x + pane.width + 1.0
}

test "a band at the end of the spectrum has all of its label" {
  tab = open_wide(address: "/?find=25_7.0_0_block-1095-1100-10.0")
  expect is_label_whole(tab)
}

test "any band that's in view has all of its label, at any zoom, on a phone too" {
  set_time_limit(120s)
  tab = open_tab("/?find=25_7.0_0_block-350-350-9.5")
  tab.resize(each(360, 1500), 1000)
  for (low, high) in [(350, 1100), (600, 700)] {
    tab.type("Shortest wavelength in view", "{low}")
    tab.type("Longest wavelength in view", "{high}")
    for (from, to) in [(350, low), (350, low + 10), (350, 1100), (high - 10, high), (high, 1100)] {
      enter(tab, "Band 1 from", "{from}")
      enter(tab, "Band 1 to", "{to}")
      expect is_label_whole(tab)
    }
  }

  enter(tab, "Band 1 from", "701")
  expect tab.count(css(".demand")) == 0
}

test "someone with only a keyboard can find out what OD stands for" {
  expect open_tab("/").screen().contains("optical density (OD)")
}

fn hatched(tab: BrowserTab, from: F64 = 350.0, to: F64 = 1100.0) -> List<List<Text>> {
  ends(tab, ".unmeasured", from, to)
}

// The wavelengths at the ends of each of these, when the view starts and ends at `from` and `to`.
fn ends(tab: BrowserTab, selector: Str, from: F64, to: F64) -> List<List<Text>> {
  pane = tab.bounding_box(css(".pane-log"))
  tab.bounding_boxes(css(".pane-log {selector}")).map(box => {
    [box.x, box.x + box.width].map(
      x => (from + (x - pane.x) / pane.width * (to - from)).to_fixed(1)
    )
  })
}

test "a band is drawn at its exact edges, and zooming to the bands shows all of it" {
  tab = open_wide(address: "/?find=25_7.0_0_pass-655.3-656.7-70_block-627.8-637.2-5.0")
  tab.click("Zoom to bands")
  expect tab.attribute(css(".pane-log svg"), "viewBox") == "607 0 70 100"
  expect ends(tab, ".gate", 607.0, 677.0) == [["655.3", "656.7"], ["627.8", "637.2"]]
}

test "my filter is drawn at its brightest and its darkest" {
  tab = open_tab("/")
  samples.add(tab, samples.drawer())
  _ = look_up(tab, "Drawer")
  brightest = points(tab, ".pane-log .chosen:has(+ .chosen)")
  darkest = points(tab, ".pane-log .chosen + polyline.chosen")
  expect [399, 600, 601, 800].map(it => "{brightest[it - 350]} {darkest[it - 350]}")
    == ["399,0.00 399,100.00", "600,50.00 600,50.00", "601,0.30 601,50.00", "800,0.30 800,0.30"]
  expect points(tab, ".pane-log polygon") == brightest + darkest.reversed()
}

test "a row of mine has both lines even if it isn't chosen, but only the chosen one is hatched" {
  tab = open_tab("/")
  samples.add(tab, samples.drawer())
  expect tab.count(css(".unmeasured")) == 4 and tab.count(css(".pane-log .member")) == 3
  tab.click("SP790-G25 + BP690-H25")
  expect tab.count(css(".pane-log polyline.trace-0")) == 2
  expect tab.count(css(".unmeasured, .pane polygon")) == 0
}

test "the hatching follows the file's ends and gaps, the tilt and the zoom" {
  tab = open_wide()
  samples.add(tab, samples.drawer(without: [522, 524, 526, 528, 530]))
  _ = look_up(tab, "Drawer")
  expect hatched(tab) == [["350.0", "399.5"], ["520.5", "531.5"], ["800.5", "1100.0"]]

  // At 30°, 400, 520, 532 and 800 go to 387.3, 503.5, 515.1 and 774.6.
  tab.type("Tilt", "30")
  expect hatched(tab) == [["350.0", "387.5"], ["503.5", "515.5"], ["774.5", "1100.0"]]
  tab.type("Shortest wavelength in view", "510")
  tab.type("Longest wavelength in view", "700")
  expect hatched(tab, from: 510.0, to: 700.0) == [["510.0", "515.5"]]
}

test "the pointer reads off a range where there is one" {
  tab = open_wide()
  samples.add(tab, samples.drawer())
  _ = look_up(tab, "Drawer")
  readouts = [600, 601, 900].flat_map(wavelength => {
    hover(tab, :lower(wavelength, 0.8))
    tab.texts(css(".crosshair"))
  })

  expect readouts == [
    "600 nm · <0.1%", "600 nm · OD 6.00", "601 nm · <0.1% to 92.0%", "601 nm · OD 0.03 to OD 6.00",
    "900 nm · not measured", "900 nm · not measured",
  ]
}

test "a filter that's removed while it's chosen leaves no trace, and Undo brings it back" {
  tab = open_tab("/")
  shown = css(".plot, .datasheet, .results")
  before = (tab.texts(shown), points(tab, ".pane-log polyline.chosen"), tab.count(css("polyline")))
  samples.add(tab, samples.drawer())
  tab.reload()
  tab.click("SP775-H25 + Drawer")
  tab.click("Remove Drawer")
  expect (tab.texts(shown), points(tab, ".pane-log polyline.chosen"), tab.count(css("polyline")))
    == before
  expect summary(tab) == pairs_only(18) and tab.count(css(".unmeasured, .pane polygon")) == 0
  tab.click("Undo")
  expect summary(tab) == pairs_only(22)
    and tab.texts(css(".parts strong")) == ["SP775-H25", "Drawer"]
}
