import test_tabs { BrowserTab, css, open_tab, wait }
import ./hands { press }
import ./helpers { codes, enter, figures, look_up, open_wide, weakest_lines }
import ./links
import ./model

with test_tabs

test "each figure says where it's from, which needn't be the weakest wavelength" {
  tab = open_tab("/")
  expect tab.texts(css("#range")) == ["Plotting 1–5 of 18"]
  expect codes(tab)[0] == "SP790-G25 + BP690-H25"
  expect figures(tab).size == 10 and figures(tab)[..2] == ["85.8% at 718 nm", "OD 6.05 at 1070 nm"]
  expect tab.texts(css(".weakest span"))[0] == "527 nm"
}

test "the catalog lists every filter, and says why one isn't a finalist" {
  tab = open_tab("/")
  enter(tab, "Depth in mm", "3")
  tab.click("Whole catalog")
  expect tab.texts(css("#range")) == ["Plotting 1–5 of 94"]
  tab.type("Search by name or code", "BP690")
  wait(1s)
  expect codes(tab) == ["BP690-H25", "BP690-H12", "BP690-H50"]
  expect tab.texts(css(".misfit"))
    == ["Too thick for the mount", "Wrong diameter for the mount", "Wrong diameter for the mount"]
  expect tab.texts(css(".weakest span"))[0] == "Fails at 1070 nm"
}

test "a search of the catalog doesn't hide finalists" {
  tab = open_tab("/")
  tab.click("Whole catalog")
  tab.type("Search by name or code", "unobtainium")
  wait(each(0s, 1s))
  tab.click("Finalists")
  wait(1s)
  expect tab.texts(css("#range")) == ["Plotting 1–5 of 18"]
}

test "sorting brings other rows to the table and the plot" {
  tab = open_tab("/")
  tab.click("Price")
  tab.click("Price")
  expect tab.texts(css("tbody td:last-child"))[..3] == ["$1,350", "$1,350", "$1,120"]
  expect tab.texts(css(".parts strong")).join(" + ") == codes(tab)[0]
}

test "no pair is on two pages, in either order" {
  tab = open_tab("/")
  var seen = Set<List<Text>>()
  for page in 1..=4 {
    tab.click("Page {page}")
    for code in codes(tab) { seen.add(code.words().list().map(word => "{word}").sorted()) }
  }

  expect seen.size == 18
}

test "a row that's equally weak in two bands names one wavelength, whichever was marked first" {
  (near, far) = ("pass-700-710-80", "pass-1000-1010-80")
  tab = open_tab("/?find=25_7.0_0_{each("{near}_{far}", "{far}_{near}")}")

  // This glass is just as clear in both bands.
  expect codes(tab)[0] == "LP420-G25" and figures(tab)[0] == "91.2% at 700 nm"
  expect tab.texts(css(".weakest span"))[0] == "700 nm"
}

test "after a sort, a small change leaves the table and the datasheet where they are" {
  tab = open_tab("/")
  tab.click("SP775-H25 + BP690-H25")
  tab.click("Price")
  tab.click("Price")
  expect tab.texts(css(".datasheet h2")) == ["Longpass 540 + Notch 1064/40"]
  tab.type("Tilt", "1")
  expect tab.texts(css(".datasheet h2")) == ["Longpass 540 + Notch 1064/40"]
  expect tab.texts(css("#range")) == ["Plotting 1–5 of 18"]
}

type Step = choose | turn_page | sort | sort_twice | search

fn take_step(tab: BrowserTab, step: Step) {
  match step {
    :choose => tab.click(codes(tab)[1])
    :turn_page => tab.click("Next page")
    :sort => tab.click("Price")
    :sort_twice => for _ in 0..2 { tab.click("Price") }
    :search => {
      tab.click("Whole catalog")
      tab.type("Search by name or code", "pass")
      wait(1s)
    }
  }
}

// The diamond sensor has the same finalists at 0° and at 1°.
test "however the table is used, a change that keeps its rows keeps its page and its choice" {
  tab = open_tab("/")
  tab.click(each("Finalists", "Whole catalog"))
  for _ in 0..2 { take_step(tab, each(Step.all)) }

  shown = (codes(tab), tab.texts(css(".parts strong")))
  tab.type("Tilt", "1")
  expect (codes(tab), tab.texts(css(".parts strong"))) == shown
}

test "a slide that's called off leaves the table on its page, with its chosen row" {
  tab = open_wide()
  tab.click("Page 2")
  tab.click("SP850-H25 + NF532-H25")
  hand = press(tab, :tilt(17))
  expect codes(tab).size == 4
  tab.press("escape")
  hand.lift()
  expect tab.texts(css("#range")) == ["Plotting 6–10 of 18"]
  expect tab.texts(css(".parts strong")) == ["SP850-H25", "NF532-H25"]
}

// At 17° there's one page of finalists, and at a depth of 1 mm there's no row at all.
test "however the table is used, a change that's taken back leaves its page and its choice" {
  set_time_limit(120s)
  tab = open_tab("/")
  for _ in 0..2 { take_step(tab, each(Step.all)) }

  shown = (codes(tab), tab.texts(css(".parts strong")))
  for (field, text) in [("Tilt", "17"), ("Depth in mm", "1")] {
    enter(tab, field, text)
    tab.click("Undo")
    expect (codes(tab), tab.texts(css(".parts strong"))) == shown
  }
}

test "a near miss names each other band that it fails" {
  tab = open_tab("/?find=25_3.5_0_pass-650-735-80_block-527-537-4.0_block-1058-1070-10.0")
  expect codes(tab) == ["BP690-H25", "NF1064-H25", "SP775-H25", "SP850-H25", "SP950-H25"]
  expect weakest_lines(tab, "BP690-H25") == ["Fails at 1070 nm", "OD 2.51, needs OD 10"]
  expect weakest_lines(tab, "NF1064-H25")
    == ["Fails at 536 nm", "OD 0.01, needs OD 4", "Also at 1070 nm: OD 6.50, needs OD 10"]
  expect weakest_lines(tab, "SP775-H25")
    == ["Fails at 1070 nm", "OD 5.62, needs OD 10", "Also at 537 nm: OD 0.01, needs OD 4"]
}

test "the largest miss comes first, whichever band was marked first" {
  marked = ["pass-650-735-95", "block-527-537-8.0", "block-1058-1070-4.0"]
  tab = open_tab("/?find=25_4.0_0_{each(marked.join("_"), marked.reversed().join("_"))}")
  expect weakest_lines(tab, "BP690-H25") == [
    "Fails at 527 nm",
    "OD 6.30, needs OD 8",
    "Also at 1070 nm: OD 2.51, needs OD 4",
    "Also at 718 nm: 94.0%, needs 95%",
  ]
}

test "no finalist names a failed band, but a row of the whole catalog names them all" {
  tab = open_tab("/")
  for page in 1..=4 {
    tab.click("Page {page}")
    expect tab.count(css(".also")) == 0
  }

  expect look_up(tab, "LP850-G25") == [
    "Fails at 650 nm",
    "<0.1%, needs 80%",
    "Also at 1058 nm: OD 0.04, needs OD 4",
    "Also at 527 nm: OD 5.54, needs OD 6",
  ]
}

test "equal misses go by wavelength" {
  tab = open_tab("/?find=25_7.0_0_block-1000-1010-4.0_block-700-710-4.0_block-850-860-4.0")
  expect look_up(tab, "LP420-G25") == [
    "Fails at 700 nm",
    "OD 0.04, needs OD 4",
    "Also at 850 nm: OD 0.04, needs OD 4",
    "Also at 1000 nm: OD 0.04, needs OD 4",
  ]
}

test "bands that are worst at one wavelength still have a line each" {
  tab = open_tab("/?find=25_7.0_0_block-700-710-2.0_block-700-720-4.0_block-700-710-4.0")
  expect look_up(tab, "LP420-G25") == [
    "Fails at 700 nm",
    "OD 0.04, needs OD 4",
    "Also at 700 nm: OD 0.04, needs OD 4",
    "Also at 700 nm: OD 0.04, needs OD 2",
  ]
}

test "the lines for failed bands fit the table at any width" {
  set_time_limit(120s)
  tab = open_tab("/?find=25_7.0_0_pass-900-1000-99_block-1058-1070-9.5_block-527-537-10.0")
  tab.click("Whole catalog")
  for width in [320, 390, 700, 833, 1041, 1240, 1500] {
    tab.resize(width, 800)
    panel = tab.bounding_box(css(".results"))
    boxes = tab.bounding_boxes(css(".also span, tbody td:last-child"))
    expect boxes.size == 15 and boxes.all(box => box.x + box.width < panel.x + panel.width)
  }
}

test "near misses and the catalog name the bands that the model finds failed" {
  set_time_limit(120s)
  link = each(
    "25_7.0_0_pass-650-735-95_block-527-537-8.0_block-1058-1070-6.0",
    "25_7.0_10_pass-637-800-90_block-530-534-8.0_block-1058-1070-4.0_block-806-810-4.0",
    "12.5_7.0_30_block-980-1100-9.5_pass-895-915-99_block-600-820-4.5_block-700-750-10.0",
  )
  request = links.read(link) else panic("the link is whole")
  stock = model.stock_at(request.tilt)
  tab = open_tab("/?find={link}")
  for button in ["Near misses", "Whole catalog", "Next page", "Passes", "Weakest at"] {
    tab.click(button)
    expect codes(tab).size == 5
    for code in codes(tab) {
      expect weakest_lines(tab, code)
        == model.failure_lines(model.stack_of(code, stock), request.bands)
    }
  }
}
