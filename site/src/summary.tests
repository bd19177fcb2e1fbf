import test_tabs { css, open_tab, wait }
import ./hands { drag, hover, press }
import ./helpers { codes, enter, figures, summary }

with test_tabs

test "when a single filter will do, pairs are listed only on request" {
  tab = open_tab("/")
  tab.click("Microscope")
  expect summary(tab) == "3 single filters meet every band"
  expect codes(tab) == ["LP500-H25", "BP525-H25", "LP495-U25"]
  tab.click("Also list 1 pair of filters that fail alone")
  expect codes(tab) == ["LP500-H25", "BP525-H25", "LP495-U25", "BP530-S25 + BP525-G25"]
}

test "near misses say where they fail, and a suggested mount finds a finalist" {
  tab = open_tab("/")
  enter(tab, "Depth in mm", "4")
  expect tab.is_visible("Near misses") and codes(tab)[0] == "BP690-H25"
  expect tab.texts(css(".weakest span"))[0] == "Fails at 1070 nm"
  expect tab.count(css(".weakest .missed")) == 5 and tab.count(css(".pane-log .failing")) == 5
  tab.click("25 mm wide, 5.5 mm deep")
  expect codes(tab) == ["SP790-G25 + BP690-H25"] and tab.count(css(".weakest .missed")) == 0
}

test "near misses let through the light that was asked for" {
  tab = open_tab("/?find=25_7.0_0_pass-650-735-95_block-527-537-8.0_block-1058-1070-6.0")
  expect codes(tab) == [
    "BP690-H25 + BP690-H25", "LP642-U25 + NF1064-H25", "NF532-H25 + NF1064-H25",
    "BP690-H25 + NF1064-H25", "SP950-H25 + BP690-H25",
  ]
  expect tab.texts(css(".weakest span"))[0] == "Fails at 1070 nm"
  expect tab.texts(css(".weakest small"))[0] == "OD 5.02, needs OD 6"
}

test "near misses go by their shortfall, however many bands they fail" {
  tab = open_tab("/?find=25_4.0_0_pass-650-735-95_block-527-537-6.0_block-1058-1070-4.0")
  expect codes(tab) == ["BP690-H25", "NF532-H25", "LP642-U25", "LP540-U25", "LP600-S25 + SP790-G25"]
  expect tab.count(css(".weakest .missed")) == 5 and tab.count(css(".misfit")) == 0
}

test "a near miss may leave one blocked band open" {
  tab = open_tab(
    "/?find=25_7.0_10_pass-637-800-90_block-530-534-8.0_block-1058-1070-4.0_block-806-810-4.0"
  )
  expect codes(tab).size == 5 and codes(tab)[0] == "LP540-U25 + SP950-H25"
  expect figures(tab)[..2] == ["90.5% at 767 nm", "OD 0.02 at 810 nm"]
  expect tab.texts(css(".weakest span"))[0] == "Fails at 810 nm"
  expect tab.texts(css(".weakest small"))[0] == "OD 0.02, needs OD 4"
}

test "the list isn't filled up with filters that don't come close" {
  tab = open_tab("/?find=25_7.0_0_pass-587-591-90_block-520-560-5.0_block-620-700-5.0")
  expect codes(tab) == ["BP590-S25", "LP570-G25 + SP600-H25", "SP600-H25"]
  expect tab.texts(css(".advice"))
    == ["These come closest, but each of them fails. Try asking for less, or another tilt."]
}

test "there are near misses for one kind of band alone" {
  tab = open_tab("/?find=25_3.0_0_block-527-537-10.0")
  expect codes(tab)[0] == "ND3-G25 + ND3-G25"
  expect tab.texts(css("tbody td"))[1] == "" and figures(tab)[0] == "OD 6.22 at 527 nm"
  other = open_tab("/?find=25_7.0_0_pass-650-735-99")
  expect codes(other)[0] == "LP540-U25"
  expect other.texts(css("tbody td"))[2] == "" and figures(other)[0] == "96.1% at 650 nm"
}

test "when only gray filters fit, nothing comes close, and other mounts are suggested" {
  tab = open_tab("/?find=25_1.5_0_pass-650-735-80_block-527-537-6.0_block-1058-1070-4.0")
  mounts = ["12.5 mm wide, 7.0 mm deep", "25 mm wide, 5.5 mm deep", "50 mm wide, 7.0 mm deep"]
  expect codes(tab).is_empty()
  expect tab.texts(css(".advice"))
    == ["Nothing comes close. Another mount would do:{mounts.join("")}"]
}

test "nothing comes close if what passes the light gets halfway in no blocked band" {
  tab = open_tab("/?find=50_5.0_20_pass-655-657-70_block-450-630-4.0_block-685-900-4.0")
  expect codes(tab).is_empty()
  expect tab.texts(css(".advice")) == ["Nothing comes close. Try asking for less, or another tilt."]
}

test "a mount that holds nothing has no near misses" {
  tab = open_tab("/")
  enter(tab, "Depth in mm", "1")
  expect codes(tab).is_empty() and tab.count(css(".advice button")) == 3
}

test "bands that contradict each other are named" {
  tab = open_tab("/")
  enter(tab, "Band 2 to", "650")
  expect tab.texts(css(".advice")) == [
    "Where 650–735 nm and 527–650 nm overlap, no filter can both pass 80% and block to OD 6. Move them apart.",
  ]
  expect codes(tab).is_empty()
}

test "with no bands the page asks for one" {
  tab = open_tab("/")
  tab.click("Clear")
  expect summary(tab) == "Mark a band to start the search"
}

const echo = css(".echo > :first-child")

test "on a phone, the headline's sentence is under the plot, and the slider stays put" {
  tab = open_tab("/")
  tab.resize(390, 800)
  expect tab.texts(echo) == ["No single filter will do, but 18 stacked pairs meet every band"]
  (plot, box) = (tab.bounding_box(css(".plot")), tab.bounding_box(echo))
  expect plot.y + plot.height <= box.y
  expect box.y + box.height <= tab.bounding_box(css("[aria-label=Bands]")).y
  expect tab.bounding_box(css(".pane-log")).y >= 0.0 and box.y + box.height <= 800.0

  hover(tab, :tilt(0))
  slider = tab.bounding_box("Tilt")
  drag(tab, :tilt(0), :tilt(45))
  expect tab.value("Tilt") == "45" and tab.bounding_box("Tilt") == slider
  expect tab.texts(echo) == ["No single filter will do, but 2 stacked pairs meet every band"]
}

test "every sentence is repeated under the plot, and takes the same room there" {
  set_time_limit(120s)
  tab = open_tab("/")
  tab.resize(each(280, 390, 480, 1040), 800)
  height = tab.bounding_box(css(".echo")).height
  var seen = Set.of([summary(tab)])
  for step in 0..4 {
    match step {
      0 => enter(tab, "Depth in mm", "1")
      1 => enter(tab, "Band 2 to", "650")
      2 => tab.click("Microscope")
      else => tab.click("Clear")
    }

    seen.add(summary(tab))
    expect tab.texts(echo) == [summary(tab)] and tab.bounding_box(css(".echo")).height == height
  }

  expect seen.size == 5
}

test "a screen reader gets the sentence once, and the wide page shows it once" {
  tab = open_tab("/")
  (width, repeats) = each((1040, 1), (1041, 0))
  tab.resize(width, 800)
  expect tab.texts(echo).size == repeats
  expect tab.attribute(css(".echo"), "aria-hidden") == "true"
  expect tab.count(css("[aria-live]"), showing: summary(tab)) == 1
}

// With no rows and no datasheet, the page would be too short to stay scrolled this far.
test "the slider stays under a finger when a slide empties the results" {
  tab = open_tab("/?find=25_7.0_0_pass-655-657-70_block-640-645-4.0_block-670-690-4.0")
  (width, height) = each((390, 800), (1000, 1300))
  tab.resize(width, height)
  tab.hover("Tilt")
  tab.scroll_by("Tilt", 0.0, tab.bounding_box("Tilt").y - 100.0)
  wait(1s)
  slider = tab.bounding_box("Tilt")
  press(tab, :tilt(0)).move_to(:tilt(20))
  expect tab.value("Tilt") == "20" and codes(tab).is_empty()
  expect tab.bounding_box("Tilt") == slider
}

test "the advice gives the edges of bands that overlap" {
  tab = open_tab("/?find=25_7.0_0_pass-650.5-735-80_block-700.2-710.8-6.0")
  expect summary(tab) == "Two bands contradict each other"
  expect tab.texts(css(".advice"))[0].starts_with("Where 650.5–735 nm and 700.2–710.8 nm overlap")
}

test "bands that only share a tested nanometer aren't said to overlap" {
  (edges, opening) = each(
    ("600-650.3-80_block-650.6-700", "600–650.3 nm and 650.6–700 nm are both tested at 650 nm"),
    ("651-700-80_block-600-650.1", "651–700 nm and 600–650.1 nm are both tested at 651 nm"),
  )
  tab = open_tab("/?find=25_7.0_0_pass-{edges}-6.0")
  expect tab.texts(css(".advice"))
    == ["{opening}, where no filter can both pass 80% and block to OD 6. Move them apart."]
}
