import test_tabs { css, open_tab }
import ./helpers { codes, look_up, pairs_only, summary }

with test_tabs

test "the page opens on the diamond sensor, which needs a pair" {
  tab = open_tab("/")
  expect tab.texts(css("#summary"))
    == ["No single filter will do, but 18 stacked pairs meet every band"]
  expect tab.texts(css(".code")) == [
    "SP790-G25 + BP690-H25", "SP775-H25 + BP690-H25", "SP850-H25 + BP690-H25",
    "SP950-H25 + BP690-H25", "BP690-H25 + BP690-H25",
  ]
}

test "README.md's example runs as it's shown" {
  tab = open_tab("/?find=25_7.0_0_pass-650-735-80_block-527-537-6.0_block-1058-1070-4.0")
  expect summary(tab) == pairs_only(18) and codes(tab)[0] == "SP790-G25 + BP690-H25"
  for (code, worst, thickness, price) in [
    ("SP790-G25 + BP690-H25", "85.8%, OD 6.34, OD 6.05", "5.5 mm", "$355"),
    ("SP790-G25", "91.2%, OD 0.04, OD 3.53", "2.0 mm", "$45"),
    ("BP690-H25", "94.0%, OD 6.30, OD 2.51", "3.5 mm", "$310"),
  ] {
    if not code.has('+') { _ = look_up(tab, code) }
    expect tab.texts(css(".worst strong")).join(", ") == worst
    expect tab.texts(css("tbody td"))[4..6] == [thickness, price]
  }
}

test "another example brings its own mount and its own finalists" {
  tab = open_tab("/")
  tab.click("Nebula camera")
  expect tab.texts(css("#summary")) == ["2 single filters meet every band"]
  expect tab.texts(css(".code")) == ["BP656-S50", "BP656-H50"]
}

test "an example's story shows only while its bands do" {
  tab = open_tab("/")
  tab.click("Microscope")
  expect tab.texts(css(".told")) == ["Image a green fluorescent protein under bright blue light."]
  tab.click("Remove band 1")
  expect tab.count(css(".told")) == 0
}

test "the page fits a phone and a small laptop" {
  tab = open_tab("/")
  for width in [360, 700, 1050] {
    tab.resize(width, 800)
    for shelf in ["Whole catalog", "Finalists"] {
      tab.click(shelf)
      expect not tab.overflows_horizontally(css("html"))
      prices = tab.bounding_boxes(css("tbody td:last-child"))
      expect prices.size == 5 and prices.all(box => box.x + box.width < F64(width))
    }
  }
}

test "every tooltip is on a control that the keyboard can reach" {
  tab = open_tab("/")
  tab.click(each("Finalists", "Whole catalog"))
  expect tab.count(css("[data-tip]")) > 0
  expect tab.count(css("[data-tip]:not(a, button, input, select)")) == 0
}

test "random clicking and typing breaks nothing" {
  set_time_limit(120s)
  open_tab("/").run_random_steps(60)
}
