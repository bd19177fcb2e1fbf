import test_tabs { css, open_tab }

with test_tabs

test "the page opens on the diamond sensor, which needs a pair" {
  tab = open_tab("/")
  expect tab.texts(css("#summary"))
    == ["No single filter will do, but 18 stacked pairs meet every band"]
  expect tab.texts(css(".code")) == [
    "SP790-G25 + BP690-H25", "SP775-H25 + BP690-H25", "SP850-H25 + BP690-H25",
    "SP950-H25 + BP690-H25", "BP690-H25 + BP690-H25",
  ]
}

test "another example brings its own mount and its own finalists" {
  tab = open_tab("/")
  tab.click("Nebula camera")
  expect tab.texts(css("#summary")) == ["2 single filters meet every band"]
  expect tab.texts(css(".code")) == ["BP656-S50", "BP656-H50"]
}
