import test_tabs { css, open_tab }
import ./hands { drag, hover }
import ./helpers { band_rows, open_wide }

with test_tabs

test "zooming to the bands moves the curves and the labels, until another example is opened" {
  tab = open_tab("/")
  tab.click("Microscope")
  tab.click("Zoom to bands")
  expect tab.attribute(css(".pane-log svg"), "viewBox") == "430 0 132 100"
  expect tab.texts(css(".tick")) == ["440", "460", "480", "500", "520", "540", "560"]
  tab.click(each("Zoom out", "Raman probe"))
  expect tab.attribute(css(".pane-log svg"), "viewBox") == "350 0 750 100"
}

test "thumbs that meet still leave something in view, and marks outside it are hidden" {
  tab = open_tab("/")
  tab.type("Shortest wavelength in view", "1100")
  expect tab.attribute(css(".pane-log svg"), "viewBox") == "1090 0 10 100"
  expect tab.count(css(".mark")) == 0
}

test "the crosshair and a drag go by the zoomed scale" {
  tab = open_wide()
  tab.type("Shortest wavelength in view", "500")
  tab.type("Longest wavelength in view", "600")
  pane = css(".pane-log")
  hover(tab, :share_of(pane, 0.27, 0.75))
  expect tab.texts(css(".crosshair span")) == ["527 nm · <0.1%", "527 nm · OD 6.34"]
  drag(tab, :share_of(pane, 0.27, 0.75), :share_of(pane, 0.8, 0.75))
  expect band_rows(tab)[3] == "Block 527 580 9.0"
}
