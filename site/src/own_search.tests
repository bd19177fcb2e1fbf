// Searches with the owner's filters, from the file to the figures.
import test_tabs { BrowserTab, css, open_tab }
import ./helpers { codes, downloaded, enter, figures, look_up, pairs_only, summary, weakest_lines }
import ./model
import ./samples { Sample, add }

with test_tabs

const glow_and_laser = "/?find=25_2.0_0_pass-650-790-80_block-527-537-6.0"

fn open_with(sample: Sample, address: Str = "/") -> BrowserTab {
  tab = open_tab("/")
  add(tab, sample)
  if address != "/" { tab.visit(address) }
  tab
}

fn works_at(tab: BrowserTab) -> Text {
  tab.texts(css("#tolerance")).join("").replace("Meets every band at a tilt of ", "")
}

fn all_codes(tab: BrowserTab) -> List<Text> {
  var found = codes(tab)
  while tab.is_enabled("Next page") {
    tab.click("Next page")
    found += codes(tab)
  }

  found
}

test "Drawer does with a partner that blocks where it wasn't measured" {
  tab = open_with(samples.drawer())
  expect summary(tab) == pairs_only(22) and codes(tab)[0] == "SP775-H25 + Drawer"
  expect tab.texts(css("tbody td"))[4..6] == ["5.5 mm", "$165"]
  expect figures(tab)[..2] == ["86.9% at 691 nm", "OD 5.62 at 1070 nm not measured"]
  expect weakest_lines(tab, "SP775-H25 + Drawer") == ["537 nm", "OD 6.01, needs OD 6"]
  expect tab.texts(css(".worst"))
    == ["86.9% at 691 nm", "OD 6.01 at 537 nm", "OD 5.62 at 1070 nm not measured"]
  expect works_at(tab) == "0–38°."
}

test "only my filter and its rows are marked as mine" {
  tab = open_with(samples.drawer())
  expect tab.texts(css(".parts li"))
    == ["SP775-H25 Hard coating, 3.5 mm, $165", "Drawer Mine Hard coating, 2.0 mm, $0"]
  marked = tab.texts(css("tr:has(.mine) .code"))
  expect marked == codes(tab).filter(code => code.contains("Drawer")) and 0 < marked.size < 5
  expect tab.texts(css("tbody .mine")).all(text => text == "Mine")
}

test "trusted only to OD 5, Drawer is in no pair" {
  tab = open_with(Sample { ..samples.drawer(), trust: "5" })
  expect summary(tab) == pairs_only(18) and not all_codes(tab).any(it => it.contains("Drawer"))
}

test "alone, Drawer fails where it wasn't measured, and its CSV has both densities" {
  tab = open_with(samples.drawer())
  expect look_up(tab, "Drawer") == ["Fails at 1058 nm", "OD 0.00, needs OD 4 not measured"]
  tab.click("Drawer")
  text = downloaded(tab).text()
  lines = text.lines()
  expect lines[0] == "wavelength_nm,least_optical_density,greatest_optical_density"
  expect lines.size == 752
  expect [399, 600, 601, 800].map(wavelength => lines[wavelength - 349])
    == ["399,0.0000,12.0000", "600,6.0000,6.0000", "601,0.0362,6.0000", "800,0.0362,0.0362"]
}

test "my filters end the whole catalog" {
  tab = open_with(samples.fine())
  add(tab, samples.drawer())
  for button in ["Whole catalog", "Page 20"] { tab.click(button) }
  expect tab.texts(css("#range")) == ["Plotting 96–96 of 96"] and codes(tab) == ["Drawer"]
}

test "Drawer is in the near misses and the suggested mounts" {
  tab = open_with(samples.drawer())
  enter(tab, "Depth in mm", "4")
  expect codes(tab)[0] == "SP790-G25 + Drawer"
  expect weakest_lines(tab, "SP790-G25 + Drawer")
    == ["Fails at 1058 nm", "OD 3.53, needs OD 4 not measured"]

  tab.visit("/?find=25_1.0_0_pass-650-790-80_block-527-537-6.0")
  tab.click("25 mm wide, 2.0 mm deep")
  expect codes(tab) == ["Drawer"]
}

test "each failed band that wasn't measured is marked, passed or blocked" {
  tab = open_with(
    samples.drawer(),
    address: "/?find=25_7.0_0_pass-790-810-80_block-390-410-4.0_block-700-710-2.0",
  )
  expect look_up(tab, "Drawer") == [
    "Fails at 801 nm",
    "<0.1%, needs 80% not measured",
    "Also at 390 nm: OD 0.00, needs OD 4 not measured",
    "Also at 700 nm: OD 0.03, needs OD 2",
  ]
  expect figures(tab) == ["<0.1% at 801 nm not measured", "OD 0.00 at 390 nm not measured"]
}

test "Fine passes alone, so it's in no pair" {
  tab = open_with(samples.fine())
  expect summary(tab) == "1 single filter meets every band" and codes(tab) == ["Fine"]
  tab.click("Also list 18 pairs of filters that fail alone")
  expect all_codes(tab).filter(code => code.contains("Fine")) == ["Fine"]
}

test "a leak and a dip between whole nanometers aren't overlooked" {
  tab = open_with(samples.fine(is_flawed: true))
  expect summary(tab) == pairs_only(18)
  expect look_up(tab, "Fine")
    == ["Fails at 532 nm", "OD 3.00, needs OD 6", "Also at 701 nm: 10.0%, needs 80%"]
}

test "a tilt shifts the end of Drawer's file into the band" {
  tab = open_with(samples.drawer(), address: glow_and_laser)
  expect codes(tab) == ["Drawer"] and works_at(tab) == "0–18°."
  expect summary(tab) == "1 single filter meets every band"
  tab.type("Tilt", "19")
  expect look_up(tab, "Drawer") == ["Fails at 790 nm", "<0.1%, needs 80% not measured"]
}

test "as glass, Drawer works at any tilt" {
  tab = open_with(Sample { ..samples.drawer(), make: "Absorbing glass" }, address: glow_and_laser)
  expect codes(tab) == ["Drawer"] and works_at(tab) == "0–45°."
}

test "1e-4 percent meets OD 6" {
  tab = open_with(Sample { ..samples.drawer(dark: "1e-4"), trust: "12" }, address: glow_and_laser)
  expect summary(tab) == "1 single filter meets every band" and codes(tab) == ["Drawer"]
  expect figures(tab)[1] == "OD 6.00 at 527 nm"
}

test "a gap of 10 nm is measured" {
  tab = open_with(samples.drawer(without: [522, 524, 526, 528]), address: glow_and_laser)
  expect summary(tab) == "1 single filter meets every band" and codes(tab) == ["Drawer"]
}

test "a gap of 12 nm isn't" {
  tab = open_with(samples.drawer(without: [522, 524, 526, 528, 530]), address: glow_and_laser)
  expect look_up(tab, "Drawer") == ["Fails at 527 nm", "OD 0.00, needs OD 6 not measured"]
}

test "a downloaded curve can be added, and has the same figures at 0°" {
  tab = open_tab("/")
  _ = look_up(tab, "BP690-H25")
  text = downloaded(tab).text()
  add(tab, Sample { name: "Copy", text, unit: "OD", trust: "12", thickness: "3.5", price: "310" })
  tab.click("Finalists")
  expect summary(tab) == pairs_only(25)
  expect codes(tab)[..2] == ["SP790-G25 + BP690-H25", "SP790-G25 + Copy"]
  cells = tab.texts(css("tbody td"))
  expect cells[1..6] == cells[7..12] and works_at(tab) == "0–14°."
  tab.click("SP790-G25 + Copy")
  expect works_at(tab) == "0–13°."
  expect all_codes(tab).filter(code => code.ends_with("Copy")).has("Copy + Copy")
}

test "every line of each row's CSV is the model's, with my filter or without, at a tilt" {
  set_time_limit(120s)
  tab = open_with(samples.drawer())
  tab.type("Tilt", "10")
  stock = model.stock_at(10) + [model.own_at(samples.added_drawer(), 10)]
  expect 0 < codes(tab).count(code => code.contains("Drawer")) < 5
  for code in codes(tab) {
    tab.click(code)
    expect downloaded(tab).text() == model.csv_of(model.stack_of(code, stock))
  }
}

test "a leak or a dip in a band's last few tenths isn't overlooked" {
  (band, failure) = each(
    ("block-532.4-537-6.0", "Fails at 532 nm"),
    ("block-532.4-532.4-6.0", "Fails at 532 nm"),
    ("pass-650-700.6-80", "Fails at 701 nm"),
  )
  tab = open_with(samples.fine(is_flawed: true), address: "/?find=25_7.0_0_{band}")
  expect look_up(tab, "Fine")[0] == failure
}

test "Drawer gets no credit for a tenth of a nanometer beyond its file" {
  (band, failure, figure) = each(
    ("pass-650-800.1-80", "Fails at 801 nm", "<0.1%, needs 80% not measured"),
    ("block-399.9-500-6.0", "Fails at 399 nm", "OD 0.00, needs OD 6 not measured"),
  )
  tab = open_with(samples.drawer(), address: "/?find=25_7.0_0_{band}")
  expect look_up(tab, "Drawer") == [failure, figure]
}
