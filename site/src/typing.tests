// Numbers that are typed a key at a time. Asking about the layout moves each test to Chromium,
// since what a field does with a key is up to the browser.
import test_tabs { BrowserTab, css, open_blank_tab }
import ./helpers { alerts, band_rows, diamond_rows, link, pairs_only, summary }
import ./samples { Sample, fill_in, own_names }

with test_tabs

fn open_in(language: Str = "en-US") -> BrowserTab {
  tab = open_blank_tab()
  tab.set_language(language)
  tab.visit("/")
  expect not tab.overflows_horizontally(css("html"))
  tab
}

test "the form refuses a number with a comma, and says why" {
  set_time_limit(120s)
  tab = open_in()
  for (field, text) in [
    ("Thickness in mm", "1,5"),
    ("Price in dollars", "12,50"),
    ("Price in dollars", "1,250"),
    ("Trust up to OD", "5,5"),
  ] {
    fill_in(tab, samples.drawer())
    tab.type(field, text)
    tab.click("Add filter")
    expect own_names(tab).is_empty() and tab.value(field) == text
    expect alerts(tab).contains("You typed {text}, which has a comma.")
  }

  samples.add(tab, Sample { ..samples.drawer(), thickness: "1.5" })
  expect tab.has_text(css(".own"), "25 × 1.5 mm") and summary(tab) == pairs_only(22)
}

test "an edge with a comma, or one that's far too fine, is refused with its reason" {
  tab = open_in()
  (text, reason) = each(
    ("52,8", "You typed 52,8, which has a comma."),
    ("526.5000000001", "nearest valid values are 526.5 and 526.6"),
  )
  tab.type("Band 2 from", text)
  tab.press(each("enter", "tab"))
  expect alerts(tab).contains(reason)
  tab.focus("Tilt")
  expect band_rows(tab) == diamond_rows and link(tab) == "/" and summary(tab) == pairs_only(18)
}
