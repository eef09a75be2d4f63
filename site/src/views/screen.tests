import test_tabs { BrowserTab, css, open_tab, wait }
import ../helpers { quick_drag, tune_to }

with test_tabs

const clear_beacon = "Beacon: Forecast for Imaginary Seas"

fn static_style(tab: BrowserTab) -> Text { tab.attribute(css(".static"), "style") else "" }

test "a broadcast is clear where it comes in, garbled beside that, and gone further off" {
  tab = open_tab("/")
  tune_to(tab, 23)
  expect tab.texts(css(".program")) == [clear_beacon]
  expect static_style(tab).contains(" 5%") and tab.count(css(".torn")) == 0
  tune_to(tab, 25)
  expect tab.count(css(".caption.station-beacon")) == 1 and tab.count(css(".torn")) == 1
  expect tab.texts(css(".program")) != [clear_beacon]
  tune_to(tab, 104)
  expect tab.count(css(".scene")) == 0 and static_style(tab).contains("100%")
  expect tab.has_text(css(".line"), "Only static.")
}

test "a snip changes what's heard, though the knob hasn't moved" {
  tab = open_tab("/")
  expect tab.texts(css(".program")) == [clear_beacon]
  quick_drag(tab, (-50.0, 0.0), (-50.0, -60.0))
  expect tab.count(css(".caption.station-kettle")) == 1
}

test "the script moves on every six seconds, and comes round again" {
  tab = open_tab("/")
  expect tab.has_text(css(".line"), "Outer Biscuit")
  wait(6s)
  expect tab.has_text(css(".line"), "A gale has been found")
  wait(12s)
  expect tab.has_text(css(".line"), "Outer Biscuit")
}
