import json
import test_tabs { BrowserTab, css, wait }
import ./helpers { tiny_head }
import ./page_helpers { enter, open_builder, open_file }
import ./standard_layout { standard_chart }

with test_tabs

test "a pitch of 99, entered four times, gets one warning" {
  tab = open_builder()
  for _ in 0..4 { enter(tab, "Nozzle pitch", "99") }
  expect tab.count(css(".toast")) == 1
  expect tab.is_visible("Nozzle pitch has to be a whole number from 1 to 8.")
}

type Cause = bad_number | bad_file | good_file

fn provoke(tab: BrowserTab, cause: Cause) {
  if cause == :bad_number { return enter(tab, "Nozzle pitch", "99") }
  text = if cause == :bad_file { "[]" } else { json.encode(standard_chart(tiny_head())) }
  open_file(tab, "mine.json", text)
}

test "each kind of message shows once at a time, and again once it has gone" {
  set_time_limit(120s)
  tab = open_builder()
  cause = Cause.all[each(0..Cause.all.size)]
  for is_dismissed in [true, false, true] {
    for _ in 0..2 { provoke(tab, cause) }
    expect tab.count(css(".toast")) == 1
    if is_dismissed { tab.click("Dismiss") } else { wait(6s) }
    tab.hover(css("h1"))
    expect tab.count(css(".toast")) == 0
  }
}

test "a message that the pointer keeps on show isn't repeated, and hides no other" {
  tab = open_builder()
  enter(tab, "Nozzle pitch", "99")
  tab.hover(css(".toast"))
  wait(20s)
  expect tab.count(css(".toast")) == 1
  enter(tab, "Nozzle pitch", "99")
  expect tab.count(css(".toast")) == 1
  enter(tab, "Row spacing", "0")
  expect tab.count(css(".toast")) == 2
}
