import test_tabs { css }
import ./page_helpers { enter, open_builder }

with test_tabs

test "a pitch of 99, entered four times, gets one warning" {
  tab = open_builder()
  for _ in 0..4 { enter(tab, "Nozzle pitch", "99") }
  expect tab.count(css(".toast")) == 1
  expect tab.is_visible("Nozzle pitch has to be a whole number from 1 to 8.")
}
