import json
import test_tabs { open_blank_tab, wait }
import ./page_helpers { click_dot, enter, open_builder, tally }

with test_tabs

test "a change can be undone and redone, and outlasts a reload" {
  tab = open_builder()
  expect tab.is_disabled("Undo") and tab.is_disabled("Redo")
  tab.click("Remove row C")
  tab.click("Undo")
  expect tally(tab) == "240 of 240 nozzles tested"
  tab.press("ctrl+shift+z")
  tab.reload()
  expect tally(tab) == "192 of 192 nozzles tested"
}

test "two tabs share the chart, and neither can undo the other's work" {
  (first, second) = (open_builder(), open_builder())
  enter(first, "Nozzles in C", "50")
  wait(100ms)
  enter(second, "Nozzles in M", "60")
  wait(100ms)
  expect tally(first) == "254 of 254 nozzles tested"
  expect first.is_disabled("Undo") and second.is_enabled("Undo")
}

test "the builder goes on working when nothing can be saved" {
  tab = open_builder()
  tab.set_storage_full(true)
  enter(tab, "Nozzles in C", "50")
  enter(tab, "Nozzles in M", "60")
  expect tally(tab) == "254 of 254 nozzles tested"
}

test "a saved chart that can't be read gives way to the sample" {
  tab = open_blank_tab()
  tab.store(:local, "chart", `{"head":1}`)
  tab.visit("/")
  expect tally(tab) == "240 of 240 nozzles tested"
}

test "a click in a tab that slept through another's save doesn't erase that" {
  tab = open_builder()
  tab.store(:local, "chart", json.encode(standard_chart(presets.all[2].head)), is_heard: false)
  click_dot(tab, 100.0, 300.0)
  tab.reload()
  expect tally(tab) == "180 of 180 nozzles tested"
}
