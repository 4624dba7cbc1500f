import json
import test_tabs { css, open_blank_tab, wait }
import ./page_helpers { click_dot, enter, open_builder, tally, trace_nozzle }

with test_tabs

test "a change can be undone and redone, and outlasts a reload" {
  tab = open_builder()
  expect tab.is_disabled("Undo") and tab.is_disabled("Redo")
  tab.click("Remove row C")
  tab.click("Undo")
  expect tally(tab) == "240 of 240 nozzles tested"
  tab.press("ctrl+shift+z")
  tab.reload()
  expect tally(tab) == "192 of 192 nozzles tested"
}

test "two tabs share the chart, and neither can undo the other's work" {
  (first, second) = (open_builder(), open_builder())
  enter(first, "Nozzles in C", "50")
  wait(100ms)
  enter(second, "Nozzles in M", "60")
  wait(100ms)
  expect tally(first) == "254 of 254 nozzles tested"
  expect first.is_disabled("Undo") and second.is_enabled("Undo")
}

test "the builder goes on working when nothing can be saved" {
  tab = open_builder()
  tab.set_storage_full(true)
  enter(tab, "Nozzles in C", "50")
  enter(tab, "Nozzles in M", "60")
  expect tally(tab) == "254 of 254 nozzles tested"
}

test "an older save isn't taken for another tab's when the storage has filled up" {
  tab = open_builder()
  tab.click("Add a row")
  tab.set_storage_full(true)
  for _ in 0..2 { tab.click("Add a row") }
  expect tally(tab) == "384 of 384 nozzles tested"
  tab.set_storage_full(false)
  tab.click("Undo")
  tab.reload()
  expect tally(tab) == "336 of 336 nozzles tested"
}

test "a saved chart that can't be read gives way to the sample, and the page says so" {
  tab = open_blank_tab()
  tab.store(:local, "chart", `{"head":1}`)
  tab.visit("/")
  expect tally(tab) == "240 of 240 nozzles tested"
  expect tab.is_visible("The chart that was saved here can't be read, so this is a sample.")
}

test "a click in a tab that slept through another's save doesn't erase that" {
  tab = open_builder()
  tab.store(:local, "chart", json.encode(standard_chart(presets.heron)), is_heard: false)
  click_dot(tab, 100.0, 300.0)
  tab.reload()
  expect tally(tab) == "180 of 180 nozzles tested"
}

type Edit = field | remove_row | add_block | delete_block | mark_missing | type_gaps | undo | redo

test "whatever is done to a chart that's out of date, the newer one is kept and shown" {
  set_time_limit(120s)
  tab = open_builder()
  for _ in 0..2 { tab.click("Add a row") }
  tab.click("Undo")

  // This has none of the rows or blocks that the tab is showing.
  var newer = standard_chart(presets.wren)
  newer.clear_blocks()
  tab.store(:local, "chart", json.encode(newer), is_heard: false)

  match Edit.all[each(0..Edit.all.size)] {
    :field => enter(tab, "Nozzles in Y", "9")
    :remove_row => tab.click("Remove row Y")
    :add_block => for target in ["Layout", "Add a ruler"] { tab.click(target) }
    :delete_block => for target in ["Layout", "Ruler 5", "Delete"] { tab.click(target) }
    :mark_missing => {
      trace_nozzle(tab, "Y-7")
      tab.click("Mark as missing")
    }
    :type_gaps => {
      tab.click("Trace")
      enter(tab, "Gaps", "K1-3, Y-7")
      expect tab.value("Gaps") == "K1-3, Y-7" and tab.is_visible("Trace a mark")
    }
    :undo => tab.click("Undo")
    :redo => tab.click("Redo")
  }

  expect tab.stored(:local, "chart") == json.encode(newer)
  expect tally(tab) == "0 of 32 nozzles tested"
  expect tab.is_disabled("Undo") and tab.is_disabled("Redo")
  expect tab.count(css("[data-kind]")) == 1
  expect tab.is_visible("Another tab had changed the chart. Here's the new one, so try that again.")
}

test "opening a chart over a save that was missed can be undone" {
  tab = open_builder()
  tab.store(:local, "chart", json.encode(standard_chart(presets.heron)), is_heard: false)
  for target in ["Samples", "Wren", "Undo"] { tab.click(target) }
  expect tally(tab) == "180 of 180 nozzles tested"
}
