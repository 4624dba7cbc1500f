// What the page does with the field for gaps. gaps.tests has how their text is read.
import test_tabs { BrowserTab, css }
import ./page_helpers { enter, missing_names, open_layout, open_trace, traced_name }

with test_tabs

test "typed gaps are all marked in one Undo, and the first is traced" {
  tab = open_trace()
  enter(tab, "Gaps", "k2 17+3, C-5 to 7, K2-20")
  expect missing_names(tab) == ["K2-20", "C-5", "C-6", "C-7"]
  expect traced_name(tab) == "K2-20" and tab.texts(css(".facts dd")).last() == "17 + 3"
  expect tab.value("Gaps") == "" and tab.is_focused("Gaps")

  // This one is missing already, so it's only traced.
  enter(tab, "Gaps", "c 6")
  expect traced_name(tab) == "C-6" and missing_names(tab).size == 4
  tab.click("Undo")
  expect tab.count(css(".missing")) == 0 and tab.is_disabled("Undo")
}

test "one bad entry marks nothing, leaves the text, and is named" {
  tab = open_trace()
  enter(tab, "Gaps", "Y-1")
  for (typed, message) in [
    ("C-5, K2 49+0", "“K2 49+0” names a nozzle that the head lacks."),
    ("K-3", "“K-3” names a row that the head lacks."),
    ("C-7 to 5", "“C-7 to 5” can't be read, since a run has to rise."),
    ("m5, K-3", "“m5” can't be read. Write a gap like K2 17+3, K2-20 or C-5 to 7."),
  ] {
    enter(tab, "Gaps", typed)
    expect tab.is_visible(message) and tab.value("Gaps") == typed
    expect missing_names(tab) == ["Y-1"] and traced_name(tab) == "Y-1"
  }
}

fn expect_no_such_sum(tab: BrowserTab, typed: Str, entry: Str) {
  marked = missing_names(tab)
  enter(tab, "Gaps", typed)
  expect missing_names(tab) == marked and tab.value("Gaps") == typed
  expect tab.is_visible("“{entry}” can't be used, since the chart has no such flight or step.")
}

test "a sum is turned down unless a staircase has its flight and its step" {
  set_time_limit(120s)
  tab = open_trace()
  for typed in ["K2 18+3", "K2 17+8", "C 3+17"] { expect_no_such_sum(tab, typed, typed) }
  expect_no_such_sum(tab, "C-5, K2 17+30", "K2 17+30")
  for typed in ["K2 41+7", "K2-21"] { enter(tab, "Gaps", typed) }

  for target in ["Layout", "Staircase 1"] { tab.click(target) }
  enter(tab, "Steps", "16")
  tab.click("Trace")
  enter(tab, "Gaps", "K2 17+12")
  expect_no_such_sum(tab, "K2 9+3", "K2 9+3")

  for target in ["Layout", "Clear", "Trace"] { tab.click(target) }
  expect_no_such_sum(tab, "K2 17+3", "K2 17+3")
  enter(tab, "Gaps", "K2-20")
  expect missing_names(tab) == ["K2-20", "K2-21", "K2-29", "K2-48"]
}

test "a sum may come from any one staircase of its row, and is shown as the first names it" {
  tab = open_layout()
  tab.click("Add a staircase")
  tab.type("Rows", "C")
  enter(tab, "Steps", "12")
  tab.click("Trace")
  enter(tab, "Gaps", "C 13+11")
  expect missing_names(tab) == ["C-24"] and traced_name(tab) == "C-24"
  expect tab.texts(css(".facts dd"))[2..] == ["Staircase 1, at 499, 148", "17 + 7"]
  for typed in ["C 9+11", "M 13+3"] { expect_no_such_sum(tab, typed, typed) }
}

test "keys in the field for gaps aren't shortcuts" {
  tab = open_trace()
  enter(tab, "Gaps", "Y-2")
  for key in ["m", "left", "up"] { tab.press(key) }
  expect missing_names(tab) == ["Y-2"] and traced_name(tab) == "Y-2"
}
