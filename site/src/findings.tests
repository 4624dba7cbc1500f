import json
import test_tabs { BrowserTab, css, open_blank_tab, wait }
import ./arranging { standard_chart }
import ./head { Nozzle, NozzleIndex }
import ./presets
import ./page_helpers { click_dot, enter, ink_at, open_trace, pixel_of, trace_nozzle, traced_name }

with test_tabs

test "a missing nozzle is listed, and leaves its streak in the solid patch" {
  tab = open_trace()
  click_dot(tab, 595.0, 132.0)
  tab.click("Mark as missing")
  click_dot(tab, 499.0, 244.0)
  tab.press("m")
  tab.reload()
  tab.click("Trace")
  expect tab.texts(css(".findings button")) == ["C-48", "M-20"]
  expect tab.has_text(css("#losses"), "That's 2 nozzles, and 390 dots of this chart.")
  expect tab.count(css(`.missing[data-tip^="M-20:"]`)) == 1 and tab.count(css(".missing")) == 2

  // M-20 prints the patch's lines 361 to 364.
  expect [358, 363, 367].map(y => ink_at(tab, 185, y)) == ["#e0218a", "paper", "#e0218a"]
  expect ink_at(tab, 140, 363) == "#009fdf"
}

test "a finding can be taken back, or all of them cleared" {
  tab = open_trace()
  click_dot(tab, 595.0, 132.0)
  for key in ["m", "down", "m"] { tab.press(key) }
  tab.click(css(".findings button", text: "M-20"))
  expect traced_name(tab) == "M-20"
  tab.click("Mark as working")
  expect tab.texts(css(".findings button")) == ["M-21"]
  tab.click("Clear")
  expect tab.count(css(".missing")) == 0
}

test "findings follow their rows when one is removed, in any layout, and Undo brings them back" {
  tab = open_trace()
  for name in ["K2-5", "C-48", "M-20"] {
    trace_nozzle(tab, name)
    tab.click("Mark as missing")
  }

  if each(false, true) {
    tab.click("Layout")
    tab.click("Add a ruler")
  }

  tab.click("Head")
  tab.click("Remove row C")
  tab.click("Trace")
  expect tab.texts(css(".findings button")) == ["K2-5", "M-20"]
  tab.press("ctrl+z")
  expect tab.texts(css(".findings button")) == ["K2-5", "C-48", "M-20"]
}

test "a slip in a row's count says that it took a finding" {
  tab = open_trace()
  trace_nozzle(tab, "C-40")
  for target in ["Mark as missing", "Head"] { tab.click(target) }
  enter(tab, "Nozzles in C", "4")
  expect tab.is_visible("That took 1 nozzle off your list of missing ones. Undo restores the list.")
}

test "any change of the head says how many findings it took, if it took any" {
  set_time_limit(120s)
  tab = open_macaw_without([3, 100, 179])
  steps: List<Text> = each(["Remove row K"], ["Remove row C"], ["Samples", "Wren"], [])
  if steps.is_empty() { enter(tab, "Nozzles in K", "100") }
  for target in steps { tab.click(target) }

  warnings = tab.texts(css(`[data-kind="warning"]`))
  tab.click("Trace")
  lost = 3 - tab.count(css(".findings button"))
  expect warnings.size == min(lost, 1)
  expect warnings.all(text => text.contains("That took {lost} nozzles off"))
}

test "the loupe is centered on the traced dot" {
  tab = open_trace()
  click_dot(tab, 595.0, 135.0)
  wait(50ms)
  loupe = tab.bounding_box(css("#loupe"))
  middle = tab.color_at(css("#loupe"), loupe.width / 2.0, loupe.height / 2.0)
  expect (middle.r, middle.g, middle.b) == (0xe0, 0x21, 0x8a)
}

test "the traced dash is outlined in blue, and a missing one is blank with a red outline" {
  tab = open_trace()
  click_dot(tab, 435.0, 228.0)
  expect colors_around(tab, 435.0, 228.0).has((0x3b, 0x5b, 0xdb))
  tab.press("m")
  tab.press("escape")
  colors = colors_around(tab, 435.0, 228.0)
  expect colors.has((0xe0, 0x31, 0x31)) and not colors.has((0x00, 0x9f, 0xdf))
}

// The colors of the pixels just above and below a dot.
fn colors_around(tab: BrowserTab, x: F64, y: F64) -> List<(Int, Int, Int)> {
  wait(50ms)
  (left, top) = pixel_of(tab, x, y)
  List.filled_by(11, step => {
    color = tab.color_at(css("#ink"), left, top + F64(step - 5))
    (color.r, color.g, color.b)
  })
}

// Opens the Macaw's chart, with these of its black nozzles missing.
fn open_macaw_without(indexes: [NozzleIndex]) -> BrowserTab {
  var chart = standard_chart(presets.macaw)
  for index in indexes { chart.set_missing(Nozzle { row: 0, index }, true) }
  tab = open_blank_tab()
  tab.store(:local, "chart", json.encode(chart))
  tab.visit("/")
  tab
}

// How many blank lines there are at `x` in the Macaw's patch, which is on lines 453 to 812.
fn count_streaks(tab: BrowserTab, x: F64) -> Int {
  wait(100ms)
  ((left, top), (_, bottom)) = (pixel_of(tab, x, 458.0), pixel_of(tab, x, 804.0))
  height = (bottom - top).to_int() else panic("the patch isn't drawn")
  var streaks = 0, was_blank = false
  for down in 0..height {
    is_blank = tab.color_at(css("#ink"), left, top + F64(down)).a == 0
    if is_blank and not was_blank { streaks += 1 }
    was_blank = is_blank
  }

  streaks
}

test "a missing nozzle's streak shows on a phone" {
  tab = open_macaw_without([50])
  tab.resize(390, 800)
  expect count_streaks(tab, 70.0) == 1
}

test "at any size, each missing nozzle leaves one streak, in its own row's stripe" {
  set_time_limit(120s)
  tab = open_macaw_without([9, 22, 36, 51, 67, 84, 102, 121, 141, 168])
  (width, height) = each((390, 800), (700, 800), (1280, 800))
  tab.resize(width, height)
  expect (count_streaks(tab, 70.0), count_streaks(tab, 160.0)) == (10, 0)
}

test "a missing nozzle drops out of the labels, and hides no other nozzle's part of them" {
  tab = open_trace()
  trace_nozzle(tab, "K1-24")
  for target in ["Mark as missing", "Zoom in"] { tab.click(target) }

  // K1-24 prints lines 120 to 123, which have the top of the 7 in C's "17".
  expect ink_at(tab, 374, 122) == "paper" and ink_at(tab, 374, 124) == "#20242c"
}

test "typed gaps are all marked in one Undo, and the first is traced" {
  tab = open_trace()
  enter(tab, "Gaps", "k2 17+3, C-5 to 7, K2-20")
  expect tab.texts(css(".findings button")) == ["K2-20", "C-5", "C-6", "C-7"]
  expect traced_name(tab) == "K2-20" and tab.texts(css(".facts dd")).last() == "17 + 3"
  expect tab.value("Gaps") == "" and tab.is_focused("Gaps")

  // This one is missing already, so it's only traced.
  enter(tab, "Gaps", "c 6")
  expect traced_name(tab) == "C-6" and tab.count(css(".findings button")) == 4
  tab.click("Undo")
  expect tab.count(css(".missing")) == 0 and tab.is_disabled("Undo")
}

test "one bad entry marks nothing, leaves the text, and is named" {
  tab = open_trace()
  enter(tab, "Gaps", "Y-1")
  for (typed, message) in [
    ("C-5, K2 49+0", "“K2 49+0” names a nozzle that the head lacks."),
    ("K-3", "“K-3” names a row that the head lacks."),
    ("C-7 to 5", "“C-7 to 5” can't be read, since a run has to rise."),
    ("m5, K-3", "“m5” can't be read. Write a gap like K2 17+3, K2-20 or C-5 to 7."),
  ] {
    enter(tab, "Gaps", typed)
    expect tab.is_visible(message) and tab.value("Gaps") == typed
    expect tab.texts(css(".findings button")) == ["Y-1"] and traced_name(tab) == "Y-1"
  }
}

fn expect_no_such_sum(tab: BrowserTab, typed: Str, entry: Str) {
  marked = tab.texts(css(".findings button"))
  enter(tab, "Gaps", typed)
  expect tab.texts(css(".findings button")) == marked and tab.value("Gaps") == typed
  expect tab.is_visible("“{entry}” can't be used, since the chart has no such flight or step.")
}

test "a sum is turned down unless a staircase has its flight and its step" {
  set_time_limit(120s)
  tab = open_trace()
  for typed in ["K2 18+3", "K2 17+8", "C 3+17"] { expect_no_such_sum(tab, typed, typed) }
  expect_no_such_sum(tab, "C-5, K2 17+30", "K2 17+30")
  for typed in ["K2 41+7", "K2-21"] { enter(tab, "Gaps", typed) }

  for target in ["Layout", "Staircase 1"] { tab.click(target) }
  enter(tab, "Steps", "16")
  tab.click("Trace")
  enter(tab, "Gaps", "K2 17+12")
  expect_no_such_sum(tab, "K2 9+3", "K2 9+3")

  for target in ["Layout", "Clear", "Trace"] { tab.click(target) }
  expect_no_such_sum(tab, "K2 17+3", "K2 17+3")
  enter(tab, "Gaps", "K2-20")
  expect tab.texts(css(".findings button")) == ["K2-20", "K2-21", "K2-29", "K2-48"]
}

test "keys in the field for gaps aren't shortcuts" {
  tab = open_trace()
  enter(tab, "Gaps", "Y-2")
  for key in ["m", "left", "up"] { tab.press(key) }
  expect tab.texts(css(".findings button")) == ["Y-2"] and traced_name(tab) == "Y-2"
}
