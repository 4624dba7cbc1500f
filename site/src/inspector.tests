import test_tabs { css }
import ./helpers { when_it_counts }
import ./page_helpers { enter, ink_at, legend, open_layout, selected_area, tally, tap_dot }

with test_tabs

test "shortening a staircase reveals the nozzles that it leaves out, until it's fitted again" {
  tab = open_layout()
  tab.click("Solid patch 1")
  enter(tab, "Height", "148")
  tab.click("Staircase 1")
  enter(tab, "Height", "149")

  // That leaves 31 nozzles of each row, but 30 of the staggered one. The patch uses the first 37.
  expect legend(tab) == ["154", "31", "55"]
  expect tab.texts(css(".verdict"))
    == ["Untested: K1-32 to 48, K2-31 to 48, C-32 to 48, M-32 to 48, Y-32 to 48."]
  expect tab.texts(css(".advice")) == ["There's no room for 86 marks."]
  tab.click("Fit to head")
  expect selected_area(tab) == "28 28 800 229"
  expect tab.texts(css(".advice")) == ["It's full: every nozzle has one separate mark."]
}

test "marks under a solid patch don't count" {
  tab = open_layout()
  tab.click("Solid patch 1")
  enter(tab, "Width", "159")
  enter(tab, "Top", "228")
  expect tab.texts(css(".verdict")) == ["Untested: K1-44 to 48."]
  tab.click("Staircase 1")
  expect tab.texts(css(".advice")) == ["Another block touches 5 marks, which can't count."]
}

test "a block can print with just one row" {
  tab = open_layout()
  tab.click("Solid patch 1")
  tab.type("Rows", "M")
  expect ink_at(tab, 50, 300) == "#e0218a"
  tab.click("Staircase 1")
  tab.type("Rows", "C")
  expect tab.texts(css(".verdict")) == ["Untested: K1-1 to 48, K2-1 to 48, M-1 to 48, Y-1 to 48."]
  tab.type("Rows", "All")
  expect legend(tab) == ["240", "0", "0"]
}

test "a ruler says what it can measure" {
  tab = open_layout()
  tab.click("Ruler 2")
  expect tab.is_visible(
    "It measures an error of up to 5 dots each way. {when_it_counts("C", "K1")}"
  )
  enter(tab, "Height", "1")
  expect tab.texts(css(".advice.caution"))
    == ["It's too thin to show long ticks at 0. Make it at least 4 dots deep."]
  tab.type("Measure", "Down")
  enter(tab, "Height", "50")
  expect tab.is_visible("It's too short to measure anything.")
  tab.type("Against", "M")
  expect tab.is_visible("C against M, down")
  tab.type("Compare", "M")
  expect tab.is_visible("A ruler needs two different rows to compare.")
}

test "keys move, duplicate and delete the selected block, but not from inside a field" {
  tab = open_layout()
  tab.click("Ruler 1")
  for key in ["right", "right", "up", "left"] { tab.press(key) }
  expect selected_area(tab) == "281 284 216 60"
  tab.press("d")
  expect selected_area(tab) == "280 461 216 60"
  tab.press_in("Page width", "delete")
  expect tab.count(css(".blocks button")) == 8
  tab.click("Ruler 2")
  tab.press("delete")
  tab.press("delete")
  expect tab.count(css(".blocks button")) == 7
}

test "an arrow key that changes tabs moves no block" {
  tab = open_layout()
  tab.click("Ruler 1")
  tab.press_in("Layout", "left")
  tab.press("right")
  expect tab.is_visible("Standard layout") and tab.is_disabled("Undo")
}

test "a half-typed number goes to its own block when another is chosen" {
  tab = open_layout()
  tab.click("Ruler 1")
  tab.type("Width", "100")
  tab.click("Ruler 2")
  expect tab.value("Width") == "216"
  tab.click("Ruler 1")
  expect tab.value("Width") == "100"
}

test "a half-typed number is kept when a finger taps the bare page" {
  tab = open_layout()
  tab.click("Ruler 1")
  tab.type("Width", "100")
  tap_dot(tab, 5.0, 5.0)
  tab.click("Ruler 1")
  expect tab.value("Width") == "100"
}

test "a ruler warns if it's too thin to show which ticks are long" {
  tab = open_layout()
  tab.click("Ruler 1")
  enter(tab, "Height", "3")
  expect tab.texts(css(".advice.caution"))
    == ["It's too thin to show long ticks at 0. Make it at least 4 dots deep."]
  enter(tab, "Height", "4")
  expect tab.count(css(".advice.caution")) == 0
}

test "the standard staircase has labels, and keeps its size without them" {
  tab = open_layout()
  tab.click("Solid patch 1")
  expect (tab.value("Top"), tab.value("Page width"), tab.value("Page height"))
    == ("285", "856", "505")
  tab.click("Staircase 1")
  expect selected_area(tab) == "28 28 800 229" and tab.is_checked("Labels")
  tab.click("Labels")
  expect selected_area(tab) == "28 28 800 229" and not tab.is_checked("Labels")
  expect tally(tab) == "240 of 240 nozzles tested"
}

test "a new staircase has labels, whose nozzles fire without being tested" {
  tab = open_layout()
  for target in ["Clear", "Add a staircase"] { tab.click(target) }
  expect selected_area(tab) == "28 28 800 229" and tab.is_checked("Labels")
  tab.type("Rows", "C")
  expect legend(tab) == ["48", "22", "170"]
  expect tab.count(css(`.blended[data-tip^="K1-"]`)) == 22
}

test "a short staircase's warning counts its lost dashes, and no labels" {
  tab = open_layout()
  tab.click("Staircase 1")
  enter(tab, "Height", "199")
  expect tally(tab) == "215 of 240 nozzles tested"
  expect tab.texts(css(".advice")) == ["There's no room for 25 marks."]
}
