import test_tabs { css }
import ./page_helpers { enter, legend, open_builder, open_layout, selected_area, tally }

with test_tabs

test "the list names each block and its rows" {
  tab = open_layout()
  expect tab.texts(css(".blocks button")) == [
    "Staircase 1 Every row",
    "Solid patch 1 Every row",
    "Ruler 1 K2 against K1, across",
    "Ruler 2 C against K1, across",
    "Ruler 3 M against K1, across",
    "Ruler 4 Y against K1, across",
    "Ruler 5 Y against K1, down",
  ]
}

test "on a blank page, a patch and a ruler test nothing, and a staircase tests everything" {
  tab = open_layout()
  tab.click("Clear")
  expect legend(tab) == ["0", "0", "240"]

  // The patch is 60 dots high, which takes 15 nozzles of each row.
  tab.click("Add a solid patch")
  tab.click("Add a ruler")
  expect legend(tab) == ["0", "75", "165"]
  expect tab.count(css(".nozzle.blended")) == 75 and tab.count(css(".nozzle.idle")) == 165
  tab.click("Add a staircase")
  expect legend(tab) == ["240", "0", "0"]
}

test "a layout of one's own is kept when the head changes, and its staircase stays full" {
  tab = open_layout()
  tab.click("Clear")
  tab.click("Add a staircase")
  tab.click("Head")
  enter(tab, "Nozzles in Y", "148")
  expect tally(tab) == "340 of 340 nozzles tested"
  tab.click("Layout")
  expect tab.count(css(".blocks button")) == 1
  tab.click("Standard layout")
  expect tab.count(css(".blocks button")) == 7 and tab.is_disabled("Standard layout")
}

test "a head of one row has no ruler in its standard layout, and one that's added warns" {
  tab = open_builder()
  for target in ["Samples", "Wren", "Remove row K2", "Layout", "Solid patch 1"] {
    tab.click(target)
  }

  expect tab.texts(css(".blocks button")) == ["Staircase 1 Every row", "Solid patch 1 Every row"]
  expect selected_area(tab) == "28 215 800 148"
  expect (tab.value("Page width"), tab.value("Page height")) == ("856", "391")
  tab.click("Add a ruler")
  expect tab.texts(css(".advice.caution")) == ["A ruler needs two different rows to compare."]
}

test "the page can be resized, but not so as to cut off a block" {
  tab = open_layout()
  enter(tab, "Page height", "600")
  enter(tab, "Page width", "827")
  expect tab.is_visible("Page width has to be a whole number from 828 to 7,200.")
  expect tab.texts(css("#paper-facts"))
    == ["Sizes are in dots. At 300 dpi, the page is 72.5 × 50.8 mm."]
}

test "a page stops taking blocks at its limit" {
  set_time_limit(120s)
  tab = open_layout()
  for _ in 7..40 { tab.click("Add a solid patch") }
  expect tab.is_disabled("Add a ruler") and tab.is_visible("A page holds up to 40 blocks.")
}

test "a block that's chosen from the list is brought into view" {
  tab = open_layout()
  for _ in 0..2 { tab.click("Zoom in") }
  tab.click("Ruler 5")
  expect tab.bounding_box(css(".frame.selected")).overlaps(tab.bounding_box(css("#surface")))
}

test "removing a row says how many blocks went with it" {
  tab = open_layout()
  tab.click("Add a ruler")
  tab.click("Head")
  tab.click("Remove row Y")
  expect tab.is_visible("Removed row Y, and 3 blocks that needed it.")
  expect tab.count(css(".frame")) == 5
}

test "with the Macaw's ten blocks, the chosen row's words are inside its highlight" {
  tab = open_layout()
  tab.resize(1280, 800)
  for target in ["Head", "Samples", "Macaw", "Layout", "Ruler 2"] { tab.click(target) }
  row = tab.bounding_box(css(".blocks [aria-pressed=true]"))
  words = tab.bounding_box(css(".blocks [aria-pressed=true] small"))
  expect row.y <= words.y and words.y + words.height <= row.y + row.height
}

test "the list's rows keep their height as it gets longer, on a laptop and a phone" {
  set_time_limit(120s)
  tab = open_layout()
  tab.resize(each(1280, 360), 800)
  for target in ["Clear", "Add a solid patch"] { tab.click(target) }
  last_row = css(".blocks button:last-child")
  height = tab.bounding_box(last_row).height
  for _ in 1..12 {
    tab.click("Add a solid patch")
    expect (tab.bounding_box(last_row).height - height).abs() < 0.1
  }
}
