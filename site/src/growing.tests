// What the page does when a staircase grows.
import test_tabs { BrowserTab, css }
import ./page_helpers { enter, open_builder, open_layout, selected_area, tally }

with test_tabs

// The Kestrel, with a layout that's no longer the standard one.
fn open_nudged() -> BrowserTab {
  tab = open_layout()
  tab.click("Ruler 1")
  enter(tab, "Top", "248")
  tab
}

fn change_head(tab: BrowserTab, field: Str, text: Str) {
  tab.click("Head")
  enter(tab, field, text)
  tab.click("Layout")
}

fn area_of(tab: BrowserTab, block: Str) -> Text {
  tab.click(block)
  selected_area(tab)
}

// The tops of the Kestrel's patch and its five rulers.
fn tops(tab: BrowserTab) -> Text {
  var found = List<Text>()
  for block in ["Solid patch 1", "Ruler 1", "Ruler 2", "Ruler 3", "Ruler 4", "Ruler 5"] {
    tab.click(block)
    found.push(tab.value("Top"))
  }

  found.join(" ")
}

fn page_size(tab: BrowserTab) -> Text { "{tab.value("Page width")} {tab.value("Page height")}" }

test "a taller staircase pushes the blocks below it down, and one Undo takes that back" {
  tab = open_nudged()
  change_head(tab, "Nozzle pitch", "8")
  expect tally(tab) == "240 of 240 nozzles tested" and tab.count(css(".toast")) == 0
  expect area_of(tab, "Staircase 1") == "28 28 800 379"
  expect tops(tab) == "435 436 435 523 523 435" and page_size(tab) == "856 611"

  tab.click("Undo")
  expect tops(tab) == "247 248 247 335 335 247" and page_size(tab) == "856 423"
  tab.click("Head")
  expect tab.value("Nozzle pitch") == "4"
}

test "nothing moves if nothing is in the way" {
  tab = open_nudged()
  change_head(tab, "Nozzles in Y", "52")
  expect tally(tab) == "244 of 244 nozzles tested"
  expect area_of(tab, "Staircase 1") == "28 28 800 205"
  expect tops(tab) == "247 248 247 335 335 247"
}

test "a wider staircase pushes the block beside it to the right" {
  tab = open_builder()
  for target in ["Samples", "Wren", "Layout", "Clear", "Add a staircase"] { tab.click(target) }
  enter(tab, "Width", "32")
  expect selected_area(tab) == "28 28 32 125"
  tab.click("Add a solid patch")
  enter(tab, "Left", "64")
  enter(tab, "Width", "100")

  for target in ["Head", "Add a row", "Layout"] { tab.click(target) }
  expect tally(tab) == "48 of 48 nozzles tested"
  expect area_of(tab, "Staircase 1") == "28 28 48 125"
  expect area_of(tab, "Solid patch 1") == "80 28 100 60"
}

test "if the largest page has no room, a staircase moves nothing, and the page says so" {
  tab = open_nudged()
  enter(tab, "Page height", "7200")
  tab.click("Ruler 3")
  enter(tab, "Top", "7140")
  change_head(tab, "Nozzle pitch", "8")
  expect tab.is_visible(
    "Staircase 1 now runs under other blocks, since the page can't grow enough."
  )
  expect area_of(tab, "Staircase 1") == "28 28 800 379"
  expect tops(tab) == "247 248 247 7140 335 247"
}

test "Fit to head opens room too, or says that it can't" {
  set_time_limit(120s)
  tab = open_layout()
  has_room = each(true, false)
  enter(tab, "Page height", "7200")
  tab.click("Ruler 3")
  enter(tab, "Top", if has_room { "7049" } else { "7050" })
  tab.click("Solid patch 1")
  enter(tab, "Top", "130")
  tab.click("Staircase 1")
  enter(tab, "Height", "100")
  tab.click("Fit to head")
  expect tab.is_visible(
    "Staircase 1 now runs under other blocks, since the page can't grow enough."
  ) != has_room
  expect tops(tab) == if has_room { "221 338 338 7140 426 338" } else { "130 247 247 7050 335 247" }
}
