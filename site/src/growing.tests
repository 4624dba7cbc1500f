// What the page does when a staircase grows. fitting.tests has the rules.
import test_tabs { BrowserTab, css }
import ./page_helpers { enter, open_builder, open_layout, selected_area, tally }

with test_tabs

// The Kestrel, with a layout that's no longer the standard one.
fn open_nudged() -> BrowserTab {
  tab = open_layout()
  tab.click("Ruler 1")
  enter(tab, "Top", "286")
  tab
}

fn change_head(tab: BrowserTab, field: Str, text: Str) {
  tab.click("Head")
  enter(tab, field, text)
  tab.click("Layout")
}

fn area_of(tab: BrowserTab, block: Str) -> Text {
  tab.click(block)
  selected_area(tab)
}

// The tops of the Kestrel's patch and its five rulers.
fn tops(tab: BrowserTab) -> Text {
  var found = List<Text>()
  for block in ["Solid patch 1", "Ruler 1", "Ruler 2", "Ruler 3", "Ruler 4", "Ruler 5"] {
    tab.click(block)
    found.push(tab.value("Top"))
  }

  found.join(" ")
}

fn page_size(tab: BrowserTab) -> Text { "{tab.value("Page width")} {tab.value("Page height")}" }

test "a taller staircase pushes the blocks below it down, and one Undo takes that back" {
  tab = open_nudged()
  change_head(tab, "Nozzle pitch", "8")
  expect tally(tab) == "240 of 240 nozzles tested" and tab.count(css(".toast")) == 0
  expect area_of(tab, "Staircase 1") == "28 28 800 417"
  expect tops(tab) == "473 474 473 561 561 473" and page_size(tab) == "856 693"

  tab.click("Undo")
  expect tops(tab) == "285 286 285 373 373 285" and page_size(tab) == "856 505"
  tab.click("Head")
  expect tab.value("Nozzle pitch") == "4"
}

test "nothing moves if nothing is in the way" {
  tab = open_nudged()
  change_head(tab, "Nozzles in Y", "52")
  expect tally(tab) == "244 of 244 nozzles tested"
  expect area_of(tab, "Staircase 1") == "28 28 800 243"
  expect tops(tab) == "285 286 285 373 373 285"
}

test "a wider staircase pushes the block beside it to the right" {
  tab = open_builder()
  for target in ["Samples", "Wren", "Layout", "Clear", "Add a staircase"] { tab.click(target) }
  enter(tab, "Width", "96")
  expect selected_area(tab) == "28 28 96 163"
  tab.click("Add a solid patch")
  enter(tab, "Left", "128")
  enter(tab, "Width", "100")

  for target in ["Head", "Add a row", "Layout"] { tab.click(target) }
  expect tally(tab) == "48 of 48 nozzles tested"
  expect area_of(tab, "Staircase 1") == "28 28 144 163"
  expect area_of(tab, "Solid patch 1") == "176 28 100 60"
}

test "if the largest page has no room, a staircase moves nothing, and the page says so" {
  tab = open_nudged()
  enter(tab, "Page height", "7200")
  tab.click("Ruler 3")
  enter(tab, "Top", "7140")
  change_head(tab, "Nozzle pitch", "8")
  expect tab.is_visible(
    "Staircase 1 now runs under other blocks, since the page can't grow enough."
  )
  expect area_of(tab, "Staircase 1") == "28 28 800 417"
  expect tops(tab) == "285 286 285 7140 373 285"
}

test "Fit to head pushes blocks aside too, or says that it can't" {
  set_time_limit(120s)
  tab = open_layout()
  has_room = each(true, false)
  enter(tab, "Page height", "7200")
  tab.click("Ruler 3")
  enter(tab, "Top", if has_room { "7049" } else { "7050" })
  tab.click("Solid patch 1")
  enter(tab, "Top", "168")
  tab.click("Staircase 1")
  enter(tab, "Height", "138")
  tab.click("Fit to head")
  expect tab.is_visible(
    "Staircase 1 now runs under other blocks, since the page can't grow enough."
  ) != has_room
  expect tops(tab) == if has_room { "259 376 376 7140 464 376" } else { "168 285 285 7050 373 285" }
}

test "a patch that only meets the staircase is pushed too" {
  tab = open_layout()
  tab.click("Solid patch 1")
  enter(tab, "Top", "257")
  change_head(tab, "Nozzles in Y", "52")
  expect area_of(tab, "Staircase 1") == "28 28 800 243"
  expect tops(tab) == "271 299 299 387 387 299" and page_size(tab) == "856 505"
  expect tally(tab) == "244 of 244 nozzles tested"
}

test "switching labels on says so if there's no room for them" {
  tab = open_layout()
  enter(tab, "Page height", "7200")
  tab.click("Ruler 3")
  enter(tab, "Top", "7140")
  for target in ["Staircase 1", "Labels"] { tab.click(target) }
  enter(tab, "Height", "191")
  tab.click("Solid patch 1")
  enter(tab, "Top", "219")
  for target in ["Staircase 1", "Labels"] { tab.click(target) }
  expect tab.is_visible(
    "Staircase 1 now runs under other blocks, since the page can't grow enough."
  )
  expect selected_area(tab) == "28 28 800 229" and tops(tab) == "219 285 285 7140 373 285"
}
