import test_tabs { BrowserTab, css }
import ./helpers { when_it_counts }
import ./page_helpers {
  click_dot, enter, open_builder, open_layout, open_trace, pixel_of, point_at_dot, trace_nozzle,
  trace_place, traced_name,
}

with test_tabs

test "a click near a dash identifies its nozzle, and one on bare paper lets go" {
  tab = open_trace()

  // Magenta's steps begin at 540, and its 20th nozzle is on the fourth, 104 dots down.
  click_dot(tab, 595.0, 135.0)
  expect tab.texts(css(".identity")) == ["M-20 Magenta, row 4, nozzle 20 of 48"]
  expect tab.texts(css(".facts dd"))
    == ["6.43 mm from the top", "195 times", "Staircase 1, at 595, 132", "17 + 3"]
  expect tab.is_visible("This mark is separate, so only this nozzle can leave it blank.")
  expect tab.texts(css(".callout.chosen")) == ["M-20"]
  (stage, callout) = (tab.bounding_box(css("#surface")), tab.bounding_box(css(".callout.chosen")))
  (left, top) = pixel_of(tab, 595.0, 132.0)
  expect (stage.x + left - callout.x - callout.width / 2.0).abs() < 1.0
  expect 5.0 < stage.y + top - callout.y - callout.height < 15.0

  click_dot(tab, 5.0, 5.0)
  expect traced_name(tab) == ""
}

test "the drawing rings the traced nozzle" {
  tab = open_trace()
  click_dot(tab, 227.0, 58.0)
  expect traced_name(tab) == "K2-1"
  row = css(".head line:nth-of-type(2)")
  expect tab.attribute(css(".ring"), "cx") == tab.attribute(row, "x1")
  expect tab.attribute(css(".ring"), "cy") == tab.attribute(row, "y1")
}

test "the pointer names the mark that it's over, at any zoom, and dragging moves no block" {
  tab = open_trace()
  tab.click("Zoom in")
  point_at_dot(tab, 400.0, 200.0)
  tab.pointer_down()
  point_at_dot(tab, 350.0, 260.0)
  tab.pointer_up()
  expect traced_name(tab) == "" and tab.is_disabled("Undo")
  point_at_dot(tab, 595.0, 132.0)
  expect tab.texts(css(".callout")) == ["M-20"]
  tab.hover("Trace")
  expect tab.count(css(".callout")) == 0
}

test "a line of a solid patch is traced, with a warning" {
  tab = open_trace()
  click_dot(tab, 140.0, 327.0)
  expect traced_name(tab) == "C-11"
  expect tab.is_visible("Lines in a solid patch run together. Confirm the nozzle on a staircase.")
}

test "a ruler's tick says what it means" {
  tab = open_trace()
  click_dot(tab, 691.0, 308.0)
  expect tab.is_visible(
    "If the ticks at 3 line up on your print, C lands 3 dots (254 µm) right of K1. "
      + when_it_counts("C", "K1")
  )
  click_dot(tab, 795.0, 336.0)
  expect tab.is_visible(
    "If the ticks at -1 line up on your print, Y lands 1 dot (85 µm) above K1. "
      + when_it_counts("Y", "K1")
  )
}

test "a ruler that another block touches names its nozzle, and gives no reading" {
  tab = open_layout()
  tab.click("Ruler 4")
  enter(tab, "Top", "285")
  enter(tab, "Left", "527")
  tab.click("Trace")
  trace_place(tab, 688, 330)
  expect traced_name(tab) == "C-12" and tab.count(css(".advice.caution")) == 1
  expect tab.texts(css(".advice"))
    == ["This ruler can't be read. Another block touches its marks, and may hide them."]

  for target in ["Undo", "Undo", "Find its mark"] { tab.click(target) }
  expect traced_name(tab) == "C-12" and tab.count(css(".advice.caution")) == 0
  expect tab.is_visible(
    "If the ticks at 3 line up on your print, C lands 3 dots (254 µm) right of K1. "
      + when_it_counts("C", "K1")
  )
}

test "the arrows step through the nozzles, and stop at the ends" {
  tab = open_trace()
  click_dot(tab, 67.0, 56.0)
  for key in ["up", "left", "down", "right", "right"] { tab.press(key) }
  tab.click("Next nozzle")
  expect traced_name(tab) == "C-3"
  expect tab.is_visible("Staircase 1, at 419, 64")
}

test "a nozzle that's picked from the map may have no mark" {
  tab = open_layout()
  tab.click("Clear")
  trace_nozzle(tab, "Y-7")
  expect traced_name(tab) == "Y-7"
  expect tab.is_visible("This nozzle never fires, so the chart can't show it failing.")
}

test "a nozzle that has left the head is no longer traced" {
  tab = open_trace()
  trace_nozzle(tab, "C-48")
  tab.click("Head")
  enter(tab, "Nozzles in C", "47")
  tab.click("Trace")
  expect traced_name(tab) == "" and tab.is_visible("Trace a mark")
}

test "removing a row doesn't turn the traced nozzle into another" {
  tab = open_trace()
  trace_nozzle(tab, "M-20")
  for target in ["Head", "Remove row C", "Trace"] { tab.click(target) }
  expect traced_name(tab) == "" and tab.is_visible("Trace a mark")
}

type HeadChange = pitch | row_removed | sample | undo

test "any change of the head lets go of a trace, whether it began with a mark or a nozzle" {
  set_time_limit(120s)
  tab = open_builder()
  for target in ["Add a row", "Trace"] { tab.click(target) }
  if each(true, false) { click_dot(tab, 387.0, 88.0) } else { trace_nozzle(tab, "C-9") }
  expect traced_name(tab) == "C-9"

  tab.click("Head")
  match HeadChange.all[each(0..HeadChange.all.size)] {
    :pitch => enter(tab, "Nozzle pitch", "2")
    :row_removed => tab.click("Remove row K1")
    :sample => for target in ["Samples", "Macaw"] { tab.click(target) }
    :undo => tab.click("Undo")
  }

  tab.click("Trace")
  expect traced_name(tab) == ""
}

fn move_the_staircase_down(tab: BrowserTab) {
  for target in ["Layout", "Solid patch 1", "Delete", "Staircase 1"] { tab.click(target) }
  enter(tab, "Top", "60")
  tab.click("Trace")
}

test "moving a block ends the trace of a clicked place, and Undo doesn't bring it back" {
  tab = open_trace()
  click_dot(tab, 275.0, 134.0)
  expect traced_name(tab) == "K2-20"
  move_the_staircase_down(tab)
  expect traced_name(tab) == ""
  for _ in 0..2 {
    tab.click("Undo")
    expect traced_name(tab) == "" and tab.is_visible("Trace a mark")
  }
}

test "a nozzle that was chosen by name is traced to its dash's new place" {
  tab = open_trace()
  enter(tab, "Gaps", "K2-20")
  move_the_staircase_down(tab)
  expect traced_name(tab) == "K2-20" and tab.is_visible("Staircase 1, at 275, 166")
}

test "marking a nozzle, changing tabs and resizing the page end no trace" {
  tab = open_trace()
  click_dot(tab, 275.0, 134.0)
  for target in ["Mark as missing", "Layout"] { tab.click(target) }
  enter(tab, "Page width", "900")
  tab.click("Trace")
  expect traced_name(tab) == "K2-20"
}

test "a nozzle whose first dash is hidden is shown by its clear one" {
  tab = open_layout()
  tab.click("Add a staircase")
  tab.click("Solid patch 1")
  enter(tab, "Top", "28")
  tab.click(css(`[data-tip^="K1-1:"][data-tip$="Tested."]`))
  expect tab.texts(css(".facts dd"))[2] == "Staircase 2, at 67, 533"
  expect tab.is_visible("This mark is separate, so only this nozzle can leave it blank.")
}

test "a trace says when another block spoils the mark" {
  tab = open_layout()
  tab.click("Solid patch 1")
  enter(tab, "Width", "10")
  enter(tab, "Left", "60")
  enter(tab, "Top", "56")
  tab.click("Trace")
  click_dot(tab, 72.0, 88.0)
  expect traced_name(tab) == "K1-9"
  expect tab.is_visible("Another block touches this mark, so it doesn't test its nozzle.")
  click_dot(tab, 64.5, 88.0)
  expect tab.is_visible("Blocks overlap here, so K1-9 and C-9 print on the same dot.")
}

test "a label's dot traces to the nozzle that printed it, which is the first black row's" {
  tab = open_builder()
  is_green = each(false, true)
  if is_green { tab.type("Ink of K1", "Green") }
  expect tab.texts(css(".map-row b")).join(" ")
    == if is_green { "GN K C M Y" } else { "K1 K2 C M Y" }
  tab.click("Trace")
  trace_place(tab, 212, 122)
  expect traced_name(tab) == if is_green { "K-24" } else { "K1-24" }
  expect tab.texts(css(".facts dd"))[2..] == ["Staircase 1, at 212, 122"]
  expect tab.texts(css(".advice.caution"))
    == ["This dot is part of a label, and a label tests nothing."]
}
