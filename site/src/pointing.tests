import test_tabs { BrowserTab, css, wait }
import ./page_helpers {
  click_dot, ink_at, open_builder, open_layout, pixel_of, point_at_dot, selected_area, tally,
  tap_dot,
}

with test_tabs

const patch_at_rest = "28 285 224 192"

// Drags the solid patch about 100 dots right and 200 up, and doesn't let go.
fn lift_patch(tab: BrowserTab) {
  point_at_dot(tab, 100.0, 300.0)
  tab.pointer_down()
  point_at_dot(tab, 200.3, 99.8)
}

test "a block snaps to whole dots, and is regenerated while it's dragged" {
  tab = open_builder()
  lift_patch(tab)
  expect selected_area(tab) == "128 85 224 192"
  expect ink_at(tab, 240, 100) == "#009fdf" and ink_at(tab, 140, 300) == "paper"

  // It touches 21 dashes of K1 and 41 of K2.
  expect tally(tab) == "178 of 240 nozzles tested"
  tab.pointer_up()
  expect selected_area(tab) == "128 85 224 192"
  tab.click("Undo")
  expect selected_area(tab) == patch_at_rest and tab.is_disabled("Undo")
}

test "a handle resizes its block, as far as the edge of the page" {
  tab = open_layout()
  tab.click("Solid patch 1")
  tab.hover(css(".grip.bottom_left"))
  tab.pointer_down()
  point_at_dot(tab, -20.0, 532.0)
  tab.pointer_up()
  expect selected_area(tab) == "0 285 252 220"
  expect ink_at(tab, 105, 497) == "#009fdf"
}

test "Escape puts a dragged block back" {
  tab = open_builder()
  lift_patch(tab)
  tab.press("escape")
  point_at_dot(tab, 300.0, 100.0)
  tab.pointer_up()
  expect selected_area(tab) == patch_at_rest and tab.is_disabled("Undo")
}

test "deleting a block in the middle of its drag moves no other" {
  tab = open_builder()
  lift_patch(tab)
  tab.press("delete")
  point_at_dot(tab, 300.0, 100.0)
  tab.pointer_up()
  tab.click("Ruler 1")
  expect selected_area(tab) == "280 285 216 60" and tab.count(css(".frame")) == 6
}

test "another tab's change ends a drag" {
  (tab, other) = (open_builder(), open_layout())
  lift_patch(tab)
  other.click("Clear")
  wait(100ms)
  tab.pointer_up()
  expect tally(tab) == "0 of 240 nozzles tested"
}

test "a touch that's interrupted, or becomes a pinch, moves no block" {
  tab = open_builder()
  (surface, whole) = (css("#surface"), tab.bounding_box(css(".paper")))
  (x, y) = pixel_of(tab, 100.0, 300.0)
  tab.finger_down(surface, x, y)
  tab.finger_move(surface, x + 60.0, y)
  expect selected_area(tab) != patch_at_rest
  if each(true, false) {
    tab.cancel_touch()
  } else {
    tab.finger_down(surface, x + 100.0, y, finger: 2)
    tab.finger_move(surface, x + 200.0, y, finger: 2)
    tab.finger_up(finger: 2)
    tab.finger_up()
    expect tab.bounding_box(css(".paper")).width > 2.0 * whole.width
  }

  expect selected_area(tab) == patch_at_rest
}

test "wherever the page is pressed, and by whatever, what was typed goes to its own field" {
  set_time_limit(120s)
  tab = open_builder()
  is_finger = each(false, true)
  (path, field): (List<Text>, Str) = each((["Head"], "Name"), (["Layout", "Ruler 1"], "Width"))

  // These are on bare paper, on another block, and on Ruler 1 itself.
  for at, (x, y) in [(5.0, 5.0), (100.0, 300.0), (300.0, 308.0)] {
    for target in path { tab.click(target) }
    tab.type(field, "10{at}")
    if is_finger { tap_dot(tab, x, y) } else { click_dot(tab, x, y) }
    for target in path { tab.click(target) }
    expect tab.value(field) == "10{at}"
  }

  for target in ["Layout", "Solid patch 1"] { tab.click(target) }
  expect selected_area(tab) == patch_at_rest
}
