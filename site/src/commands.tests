import test_tabs { css }
import ./helpers { when_it_counts }
import ./page_helpers { click_dot, open_builder, open_trace, trace_place, traced_name }

with test_tabs

test "the keyboard can read a ruler's tick" {
  tab = open_trace()
  trace_place(tab, 691, 308)
  expect tab.texts(css(".advice")) == [
    "If the ticks at 3 line up on your print, C lands 3 dots (254 µm) right of K1. "
      + when_it_counts("C", "K1"),
  ]
}

test "the keyboard can move round an enlarged page" {
  tab = open_trace()
  tab.press_in("Zoom in", "enter")
  before = tab.bounding_box(css(".paper"))
  tab.press("shift+right")
  expect tab.bounding_box(css(".paper")).x < before.x
}

test "a typed place tells all that a click there does, in each kind of block" {
  set_time_limit(120s)
  tab = open_trace()
  (x, y) = each((595, 135), (140, 327), (795, 336))
  answer = css(".identity, .facts, .advice, .callout.chosen")
  trace_place(tab, x, y)
  typed = tab.texts(answer)

  tab.press("escape")
  expect traced_name(tab) == ""
  click_dot(tab, F64(x), F64(y))
  expect typed.size == 4 and tab.texts(answer) == typed
}

test "Shift and an arrow move the view that way in each panel, and change nothing" {
  set_time_limit(120s)
  tab = open_builder()
  path: List<Text> = each(["Head"], ["Layout", "Ruler 1"], [css(`[data-tip^="C-20:"]`)])
  for target in path + ["Zoom in"] { tab.click(target) }

  for (key, across, down) in [
    ("left", 80.0, 0.0), ("up", 0.0, 80.0), ("right", -80.0, 0.0), ("down", 0.0, -80.0),
  ] {
    before = tab.bounding_box(css(".paper"))
    tab.press("shift+{key}")
    after = tab.bounding_box(css(".paper"))
    expect ((after.x - before.x).round(), (after.y - before.y).round()) == (across, down)
  }

  expect tab.is_disabled("Undo")
}
