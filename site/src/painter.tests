// What's painted on the stage and in the loupe. thickness.tests has the same for thick dashes.
import test_tabs { BrowserTab, css, wait }
import ./page_helpers {
  click_dot, ink_at, open_builder, open_macaw_without, open_trace, pixel_of, trace_nozzle,
}

with test_tabs

test "dashes are painted on their own dots, as lines and then as drops" {
  tab = open_builder()
  for _ in 0..each(2, 3) { tab.click("Zoom in") }

  // C-44's dash is from (428, 228) to (442, 228).
  dots = [(428, 228), (442, 228), (427, 228), (443, 228), (435, 227), (435, 229)]
  expect dots.map(((x, y)) => ink_at(tab, x, y))
    == ["#009fdf", "#009fdf", "paper", "paper", "paper", "paper"]
}

test "the loupe is centered on the traced dot" {
  tab = open_trace()
  click_dot(tab, 595.0, 135.0)
  wait(50ms)
  loupe = tab.bounding_box(css("#loupe"))
  middle = tab.color_at(css("#loupe"), loupe.width / 2.0, loupe.height / 2.0)
  expect (middle.r, middle.g, middle.b) == (0xe0, 0x21, 0x8a)
}

// The colors of the pixels just above and below a dot.
fn colors_around(tab: BrowserTab, x: F64, y: F64) -> List<(Int, Int, Int)> {
  wait(50ms)
  (left, top) = pixel_of(tab, x, y)
  List.filled_by(11, step => {
    color = tab.color_at(css("#ink"), left, top + F64(step - 5))
    (color.r, color.g, color.b)
  })
}

test "the traced dash is outlined in blue, and a missing one is blank with a red outline" {
  tab = open_trace()
  click_dot(tab, 435.0, 228.0)
  expect colors_around(tab, 435.0, 228.0).has((0x3b, 0x5b, 0xdb))
  tab.press("m")
  tab.press("escape")
  colors = colors_around(tab, 435.0, 228.0)
  expect colors.has((0xe0, 0x31, 0x31)) and not colors.has((0x00, 0x9f, 0xdf))
}

// How many blank lines there are at `x` in the Macaw's patch, which is on lines 453 to 812.
fn count_streaks(tab: BrowserTab, x: F64) -> Int {
  wait(100ms)
  ((left, top), (_, bottom)) = (pixel_of(tab, x, 458.0), pixel_of(tab, x, 804.0))
  height = (bottom - top).to_int() else panic("the patch isn't drawn")
  var streaks = 0, was_blank = false
  for down in 0..height {
    is_blank = tab.color_at(css("#ink"), left, top + F64(down)).a == 0
    if is_blank and not was_blank { streaks += 1 }
    was_blank = is_blank
  }

  streaks
}

test "a missing nozzle's streak shows on a phone" {
  tab = open_macaw_without([50])
  tab.resize(390, 800)
  expect count_streaks(tab, 70.0) == 1
}

test "at any size, each missing nozzle leaves one streak, in its own row's stripe" {
  set_time_limit(120s)
  tab = open_macaw_without([9, 22, 36, 51, 67, 84, 102, 121, 141, 168])
  (width, height) = each((390, 800), (700, 800), (1280, 800))
  tab.resize(width, height)
  expect (count_streaks(tab, 70.0), count_streaks(tab, 160.0)) == (10, 0)
}

test "a missing nozzle drops out of the labels, and hides no other nozzle's part of them" {
  tab = open_trace()
  trace_nozzle(tab, "K1-24")
  for target in ["Mark as missing", "Zoom in"] { tab.click(target) }

  // K1-24 prints lines 120 to 123, which have the top of the 7 in C's "17".
  expect ink_at(tab, 374, 122) == "paper" and ink_at(tab, 374, 124) == "#20242c"
}
