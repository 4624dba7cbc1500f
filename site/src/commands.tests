import test_tabs { css }
import ./page_helpers { open_trace }

with test_tabs

test "the keyboard can read a ruler's tick" {
  tab = open_trace()
  tab.type("Left", "691")
  tab.type("Top", "270")
  tab.press("enter")
  expect tab.texts(css(".advice"))
    == ["If the ticks at 3 line up on your print, C lands 3 dots (254 µm) right of K1."]
}

test "the keyboard can move round an enlarged page" {
  tab = open_trace()
  tab.press_in("Zoom in", "enter")
  before = tab.bounding_box(css(".paper"))
  tab.press("shift+right")
  expect tab.bounding_box(css(".paper")).x < before.x
}
