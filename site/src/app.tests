import test_tabs { css }
import ./page_helpers { ink_at, open_builder }

with test_tabs

test "the first screen has a chart for a sample head" {
  tab = open_builder()

  // The patch is 224 dots wide, and has stripes of black, black, cyan, magenta and yellow.
  inks = [50, 95, 140, 185, 230, 260].map(x => ink_at(tab, x, 300))
  expect inks == ["#20242c", "#20242c", "#009fdf", "#e0218a", "#e8b400", "paper"]
}

test "zooming in doubles the page, and zooming out fits it again" {
  tab = open_builder()
  whole = tab.bounding_box(css(".paper"))
  tab.click("Zoom in")
  expect (tab.bounding_box(css(".paper")).width - 2.0 * whole.width).abs() < 0.1
  tab.click("Zoom out")
  expect tab.bounding_box(css(".paper")) == whole
}
