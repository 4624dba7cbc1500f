import test_tabs { css }
import ./page_helpers { enter, ink_at, open_builder, tally }

with test_tabs

test "the chart is fitted to each change of the head" {
  tab = open_builder()
  enter(tab, "Nozzles in C", "100")
  enter(tab, "Nozzle pitch", "3")
  enter(tab, "Offset of C", "2")
  enter(tab, "Dots per inch", "600")
  expect tally(tab) == "292 of 292 nozzles tested"
  expect tab.texts(css("#head-facts"))
    == ["Nozzles are 127 µm apart. One pass covers 300 dots, or 12.7 mm."]
}

test "a row's ink names it, and colors its marks" {
  tab = open_builder()
  tab.type("Ink of K2", "Green")
  expect tab.texts(css(".map-row b")) == ["K", "GN", "C", "M", "Y"]
  expect ink_at(tab, 95, 300) == "#12a35a"
}

test "a head has from one row to eight" {
  tab = open_builder()
  for _ in 0..3 { tab.click("Add a row") }
  expect tab.is_disabled("Add a row")
  expect tally(tab) == "384 of 384 nozzles tested"
  for name in ["K1", "K", "C", "Y", "LC", "LM", "GY"] { tab.click("Remove row {name}") }
  expect tab.is_disabled("Remove row M")
  expect tally(tab) == "48 of 48 nozzles tested"
}

test "a count that no row can have is turned down" {
  tab = open_builder()
  for typed in ["0", "513", "2.5", ""] {
    tab.type("Nozzles in C", typed)
    tab.focus("Name")
    expect tab.value("Nozzles in C") == "48"
    expect tally(tab) == "240 of 240 nozzles tested"
  }

  expect tab.is_visible("Nozzles in C has to be a whole number from 1 to 512.")
}

test "a sample brings its own chart" {
  tab = open_builder()
  tab.click("Samples")
  tab.click("Heron")
  expect tally(tab) == "180 of 180 nozzles tested"
  expect tab.value("Offset of Y") == "180"
}

test "the drawing has a dot for each nozzle of a row" {
  tab = open_builder()
  enter(tab, "Nozzles in C", "20")
  line = css(".head line:nth-of-type(3)")
  numbers = ["x1", "x2", "stroke-dasharray"].filter_map(
    name => (try tab.attribute(line, name)).words().list().last()?.to_float()
  )
  expect ((numbers[1] - numbers[0]) / numbers[2]).ceil() == 20.0
}

test "a long name has a clear space before the box for its ink" {
  tab = open_builder()
  for name in ["K1", "K"] { tab.type("Ink of {name}", "Light magenta") }
  for (width, height) in [(1280, 800), (360, 740)] {
    tab.resize(width, height)
    label = css(".head-row b", text: "LM2")
    (name, box) = (tab.bounding_box(label), tab.bounding_box("Ink of LM2"))
    expect not tab.overflows_horizontally(label) and box.x - (name.x + name.width) >= 8.0
    expect tab.bounding_box("Ink of C").x == box.x
  }
}
