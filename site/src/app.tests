import test_tabs { css }
import ./page_helpers {
  click_dot, enter, exported, ink_at, missing_names, open_builder, tally, traced_name,
}

with test_tabs

test "the first screen has a chart for a sample head" {
  tab = open_builder()

  // The patch is 224 dots wide, and has stripes of black, black, cyan, magenta and yellow.
  inks = [50, 95, 140, 185, 230, 260].map(x => ink_at(tab, x, 300))
  expect inks == ["#20242c", "#20242c", "#009fdf", "#e0218a", "#e8b400", "paper"]
}

test "README.md's example runs as shown" {
  tab = open_builder()
  for target in ["Head", "Samples", "Kestrel"] { tab.click(target) }
  expect tally(tab) == "240 of 240 nozzles tested"

  dots = exported(tab, "Dot coordinates")
  expect dots.name == "Kestrel-dots.csv" and dots.text().lines().size == 1 + 55_964
  expect dots.text().contains("\n268,134,black,K2,20,252,56\n")

  tab.click("Trace")
  enter(tab, "Gaps", "K2 17+3")
  expect tab.texts(css(".identity")) == ["K2-20 Black, row 2, nozzle 20 of 48"]
  expect missing_names(tab) == ["K2-20"]

  // The first click is on bare paper, and lets go.
  for (x, y, name) in [(5.0, 5.0, ""), (275.0, 134.0, "K2-20")] {
    click_dot(tab, x, y)
    expect traced_name(tab) == name
  }
}

test "zooming in doubles the page, and zooming out fits it again" {
  tab = open_builder()
  whole = tab.bounding_box(css(".paper"))
  tab.click("Zoom in")
  expect (tab.bounding_box(css(".paper")).width - 2.0 * whole.width).abs() < 0.1
  tab.click("Zoom out")
  expect tab.bounding_box(css(".paper")) == whole
}

test "the sample tests all its nozzles, and their firings are counted" {
  tab = open_builder()
  expect tab.texts(css(".coverage h2")) == ["240 of 240 nozzles tested"]
  expect tab.texts(css(".legend li")) == ["Tested 240", "Fires, but untested 0", "Never fires 0"]

  // Cyan has 48 dashes of 15 dots, a stripe of 45 by 192, a tick of 2 by 23, and 10 of 2 by 15.
  expect tab.texts(css(".total"))[2] == "9,706"
  expect tab.count(css(`[data-tip="C-1: 195 dots. Tested."]`)) == 1
  expect tab.count(css(`[data-tip="C-48: 195 dots. Tested."]`)) == 1
}

test "a nozzle's bar is in proportion to its firings" {
  tab = open_builder()

  // C-12 fires 195 times like C-1, and 88 more for the ruler's ticks.
  heights = ["C-12", "C-1"].map(name => tab.bounding_box(css("[data-tip^='{name}:'] i")).height)
  expect (heights[0] / heights[1] - 283.0 / 195.0).abs() < 0.1
}

test "the first screen leads to tracing, and to the help" {
  tab = open_builder()
  tab.click("Trace it to its nozzle")
  expect tab.is_visible("Trace a mark")
  tab.click("Help")
  expect tab.is_visible("Mark as missing or working")
  expect tab.has_text(
    css(".help"),
    "A reading counts only if the compared row's long tick is nearer",
  )
  tab.click("Close")
  expect tab.count(css("dialog")) == 0
}

test "each panel fits a phone" {
  tab = open_builder()
  tab.resize(360, 740)
  for panel in ["Head", "Layout", "Ruler 1", "Trace"] {
    tab.click(panel)
    expect not tab.overflows_horizontally(css("html"))
  }
}

test "random use never breaks the page" {
  set_time_limit(120s)
  open_builder().run_random_steps(60)
}
