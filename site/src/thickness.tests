// What the page does with a staircase's Thickness.
import test_tabs { BrowserTab, css }
import ./page_helpers { enter, exported, open_builder, open_layout, selected_area, tally }

with test_tabs

fn open_thick(sample: Str, thickness: Int) -> BrowserTab {
  tab = open_builder()
  for target in ["Samples", sample, "Layout", "Staircase 1"] { tab.click(target) }
  enter(tab, "Thickness", "{thickness}")
  tab
}

test "thick dashes are counted and exported, move no block, and go in one Undo" {
  set_time_limit(120s)
  tab = open_layout()
  tab.click("Staircase 1")
  (file, runs) = (exported(tab, "Chart file").text(), exported(tab, "Runs of dots").text())
  expect tab.count(css(`[data-tip="K2-20: 195 dots. Tested."]`)) == 1

  enter(tab, "Thickness", "3")
  expect exported(tab, "Chart file").text() == file.replace(`"thickness":1`, `"thickness":3`)
  expect tally(tab) == "240 of 240 nozzles tested" and tab.texts(css(".total"))[1] == "9,166"
  expect tab.count(css(`[data-tip="K2-20: 225 dots. Tested."]`)) == 1

  dots = exported(tab, "Dot coordinates").text()
  expect dots.contains("\n268,134,black,K2,20,252,56\n")
  expect dots.contains("\n268,136,black,K2,20,252,58\n") and not dots.contains("\n268,137,")
  thick_runs = exported(tab, "Runs of dots").text().lines()
  expect thick_runs.size == runs.lines().size + 480
  expect thick_runs.filter(line => line.starts_with("268,13")) == [
    "268,134,black,K2,20,252,56,15",
    "268,135,black,K2,20,252,57,15",
    "268,136,black,K2,20,252,58,15",
  ]

  tab.click("Undo")
  expect tab.value("Thickness") == "1" and tab.is_disabled("Undo")
  expect exported(tab, "Runs of dots").text() == runs
}

test "a short staircase's warning counts dashes, not lines" {
  tab = open_thick("Kestrel", 2)
  enter(tab, "Height", "200")
  expect tab.texts(css(".advice")) == ["There's no room for 25 marks."]
  expect tally(tab) == "215 of 240 nozzles tested"
}

test "without labels, thick dashes may need a taller block, which Fit to head gives" {
  tab = open_thick("Kestrel", 1)
  for target in ["Labels", "Fit to head"] { tab.click(target) }
  enter(tab, "Thickness", "3")
  expect selected_area(tab) == "28 28 800 191"
  expect tab.texts(css(".advice")) == ["There's no room for 1 mark."]
  expect tab.texts(css(".verdict")) == ["Untested: K2-48."]
  tab.click("Fit to head")
  expect selected_area(tab) == "28 28 800 193" and tally(tab) == "240 of 240 nozzles tested"
}

test "a thickness outside its limits is turned down" {
  tab = open_layout()
  tab.click("Staircase 1")
  tab.type("Thickness", each("0", "5", "2.5"))
  tab.focus("Steps")
  expect tab.is_visible("Thickness has to be a whole number from 1 to 4.")
  expect tab.value("Thickness") == "1" and tab.is_disabled("Undo")
}

fn thicknesses(tab: BrowserTab, staircases: Int) -> Text {
  tab.click("Layout")
  var found = ""
  for number in 1..=staircases {
    tab.click("Staircase {number}")
    found.add(tab.value("Thickness"))
  }

  found
}

test "a duplicate has the same thickness and a new staircase has 1, after a reload or in a file" {
  set_time_limit(120s)
  tab = open_thick("Kestrel", 3)
  for target in ["Duplicate", "Add a staircase"] { tab.click(target) }
  expect thicknesses(tab, 3) == "331"
  tab.reload()
  expect thicknesses(tab, 3) == "331"

  tab.add_file("mine.json", "application/json", exported(tab, "Chart file").body)
  tab.click("Standard layout")
  expect thicknesses(tab, 1) == "1"
  tab.type(css("input[type=file]"), "mine.json")
  expect thicknesses(tab, 3) == "331"
}
