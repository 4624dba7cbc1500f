import test_tabs { css }
import ./page_helpers {
  click_dot, enter, exported, open_builder, open_file, open_layout, open_trace, tally,
}

with test_tabs

test "every dot is exported, even those of a missing nozzle" {
  tab = open_trace()
  click_dot(tab, 595.0, 132.0)
  tab.press("m")
  tab.click("Export")

  // Of these, 3,812 are the labels'.
  expect tab.is_visible("CSV of 55,964 dots, each with its nozzle")
  tab.press("escape")

  dots = exported(tab, "Dot coordinates")
  expect dots.name == "Kestrel-dots.csv" and dots.text().lines().size == 1 + 55_964
  expect dots.text().contains("\n595,132,magenta,M,20,547,56\n")
  expect exported(tab, "Runs of dots").text().contains("\n588,132,magenta,M,20,540,56,15\n")
  expect exported(tab, "Nozzle report").text().contains("\nmagenta,M,20,195,true,true\n")
}

test "a ruler's numerals are exported a cell at a time, and a label's cells are joined" {
  runs = exported(open_builder(), "Runs of dots").text()
  expect runs.lines().size == 4883

  // These are the top lines of Ruler 1's "0", and of K1's step number "0".
  for x in [385, 387, 389] { expect runs.contains("\n{x},285,black,K1,1,{x},285,2\n") }
  expect runs.contains("\n60,42,black,K1,4,60,30,6\n")
}

test "a download has the head's name without the spaces round it, or else is called head" {
  tab = open_builder()
  enter(tab, "Name", "  ")
  expect ["Runs of dots", "Nozzle report", "Chart file"].map(title => exported(tab, title).name)
    == ["head-runs.csv", "head-nozzles.csv", "head-chart.json"]
  enter(tab, "Name", " Lark ")
  expect exported(tab, "Runs of dots").name == "Lark-runs.csv"
}

test "the export follows the rows' spacing, and a staircase's place and steps" {
  tab = open_builder()
  enter(tab, "Row spacing", "10")
  tab.click("Layout")
  tab.click("Staircase 1")
  enter(tab, "Top", "3")
  enter(tab, "Left", "7")
  enter(tab, "Steps", "4")

  // Magenta's panel is 480 dots in, and M-20 is on the last of its steps of 32.
  expect exported(tab, "Runs of dots").text().contains("\n615,107,magenta,M,20,585,31,31\n")
}

test "the report doesn't count a nozzle in a solid patch as tested" {
  tab = open_layout()
  tab.click("Staircase 1")
  tab.click("Delete")
  expect exported(tab, "Nozzle report").text().contains("\nmagenta,M,20,180,false,false\n")
}

test "a chart with too many dots to list can still be exported as runs" {
  tab = open_layout()
  for field in ["Page width", "Page height"] { enter(tab, field, "7200") }
  tab.click("Clear")
  tab.click("Add a solid patch")
  enter(tab, "Width", "7000")
  enter(tab, "Height", "600")
  expect exported(tab, "Runs of dots").text().lines().size == 1 + 5 * 600
  tab.click("Export")
  expect tab.is_disabled("Dot coordinates")
  expect tab.is_visible("4,200,000 dots are too many to list. Export runs.")
}

test "a chart file opens again, and opening can be undone" {
  tab = open_layout()
  file = exported(tab, "Chart file").text()
  tab.click("Clear")
  open_file(tab, "mine.json", file)
  expect tally(tab) == "240 of 240 nozzles tested"
  tab.click("Undo")
  expect tally(tab) == "0 of 240 nozzles tested"
}

test "any other file is turned down" {
  tab = open_builder()
  open_file(tab, "notes.json", "[1, 2]")
  expect tab.is_visible("notes.json isn't a chart file that this page can open.")
  expect tab.is_disabled("Undo")
}

test "a file whose page is too narrow says that a block is off it, and changes nothing" {
  tab = open_layout()
  text = exported(tab, "Chart file").text().replace(`"width":856`, `"width":800`)
  open_file(tab, "narrow.json", text)
  expect tab.is_visible("narrow.json has a block off the page.")
  expect tab.value("Page width") == "856" and tab.is_disabled("Undo")
}

test "each kind of fault in a file is given as its reason" {
  tab = open_builder()
  text = exported(tab, "Chart file").text()
  for (good, bad, reason) in [
    (`"paper"`, `"pepper"`, "isn't a chart file that this page can open"),
    (`"pitch":4`, `"pitch":99`, "breaks a limit: head.pitch must be 1 to 8"),
    (
      `"thickness":1`,
      `"thickness":5`,
      "breaks a limit: blocks[0].pattern.thickness must be 1 to 4",
    ),
    (`"height":505`, `"height":476`, "has a block off the page"),
    (`"compared":1`, `"compared":5`, "names a row that its head lacks"),
    (`"missing":[]`, `"missing":[{"row":0,"index":48}]`, "names a nozzle that its head lacks"),
  ] {
    open_file(tab, "mine.json", text.replace(good, bad))
    expect tab.is_visible("mine.json {reason}.") and tab.is_disabled("Undo")
  }
}
