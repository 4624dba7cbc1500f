import codec
import sha256
import test_tabs { css }
import ./page_helpers {
  click_dot, enter, exported, open_builder, open_file, open_layout, open_trace, selected_area,
  tally,
}

with test_tabs

test "every dot is exported, even those of a missing nozzle" {
  tab = open_trace()
  click_dot(tab, 595.0, 132.0)
  tab.press("m")
  tab.click("Export")

  // Of these, 3,812 are the labels'.
  expect tab.is_visible("CSV of 55,964 dots, each with its nozzle")
  tab.press("escape")

  dots = exported(tab, "Dot coordinates")
  expect dots.name == "Kestrel-dots.csv" and dots.text().lines().size == 1 + 55_964
  expect dots.text().contains("\n595,132,magenta,M,20,547,56\n")
  expect exported(tab, "Runs of dots").text().contains("\n588,132,magenta,M,20,540,56,15\n")
  expect exported(tab, "Nozzle report").text().contains("\nmagenta,M,20,195,true,true\n")
}

test "the export follows the rows' spacing, and a staircase's place and steps" {
  tab = open_builder()
  enter(tab, "Row spacing", "10")
  tab.click("Layout")
  tab.click("Staircase 1")
  enter(tab, "Top", "3")
  enter(tab, "Left", "7")
  enter(tab, "Steps", "4")

  // Magenta's panel is 480 dots in, and M-20 is on the last of its steps of 32.
  expect exported(tab, "Runs of dots").text().contains("\n615,107,magenta,M,20,585,31,31\n")
}

test "the report doesn't count a nozzle in a solid patch as tested" {
  tab = open_layout()
  tab.click("Staircase 1")
  tab.click("Delete")
  expect exported(tab, "Nozzle report").text().contains("\nmagenta,M,20,180,false,false\n")
}

test "a chart with too many dots to list can still be exported as runs" {
  tab = open_layout()
  for field in ["Page width", "Page height"] { enter(tab, field, "7200") }
  tab.click("Clear")
  tab.click("Add a solid patch")
  enter(tab, "Width", "7000")
  enter(tab, "Height", "600")
  expect exported(tab, "Runs of dots").text().lines().size == 1 + 5 * 600
  tab.click("Export")
  expect tab.is_disabled("Dot coordinates")
  expect tab.is_visible("4,200,000 dots are too many to list. Export runs.")
}

test "a chart file opens again, and opening can be undone" {
  tab = open_layout()
  file = exported(tab, "Chart file").text()
  tab.click("Clear")
  open_file(tab, "mine.json", file)
  expect tally(tab) == "240 of 240 nozzles tested"
  tab.click("Undo")
  expect tally(tab) == "0 of 240 nozzles tested"
}

test "any other file is turned down" {
  tab = open_builder()
  open_file(tab, "notes.json", "[1, 2]")
  expect tab.is_visible("notes.json isn't a chart file that this page can open.")
  expect tab.is_disabled("Undo")
}

test "a file whose page is too narrow says that a block is off it, and changes nothing" {
  tab = open_layout()
  text = exported(tab, "Chart file").text().replace(`"width":856`, `"width":800`)
  open_file(tab, "narrow.json", text)
  expect tab.is_visible("narrow.json has a block off the page.")
  expect tab.value("Page width") == "856" and tab.is_disabled("Undo")
}

test "each kind of fault in a file is given as its reason" {
  tab = open_builder()
  text = exported(tab, "Chart file").text()
  for (good, bad, reason) in [
    (`"paper"`, `"pepper"`, "isn't a chart file that this page can open"),
    (`"pitch":4`, `"pitch":99`, "breaks a limit: head.pitch must be 1 to 8"),
    (
      `"thickness":1`,
      `"thickness":5`,
      "breaks a limit: blocks[0].pattern.thickness must be 1 to 4",
    ),
    (`"height":505`, `"height":476`, "has a block off the page"),
    (`"compared":1`, `"compared":5`, "names a row that its head lacks"),
    (`"missing":[]`, `"missing":[{"row":0,"index":48}]`, "names a nozzle that its head lacks"),
  ] {
    open_file(tab, "mine.json", text.replace(good, bad))
    expect tab.is_visible("mine.json {reason}.") and tab.is_disabled("Undo")
  }
}

// The Kestrel's chart file, and the SHA-256 of its runs, as exported before there were labels.
const older_file = `{"head":{"name":"Kestrel","dpi":300,"pitch":4,"row_gap":16,"rows":[`
  + `{"ink":"black","nozzles":48,"offset":0},{"ink":"black","nozzles":48,"offset":2},`
  + `{"ink":"cyan","nozzles":48,"offset":0},{"ink":"magenta","nozzles":48,"offset":0},`
  + `{"ink":"yellow","nozzles":48,"offset":0}]},"paper":{"width":856,"height":423},"blocks":[`
  + `{"pattern":{"kind":"staircase","rows":"every_row","steps":8},`
  + `"area":{"x":28,"y":28,"width":800,"height":191}},`
  + `{"pattern":{"kind":"solid","rows":"every_row"},`
  + `"area":{"x":28,"y":247,"width":224,"height":148}},`
  + `{"pattern":{"kind":"ruler","reference":0,"compared":1,"direction":"across"},`
  + `"area":{"x":280,"y":247,"width":216,"height":60}},`
  + `{"pattern":{"kind":"ruler","reference":0,"compared":2,"direction":"across"},`
  + `"area":{"x":524,"y":247,"width":216,"height":60}},`
  + `{"pattern":{"kind":"ruler","reference":0,"compared":3,"direction":"across"},`
  + `"area":{"x":280,"y":335,"width":216,"height":60}},`
  + `{"pattern":{"kind":"ruler","reference":0,"compared":4,"direction":"across"},`
  + `"area":{"x":524,"y":335,"width":216,"height":60}},`
  + `{"pattern":{"kind":"ruler","reference":0,"compared":4,"direction":"down"},`
  + `"area":{"x":768,"y":247,"width":60,"height":148}}],"missing":[]}`

const older_runs = "2037d13c9f4c5a037fc1d22cc10c710cb10bb1835b0096a9d0187ce387eb2f27"

test "an older chart has its old dots until labels are switched on, and again after one Undo" {
  set_time_limit(120s)
  tab = open_layout()
  if each(true, false) {
    open_file(tab, "older.json", older_file)
  } else {
    tab.store(:local, "chart", older_file)
    tab.reload()
  }

  for target in ["Layout", "Staircase 1"] { tab.click(target) }
  expect selected_area(tab) == "28 28 800 191" and not tab.is_checked("Labels")
  expect tab.is_enabled("Standard layout") and tab.value("Thickness") == "1"
  runs = exported(tab, "Runs of dots")
  expect runs.text().contains("\n248,106,black,K2,20,232,28,19\n")
  expect codec.hex(sha256.sha256(runs.body)) == older_runs

  tab.click("Labels")
  expect selected_area(tab) == "28 28 800 229" and tab.is_checked("Labels")
  expect tab.value("Page height") == "461" and tab.is_disabled("Fit to head")

  // Its patch is still the shorter one.
  expect tab.is_enabled("Standard layout")
  expect exported(tab, "Runs of dots").text().contains("\n268,134,black,K2,20,252,56,15\n")

  tab.click("Undo")
  expect not tab.is_checked("Labels") and exported(tab, "Runs of dots").body == runs.body
}

// The same chart and its runs, as exported when it had labels and its patch was still 148 high.
const short_patch_file = older_file
  .replace(`"steps":8`, `"steps":8,"has_labels":true,"thickness":1`)
  .replace(`"height":191`, `"height":229`)
  .replace(`"height":423`, `"height":461`)
  .replace(`"y":247`, `"y":285`)
  .replace(`"y":335`, `"y":373`)

const short_patch_runs = "72485e16583ffce0ccb53fa0ecc33f76f44fbb00012b09af85a960f881355990"

test "a chart with the shorter patch keeps it, as a layout of one's own, and gets a note" {
  set_time_limit(120s)
  tab = open_layout()
  if each(true, false) {
    open_file(tab, "older.json", short_patch_file)
  } else {
    tab.store(:local, "chart", short_patch_file)
    tab.reload()
  }

  expect codec.hex(sha256.sha256(exported(tab, "Runs of dots").body)) == short_patch_runs
  tab.click("Head")
  enter(tab, "Row spacing", "10")
  for target in ["Layout", "Solid patch 1"] { tab.click(target) }
  expect selected_area(tab) == "28 285 224 148" and tab.is_enabled("Standard layout")
  expect tab.is_visible(
    "It's too short to show a streak for K1-38 to 48, K2-38 to 48, C-38 to 48, M-38 to 48, Y-38 to 48."
  )
}
