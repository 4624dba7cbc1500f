// What the page does about the nozzles that a solid patch uses.
import test_tabs { BrowserTab, css }
import ./page_helpers { enter, exported, ink_at, open_builder, open_layout, selected_area, tally }

with test_tabs

fn notes(tab: BrowserTab) -> List<Text> { tab.texts(css(".advice"))[1..] }

test "the Kestrel's patch has a streak for the last nozzles of a row" {
  tab = open_layout()
  tab.click("Solid patch 1")
  expect selected_area(tab) == "28 285 224 192" and notes(tab).is_empty()
  expect (tab.value("Page width"), tab.value("Page height")) == ("856", "505")
  expect tally(tab) == "240 of 240 nozzles tested"

  tab.click("Trace")
  enter(tab, "Gaps", "C-38 to 48")

  // The traced nozzle's lines have an outline, which would hide their neighbors.
  tab.press_in("Clear", "escape")
  expect [430, 435, 455, 474].map(y => ink_at(tab, 140, y))
    == ["#009fdf", "paper", "paper", "paper"]
  expect ink_at(tab, 185, 474) == "#e0218a"

  // The cyan stripe begins at 117, and C-37 prints the lines up to 432.
  runs = exported(tab, "Runs of dots").text()
  for (line, nozzle) in [(432, 37), (433, 38), (476, 48)] {
    expect runs.contains("\n117,{line},cyan,C,{nozzle},")
  }
}

test "a patch that's too short names the nozzles that it leaves out, without a warning" {
  tab = open_layout()
  tab.click("Solid patch 1")
  enter(tab, "Height", "189")
  expect notes(tab).is_empty()
  enter(tab, "Height", "188")
  expect notes(tab) == ["It's too short to show a streak for K1-48, K2-48, C-48, M-48, Y-48."]
  expect tab.count(css(".advice.caution")) == 0
  tab.type("Rows", "M")
  enter(tab, "Height", "184")
  expect notes(tab) == ["It's too short to show a streak for M-47 to 48."]
}

test "a patch that's too narrow and too short has its warning first, and then its note" {
  tab = open_layout()
  tab.click("Add a solid patch")
  expect selected_area(tab) == "280 461 200 60"
  enter(tab, "Width", "3")
  warning = "It's too narrow, so there's no stripe for K1, C."
  expect tab.texts(css(".advice")) == [
    warning,
    "It's too short to show a streak for K1-16 to 48, K2-16 to 48, C-16 to 48, M-16 to 48, Y-16 to 48.",
  ]
  expect tab.texts(css(".advice.caution")) == [warning]
}

test "the standard patch stops short of the largest page's bottom, and names what that costs" {
  set_time_limit(120s)
  tab = open_builder()
  for target in ["Samples", "Macaw"] { tab.click(target) }
  enter(tab, "Nozzle pitch", "8")
  enter(tab, "Nozzles in K", "512")
  for target in ["Layout", "Solid patch 1"] { tab.click(target) }
  expect selected_area(tab) == "28 4183 704 2989" and tab.value("Page height") == "7200"
  expect notes(tab) == ["It's too short to show a streak for K-375 to 512."]
}
