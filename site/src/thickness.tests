// What the page does with a staircase's Thickness.
import test_tabs { BrowserTab, css, wait }
import ./page_helpers {
  click_dot, enter, exported, ink_at, open_builder, open_file, open_layout, pixel_of, selected_area,
  tally, trace_nozzle, trace_place, traced_name,
}

with test_tabs

fn open_thick(sample: Str, thickness: Int) -> BrowserTab {
  tab = open_builder()
  for target in ["Samples", sample, "Layout", "Staircase 1"] { tab.click(target) }
  enter(tab, "Thickness", "{thickness}")
  tab
}

test "thick dashes are counted and exported, move no block, and go in one Undo" {
  set_time_limit(120s)
  tab = open_layout()
  tab.click("Staircase 1")
  (file, runs) = (exported(tab, "Chart file").text(), exported(tab, "Runs of dots").text())
  expect tab.count(css(`[data-tip="K2-20: 195 dots. Tested."]`)) == 1

  enter(tab, "Thickness", "3")
  expect exported(tab, "Chart file").text() == file.replace(`"thickness":1`, `"thickness":3`)
  expect tally(tab) == "240 of 240 nozzles tested" and tab.texts(css(".total"))[1] == "11,146"
  expect tab.count(css(`[data-tip="K2-20: 225 dots. Tested."]`)) == 1

  dots = exported(tab, "Dot coordinates").text()
  expect dots.contains("\n268,134,black,K2,20,252,56\n")
  expect dots.contains("\n268,136,black,K2,20,252,58\n") and not dots.contains("\n268,137,")
  thick_runs = exported(tab, "Runs of dots").text().lines()
  expect thick_runs.size == runs.lines().size + 480
  expect thick_runs.filter(line => line.starts_with("268,13")) == [
    "268,134,black,K2,20,252,56,15",
    "268,135,black,K2,20,252,57,15",
    "268,136,black,K2,20,252,58,15",
  ]

  tab.click("Undo")
  expect tab.value("Thickness") == "1" and tab.is_disabled("Undo")
  expect exported(tab, "Runs of dots").text() == runs
}

test "a short staircase's warning counts dashes, not lines" {
  tab = open_thick("Kestrel", 2)
  enter(tab, "Height", "200")
  expect tab.texts(css(".advice")) == ["There's no room for 25 marks."]
  expect tally(tab) == "215 of 240 nozzles tested"
}

test "without labels, thick dashes may need a taller block, which Fit to head gives" {
  tab = open_thick("Kestrel", 1)
  for target in ["Labels", "Fit to head"] { tab.click(target) }
  enter(tab, "Thickness", "3")
  expect selected_area(tab) == "28 28 800 191"
  expect tab.texts(css(".advice")) == ["There's no room for 1 mark."]
  expect tab.texts(css(".verdict")) == ["Untested: K2-48."]
  tab.click("Fit to head")
  expect selected_area(tab) == "28 28 800 193" and tally(tab) == "240 of 240 nozzles tested"
}

test "a thickness outside its limits is turned down" {
  tab = open_layout()
  tab.click("Staircase 1")
  tab.type("Thickness", each("0", "5", "2.5"))
  tab.focus("Steps")
  expect tab.is_visible("Thickness has to be a whole number from 1 to 4.")
  expect tab.value("Thickness") == "1" and tab.is_disabled("Undo")
}

fn thicknesses(tab: BrowserTab, staircases: Int) -> Text {
  tab.click("Layout")
  var found = ""
  for number in 1..=staircases {
    tab.click("Staircase {number}")
    found.add(tab.value("Thickness"))
  }

  found
}

test "a duplicate has the same thickness and a new staircase has 1, after a reload or in a file" {
  set_time_limit(120s)
  tab = open_thick("Kestrel", 3)
  for target in ["Duplicate", "Add a staircase"] { tab.click(target) }
  expect thicknesses(tab, 3) == "331"
  tab.reload()
  expect thicknesses(tab, 3) == "331"

  file = exported(tab, "Chart file").text()
  tab.click("Standard layout")
  expect thicknesses(tab, 1) == "1"
  open_file(tab, "mine.json", file)
  expect thicknesses(tab, 3) == "331"
}

// The Kestrel at Thickness 3, with K2-20 traced and in view. Its dash is from (268, 134) to
// (282, 136).
fn open_at_dash(zooms: Int) -> BrowserTab {
  tab = open_thick("Kestrel", 3)
  for _ in 0..zooms { tab.click("Zoom in") }
  trace_nozzle(tab, "K2-20")
  tab
}

test "a thick dash is painted on its own dots, as a bar and then as drops" {
  tab = open_at_dash(each(2, 3))
  tab.press("escape")
  inked = [(268, 134), (282, 134), (275, 135), (268, 136), (282, 136)]
  expect inked.all(((x, y)) => ink_at(tab, x, y) == "#20242c")
  bare = [(275, 133), (275, 137), (267, 135), (283, 135)]
  expect bare.all(((x, y)) => ink_at(tab, x, y) == "paper")
}

test "the close-up shows each of a dash's lines" {
  tab = open_at_dash(0)
  wait(50ms)
  loupe = tab.bounding_box(css("#loupe"))
  reds = [-1.0, 0.0, 1.0, 2.0, 3.0].map(
    down => tab.color_at(css("#loupe"), loupe.width / 2.0, loupe.height / 2.0 + 7.0 * down).r
  )
  expect reds.map(red => red == 0x20) == [false, true, true, true, false]
}

test "a missing nozzle's thick dash drops out whole, with one outline round it" {
  tab = open_at_dash(3)
  tab.press("m")
  if each(false, true) { tab.press("escape") }
  expect [134, 135, 136].all(y => ink_at(tab, 275, y) == "#ffffff")

  // Going down through the dash, the outline is crossed just twice.
  (left, top) = pixel_of(tab, 275.0, 135.0)
  is_red = List.filled_by(41, at => {
    color = tab.color_at(css("#ink"), left, top + F64(at - 20))
    color.a > 0 and color.g < 0xc0
  })

  expect is_red[..20].has(true) and is_red[20..].has(true)
  var crossings = 0
  for at in 1..41 {
    if is_red[at] and not is_red[at - 1] { crossings += 1 }
  }

  expect crossings == 2
}

test "any line of a thick dash traces to its nozzle, with the same flight and step" {
  tab = open_thick("Kestrel", 3)
  tab.click("Trace")
  for (y, nearest) in [(134, 134), (135, 135), (136, 136), (137, 136)] {
    trace_place(tab, 275, y)
    expect traced_name(tab) == "K2-20"
    expect tab.texts(css(".facts dd"))[1..]
      == ["225 times", "Staircase 1, at 275, {nearest}", "17 + 3"]
    expect tab.is_visible("This mark is separate, so only this nozzle can leave it blank.")
  }

  click_dot(tab, 5.0, 5.0)
  click_dot(tab, 275.0, 136.0)
  expect traced_name(tab) == "K2-20" and tab.count(css(".advice.caution")) == 0
}

test "the Macaw's thickest dashes share lines with their neighbors, and are still told apart" {
  set_time_limit(120s)
  tab = open_thick("Macaw", 4)
  expect tally(tab) == "1,440 of 1,440 nozzles tested"
  runs = exported(tab, "Runs of dots").text().lines()
  for (number, x, top) in [(1, 1020, 56), (2, 1036, 58)] {
    expect runs
        .filter(run => run.starts_with("{x},") and run.contains(",Y,{number},"))
        .map(run => copy run)
      == List.filled_by(4, down => "{x},{top + down},yellow,Y,{number},{x - 144},{56 + down},15")
  }

  tab.click("Trace")
  for (x, name) in [(1034, "Y-1"), (1036, "Y-2")] {
    trace_place(tab, x, 59)
    expect traced_name(tab) == name and tab.is_visible("Staircase 1, at {x}, 59")
  }
}

test "a thickness that would run dashes together prints thinner and says so, until there's room" {
  set_time_limit(120s)
  full = "It's full: every nozzle has one separate mark."
  why = "since thicker ones would touch. More steps would make room."
  tab = open_thick("Macaw", 4)
  enter(tab, "Steps", "2")
  expect tab.texts(css(".advice")) == [full, "Its dashes print 3 dots thick, {why}"]
  expect tab.value("Thickness") == "4" and tally(tab) == "1,440 of 1,440 nozzles tested"

  tab.click("Head")
  enter(tab, "Nozzle pitch", "1")
  tab.click("Layout")
  expect tab.texts(css(".advice")) == [full, "Its dashes print 1 dot thick, {why}"]
  enter(tab, "Steps", "5")
  expect tab.texts(css(".advice")) == [full]
}

test "a staircase that's too short and thinned has its warning first, and then its note" {
  tab = open_builder()
  enter(tab, "Nozzle pitch", "1")
  for target in ["Layout", "Staircase 1"] { tab.click(target) }
  for (field, text) in [("Steps", "3"), ("Thickness", "4"), ("Height", "70")] {
    enter(tab, field, text)
  }

  expect tally(tab) == "203 of 240 nozzles tested"
  warning = "There's no room for 37 marks."
  expect tab.texts(css(".advice")) == [
    warning,
    "Its dashes print 2 dots thick, since thicker ones would touch. More steps would make room.",
  ]
  expect tab.texts(css(".advice.caution")) == [warning]
}
