// Steps and questions for the tests that open the page.
import json
import test_tabs { BrowserTab, TestFile, css, open_blank_tab, open_tab, wait }
import ./head { Nozzle, NozzleIndex }
import ./presets
import ./standard_layout { standard_chart }

pub fn open_builder() -> BrowserTab {
  tab = open_tab("/")
  wait(100ms)
  tab
}

// Where the middle of a dot is, in pixels from the corner of the stage.
pub fn pixel_of(tab: BrowserTab, x: F64, y: F64) -> (F64, F64) {
  (stage, paper) = (tab.bounding_box(css("#surface")), tab.bounding_box(css(".paper")))
  dots = tab.attribute(css(".paper"), "data-width")?.to_float() else panic("there's no page")
  scale = paper.width / dots
  (paper.x - stage.x + (x + 0.5) * scale, paper.y - stage.y + (y + 0.5) * scale)
}

// The color that's painted at a dot, or "paper" if there's none.
pub fn ink_at(tab: BrowserTab, x: Int, y: Int) -> Text {
  wait(50ms)
  (left, top) = pixel_of(tab, F64(x), F64(y))
  color = tab.color_at(css("#ink"), left, top)
  if color.a == 0 { "paper" } else { "#{color.r.hex(2)}{color.g.hex(2)}{color.b.hex(2)}" }
}

pub fn enter(tab: BrowserTab, field: Str, text: Str) {
  tab.type(field, text)
  tab.press("enter")
}

pub fn tally(tab: BrowserTab) -> Text { tab.texts(css(".coverage h2")).join("") }

// How many nozzles are tested, fire without being tested, and never fire.
pub fn legend(tab: BrowserTab) -> List<Text> { tab.texts(css(".legend b")) }

pub fn exported(tab: BrowserTab, title: Str) -> TestFile {
  tab.click("Export")
  tab.click(title)
  wait(100ms)
  tab.downloads().last() else panic("nothing was downloaded")
}

pub fn open_file(tab: BrowserTab, name: Str, text: Str) {
  tab.add_file(name, "application/json", text.bytes)
  tab.type(css("input[type=file]"), name)
}

pub fn open_layout() -> BrowserTab {
  tab = open_builder()
  tab.click("Layout")
  tab
}

// The selected block's left, top, width and height.
pub fn selected_area(tab: BrowserTab) -> Text {
  ["Left", "Top", "Width", "Height"].map(field => tab.value(field)).join(" ")
}

pub fn point_at_dot(tab: BrowserTab, x: F64, y: F64) {
  (left, top) = pixel_of(tab, x, y)
  tab.point_at(css("#surface"), left, top)
}

pub fn click_dot(tab: BrowserTab, x: F64, y: F64) {
  point_at_dot(tab, x, y)
  tab.pointer_down()
  tab.pointer_up()
}

pub fn tap_dot(tab: BrowserTab, x: F64, y: F64) {
  (left, top) = pixel_of(tab, x, y)
  tab.finger_down(css("#surface"), left, top)
  tab.finger_up()
}

pub fn open_trace() -> BrowserTab {
  tab = open_builder()
  tab.click("Trace")
  tab
}

// Types a place into the form in Trace.
pub fn trace_place(tab: BrowserTab, x: Int, y: Int) {
  tab.type("Left", "{x}")
  enter(tab, "Top", "{y}")
}

// Picks a nozzle from the map under the page.
pub fn trace_nozzle(tab: BrowserTab, name: Str) { tab.click(css("[data-tip^='{name}:']")) }

// The name of the traced nozzle, or nothing.
pub fn traced_name(tab: BrowserTab) -> Text { tab.texts(css(".identity h2")).join("") }

pub fn missing_names(tab: BrowserTab) -> List<Text> { tab.texts(css(".missing-list button")) }

// Opens the Macaw's chart, with these of its black nozzles missing.
pub fn open_macaw_without(indexes: [NozzleIndex]) -> BrowserTab {
  var chart = standard_chart(presets.macaw)
  for index in indexes { chart.set_missing(Nozzle { row: 0, index }, true) }
  tab = open_blank_tab()
  tab.store(:local, "chart", json.encode(chart))
  tab.visit("/")
  tab
}
