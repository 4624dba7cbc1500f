import test_tabs { css }
import ./page_helpers {
  click_dot, enter, ink_at, missing_names, open_macaw_without, open_trace, trace_nozzle,
  traced_name,
}

with test_tabs

test "a missing nozzle is listed, and leaves its streak in the solid patch" {
  tab = open_trace()
  click_dot(tab, 595.0, 132.0)
  tab.click("Mark as missing")
  click_dot(tab, 499.0, 244.0)
  tab.press("m")
  tab.reload()
  tab.click("Trace")
  expect missing_names(tab) == ["C-48", "M-20"]
  expect tab.has_text(css("#losses"), "That's 2 nozzles, and 390 dots of this chart.")
  expect tab.count(css(`.missing[data-tip^="M-20:"]`)) == 1 and tab.count(css(".missing")) == 2

  // M-20 prints the patch's lines 361 to 364.
  expect [358, 363, 367].map(y => ink_at(tab, 185, y)) == ["#e0218a", "paper", "#e0218a"]
  expect ink_at(tab, 140, 363) == "#009fdf"
}

test "a missing nozzle can be taken back, or all of them cleared" {
  tab = open_trace()
  click_dot(tab, 595.0, 132.0)
  for key in ["m", "down", "m"] { tab.press(key) }
  tab.click(css(".missing-list button", text: "M-20"))
  expect traced_name(tab) == "M-20"
  tab.click("Mark as working")
  expect missing_names(tab) == ["M-21"]
  tab.click("Clear")
  expect tab.count(css(".missing")) == 0
}

test "the list follows its rows when one is removed, in any layout, and Undo brings it back" {
  tab = open_trace()
  for name in ["K2-5", "C-48", "M-20"] {
    trace_nozzle(tab, name)
    tab.click("Mark as missing")
  }

  if each(false, true) {
    tab.click("Layout")
    tab.click("Add a ruler")
  }

  tab.click("Head")
  tab.click("Remove row C")
  tab.click("Trace")
  expect missing_names(tab) == ["K2-5", "M-20"]
  tab.press("ctrl+z")
  expect missing_names(tab) == ["K2-5", "C-48", "M-20"]
}

test "a slip in a row's count says that it took a missing nozzle" {
  tab = open_trace()
  trace_nozzle(tab, "C-40")
  for target in ["Mark as missing", "Head"] { tab.click(target) }
  enter(tab, "Nozzles in C", "4")
  expect tab.is_visible("That took 1 nozzle off your list of missing ones. Undo restores the list.")
}

test "any change of the head says how many missing nozzles it took, if it took any" {
  set_time_limit(120s)
  tab = open_macaw_without([3, 100, 179])
  steps: List<Text> = each(["Remove row K"], ["Remove row C"], ["Samples", "Wren"], [])
  if steps.is_empty() { enter(tab, "Nozzles in K", "100") }
  for target in steps { tab.click(target) }

  warnings = tab.texts(css(`[data-kind="warning"]`))
  tab.click("Trace")
  lost = 3 - missing_names(tab).size
  expect warnings.size == min(lost, 1)
  expect warnings.all(text => text.contains("That took {lost} nozzles off"))
}
