import test_tabs { css, wait }
import ./page_helpers { enter, open_layout, trace_nozzle, traced_name }

with test_tabs

test "the table gives a nozzle's figures, and leads to its trace" {
  tab = open_layout()
  tab.click("Solid patch 1")
  enter(tab, "Height", "148")
  tab.click("Staircase 1")
  enter(tab, "Height", "149")
  trace_nozzle(tab, "M-32")
  tab.click("Mark as missing")
  tab.click("List all nozzles")

  for line in [
    "M-31 Magenta 195 Tested",
    "M-32 Magenta 180 Fires, but untested Missing",
    "M-38 Magenta 0 Never fires",
  ] {
    tab.type(css("dialog input[type=search]"), line[..4])
    wait(1s)
    expect tab.texts(css("tbody tr:has(button)")) == [line]
  }

  tab.click("Trace M-38")
  expect traced_name(tab) == "M-38" and tab.count(css("dialog")) == 0
}
