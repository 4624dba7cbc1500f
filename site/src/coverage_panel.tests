import test_tabs { css }
import ./page_helpers { open_builder, tally }

with test_tabs

test "the summary names six runs of untested nozzles, and says that there are more" {
  tab = open_builder()
  for target in ["Samples", "Macaw", "Layout", "Staircase 1"] { tab.click(target) }
  tab.type("Rows", "K")
  expect tally(tab) == "180 of 1,440 nozzles tested"
  expect tab.texts(css(".verdict")) == [
    "Untested: GY-1 to 180, C-1 to 180, LC-1 to 180, M-1 to 180, LM-1 to 180, Y-1 to 180 and more.",
  ]
}
