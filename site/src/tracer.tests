import json
import random
import test_tabs { BrowserTab, css, wait }
import ./chart { Chart }
import ./page_helpers {
  click_dot, enter, open_file, open_trace, point_at_dot, selected_area, trace_nozzle, trace_place,
  traced_name,
}
import ./presets
import ./standard_layout { standard_chart }

with test_tabs

// Each way in which the chart can change under a trace, and some that leave its blocks alone.
type Step =
  | change_tabs
  | mark
  | resize_page
  | move_block
  | add_steps
  | add_block
  | delete_block
  | change_head
  | undo
  | redo
  | open_same_file
  | open_other_file
  | mark_elsewhere
  | move_elsewhere
  | move_unheard

fn saved_chart(tab: BrowserTab) -> Chart {
  text = tab.stored(:local, "chart") else return standard_chart(presets.kestrel)
  json.decode<Chart>(text)
}

fn in_panel(tab: BrowserTab, path: [Str], field: Str, number: Int) {
  for target in path { tab.click(target) }
  enter(tab, field, "{number}")
}

fn take_step(tab: BrowserTab, step: Step) {
  chart = saved_chart(tab)
  var moved = copy chart, marked = copy chart
  moved.drag(0, :body, 0, 4)
  marked.set_missing(Nozzle { row: 4, index: 0 }, not chart.missing.any(it => it.row == 4))

  match step {
    :change_tabs => for target in ["Head", "Layout"] { tab.click(target) }
    :mark => tab.press("m")
    :resize_page => in_panel(tab, ["Layout"], "Page width", chart.paper.width + 1)
    :move_block => in_panel(tab, ["Layout", "Staircase 1"], "Top", moved.blocks[0].area.y)
    :add_steps => in_panel(tab, ["Layout", "Staircase 1"], "Steps", 9)
    :add_block => for target in ["Layout", "Add a ruler"] { tab.click(target) }
    :delete_block => for target in ["Layout", "Solid patch 1", "Delete"] { tab.click(target) }
    :change_head => in_panel(tab, ["Head"], "Nozzle pitch", 3)
    :undo => tab.press("ctrl+z")
    :redo => tab.press("ctrl+shift+z")
    :open_same_file => open_file(tab, "mine.json", json.encode(chart))
    :open_other_file => open_file(tab, "mine.json", json.encode(moved))
    :mark_elsewhere => tab.store(:local, "chart", json.encode(marked))
    :move_elsewhere => tab.store(:local, "chart", json.encode(moved))
    :move_unheard => {
      tab.store(:local, "chart", json.encode(moved), is_heard: false)
      tab.press("m")
    }
  }

  wait(100ms)
  tab.click("Trace")
}

test "a trace keeps its nozzle until the head changes, or the blocks do under a place" {
  set_time_limit(120s)
  tab = open_trace()
  is_by_name = each(false, true)
  var dice = random.new(each(1, 2)), steps: List<Step> = Step.all
  dice.shuffle(edit steps)

  // The last steps make sure that Undo and Redo have something to do.
  for step in steps + [:move_block, :undo, :redo, :mark, :undo, :redo] {
    if traced_name(tab) == "" {
      if is_by_name {
        trace_nozzle(tab, "K2-20")
      } else {
        trace_place(tab, 275, 134)
        tab.click("Trace")
      }
    }

    (name, before) = (traced_name(tab), saved_chart(tab))
    take_step(tab, step)
    after = saved_chart(tab)
    stays = after.head == before.head and (is_by_name or after.blocks == before.blocks)
    expect name != "" and (step, traced_name(tab)) == (step, if stays { name } else { "" })
  }
}

test "a drag ends the trace of a place once the block moves, even if it's then canceled" {
  tab = open_trace()
  click_dot(tab, 275.0, 134.0)
  tab.click("Layout")
  click_dot(tab, 100.0, 300.0)
  tab.click("Trace")
  expect traced_name(tab) == "K2-20"

  tab.click("Layout")
  point_at_dot(tab, 100.0, 300.0)
  tab.pointer_down()
  point_at_dot(tab, 110.0, 300.0)
  expect selected_area(tab) == "38 285 224 192"
  tab.press("escape")
  tab.pointer_up()
  expect selected_area(tab) == "28 285 224 192" and tab.is_disabled("Undo")
  tab.click("Trace")
  expect traced_name(tab) == ""
}
