// What can be done to the blocks, by a button or a key.
import ./advice { overrun_warning }
import ./block { Block, Pattern }
import ./chart { Chart, max_blocks }
import ./editor
import ./fitting { Overruns, fit_staircase, switch_labels }
import ./grip { Grip }
import ./messages
import ./placing { place }
import ./ruler { Ruler }
import ./solid { Solid }
import ./standard_layout { ruler_depth, ruler_length, stairs_width_per_row, standard_stairs }
import ./viewport

// A new patch is this wide for each row of the head.
const stripe_width = 40

pub live can_add = editor.current.blocks.size < max_blocks

// Selects a block that may be outside the part of the page that's in view.
pub fn show(at: Int) {
  editor.select(at)
  area = editor.current.blocks[at].area
  viewport.bring_into_view(area.x + area.width / 2, area.y + area.height / 2)
}

fn add(pattern: Pattern, width: Int, height: Int) {
  if not @can_add { return }
  if not editor.change(chart => place(edit chart, pattern, width, height)) { return }
  show(editor.current.blocks.size - 1)
}

pub fn add_staircase() {
  add(
    :staircase(standard_stairs),
    stairs_width_per_row * editor.current.head.rows.size,
    standard_stairs.least_height(editor.current.head),
  )
}

pub fn add_solid() {
  add(:solid(Solid {}), stripe_width * editor.current.head.rows.size, ruler_depth)
}

pub fn add_ruler() {
  ruler = Ruler { reference: 0, compared: editor.current.head.rows.size - 1 }
  add(:ruler(ruler), ruler_length, ruler_depth)
}

// Makes a change that may grow staircases, and warns if any then runs under other blocks. Returns
// whether the change was made.
pub fn change_and_warn(make_change: fn(edit Chart) -> Overruns) -> ignorable Bool {
  var overruns: Overruns = []
  if not editor.change(chart => overruns = make_change(edit chart)) { return false }
  if not overruns.is_empty() {
    messages.show(overrun_warning(editor.current.blocks, overruns), kind: :warning)
  }

  true
}

// The rest act on the selected block.

pub fn duplicate() {
  block = copy editor.current.blocks[editor.selected else return]
  add(block.pattern, block.area.width, block.area.height)
}

pub fn remove() {
  at = editor.selected else return
  editor.change(chart => chart.remove(at))
}

pub fn set_pattern(pattern: Pattern) {
  at = editor.selected else return
  editor.change(chart => chart.replace(at, Block { ..chart.blocks[at], pattern }))
}

pub fn nudge(grip: Grip, dx: Int, dy: Int) {
  at = editor.selected else return
  editor.change(chart => chart.drag(at, grip, dx, dy))
}

pub fn fit_to_head() {
  at = editor.selected else return
  change_and_warn(chart => fit_staircase(edit chart, at))
}

pub fn set_labels(is_on: Bool) {
  at = editor.selected else return
  change_and_warn(chart => switch_labels(edit chart, at, is_on))
}
