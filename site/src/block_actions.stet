// What can be done to the blocks, by a button or a key.
import ./arranging { place }
import ./block { Pattern }
import ./chart { max_blocks }
import ./editor
import ./ruler { Ruler }
import ./solid { Solid }
import ./staircase { Staircase }
import ./standard_layout { ruler_depth, ruler_length }

pub live can_add = editor.current.blocks.size < max_blocks

fn add(pattern: Pattern, width: Int, height: Int) {
  if not @can_add { return }
  editor.change(chart => place(edit chart, pattern, width, height))
  editor.select(editor.current.blocks.size - 1)
}

pub fn add_staircase() {
  add(:staircase(Staircase {}), 96 * editor.current.head.rows.size, editor.current.head.swath())
}

pub fn add_solid() {
  add(:solid(Solid {}), 40 * editor.current.head.rows.size, ruler_depth)
}

pub fn add_ruler() {
  ruler = Ruler { reference: 0, compared: editor.current.head.rows.size - 1 }
  add(:ruler(ruler), ruler_length, ruler_depth)
}
