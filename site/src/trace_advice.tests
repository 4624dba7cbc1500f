import ./area { Area }
import ./block { Pattern }
import ./helpers {
  labeled_at, layers_of, ruler_at, solid_at, staircase_at, thick_at, thin_warning, tiny_head,
  when_it_counts,
}
import ./ruler { Ruler }
import ./tracing { nearest_mark }

// What the page says about a dot of the only block.
fn traced_at(block: Block, x: Int, y: Int) -> Text {
  layers = layers_of([block])
  trace_advice(tiny_head(), layers, nearest_mark(layers, x, y, 0), x, y).text
}

test "a label's dot warns that it tests nothing, even where blocks overlap" {
  expect traced_at(labeled_at(0, 0, 72, 45), 0, 0) == only_a_label
  layers = layers_of([solid_at(0, 2, 2, 2), labeled_at(0, 0, 72, 45)])
  expect trace_advice(tiny_head(), layers, nearest_mark(layers, 0, 2, 0), 0, 2)
    == warning("Blocks overlap here, so K-1 and K-2 print on the same dot. {only_a_label}")
}

test "an overlap is named only on the line of a thick dash where it is" {
  layers = layers_of([solid_at(0, 2, 1, 1), thick_at(0, 0, 8, 9)])
  said = [0, 2].map(y => trace_advice(tiny_head(), layers, nearest_mark(layers, 0, y, 0), 0, y))
  expect said == [
    warning("Another block touches this mark, so it doesn't test its nozzle."),
    warning("Blocks overlap here, so C-1 and K-1 print on the same dot."),
  ]
}

test "only a dash of a labeled staircase has a flight and a step" {
  layers = layers_of([labeled_at(0, 0, 72, 45), staircase_at(0, 50, 8, 7), solid_at(0, 60, 9, 9)])
  readings = [(32, 28), (34, 34), (68, 33), (0, 0), (0, 50), (0, 60)].map(
    ((x, y)) => label_reading(layers, nearest_mark(layers, x, y, 0) else panic("no mark")) else ""
  )
  expect readings == ["1 + 0", "3 + 1", "3 + 0", "", "", ""]
}

test "a tick has a reading only if there's another row's to compare it with" {
  ruler = ruler_at(0, 0, 216, 4)
  expect traced_at(ruler, 7, 1)
    == "If the ticks at -5 line up on your print, C lands 5 dots (500 µm) left of K. "
      + when_it_counts("C", "K")
  expect traced_at(ruler, 107, 3)
    == "If the ticks at 0 line up on your print, C is aligned with K. " + when_it_counts("C", "K")
  expect traced_at(ruler_at(0, 0, 216, each(1, 2, 3)), 7, 0)
    == "This ruler can't be read. {thin_warning}"
  expect traced_at(Block { ..ruler, pattern: :ruler(Ruler { reference: 1, compared: 1 }) }, 7, 1)
    == "This ruler can't be read. A ruler needs two different rows to compare."
}

test "a ruler that's too short to measure gives no reading" {
  expect traced_at(ruler_at(0, 0, 55, 4), 26, 1)
    == "This ruler can't be read. It's too short to measure anything."
}

test "where a block overlaps a ruler's tick, a trace names both nozzles and the ruler's fault" {
  layers = layers_of([solid_at(7, 1, 1, 1), ruler_at(0, 0, 216, 4)])
  expect trace_advice(tiny_head(), layers, nearest_mark(layers, 7, 1, 0), 7, 1) == warning(
    "Blocks overlap here, so C-1 and K-1 print on the same dot. This ruler can't be read. "
      + "Another block touches its marks, and may hide them."
  )
}

test "a ruler that measures down reads above and below" {
  pattern = Pattern.ruler(Ruler { reference: 1, compared: 0, direction: :down })
  ruler = Block { pattern, area: Area { x: 0, y: 0, width: 4, height: 56 } }
  expect traced_at(ruler, 1, 7)
    .starts_with("If the ticks at -1 line up on your print, K lands 1 dot (100 µm) above C.")
  expect traced_at(ruler, 2, 46)
    .starts_with("If the ticks at 1 line up on your print, K lands 1 dot (100 µm) below C.")
}
