import ./gaps { read_gaps }
import ./helpers {
  labeled_at, layers_of, ruler_at, solid_at, staircase_at, thick_at, tiny_head, when_it_counts,
}
import ./small_charts { small_chart }
import ./tracing { nearest_mark }

const thin_warning = "It's too thin to show long ticks at 0. Make it at least 4 dots deep."

// What the page says about the first block.
fn said_of(blocks: [Block]) -> Advice { advice(tiny_head(), layers_of(blocks), 0) }

// Only a full staircase grows with the head, so the word is a promise.
test "a staircase that holds every mark isn't called full until it is" {
  expect said_of([staircase_at(0, 0, 8, 7)])
    == Advice { text: "It's full: every nozzle has one separate mark." }
  expect said_of([staircase_at(0, 0, 7, 7)])
    == Advice { text: "Every nozzle has one separate mark." }
  expect said_of([staircase_at(0, 0, 6, 7)]) == warning("There's no room for 1 mark.")
}

test "a staircase of one row answers only for that row" {
  pattern = Pattern.staircase(Staircase { rows: :only(1), steps: 2 })
  area = Area { x: 0, y: 0, width: 4, height: 6 }
  expect said_of([Block { pattern, area }])
    == Advice { text: "Every nozzle of row C has one separate mark." }
  expect said_of([Block { pattern, area: Area { ..area, height: 5 } }, solid_at(0, 2, 2, 1)])
    == warning("There's no room for 1 mark. Another block touches 2 marks, which can't count.")
}

test "a staircase's warnings count only dashes" {
  stairs = labeled_at(0, 0, 72, 45)
  expect said_of([stairs, solid_at(0, 0, 72, 27)])
    == Advice { text: "It's full: every nozzle has one separate mark." }
  expect said_of([stairs, solid_at(0, 0, 72, 28)])
    == warning("Another block touches 1 mark, which can't count.")
  expect said_of([labeled_at(0, 0, 72, 34)]) == warning("There's no room for 1 mark.")
}

test "a staircase's warnings count a thick dash once" {
  expect said_of([thick_at(0, 0, 8, 8), solid_at(0, 0, 1, 3)])
    == warning("There's no room for 1 mark. Another block touches 1 mark, which can't count.")
}

test "a ruler that has no room for long ticks doesn't claim to measure" {
  depth = each(1, 2, 3)
  expect said_of([ruler_at(0, 0, 216, depth)]) == warning(thin_warning)
  expect said_of([ruler_at(0, 0, 216, 4)])
    == Advice { text: "It measures an error of up to 5 dots each way. " + when_it_counts("C", "K") }

  pattern = Pattern.ruler(Ruler { reference: 0, compared: 1, direction: :down })
  expect said_of([Block { pattern, area: Area { x: 0, y: 0, width: depth, height: 216 } }])
    == warning(thin_warning)
}

test "a ruler that another block may hide doesn't claim to measure" {
  ruler = ruler_at(0, 0, 216, 4)
  expect said_of([ruler, solid_at(0, 0, 216, 2)])
    == warning("Another block touches its marks, and may hide them.")
  expect not said_of([ruler, solid_at(0, 5, 216, 2)]).is_warning
}

test "a patch that's too narrow for one of its rows says so" {
  expect said_of([solid_at(0, 0, 1, 9)]) == warning("It's too narrow, so there's no stripe for K.")
  expect not said_of([solid_at(0, 0, 2, 9)]).is_warning
}

test "each nozzle of any patch's rows prints in it, or is named by its note or its warning" (
  seed: u32,
) {
  chart = small_chart(seed)
  (head, layers) = (chart.head, chart.layers())
  for at, layer in layers {
    :solid(patch) = layer.block.pattern else continue
    note = short_patch_note(head, patch, layer.block.area) else ""
    named =
      read_gaps(chart, note.replace("It's too short to show a streak for ", "").replace(".", ""))
    warned = advice(head, layers, at).text.cut_text("no stripe for ").1 else ""
    stripeless = warned.replace(".", "").split_text(", ").list()
    for nozzle in head.nozzles() {
      prints = layer.marks.any(mark => mark.nozzle == nozzle)
      is_owned_up = named.has(nozzle) or stripeless.has(head.row_name(nozzle.row))
      expect is_owned_up == (patch.rows.has(nozzle.row) and not prints)
    }
  }
}

// What the page says about a dot of the only block.
fn traced_at(block: Block, x: Int, y: Int) -> Text {
  layers = layers_of([block])
  trace_advice(tiny_head(), layers, nearest_mark(layers, x, y, 0), x, y).text
}

test "a label's dot warns that it tests nothing, even where blocks overlap" {
  expect traced_at(labeled_at(0, 0, 72, 45), 0, 0) == only_a_label
  layers = layers_of([solid_at(0, 2, 2, 2), labeled_at(0, 0, 72, 45)])
  expect trace_advice(tiny_head(), layers, nearest_mark(layers, 0, 2, 0), 0, 2)
    == warning("Blocks overlap here, so K-1 and K-2 print on the same dot. {only_a_label}")
}

test "an overlap is named only on the line of a thick dash where it is" {
  layers = layers_of([solid_at(0, 2, 1, 1), thick_at(0, 0, 8, 9)])
  said = [0, 2].map(y => trace_advice(tiny_head(), layers, nearest_mark(layers, 0, y, 0), 0, y))
  expect said == [
    warning("Another block touches this mark, so it doesn't test its nozzle."),
    warning("Blocks overlap here, so C-1 and K-1 print on the same dot."),
  ]
}

test "only a dash of a labeled staircase has a flight and a step" {
  layers = layers_of([labeled_at(0, 0, 72, 45), staircase_at(0, 50, 8, 7), solid_at(0, 60, 9, 9)])
  readings = [(32, 28), (34, 34), (68, 33), (0, 0), (0, 50), (0, 60)].map(
    ((x, y)) => label_reading(layers, nearest_mark(layers, x, y, 0) else panic("no mark")) else ""
  )
  expect readings == ["1 + 0", "3 + 1", "3 + 0", "", "", ""]
}

test "a tick has a reading only if there's another row's to compare it with" {
  ruler = ruler_at(0, 0, 216, 4)
  expect traced_at(ruler, 7, 1)
    == "If the ticks at -5 line up on your print, C lands 5 dots (500 µm) left of K. "
      + when_it_counts("C", "K")
  expect traced_at(ruler, 107, 3)
    == "If the ticks at 0 line up on your print, C is aligned with K. " + when_it_counts("C", "K")
  expect traced_at(ruler_at(0, 0, 216, each(1, 2, 3)), 7, 0)
    == "This ruler can't be read. {thin_warning}"
  expect traced_at(Block { ..ruler, pattern: :ruler(Ruler { reference: 1, compared: 1 }) }, 7, 1)
    == "This ruler can't be read. A ruler needs two different rows to compare."
}

test "a ruler that's too short to measure gives no reading" {
  expect traced_at(ruler_at(0, 0, 55, 4), 26, 1)
    == "This ruler can't be read. It's too short to measure anything."
}

test "where a block overlaps a ruler's tick, a trace names both nozzles and the ruler's fault" {
  layers = layers_of([solid_at(7, 1, 1, 1), ruler_at(0, 0, 216, 4)])
  expect trace_advice(tiny_head(), layers, nearest_mark(layers, 7, 1, 0), 7, 1) == warning(
    "Blocks overlap here, so C-1 and K-1 print on the same dot. This ruler can't be read. "
      + "Another block touches its marks, and may hide them."
  )
}

test "a ruler that measures down reads above and below" {
  pattern = Pattern.ruler(Ruler { reference: 1, compared: 0, direction: :down })
  ruler = Block { pattern, area: Area { x: 0, y: 0, width: 4, height: 56 } }
  expect traced_at(ruler, 1, 7)
    .starts_with("If the ticks at -1 line up on your print, K lands 1 dot (100 µm) above C.")
  expect traced_at(ruler, 2, 46)
    .starts_with("If the ticks at 1 line up on your print, K lands 1 dot (100 µm) below C.")
}

test "any staircase's advice has the right figures, and the right row" (seed: u32) {
  chart = small_chart(seed)
  (head, layers) = (chart.head, chart.layers())
  for at, layer in layers {
    :staircase(stairs) = layer.block.pattern else continue
    said = advice(head, layers, at).text
    (due, promise) = match stairs.rows {
      :every_row => (head.rows.sum(row => row.nozzles), "nozzle has one separate mark.")
      :only(row) => (head.rows[row].nozzles, "of row {head.row_name(row)} has one separate mark.")
    }

    dashes = layer.marks.filter(mark => mark.kind == :dash)
    left_out = due - dashes.size
    touched = dashes.count(mark => not is_clear(layers, at, mark))
    expect said.contains("no room for {left_out} mark") == (left_out > 0)
    expect said.contains("touches {touched} mark") == (touched > 0)
    expect said.ends_with(promise) == (left_out + touched == 0)
    expect said.starts_with("It's full") == (touched == 0 and layer.block.is_full_staircase(head))
  }
}

test "one warning names the staircases that found no room, or counts them if they're many" {
  blocks = [solid_at(0, 0, 1, 1)] + List.filled(3, staircase_at(0, 0, 8, 7))
  expect overrun_warning(blocks, [1, 3])
    == "Staircase 1 and Staircase 3 now run under other blocks, since the page can't grow enough."
  expect overrun_warning(blocks, [1, 2, 3])
    == "3 staircases now run under other blocks, since the page can't grow enough."
}
