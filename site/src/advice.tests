import ./block { Pattern }
import ./gaps { read_gaps }
import ./helpers {
  labeled_at, layers_of, ruler_at, solid_at, staircase_at, thick_at, thin_warning, tiny_head,
  when_it_counts,
}
import ./small_charts { small_chart }

// What the page says about the first block.
fn said_of(blocks: [Block]) -> Advice { verdict(tiny_head(), layers_of(blocks), 0) }

// Only a full staircase grows with the head, so the word is a promise.
test "a staircase that holds every mark isn't called full until it is" {
  expect said_of([staircase_at(0, 0, 8, 7)])
    == Advice { text: "It's full: every nozzle has one separate mark." }
  expect said_of([staircase_at(0, 0, 7, 7)])
    == Advice { text: "Every nozzle has one separate mark." }
  expect said_of([staircase_at(0, 0, 6, 7)]) == warning("There's no room for 1 mark.")
}

test "a staircase of one row answers only for that row" {
  pattern = Pattern.staircase(Staircase { rows: :only(1), steps: 2 })
  area = Area { x: 0, y: 0, width: 4, height: 6 }
  expect said_of([Block { pattern, area }])
    == Advice { text: "Every nozzle of row C has one separate mark." }
  expect said_of([Block { pattern, area: Area { ..area, height: 5 } }, solid_at(0, 2, 2, 1)])
    == warning("There's no room for 1 mark. Another block touches 2 marks, which can't count.")
}

test "a staircase's warnings count only dashes" {
  stairs = labeled_at(0, 0, 72, 45)
  expect said_of([stairs, solid_at(0, 0, 72, 27)])
    == Advice { text: "It's full: every nozzle has one separate mark." }
  expect said_of([stairs, solid_at(0, 0, 72, 28)])
    == warning("Another block touches 1 mark, which can't count.")
  expect said_of([labeled_at(0, 0, 72, 34)]) == warning("There's no room for 1 mark.")
}

test "a staircase's warnings count a thick dash once" {
  expect said_of([thick_at(0, 0, 8, 8), solid_at(0, 0, 1, 3)])
    == warning("There's no room for 1 mark. Another block touches 1 mark, which can't count.")
}

test "a ruler that has no room for long ticks doesn't claim to measure" {
  depth = each(1, 2, 3)
  expect said_of([ruler_at(0, 0, 216, depth)]) == warning(thin_warning)
  expect said_of([ruler_at(0, 0, 216, 4)])
    == Advice { text: "It measures an error of up to 5 dots each way. " + when_it_counts("C", "K") }

  pattern = Pattern.ruler(Ruler { reference: 0, compared: 1, direction: :down })
  expect said_of([Block { pattern, area: Area { x: 0, y: 0, width: depth, height: 216 } }])
    == warning(thin_warning)
}

test "a ruler that another block may hide doesn't claim to measure" {
  ruler = ruler_at(0, 0, 216, 4)
  expect said_of([ruler, solid_at(0, 0, 216, 2)])
    == warning("Another block touches its marks, and may hide them.")
  expect not said_of([ruler, solid_at(0, 5, 216, 2)]).is_warning
}

test "a patch that's too narrow for one of its rows says so" {
  expect said_of([solid_at(0, 0, 1, 9)]) == warning("It's too narrow, so there's no stripe for K.")
  expect not said_of([solid_at(0, 0, 2, 9)]).is_warning
}

test "each nozzle of any patch's rows prints in it, or is named by its note or its warning" (
  seed: u32,
) {
  chart = small_chart(seed)
  (head, layers) = (chart.head, chart.layers())
  for at, layer in layers {
    :solid(patch) = layer.block.pattern else continue
    note = short_patch_note(head, patch, layer.block.area) else ""
    named =
      read_gaps(chart, note.replace("It's too short to show a streak for ", "").replace(".", ""))
    warned = verdict(head, layers, at).text.cut_text("no stripe for ").1 else ""
    stripeless = warned.replace(".", "").split_text(", ").list()
    for nozzle in head.nozzles() {
      prints = layer.marks.any(mark => mark.nozzle == nozzle)
      is_owned_up = named.has(nozzle) or stripeless.has(head.row_name(nozzle.row))
      expect is_owned_up == (patch.rows.has(nozzle.row) and not prints)
    }
  }
}

test "any staircase's advice has the right figures, and the right row" (seed: u32) {
  chart = small_chart(seed)
  (head, layers) = (chart.head, chart.layers())
  for at, layer in layers {
    :staircase(stairs) = layer.block.pattern else continue
    said = verdict(head, layers, at).text
    (due, promise) = match stairs.rows {
      :every_row => (head.rows.sum(row => row.nozzles), "nozzle has one separate mark.")
      :only(row) => (head.rows[row].nozzles, "of row {head.row_name(row)} has one separate mark.")
    }

    dashes = layer.marks.filter(mark => mark.kind == :dash)
    left_out = due - dashes.size
    touched = dashes.count(mark => not is_clear(layers, at, mark))
    expect said.contains("no room for {left_out} mark") == (left_out > 0)
    expect said.contains("touches {touched} mark") == (touched > 0)
    expect said.ends_with(promise) == (left_out + touched == 0)
    expect said.starts_with("It's full") == (touched == 0 and layer.block.is_full_staircase(head))
  }
}

test "one warning names the staircases that found no room, or counts them if they're many" {
  blocks = [solid_at(0, 0, 1, 1)] + List.filled(3, staircase_at(0, 0, 8, 7))
  expect overrun_warning(blocks, [1, 3])
    == "Staircase 1 and Staircase 3 now run under other blocks, since the page can't grow enough."
  expect overrun_warning(blocks, [1, 2, 3])
    == "3 staircases now run under other blocks, since the page can't grow enough."
}
