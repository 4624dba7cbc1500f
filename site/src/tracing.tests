import ./helpers { labeled_at, layers_of, ruler_at, solid_at, staircase_at, thick_at, tiny_head }

fn name_near(layers: [Layer], x: Int, y: Int, reach: Int) -> Text? {
  nearest_mark(layers, x, y, reach).map(hit => tiny_head().nozzle_name(hit.mark.nozzle))
}

test "a click finds the nearest mark within its reach" {
  // K-4's dash is from (10, 6) to (18, 6), and C-3's from (20, 5) to (28, 5).
  layers = layers_of([staircase_at(0, 0, 40, 7)])
  expect name_near(layers, 18, 6, 0) == "K-4"
  expect name_near(layers, 19, 6, 0) is none
  expect name_near(layers, 20, 6, 9) == "C-3"
  expect name_near(layers, 12, 10, 4) == "K-4"
  expect name_near(layers, 12, 10, 3) is none
}

test "a thick dash is as near as its nearest line" {
  // K-1's dash is from (0, 0) to (8, 2), and K-3's from (0, 4) to (8, 6).
  layers = layers_of([thick_at(0, 0, 40, 9)])
  expect [2, 3, 4, 6].map(y => name_near(layers, 0, y, 0) else "") == ["K-1", "", "K-3", "K-3"]
  expect name_near(layers, 0, 2, 9) == "K-1"
  expect name_near(layers, 0, 9, 3) == "K-3"
  expect name_near(layers, 0, 9, 2) is none
}

test "where blocks overlap, the top one is traced and the other's nozzle is known too" {
  layers = layers_of([staircase_at(0, 0, 40, 7), solid_at(0, 6, 20, 4)])
  expect name_near(layers, 12, 6, 5) == "C-1"
  expect nozzles_at(layers, 12, 6).map(it => tiny_head().nozzle_name(it)) == ["K-4", "C-1"]
}

test "a nozzle's best mark is a separate one, if it has any" {
  layers = layers_of([solid_at(0, 20, 20, 6), staircase_at(0, 0, 40, 3)])
  places = [1, 2, 3].map(index => best_mark(layers, Nozzle { row: 0, index })?.at)
  expect places == [some(1), some(0), none]
}

test "a patch and a ruler say as much as each other, so the first of them is shown" {
  (patch, ruler) = (solid_at(0, 0, 8, 8), ruler_at(0, 20, 56, 4))
  for blocks in [[patch, ruler], [ruler, patch]] {
    expect best_mark(layers_of(blocks), Nozzle { row: 0, index: 0 })?.at == 0
  }
}

test "a nozzle is shown by its dash before any label, even by one that's hidden" {
  (labels_alone, patch, nozzle) =
    (labeled_at(0, 0, 72, 10), solid_at(0, 20, 40, 7), Nozzle { row: 0, index: 0 })
  expect best_mark(layers_of([labels_alone, patch, staircase_at(0, 20, 40, 7)]), nozzle)?.at == 2
  expect best_mark(layers_of([labels_alone, patch]), nozzle)?.at == 1
  expect best_mark(layers_of([labels_alone]), nozzle)?.mark.kind == :label
  expect best_mark(layers_of([labeled_at(0, 0, 72, 45), solid_at(0, 0, 72, 45)]), nozzle)
    == Hit { at: 0, mark: Mark { kind: :dash, nozzle, x: 32, y: 28, length: 1 } }
}
