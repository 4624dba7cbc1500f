import ./block { Block }
import ./helpers { labeled_at, layers_of, ruler_at, solid_at, staircase_at, thick_at, tiny_head }

fn coverage_of(blocks: [Block]) -> Coverage { Coverage(layers_of(blocks)) }

// The first letter of each nozzle's standing, from K-1 to K-4 and then C-1 to C-3.
fn standings(blocks: [Block]) -> Text {
  coverage = coverage_of(blocks)
  tiny_head().nozzles().map(nozzle => "{coverage.standing(nozzle).name[..1]}").join("")
}

test "on an empty page, nothing fires" { expect standings([]) == "iiiiiii" }

test "a full staircase tests every nozzle, and a short one only those that it reaches" {
  expect standings([staircase_at(0, 0, 16, 7)]) == "ttttttt"
  expect standings([staircase_at(0, 0, 16, 5)]) == "tttitti"
}

test "solid patches and rulers fire nozzles without testing them" {
  expect standings([solid_at(0, 0, 10, 8)]) == "bbbbbbb"
  expect standings([solid_at(0, 0, 10, 1)]) == "biiibii"
  expect standings([ruler_at(0, 0, 60, 40)]) == "bbbbbbb"
}

test "a dash stops counting as soon as another block touches it, even at a corner" {
  // K-3's dash is from (10, 14) to (12, 14).
  stairs = staircase_at(10, 10, 16, 7)
  expect standings([stairs, solid_at(0, 15, 9, 8)]) == "ttttttt"
  expect standings([stairs, solid_at(0, 16, 10, 8)]) == "ttttttt"
  expect standings([stairs, solid_at(0, 15, 10, 8)]) == "ttbtttt"
  expect standings([solid_at(0, 0, 40, 40), stairs]) == "bbbbbbb"
  expect standings([stairs, stairs]) == "bbbbbbb"
}

test "one clear dash is enough" {
  hidden = [staircase_at(0, 0, 16, 7), solid_at(0, 0, 16, 7), staircase_at(0, 20, 16, 2)]
  expect standings(hidden) == "tbbbtbb"
}

test "firings are added up over all the blocks" {
  coverage = coverage_of([staircase_at(0, 0, 16, 5), solid_at(0, 20, 10, 3)])
  expect tiny_head().nozzles().map(nozzle => coverage.firings(nozzle)) == [13, 8, 3, 0, 13, 8, 0]
}

test "labels fire nozzles without testing them" {
  // There's room for the names, but for no dash.
  expect standings([labeled_at(0, 0, 72, 28)]) == "bbbbiii"
  expect standings([labeled_at(0, 0, 72, 31)]) == "ttbbtii"

  // K-2 prints lines 2 and 3 of the names, where K has two cells and C has one.
  expect coverage_of([labeled_at(0, 0, 72, 10)]).firings(Nozzle { row: 0, index: 1 }) == 12
}

test "each dot of a thick dash is a firing, and a block that touches its last line spoils it" {
  // K-3's dash is from (10, 14) to (12, 16).
  stairs = thick_at(10, 10, 16, 9)
  expect tiny_head().nozzles().all(nozzle => coverage_of([stairs]).firings(nozzle) == 9)
  expect standings([stairs, solid_at(0, 18, 10, 8)]) == "ttttttt"
  expect standings([stairs, solid_at(0, 17, 10, 8)]) == "ttbtttt"
}
