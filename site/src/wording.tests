import ./area { Area }
import ./helpers { ruler_at, solid_at, staircase_at, tiny_head }

// What the page says about the first block.
fn said_of(blocks: [Block]) -> Advice {
  advice(tiny_head(), blocks.map(block => Layer(tiny_head(), block)), 0)
}

// Only a full staircase grows with the head, so the word is a promise.
test "a staircase that holds every mark isn't called full until it is" {
  expect said_of([staircase_at(0, 0, 8, 7)])
    == Advice { text: "It's full: every nozzle has one separate mark." }
  expect said_of([staircase_at(0, 0, 7, 7)])
    == Advice { text: "Every nozzle has one separate mark." }
  expect said_of([staircase_at(0, 0, 6, 7)]) == warning("There's no room for 1 mark.")
}

test "a staircase of one row answers only for that row" {
  pattern = Pattern.staircase(Staircase { rows: :only(1), steps: 2 })
  area = Area { x: 0, y: 0, width: 4, height: 6 }
  expect said_of([Block { pattern, area }])
    == Advice { text: "Every nozzle of row C has one separate mark." }
  expect said_of([Block { pattern, area: Area { ..area, height: 5 } }, solid_at(0, 2, 2, 1)])
    == warning("There's no room for 1 mark. Another block touches 2 marks, which can't count.")
}
