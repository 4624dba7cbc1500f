// Going from a place on the page to a nozzle, and back.
import ./area { max_extent }
import ./coverage { Coverage, tests }
import ./head { Nozzle }
import ./layer { Layer, has_paper_round_it, is_clear, never_fires, stands_alone }
import ./mark { Kind, Mark }

pub type Reach = Int where 0 <= it <= max_extent

// A mark, and the position of its layer.
pub data Hit { at: Int, mark: Mark }

pub spec fn Hit.is_in(self, layers: [Layer]) -> Bool {
  0 <= @at < layers.size and layers[@at].marks.has(@mark)
}

// The square of the distance from a dot to the mark's nearest one.
spec fn gap_squared(mark: Mark, x: Int, y: Int) -> Int {
  opaque

  claim result >= 0 and (result == 0) == mark.prints_on(x, y)

  across = max(max(mark.x - x, x - (mark.x + mark.length - 1)), 0)
  down = max(max(mark.y - y, y - (mark.y + mark.thickness - 1)), 0)
  across * across + down * down
}

fn distance_squared(mark: Mark, x: Int, y: Int) -> Int {
  claim result >= 0 and (result == 0) == mark.covers(x, y)
  claim result == gap_squared(mark, x, y)

  (across, down) = (x - mark.nearest_x(x), y - mark.nearest_y(y))
  across * across + down * down
}

// The mark that's nearest to a dot, if any is within reach. Of several, it's the one on top.
pub fn nearest_mark(layers: [Layer], x: Int, y: Int, reach: Reach) -> Hit? {
  claim if result is some(hit) {
    hit.is_in(layers) and gap_squared(hit.mark, x, y) <= reach * reach
  }

  claim every layer in layers {
    every mark in layer.marks { gap_squared(mark, x, y) >= to_beat(result, x, y, reach) }
  }

  var nearest: Hit? = none, least = reach * reach
  for at, layer in layers {
    invariant least
      == if nearest is some(hit) { gap_squared(hit.mark, x, y) } else { reach * reach }

    spec before = to_beat(nearest, x, y, reach)
    for position, mark in layer.marks {
      invariant least <= reach * reach and to_beat(nearest, x, y, reach) <= before
      invariant every done in layer.marks[..position] {
        gap_squared(done, x, y) >= to_beat(nearest, x, y, reach)
      }

      distance = distance_squared(mark, x, y)
      if distance > least { continue }
      nearest = Hit { at, mark }
      least = distance
    }
  }

  nearest
}

// A mark that was nearer than this would be a better answer.
spec fn to_beat(answer: Hit?, x: Int, y: Int, reach: Reach) -> Int {
  if answer is some(hit) { gap_squared(hit.mark, x, y) } else { reach * reach + 1 }
}

// A click on any dot of a separate mark never blames another nozzle.
pub proof fn a_separate_mark_traces_to_its_nozzle(
  layers: [Layer],
  at: Int,
  position: Int,
  x: Int,
  y: Int,
  reach: Reach,
) {
  require 0 <= at < layers.size and 0 <= position < layers[at].marks.size
  require stands_alone(layers, at, position) and layers[at].marks[position].covers(x, y)
  claim nearest_mark(layers, x, y, reach) == Hit { at, mark: layers[at].marks[position] }

  // The mark is at no distance, so whichever is found has to cover the dot too.
  prove gap_squared(layers[at].marks[position], x, y) == 0
}

// Whether this is a mark that tests its nozzle.
pub fn Hit.is_separate(self, layers: [Layer]) -> Bool {
  @mark.kind == :dash and is_clear(layers, @at, @mark)
}

// A dash says most about its nozzle, and a label least. A patch and a ruler say as much as each
// other.
fn says_more(kind: Kind, other: Kind) -> Bool {
  kind != other and (kind == :dash or other == :label)
}

// The best mark to judge a nozzle by, or none if it never fires.
pub fn best_mark(layers: [Layer], nozzle: Nozzle) -> Hit? {
  claim (result is none) == never_fires(layers, nozzle)
  claim if result is some(hit) { hit.is_in(layers) and hit.mark.nozzle == nozzle }
  claim (result is some(hit) and hit.is_separate(layers))
    == any at in 0..layers.size { tests(layers, at, nozzle) }

  // It's a dash if the nozzle has one, and a label only if it has nothing else.
  claim if result is some(hit) {
    every layer in layers {
      every mark in layer.marks {
        if mark.nozzle == nozzle and mark.kind != :label {
          hit.mark.kind != :label and (hit.mark.kind == :dash or mark.kind != :dash)
        }
      }
    }
  }

  var best: Hit? = none
  for at, layer in layers {
    mark = layer.marks.first_where(it => it.nozzle == nozzle and it.kind != :label)
      else layer.marks.first_where(it => it.nozzle == nozzle)
      else continue
    hit = Hit { at, mark }
    if hit.is_separate(layers) { return hit }
    if best is some(kept) and not says_more(mark.kind, kept.mark.kind) { continue }
    best = hit
  }

  best
}

// A trace calls a mark separate only if no other ink touches it, and its nozzle counts as tested.
pub proof fn a_separate_mark_tests_its_nozzle(layers: [Layer], at: Int, position: Int) {
  require 0 <= at < layers.size and 0 <= position < layers[at].marks.size
  require Hit { at, mark: layers[at].marks[position] }.is_separate(layers)
  claim stands_alone(layers, at, position)
  claim Coverage(layers).standing(layers[at].marks[position].nozzle) == :tested
}

// The mark that's shown for a nozzle tells the same story as the map.
pub proof fn the_best_mark_agrees_with_the_coverage(layers: [Layer], nozzle: Nozzle) {
  require Coverage(layers) returns _ and best_mark(layers, nozzle) returns _
  claim Coverage(layers).standing(nozzle) == match best_mark(layers, nozzle) {
    none => :idle
    some(hit) => if hit.is_separate(layers) { :tested } else { :blended }
  }
}

// Every nozzle that prints on a dot. There can be several where blocks overlap.
pub fn nozzles_at(layers: [Layer], x: Int, y: Int) -> List<Nozzle> {
  claim every nozzle: Nozzle {
    prints_here = any layer in layers {
      any mark in layer.marks { mark.nozzle == nozzle and mark.covers(x, y) }
    }

    result.has(nozzle) == prints_here
  }

  claim every later in 0..result.size {
    every earlier in 0..later { result[earlier] != result[later] }
  }

  var nozzles = List<Nozzle>()
  for layer in layers {
    for mark in layer.marks {
      if mark.covers(x, y) and not nozzles.has(mark.nozzle) { nozzles.push(mark.nozzle) }
    }
  }

  nozzles
}
