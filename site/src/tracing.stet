// Going from a place on the page to a nozzle, and back.
import ./area { max_extent }
import ./head { Nozzle }
import ./layer { Layer, is_clear, stands_alone }
import ./mark { Mark }

pub type Reach = Int where 0 <= it <= max_extent

// A mark, and the position of its layer.
pub data Hit { at: Int, mark: Mark }

// The square of the distance from a dot to the mark's nearest one.
fn distance_squared(mark: Mark, x: Int, y: Int) -> Int {
  claim result >= 0 and (result == 0) == mark.covers(x, y)

  (across, down) = (x - mark.nearest_x(x), y - mark.y)
  across * across + down * down
}

// The mark that's nearest to a dot, if any is within reach. Of several, it's the one on top.
pub fn nearest_mark(layers: [Layer], x: Int, y: Int, reach: Reach) -> Hit? {
  claim if result is some(hit) {
    0 <= hit.at < layers.size
      and layers[hit.at].marks.has(hit.mark)
      and distance_squared(hit.mark, x, y) <= reach * reach
  }

  claim every layer in layers {
    every mark in layer.marks { distance_squared(mark, x, y) >= to_beat(result, x, y, reach) }
  }

  var nearest: Hit? = none, least = reach * reach
  for at, layer in layers {
    invariant least
      == if nearest is some(hit) { distance_squared(hit.mark, x, y) } else { reach * reach }

    spec before = to_beat(nearest, x, y, reach)
    for position, mark in layer.marks {
      invariant least <= reach * reach and to_beat(nearest, x, y, reach) <= before
      invariant every done in layer.marks[..position] {
        distance_squared(done, x, y) >= to_beat(nearest, x, y, reach)
      }

      distance = distance_squared(mark, x, y)
      if distance > least { continue }
      nearest = Hit { at, mark }
      least = distance
    }
  }

  nearest
}

// A mark that was nearer than this would be a better answer.
spec fn to_beat(answer: Hit?, x: Int, y: Int, reach: Reach) -> Int {
  if answer is some(hit) { distance_squared(hit.mark, x, y) } else { reach * reach + 1 }
}

// A click on any dot of a separate mark never blames another nozzle.
pub proof fn a_separate_mark_traces_to_its_nozzle(
  layers: [Layer],
  at: Int,
  position: Int,
  x: Int,
  y: Int,
  reach: Reach,
) {
  require 0 <= at < layers.size and 0 <= position < layers[at].marks.size
  require stands_alone(layers, at, position) and layers[at].marks[position].covers(x, y)
  claim nearest_mark(layers, x, y, reach) == Hit { at, mark: layers[at].marks[position] }
}

// Whether this is a mark that tests its nozzle.
pub fn Hit.is_separate(self, layers: [Layer]) -> Bool {
  layers[@at].block.pattern is :staircase(_) and is_clear(layers, @at, @mark)
}

// The best mark to judge a nozzle by, or none if it never fires.
pub fn best_mark(layers: [Layer], nozzle: Nozzle) -> Hit? {
  var first: Hit? = none
  for at, layer in layers {
    mark = layer.marks.first_where(it => it.nozzle == nozzle) else continue
    hit = Hit { at, mark }
    if hit.is_separate(layers) { return hit }
    if first is none { first = hit }
  }

  first
}

// Every nozzle that prints on a dot. There can be several where blocks overlap.
pub fn nozzles_at(layers: [Layer], x: Int, y: Int) -> List<Nozzle> {
  var nozzles = List<Nozzle>()
  for layer in layers {
    for mark in layer.marks {
      if mark.covers(x, y) and not nozzles.has(mark.nozzle) { nozzles.push(mark.nozzle) }
    }
  }

  nozzles
}
