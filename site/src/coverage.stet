// How often each nozzle fires, and whether the chart would show that it had failed.
import ./area { are_apart }
import ./head { Nozzle }
import ./layer { Layer, has_paper_round_it, is_clear, never_fires, stands_alone }
import ./mark { Mark, count_dashes }

pub table Standing | label: Str {
  tested           | "Tested"
  blended          | "Fires, but untested"
  idle             | "Never fires"
}

pub type Coverage { drops: Map<Nozzle, Int>, tested: Set<Nozzle> }

pub fn Coverage.new(layers: [Layer]) -> Coverage {
  claim every nozzle: Nozzle {
    result.firings(nozzle) == layers.sum(layer => dots_of(layer.marks, nozzle))
  }

  claim every nozzle: Nozzle {
    (result.standing(nozzle) == :tested) == any at in 0..layers.size { tests(layers, at, nozzle) }
  }

  // "Never fires" means that it has no mark, and so no firings.
  claim every nozzle: Nozzle {
    (result.standing(nozzle) == :idle) == never_fires(layers, nozzle)
  }

  claim every nozzle: Nozzle {
    (result.standing(nozzle) == :idle) == (result.firings(nozzle) == 0)
  }

  prove every nozzle: Nozzle {
    layers.sum(layer => dots_of(layer.marks, nozzle)) >= 0
      and (layers.sum(layer => dots_of(layer.marks, nozzle)) == 0) == never_fires(layers, nozzle)
  } by {
    every_mark_fires(layers, nozzle)
  }

  Coverage { drops: count_drops(layers), tested: find_tested(layers) }
}

// A nozzle fires once for each dot.
pub fn Coverage.firings(self, nozzle: Nozzle) -> Int { @drops.get(nozzle) else 0 }

pub fn Coverage.standing(self, nozzle: Nozzle) -> Standing {
  if @tested.has(nozzle) { return :tested }
  if @firings(nozzle) > 0 { :blended } else { :idle }
}

pub spec fn dots_of(marks: [Mark], nozzle: Nozzle) -> Int {
  claim result >= 0 and (result == 0) == every mark in marks { mark.nozzle != nozzle }

  marks.sum(mark => if mark.nozzle == nozzle { mark.length * mark.thickness } else { 0 })
}

// A layer tests a nozzle if it's a staircase, and has a dash of that nozzle's that no other block
// touches.
pub spec fn tests(layers: [Layer], at: Int, nozzle: Nozzle) -> Bool {
  layers[at].block.pattern is :staircase(_) and any mark in layers[at].marks {
    mark.nozzle == nozzle and mark.kind == :dash and has_paper_round_it(layers, at, mark)
  }
}

fn count_drops(layers: [Layer]) -> Map<Nozzle, Int> {
  var drops = Map<Nozzle, Int>()
  for at, layer in layers {
    invariant every nozzle: Nozzle {
      (drops.get(nozzle) else 0) == layers[..at].sum(done => dots_of(done.marks, nozzle))
    }

    spec before = drops
    for position, mark in layer.marks {
      invariant every nozzle: Nozzle {
        (drops.get(nozzle) else 0)
          == (before.get(nozzle) else 0) + dots_of(layer.marks[..position], nozzle)
      }

      drops.get_or_insert(mark.nozzle, 0) += mark.dot_count()
    }
  }

  drops
}

fn find_tested(layers: [Layer]) -> Set<Nozzle> {
  var tested = Set<Nozzle>()
  for at, layer in layers {
    invariant every nozzle: Nozzle {
      tested.has(nozzle) == any done in 0..at { tests(layers, done, nozzle) }
    }

    // This only saves time, since a patch or a ruler can have thousands of lines.
    if layer.block.pattern is not :staircase(_) { continue }
    spec before = tested
    for position, mark in layer.marks {
      invariant every nozzle: Nozzle {
        tested.has(nozzle)
          == (before.has(nozzle) or any done in layer.marks[..position] {
            done.nozzle == nozzle and done.kind == :dash and has_paper_round_it(layers, at, done)
          })
      }

      if mark.kind == :dash and is_clear(layers, at, mark) { tested.add(mark.nozzle) }
    }
  }

  tested
}

// A nozzle that fires only within solid patches is never counted as individually tested.
pub proof fn solid_patches_test_nothing(layers: [Layer], nozzle: Nozzle) {
  require every layer in layers {
    layer.block.pattern is :solid(_) or every mark in layer.marks { mark.nozzle != nozzle }
  }

  claim Coverage(layers).standing(nozzle) != :tested
}

// Nor is one that prints labels, but no dash.
pub proof fn labels_test_nothing(layers: [Layer], nozzle: Nozzle) {
  require every layer in layers {
    layer.block.pattern is not :staircase(_) or count_dashes(layer.marks, nozzle) == 0
  }

  claim Coverage(layers).standing(nozzle) != :tested
}

// Every dash counts in a staircase that no other block touches.
pub proof fn a_clear_staircase_tests_its_nozzles(layers: [Layer], own: Int) {
  require 0 <= own < layers.size and layers[own].block.pattern is :staircase(_)
  require every at, layer in layers {
    at == own or are_apart(layers[own].block.area, layer.block.area)
  }

  claim every mark in layers[own].marks {
    mark.kind == :label or Coverage(layers).standing(mark.nozzle) == :tested
  }
}

// Nobody is told that a nozzle is tested when other ink could hide its failure.
pub proof fn a_tested_nozzle_would_be_missed(layers: [Layer], nozzle: Nozzle) {
  require Coverage(layers).standing(nozzle) == :tested
  claim any at, layer in layers {
    any position, mark in layer.marks {
      mark.nozzle == nozzle and stands_alone(layers, at, position)
    }
  }
}

proof fn every_mark_fires(layers: [Layer], nozzle: Nozzle) {
  spec firings = layers.sum(layer => dots_of(layer.marks, nozzle))
  claim firings >= 0 and (firings == 0) == never_fires(layers, nozzle)
}
