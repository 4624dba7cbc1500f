import ./block { Block }
import ./head { Head, Nozzle }
import ./mark {
  Mark, are_separate, dashes_have_different_nozzles, dashes_stand_apart, has_every_dash,
}

// What one block prints. A page's layers are in the order of its blocks.
pub type Layer { pub readonly block: Block, pub readonly marks: List<Mark> }
  claim every mark in @marks {
    mark.is_inside(@block.area) and @block.pattern.prints(mark.kind)
  }
  claim if @block.pattern is :staircase(_) { dashes_stand_apart(@marks) }
  claim if @block.pattern is :staircase(_) { dashes_have_different_nozzles(@marks) }

pub fn Layer.new(head: Head, block: Block) -> Layer {
  require block.pattern.suits(head)
  claim result.block == block and result.marks == block.marks(head)
  claim if block.is_full_staircase(head) { has_every_dash(result.marks, head) }

  Layer { block, marks: block.marks(head) }
}

// Whether a mark of the layer at `own` has bare paper between it and every other block.
pub fn is_clear(layers: [Layer], own: Int, mark: Mark) -> Bool {
  claim result == every at, layer in layers { at == own or not mark.touches(layer.block.area) }
  claim result == has_paper_round_it(layers, own, mark)

  for at, layer in layers {
    if at != own and mark.touches(layer.block.area) { return false }
  }

  true
}

pub spec fn has_paper_round_it(layers: [Layer], own: Int, mark: Mark) -> Bool {
  every at, layer in layers { at == own or mark.is_apart_from(layer.block.area) }
}

// Whether no other mark on the whole page touches this one, so that its absence would be seen.
pub spec fn stands_alone(layers: [Layer], own: Int, position: Int) -> Bool {
  every at, layer in layers {
    every place, other in layer.marks {
      (at == own and place == position) or are_separate(layers[own].marks[position], other)
    }
  }
}

pub spec fn never_fires(layers: [Layer], nozzle: Nozzle) -> Bool {
  every layer in layers {
    every mark in layer.marks { mark.nozzle != nozzle }
  }
}
