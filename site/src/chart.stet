// The whole document: a head, a page of blocks, and the nozzles that a real print showed to be
// missing.
import json { Json }
import ./area { Extent, Paper, are_apart, largest_paper, max_extent }
import ./block { Block }
import ./grip { Grip }
import ./head { Head, Nozzle, RowIndex, former_row, renumbered }
import ./layer { Layer }
import ./mark { has_every_dash }

// Every dash is compared with every block at each step of a drag, which this keeps quick.
pub const max_blocks = 40

// The bare paper that's left round a block, when the builder chooses its place or the page's size.
pub const margin = 28

pub type Chart {
  pub readonly head: Head,
  pub readonly paper: Paper,
  pub readonly blocks: List<Block> = [],
  pub readonly missing: List<Nozzle> = [],
}
  claim @blocks.size <= max_blocks
  claim every block in @blocks { @paper.holds(block.area) and block.pattern.suits(@head) }
  claim every nozzle in @missing { @head.has(nozzle) }

pub Chart is Json

pub fn Chart.new(head: Head, paper: Paper) -> Chart { Chart { head, paper } }

pub fn Chart.layers(self) -> List<Layer> {
  claim never panics
  claim result.size == @blocks.size
  claim every at, layer in result {
    layer.block == @blocks[at] and layer.marks == @blocks[at].marks(@head)
  }

  claim every layer in result {
    if layer.block.is_full_staircase(@head) { has_every_dash(layer.marks, @head) }
  }

  @blocks.map(block => Layer(@head, block))
}

// Whether the block at `own` is a full staircase that no other block touches.
pub spec fn Chart.has_clear_staircase_at(self, own: Int) -> Bool {
  0 <= own < @blocks.size
    and @blocks[own].is_full_staircase(@head)
    and every at, block in @blocks { at == own or are_apart(@blocks[own].area, block.area) }
}

fn Chart.accepts(self, block: Block) -> Bool {
  @paper.holds(block.area) and block.pattern.suits(@head)
}

spec fn Chart.differs_only_in_blocks(self, other: Chart) -> Bool {
  @head == other.head and @paper == other.paper and @missing == other.missing
}

pub fn Chart.add(edit self, block: Block) {
  require @blocks.size < max_blocks and @accepts(block)
  claim @blocks == old @blocks + [block] and @differs_only_in_blocks(old self)

  @blocks.push(block)
}

pub fn Chart.replace(edit self, at: Int, block: Block) {
  require 0 <= at < @blocks.size and @accepts(block)
  claim @blocks == (old @blocks).with_item_at(at, block) and @differs_only_in_blocks(old self)

  @blocks[at] = block
}

pub fn Chart.drag(edit self, at: Int, grip: Grip, dx: Int, dy: Int) {
  require 0 <= at < @blocks.size
  spec held = old @blocks[at]
  claim @blocks
    == (old @blocks).with_item_at(at, Block { ..held, area: grip.drag(held.area, dx, dy, @paper) })
  claim @differs_only_in_blocks(old self)

  @blocks[at].area = grip.drag(@blocks[at].area, dx, dy, @paper)
}

pub fn Chart.remove(edit self, at: Int) {
  claim @blocks == (old @blocks).without(at) and @differs_only_in_blocks(old self)

  _ = @blocks.remove(at)
}

pub fn Chart.clear_blocks(edit self) {
  claim @blocks.is_empty() and @differs_only_in_blocks(old self)

  @blocks.clear()
}

pub fn Chart.set_blocks(edit self, blocks: [Block]) {
  require blocks.size <= max_blocks and every block in blocks { @accepts(block) }
  claim @blocks == blocks and @differs_only_in_blocks(old self)

  @blocks = blocks
}

pub fn smallest_paper_for(blocks: [Block]) -> Paper {
  require every block in blocks { largest_paper.holds(block.area) }
  claim every block in blocks { result.holds(block.area) }
  claim result.width == 1 or any block in blocks { block.area.right() == result.width }
  claim result.height == 1 or any block in blocks { block.area.bottom() == result.height }

  var paper = Paper { width: 1, height: 1 }
  for block in blocks {
    paper.width = max(paper.width, block.area.right())
    paper.height = max(paper.height, block.area.bottom())
  }

  paper
}

// The page never shrinks so far as to cut off a block.
pub fn Chart.set_paper(edit self, wanted: Paper) {
  claim identical(self, Chart { ..old self, paper: @paper })
  claim @paper.width >= wanted.width and @paper.height >= wanted.height
  claim if every block in @blocks { wanted.holds(block.area) } { @paper == wanted }

  least = smallest_paper_for(@blocks)
  @paper = Paper { width: max(wanted.width, least.width), height: max(wanted.height, least.height) }
}

// Makes the page larger, if it doesn't reach as far as these edges.
pub fn Chart.enlarge_paper(edit self, right: Int, bottom: Int) {
  var paper = copy @paper
  if right > paper.width { paper.width = min(right + margin, max_extent) }
  if bottom > paper.height { paper.height = min(bottom + margin, max_extent) }
  @set_paper(paper)
}

// Blocks and missing nozzles that need a row or a nozzle that the new head lacks are dropped.
pub fn Chart.set_head(edit self, head: Head) {
  claim @head == head and @paper == old @paper
  claim @blocks == (old @blocks).filter(block => block.pattern.suits(head))
  claim every nozzle: Nozzle {
    @missing.has(nozzle) == ((old @missing).has(nozzle) and head.has(nozzle))
  }

  @blocks.retain(block => block.pattern.suits(head))
  @missing.retain(nozzle => head.has(nozzle))
  @head = head
}

// The blocks and missing nozzles of the other rows stay with those rows.
pub fn Chart.remove_row(edit self, row: RowIndex) {
  require row < @head.rows.size and @head.rows.size > 1
  claim never panics
  claim @head.rows == (old @head.rows).without(row)
  claim @head == Head { ..old @head, rows: @head.rows } and @paper == old @paper

  // A nozzle is missing just if it was before, under its row's former number.
  claim every nozzle: Nozzle {
    @missing.has(nozzle) == any was in old @missing {
      was.row == former_row(nozzle.row, row) and was.index == nozzle.index
    }
  }

  // Just the blocks that named the row go. The others keep their order, their places and their
  // rows.
  spec kept = (old @blocks).filter(block => not block.pattern.names_row(row))
  claim @blocks.size == kept.size
  claim every at, block in @blocks {
    block.area == kept[at].area and block.pattern.stands_for(kept[at].pattern, row)
  }

  var head = copy @head
  _ = head.rows.remove(row)
  blocks = @blocks.filter_map(it => some(Block { ..it, pattern: try it.pattern.without_row(row) }))
  missing = @missing.filter_map(it => some(Nozzle { ..it, row: try renumbered(it.row, row) }))
  @blocks = blocks
  @missing = missing
  @head = head
}

pub fn Chart.set_missing(edit self, nozzle: Nozzle, is_missing: Bool) {
  require @head.has(nozzle)
  claim identical(self, Chart { ..old self, missing: @missing })
  claim every other: Nozzle {
    @missing.has(other) == if other == nozzle { is_missing } else { (old @missing).has(other) }
  }

  @missing.retain(other => other != nozzle)
  if is_missing { @missing.push(nozzle) }
}

// Those that were missing already keep their places, so naming them again is no step for Undo.
pub fn Chart.add_missing(edit self, nozzles: [Nozzle]) {
  require every nozzle in nozzles { @head.has(nozzle) }
  claim identical(self, Chart { ..old self, missing: @missing })
  claim every nozzle: Nozzle {
    @missing.has(nozzle) == ((old @missing).has(nozzle) or nozzles.has(nozzle))
  }

  known = Set.of(@missing)
  @missing.append(nozzles.filter(nozzle => not known.has(nozzle)))
}

pub fn Chart.clear_missing(edit self) {
  claim identical(self, Chart { ..old self, missing: [] })

  @missing.clear()
}
