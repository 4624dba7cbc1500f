// The nozzle check. In one pass of the head, each nozzle prints a dash at its own depth, one step
// to the right of the nozzle above it. Further passes, each one dot lower, make the dashes thicker.
import json { Json }
import ./area { Area, max_extent }
import ./head { Head, Nozzle, RowIndex }
import ./lettering { Caption, caption, caption_height, caption_width }
import ./mark {
  Mark, Thickness, are_separate, count_dashes, dashes_have_different_nozzles, dashes_stand_apart,
  has_every_dash,
}
import ./row_choice { RowChoice }
import ./stroke { fill }

part labeling
part thickening
part truthful

// A step needs one dot for its dash, and one for the gap after it.
const narrowest_step = 2

// Labels need room at the left of each panel, above the dashes, and beneath the head.
const gutter_width = 32
const header_height = 28
const footer_height = 10

// With a single step, nozzles that are one dot apart would print dashes that touch.
pub const min_steps = 2
pub const max_steps = 32

pub type Steps = Int where min_steps <= it <= max_steps

// Charts that were saved before there were labels or a thickness have to open as they were.
pub data Staircase is Json {
  rows: RowChoice = :every_row,
  steps: Steps = 8,
  has_labels: Bool = false,
  thickness: Thickness = 1,
}

fn Staircase.gutter(self) -> Int {
  if @has_labels { gutter_width } else { 0 }
}

fn Staircase.header(self) -> Int {
  if @has_labels { header_height } else { 0 }
}

// Dashes on one step are a flight apart. If the thickness that was asked for would run them
// together, they all print thinner, since a nozzle is only tested by a mark that's separate.
pub fn Staircase.dash_thickness(self, head: Head) -> Thickness {
  claim result == @due_thickness(head)

  flight_height = @steps * head.pitch
  if @thickness < flight_height { return @thickness }
  for at, row in head.rows {
    if @rows.has(at) and row.nozzles > @steps { return flight_height - 1 }
  }

  @thickness
}

pub fn Staircase.least_width(self, head: Head) -> Int {
  @rows.panel_count(head) * (@gutter() + @steps * narrowest_step)
}

// The footer is deep enough for the thickest dash.
pub fn Staircase.least_height(self, head: Head) -> Int {
  head.swath() + if @has_labels { header_height + footer_height } else { @dash_thickness(head) - 1 }
}

// A staircase is full if it uses every row, and has room for the whole head.
pub fn Staircase.is_full(self, head: Head, area: Area) -> Bool {
  spec is_wide_enough =
    area.width >= (2 * @steps + if @has_labels { 32 } else { 0 }) * head.rows.size
  spec extra_height = if @has_labels { 38 } else { @due_thickness(head) - 1 }
  spec is_tall_enough = every row in head.rows {
    row.offset + (row.nozzles - 1) * head.pitch + extra_height < area.height
  }

  claim result == (@rows is :every_row and is_wide_enough and is_tall_enough)

  @rows is :every_row and area.width >= @least_width(head) and area.height >= @least_height(head)
}

fn Staircase.step_width(self, head: Head, area: Area) -> Int {
  panels = @rows.panel_count(head)
  max((area.width - panels * @gutter()) / (panels * @steps), narrowest_step)
}

fn Staircase.panel_width(self, head: Head, area: Area) -> Int {
  @gutter() + @steps * @step_width(head, area)
}

// Where a row's panel begins on the page.
fn Staircase.panel_left(self, head: Head, area: Area, row: RowIndex) -> Int {
  area.x + @rows.panel_of(row) * @panel_width(head, area)
}

fn Staircase.dash(self, head: Head, area: Area, nozzle: Nozzle) -> Mark {
  step = @step_width(head, area)
  Mark {
    kind: :dash,
    nozzle,
    x: @panel_left(head, area, nozzle.row) + @gutter() + nozzle.index % @steps * step,
    y: area.y + @header() + head.depth_of(nozzle),
    length: step - 1,
    thickness: @dash_thickness(head),
  }
}

pub spec fn Staircase.is_for(self, head: Head, nozzle: Nozzle) -> Bool {
  head.has(nozzle) and (@rows == :every_row or @rows == :only(nozzle.row))
}

// A dash fits if the block reaches down to its last line, and across to its step when each step
// before that is two dots wide.
pub spec fn Staircase.has_room_for(self, head: Head, area: Area, nozzle: Nozzle) -> Bool {
  panels_before = if @rows == :every_row { nozzle.row } else { 0 }
  (gutters, drop) = if @has_labels { (32 * (panels_before + 1), 28) } else { (0, 0) }
  drop + head.rows[nozzle.row].offset + nozzle.index * head.pitch + @due_thickness(head)
      <= area.height
    and gutters + 2 * (panels_before * @steps + nozzle.index % @steps) < area.width
}

pub fn Staircase.marks(self, head: Head, area: Area) -> List<Mark> {
  // A full staircase gives every nozzle exactly one dash, which no other dash or label touches.
  claim if @is_full(head, area) { has_every_dash(result, head) }
  claim dashes_stand_apart(result) and dashes_have_different_nozzles(result)
  claim every mark in result { head.has(mark.nozzle) and mark.is_inside(area) }

  // In any staircase, a nozzle of its rows has one dash if that fits, and no other nozzle has any.
  claim every nozzle: Nozzle {
    is_due = @is_for(head, nozzle) and @has_room_for(head, area, nozzle)
    count_dashes(result, nozzle) == if is_due { 1 } else { 0 }
  }

  // Each dash is where its nozzle really is when the top of the head is at the top of the block,
  // or 28 dots below that if there are labels.
  spec top = area.y + if @has_labels { 28 } else { 0 }
  claim every mark in result {
    mark.kind == :label
      or mark.y == top + head.rows[mark.nozzle.row].offset + mark.nozzle.index * head.pitch
  }

  // All its dashes are equally thick, and its labels don't thicken.
  claim every mark in result {
    mark.thickness == if mark.kind == :label { 1 } else { @due_thickness(head) }
  }

  claim never panics
  claim @has_labels or every mark in result { mark.kind == :dash }
  claim every mark in result {
    mark.kind == :label or (@is_for(head, mark.nozzle) and mark == @dash(head, area, mark.nozzle))
  }

  dashes = @dashes(head, area)
  var lettering = List<Mark>()
  for label in @labels(head, area) {
    invariant every mark in lettering {
      mark.kind == :label
        and mark.thickness == 1
        and head.has(mark.nozzle)
        and mark.is_inside(area)
        and every dash in dashes { are_separate(dash, mark) }
    }

    prove every dash in dashes { label.is_apart_from(dash) } by {
      label_misses_dash(self, head, area, label, dash.nozzle)
    }

    lettering.append(label.marks(head, area))
  }

  dashes + lettering
}

// Nozzles can't be squeezed together, so a block that's too small leaves out the dashes that don't
// fit in it.
fn Staircase.dashes(self, head: Head, area: Area) -> List<Mark> {
  claim dashes_stand_apart(result) and dashes_have_different_nozzles(result)
  claim every mark in result {
    @is_for(head, mark.nozzle) and mark == @dash(head, area, mark.nozzle) and mark.is_inside(area)
  }

  claim every nozzle: Nozzle {
    is_due = @is_for(head, nozzle) and @has_room_for(head, area, nozzle)
    count_dashes(result, nozzle) == if is_due { 1 } else { 0 }
  }

  nozzles = head.nozzles()
  var marks = List<Mark>()
  for at, nozzle in nozzles {
    invariant every mark in marks {
      head.has(mark.nozzle)
        and @rows.has(mark.nozzle.row)
        and nozzles[..at].has(mark.nozzle)
        and mark == @dash(head, area, mark.nozzle)
    }

    invariant every other: Nozzle {
      is_due = @is_for(head, other) and @has_room_for(head, area, other)
      count_dashes(marks, other) == if is_due { nozzles[..at].count(it => it == other) } else { 0 }
    }

    if not @rows.has(nozzle.row) { continue }
    dash = @dash(head, area, nozzle)
    prove every mark in marks { are_separate(mark, dash) } by {
      dashes_are_separate(self, head, area, mark.nozzle, nozzle)
    }

    proof dash_fits(self, head, area, nozzle)
    if dash.is_inside(area) { marks.push(dash) }
  }

  marks
}

pub spec fn Staircase.gives_each_one_dash(self, head: Head, marks: [Mark]) -> Bool {
  every nozzle: Nozzle {
    if @is_for(head, nozzle) { count_dashes(marks, nozzle) == 1 }
  }
}

// How many nozzles of its rows get no dash.
pub fn Staircase.count_left_out(self, head: Head, area: Area) -> Size {
  claim result
    == head.nozzles().count(it => @is_for(head, it) and not @has_room_for(head, area, it))
  claim (result == 0) == @gives_each_one_dash(head, @marks(head, area))

  nozzles = head.nozzles()
  prove every nozzle in nozzles {
    if @rows.has(nozzle.row) {
      @dash(head, area, nozzle).is_inside(area) == @has_room_for(head, area, nozzle)
    }
  } by {
    dash_fits(self, head, area, nozzle)
  }

  nozzles.count(it => @rows.has(it.row) and not @dash(head, area, it).is_inside(area))
}

// Dashes in different columns have a gap between them, and those in one column are a whole flight
// of steps apart.
proof fn dashes_are_separate(stairs: Staircase, head: Head, area: Area, a: Nozzle, b: Nozzle) {
  require head.has(a) and head.has(b) and a != b
  require stairs.rows.has(a.row) and stairs.rows.has(b.row)
  claim are_separate(stairs.dash(head, area, a), stairs.dash(head, area, b))

  if a.row != b.row or a.index % stairs.steps != b.index % stairs.steps { return }
  prove (a.index - b.index).abs() >= stairs.steps

  // Two nozzles share this step, so their dashes were thinned if they had to be.
  prove stairs.dash_thickness(head) < stairs.steps * head.pitch
}

proof fn dash_fits(stairs: Staircase, head: Head, area: Area, nozzle: Nozzle) {
  require stairs.is_for(head, nozzle)
  claim stairs.dash(head, area, nozzle).is_inside(area) == stairs.has_room_for(head, area, nozzle)
}
