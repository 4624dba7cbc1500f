import ./area { Area }
import ./head { Head, Nozzle }

pub const max_thickness = 4

pub type Thickness = Int where 1 <= it <= max_thickness

// What a mark is part of. A staircase prints dashes and labels, and a ruler's lines make up both
// its ticks and its numerals.
pub type Kind = dash | label | patch_line | ruler_line

// A run of dots that one nozzle prints, starting at (x, y) and going right. A thick one repeats
// that run on the lines below. Everything on a chart is made of these, so every dot knows its
// nozzle.
pub data Mark { kind: Kind, nozzle: Nozzle, x: Int, y: Int, length: Int, thickness: Thickness = 1 }
  where length >= 1

// These two are just past the mark's last dot.
pub fn Mark.end(self) -> Int { @x + @length }
pub fn Mark.bottom(self) -> Int { @y + @thickness }

pub fn Mark.dot_count(self) -> Int { @length * @thickness }

pub fn Mark.middle(self) -> Int { @x + @length / 2 }

pub fn Mark.nearest_x(self, x: Int) -> Int { x.clamp(@x, @end() - 1) }
pub fn Mark.nearest_y(self, y: Int) -> Int { y.clamp(@y, @bottom() - 1) }

pub fn Mark.covers(self, x: Int, y: Int) -> Bool { @y <= y < @bottom() and @x <= x < @end() }

pub spec fn Mark.prints_on(self, x: Int, y: Int) -> Bool {
  @y <= y < @y + @thickness and @x <= x < @x + @length
}

// How many of the marks print on a dot.
pub spec fn drops_on(marks: [Mark], x: Int, y: Int) -> Int {
  marks.count(mark => mark.prints_on(x, y))
}

pub spec fn row_prints_on(marks: [Mark], row: Int, x: Int, y: Int) -> Bool {
  any mark in marks { mark.nozzle.row == row and mark.prints_on(x, y) }
}

pub fn Mark.is_inside(self, area: Area) -> Bool {
  area.x <= @x and @end() <= area.right() and area.y <= @y and @bottom() <= area.bottom()
}

// Whether the mark is on the area, or right beside it.
pub fn Mark.touches(self, area: Area) -> Bool {
  spec nearest_line = Mark {
    ..self,
    x: area.x,
    y: @y.clamp(area.y, area.bottom() - 1),
    length: area.width,
    thickness: 1,
  }

  claim result == not are_separate(self, nearest_line)

  area.x <= @end() and @x <= area.right() and area.y <= @bottom() and @y <= area.bottom()
}

pub spec fn Mark.is_apart_from(self, area: Area) -> Bool {
  @x + @length < area.x
    or area.x + area.width < @x
    or @y + @thickness < area.y
    or area.y + area.height < @y
}

// Two marks are separate if there's bare paper between them. Meeting at a corner isn't enough.
pub spec fn are_separate(a: Mark, b: Mark) -> Bool {
  a.y + a.thickness < b.y or b.y + b.thickness < a.y or a.x + a.length < b.x or b.x + b.length < a.x
}

// The rest are about the marks of one staircase.

pub spec fn count_dashes(marks: [Mark], nozzle: Nozzle) -> Int {
  marks.count(mark => mark.nozzle == nozzle and mark.kind == :dash)
}

pub spec fn has_every_dash(marks: [Mark], head: Head) -> Bool {
  every nozzle: Nozzle {
    if head.has(nozzle) { count_dashes(marks, nozzle) == 1 }
  }
}

pub spec fn dashes_have_different_nozzles(marks: [Mark]) -> Bool {
  every later, b in marks {
    every earlier in 0..later {
      marks[earlier].kind == :label or b.kind == :label or marks[earlier].nozzle != b.nozzle
    }
  }
}

// No dash touches another, or a label.
pub spec fn dashes_stand_apart(marks: [Mark]) -> Bool {
  every later, b in marks {
    every earlier in 0..later {
      (marks[earlier].kind == :label and b.kind == :label) or are_separate(marks[earlier], b)
    }
  }
}
