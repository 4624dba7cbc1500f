// Draws marks on a canvas, at any zoom.
import browser
import extra/gestures { Placement }
import ./mark { Mark }

// From this many pixels for each dot, a mark is drawn as the round drops that it's made of.
const drop_scale = 5.0

// From these scales on, lines are rounded to whole pixels, which sharpens them but distorts small
// lettering. A label is all lettering, and has to be legible with a whole page in view. A ruler is
// mostly ticks, which have to look sharp there, so it's rounded sooner.
const sharp_label_scale = 1.5
const sharp_ruler_scale = 0.8

// A drop spreads a little beyond its own dot.
const drop_size = 1.1

// Everything here is in the screen's own pixels, of which there are `ratio` to a CSS pixel.
pub type Brush {
  pen: CanvasRenderingContext2D,
  place: Placement,
  width: F64,
  height: F64,
  ratio: F64,
}

pub fn Brush.on_blank(canvas: HTMLCanvasElement, placement: Placement) -> Brush? {
  ratio = window.device_pixel_ratio
  (width, height) = (F64(canvas.client_width) * ratio, F64(canvas.client_height) * ratio)

  // Setting a canvas's size wipes it.
  canvas.width = width.round().to_int_clamped(1, 16_384)
  canvas.height = height.round().to_int_clamped(1, 16_384)

  place = Placement {
    x: placement.x * ratio,
    y: placement.y * ratio,
    scale: placement.scale * ratio,
  }

  pen = try canvas.get_context("2d")
  pen.line_cap = :round
  pen.line_width = place.scale * drop_size
  pen.set_line_dash([0.0, place.scale])
  Brush { pen, place, width, height, ratio }
}

fn Brush.left_of(self, x: F64) -> F64 { @place.x + x * @place.scale }
fn Brush.top_of(self, y: Int) -> F64 { @place.y + F64(y) * @place.scale }
fn Brush.height_of(self, mark: Mark) -> F64 { F64(mark.thickness) * @place.scale }

pub fn Brush.can_see(self, mark: Mark) -> Bool {
  @top_of(mark.bottom()) >= 0.0 and @top_of(mark.y) <= @height
}

// The line of pixels where a mark that can be seen begins.
pub fn Brush.pixel_line(self, mark: Mark) -> Int {
  @top_of(mark.y).round().to_int() else panic("the mark is nowhere near the canvas")
}

pub fn Brush.dip(self, color: Str) {
  @pen.fill_style = color
  @pen.stroke_style = color
}

pub fn Brush.draw(self, mark: Mark) {
  if @place.scale >= drop_scale * @ratio { return @draw_drops(mark) }
  (left, top) = (@left_of(F64(mark.x)), @top_of(mark.y))
  length = F64(mark.length) * @place.scale
  match mark.kind {
    // A staircase's dashes are all equally thick, since a thinner one would look like a weak
    // nozzle.
    :dash => @pen.fill_rect(left, top.round(), length, @height_of(mark).ceil())

    // Small lettering can't be read if it's rounded to whole pixels.
    :label if @place.scale < sharp_label_scale => @pen.fill_rect(left, top, length, @place.scale)
    :ruler_line if @place.scale < sharp_ruler_scale =>
      @pen.fill_rect(left, top, length, @place.scale)

    // Other lines meet on whole pixels, so that there are no seams between them.
    else => {
      thickness = max(@top_of(mark.y + 1).round() - top.round(), 1.0)
      @pen.fill_rect(left.round(), top.round(), length.ceil(), thickness)
    }
  }
}

// The pen's dashes have no length, so their round ends make a drop at each dot.
fn Brush.draw_drops(self, mark: Mark) {
  first = max(F64(mark.x), (-@place.x / @place.scale).floor())
  last = min(F64(mark.end() - 1), ((@width - @place.x) / @place.scale).ceil())
  if first > last { return }
  @pen.begin_path()
  for line in mark.y..mark.bottom() {
    y = @top_of(line) + @place.scale / 2.0
    @pen.move_to(@left_of(first + 0.5), y)
    @pen.line_to(@left_of(last + 1.0), y)
  }

  @pen.stroke()
}

// Leaves the marks' places blank, with a border. Marks that touch share one.
pub fn Brush.outline(self, marks: [Mark], color: Str) {
  @cover(marks, color, 3.5 * @ratio)
  @cover(marks, "white", 2.0 * @ratio)
}

fn Brush.cover(self, marks: [Mark], color: Str, rim: F64) {
  @dip(color)
  for mark in marks {
    (left, top) = (@left_of(F64(mark.x)).round() - rim, @top_of(mark.y).round() - rim)
    (width, height) = (F64(mark.length) * @place.scale, @height_of(mark))
    @pen.fill_rect(left, top, width + 2.0 * rim, height + 2.0 * rim)
  }
}
