// Paints a chart's marks on a canvas.
import browser
import extra/gestures { Placement }
import ./chart { Chart }
import ./layer { Layer }
import ./mark { Mark }

// From this many pixels for each dot, a mark is drawn as the round drops that it's made of.
const drop_scale = 5.0

// A drop spreads a little beyond its own dot.
const drop_size = 1.1

pub fn paint(canvas: HTMLCanvasElement, chart: Chart, layers: [Layer], placement: Placement) {
  ratio = window.device_pixel_ratio
  (width, height) = (F64(canvas.client_width) * ratio, F64(canvas.client_height) * ratio)
  canvas.width = width.round().to_int_clamped(1, 16_384)
  canvas.height = height.round().to_int_clamped(1, 16_384)
  pen = canvas.get_context("2d") else return
  place = Placement {
    x: placement.x * ratio,
    y: placement.y * ratio,
    scale: placement.scale * ratio,
  }

  shows_drops = placement.scale >= drop_scale
  pen.line_cap = :round
  pen.line_width = place.scale * drop_size
  pen.set_line_dash([0.0, place.scale])
  for layer in layers {
    for mark in layer.marks {
      top = place.y + F64(mark.y) * place.scale
      if top + place.scale < 0.0 or top > height { continue }
      color = chart.head.rows[mark.nozzle.row].ink.color
      if shows_drops {
        pen.stroke_style = color
        paint_drops(pen, mark, place, width)
      } else {
        pen.fill_style = color
        paint_line(pen, mark, place, is_dash: layer.block.pattern is :staircase(_))
      }
    }
  }
}

// Edges fall on whole pixels, so a patch has no seams. But dashes are all equally thick, since a
// thinner one would look like a weak nozzle.
fn paint_line(pen: CanvasRenderingContext2D, mark: Mark, place: Placement, is_dash: Bool = false) {
  left = (place.x + F64(mark.x) * place.scale).round()
  top = (place.y + F64(mark.y) * place.scale).round()
  bottom = (place.y + F64(mark.y + 1) * place.scale).round()
  thickness = if is_dash { place.scale.ceil() } else { bottom - top }
  pen.fill_rect(left, top, (F64(mark.length) * place.scale).ceil(), max(thickness, 1.0))
}

// The pen's dashes have no length, so their round ends make a drop at each dot.
fn paint_drops(pen: CanvasRenderingContext2D, mark: Mark, place: Placement, width: F64) {
  first = max(F64(mark.x), (-place.x / place.scale).floor())
  last = min(F64(mark.end() - 1), ((width - place.x) / place.scale).ceil())
  if first > last { return }
  y = place.y + (F64(mark.y) + 0.5) * place.scale
  pen.begin_path()
  pen.move_to(place.x + (first + 0.5) * place.scale, y)
  pen.line_to(place.x + (last + 1.0) * place.scale, y)
  pen.stroke()
}
