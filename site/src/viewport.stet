// Which part of the page is on the screen.
import extra/gestures { Motion, Placement }
import ./editor

// A scale is in pixels for each dot.
const largest_scale = 32.0

// The share of the stage that's left bare on each side of a whole page.
const padding = 0.05

// A dot within this many pixels of the stage's edge counts as out of view.
const edge = 40.0

// A key moves the view by this many pixels.
const pan_step = 80.0

pub var width = 0.0
pub var height = 0.0

// While this is none, the whole page is in view, whatever its size.
var chosen: Placement? = none

live fitted =
  fit(F64(editor.current.paper.width), F64(editor.current.paper.height), @width, @height)

pub live placement = @chosen else @fitted
pub live can_zoom_in = @placement.scale < largest_scale
pub live can_zoom_out = @chosen is not none

fn fit(page_width: F64, page_height: F64, across: F64, down: F64) -> Placement {
  filling = min(across / page_width, down / page_height) * (1.0 - 2.0 * padding)
  scale = filling.clamp(0.001, largest_scale)
  Placement { x: (across - page_width * scale) / 2.0, y: (down - page_height * scale) / 2.0, scale }
}

pub fn set_size(across: F64, down: F64) {
  @width = across
  @height = down
}

pub fn show_whole_page() { @chosen = none }

// The middle of the view stays on the page, so the page can't be lost.
pub fn follow(motion: Motion) {
  var next = copy @placement
  next.follow(motion, min_scale: @fitted.scale, max_scale: largest_scale)
  if next.scale <= @fitted.scale { return show_whole_page() }
  paper = editor.current.paper
  next.x = next.x.clamp(@width / 2.0 - F64(paper.width) * next.scale, @width / 2.0)
  next.y = next.y.clamp(@height / 2.0 - F64(paper.height) * next.scale, @height / 2.0)
  @chosen = next
}

pub fn zoom(factor: F64) {
  follow(Motion { x: @width / 2.0, y: @height / 2.0, scale: factor })
}

pub fn pan(across: Int, down: Int) {
  follow(Motion { x: 0.0, y: 0.0, dx: -F64(across) * pan_step, dy: -F64(down) * pan_step })
}

pub fn bring_into_view(x: Int, y: Int) {
  (left, top) = (@placement.x + F64(x) * @placement.scale, @placement.y + F64(y) * @placement.scale)
  if edge <= left <= @width - edge and edge <= top <= @height - edge { return }
  follow(Motion { x: 0.0, y: 0.0, dx: @width / 2.0 - left, dy: @height / 2.0 - top })
}

// A page that has changed its size may no longer reach the part that was in view.
task show_resized_page {
  restart on editor.current.paper

  show_whole_page()
}
