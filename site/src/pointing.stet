// What the pointer does on the stage. It drags a block that it has grabbed, or else moves the view.
import browser
import extra/gestures
import ./editor
import ./grip { Grip, snap }
import ./mode
import ./tracer
import ./viewport

const main_button = 0
const menu_button = 2

var pointers = gestures.Pointers()

// A block's frame hears of a press just before the stage does, and leaves word here.
var grabbed: (Int, Grip)? = none

// Where the drag began, in dots. Pixels wouldn't do, since the view can zoom meanwhile.
var origin = (0.0, 0.0)

pub fn grab(at: Int, grip: Grip) { @grabbed = (at, grip) }

pub fn press(event: PointerEvent) {
  held = @grabbed.take()
  if event.button == menu_button { return }
  @pointers.press(event)

  // A second finger turns a drag into a pinch.
  editor.cancel_drag()
  if @pointers.count() > 1 or event.button != main_button or event.shift { return }

  // A finger leaves the focus in a field, which would be removed before it reported what was typed.
  // So this touch only ends the typing.
  if document.query_selector("aside input:focus") is some(field) and (event.touch or event.pen) {
    return field.blur()
  }

  (at, grip) = held else return editor.select(none)
  mode.choose(:layout)
  @origin = viewport.placement.point_under(event.x, event.y)
  editor.begin_drag(at, grip)
}

pub fn move(event: PointerEvent) {
  tracer.hover((event.x, event.y))
  motion = @pointers.move(event) else return
  if not editor.is_dragging { return viewport.follow(motion) }
  (x, y) = viewport.placement.point_under(event.x, event.y)
  editor.drag_by(snap(x - @origin.0), snap(y - @origin.1))
}

pub fn lift(event: PointerEvent) {
  is_click = @pointers.lift(event)
  if is_click and mode.current == :trace { tracer.click(event.x, event.y) }
  editor.finish_drag()
}

pub fn interrupt(event: PointerEvent) {
  @pointers.cancel(event)
  editor.cancel_drag()
}
