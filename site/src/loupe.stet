import browser
import extra/gestures { Placement }
import ./editor
import ./painter { paint }
import ./tracer
import ./viewport

const scale = 7.0

// A close look at the drops round one dot of the page.
pub view Loupe(x: Int, y: Int) {
  task repaint {
    restart on x, y, editor.current, tracer.traced, viewport.width

    await next_draw()
    canvas = document.element("canvas#loupe")
    left = F64(canvas.client_width) / 2.0 - (F64(x) + 0.5) * scale
    top = F64(canvas.client_height) / 2.0 - (F64(y) + 0.5) * scale
    paint(canvas, Placement { x: left, y: top, scale })
  }

  <canvas id="loupe" role="img" aria-label="The mark's dots, enlarged"></canvas>
}
