// The page as it will print, to pan and zoom.
import browser
import extra/gestures
import extra/zoomable/buttons
import ./callout { Callout }
import ./editor
import ./frames { Frames }
import ./hint { Hint }
import ./mode
import ./painter { paint }
import ./pointing
import ./tracer
import ./viewport

fn watch_size(element: HTMLElement) {
  ResizeObserver(_ => viewport.set_size(F64(element.client_width), F64(element.client_height)))
    .observe(element)
}

pub view Stage() {
  task repaint {
    restart on editor.current, tracer.traced, viewport.placement, viewport.width, viewport.height

    await next_draw()
    canvas = document.element("canvas#ink")
    paint(canvas, viewport.placement)
  }

  live place = viewport.placement

  <section class="stage" aria-label="Test page">
    <Hint/>
    <div
      id="surface"
      class.tracing={mode.current == :trace}
      on.mount={watch_size(element)}
      on.pointerdown={pointing.press(event)}
      on.pointermove={pointing.move(event)}
      on.pointerup={pointing.lift(event)}
      on.pointercancel={pointing.interrupt(event)}
      on.pointerleave={tracer.hover(none)}
      on.wheel.prevent={viewport.follow(gestures.wheel(event, always_zooms: true))}
    >
      <div
        class="paper"
        data-width={editor.current.paper.width}
        style.left="{@place.x}px"
        style.top="{@place.y}px"
        style.width="{F64(editor.current.paper.width) * @place.scale}px"
        style.height="{F64(editor.current.paper.height) * @place.scale}px"
      ></div>
      <canvas id="ink" role="img" aria-label="The chart's dots"></canvas>
      if mode.current != :trace { <Frames on.grab={pointing.grab(value.0, value.1)}/> }
      <Callout answer={tracer.answer} is_chosen={true}/>
      if tracer.hovered?.nozzle != tracer.traced {
        <Callout answer={tracer.hovered} is_chosen={false}/>
      }
    </div>
    <buttons.Buttons
      can_zoom_in={viewport.can_zoom_in}
      can_zoom_out={viewport.can_zoom_out}
      on.zoom={viewport.zoom(value)}
    />
  </section>
}
