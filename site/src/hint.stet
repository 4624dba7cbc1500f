import ./mode
import ./viewport

// A line on the stage that says what can be done there now.
pub view Hint() {
  <p class="hint">
    match mode.current {
      :head => {
        "The chart follows the head. Found a gap in your print? "
        <button class="link" on.click={mode.choose(:trace)}>"Trace it to its nozzle"</button>
      }
      :layout
        if viewport.can_zoom_out => "Drag a block or its handles. Hold Shift to drag the page."
      :layout => "Drag a block or its handles. Scroll or pinch to zoom in on the dots."
      :trace => "Click a mark to find its nozzle. Scroll or pinch to zoom in on the dots."
    }
  </p>
}
