import ./editor
import ./tracer { Answer }
import ./viewport

// A nozzle's name, pointing at its mark on the stage.
pub view Callout(answer: Answer?, is_chosen: Bool) {
  shown = answer else return
  hit = shown.hit else return
  place = viewport.placement

  <span
    class="callout"
    class.chosen={is_chosen}
    style.left="{place.x + (F64(shown.x) + 0.5) * place.scale}px"
    style.top="{place.y + F64(hit.mark.y) * place.scale}px"
  >
    {editor.current.head.nozzle_name(shown.nozzle)}
  </span>
}
