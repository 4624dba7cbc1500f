// The outlines by which blocks are picked up, and the selected one's handles.
import ./editor
import ./grip { Grip }
import ./naming { block_name }
import ./viewport

pub view Frames(on.grab: (Int, Grip)) {
  live place = viewport.placement

  for at, block in editor.current.blocks key at {
    area = block.area
    <div
      class="frame"
      class.selected={editor.selected == at}
      style.left="{@place.x + F64(area.x) * @place.scale}px"
      style.top="{@place.y + F64(area.y) * @place.scale}px"
      style.width="{F64(area.width) * @place.scale}px"
      style.height="{F64(area.height) * @place.scale}px"
    >
      <span class="tag">
        {block_name(editor.current.blocks, at)}<small>" {area.width} × {area.height}"</small>
      </span>
      for part in Grip.all {
        if part == :body or editor.selected == at {
          <div class="grip {part.name}" on.pointerdown={on.grab((at, part))}></div>
        }
      }
    </div>
  }
}
