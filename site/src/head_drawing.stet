// The face of the head, laid on its side. Distances along the rows are to scale.
import ./head { Head, Nozzle }

const width = 300.0
const left = 34.0
const right = 14.0
const row_height = 14.0
const rim = 16.0

fn pixels_per_dot(head: Head) -> F64 { min((width - left - right) / F64(head.swath()), 6.0) }

fn row_y(row: Int) -> F64 { rim + F64(row) * row_height }

pub view HeadDrawing(head: Head, ringed: Nozzle? = none) {
  live scale = pixels_per_dot(head)
  live spacing = F64(head.pitch) * @scale
  live height = row_y(head.rows.size - 1) + rim

  <svg class="head" viewBox="0 0 {width} {@height}" role="img" aria-label="The head's nozzles">
    <rect class="plate" x="0.5" y="0.5" width={width - 1.0} height={@height - 1.0} rx="8"/>
    for at, row in head.rows key at {
      start = left + F64(row.offset) * @scale
      <text x="9" y={row_y(at) + 3.0}>{head.row_name(at)}</text>

      // Each dash of this line has no length, so its round ends make one nozzle.
      <line
        x1={start}
        x2={start + (F64(row.nozzles) - 0.5) * @spacing}
        y1={row_y(at)}
        y2={row_y(at)}
        stroke={row.ink.color}
        stroke-width={(@spacing * 0.7).clamp(1.2, 6.0)}
        stroke-dasharray="0 {@spacing}"
      />
    }
    if ringed is some(nozzle) {
      <circle
        class="ring"
        cx={left + F64(head.depth_of(nozzle)) * @scale}
        cy={row_y(nozzle.row)}
        r="5"
      />
    }
  </svg>
}
