// The nozzle that's being traced. Only the question is stored. A nozzle that was chosen by name is
// followed as its marks move, but the trace of a place ends when the blocks change. A change of the
// head ends either.
import ./area { max_extent }
import ./editor
import ./gaps { read_gaps }
import ./head { Nozzle }
import ./messages
import ./mode
import ./tracing { Hit, Reach, best_mark, nearest_mark }
import ./viewport

// How far a click may be from a mark.
const reach_pixels = 14.0

type Question = nothing | spot(x: Int, y: Int) | nozzle(Nozzle)

// (x, y) is a dot of the mark. A nozzle that never fires has no mark.
pub data Answer { nozzle: Nozzle, hit: Hit?, x: Int, y: Int }

var question = Question.nothing
var pointer: (F64, F64)? = none

pub live answer: Answer? = if mode.current == :trace { answer_to(@question) } else { none }
pub live traced = @answer?.nozzle
pub live is_missing = @traced is some(nozzle) and editor.current.missing.has(nozzle)

// This is what a click would find.
pub live hovered: Answer? = if mode.current == :trace and @pointer is some((left, top)) {
  answer_to(question_at(left, top))
} else {
  none
}

fn answer_to(asked: Question) -> Answer? {
  match asked {
    :nothing => none
    :spot(x, y) => {
      hit = try nearest_mark(editor.layers, x, y, 0)
      Answer { nozzle: hit.mark.nozzle, hit, x, y }
    }
    :nozzle(nozzle) => {
      if not editor.current.head.has(nozzle) { return none }
      hit = best_mark(editor.layers, nozzle)
      (x, y) = hit.map(it => (it.mark.middle(), it.mark.y)) else (0, 0)
      Answer { nozzle, hit, x, y }
    }
  }
}

// The dot of a mark that's nearest to a pixel of the stage.
fn question_at(left: F64, top: F64) -> Question {
  (across, down) = viewport.placement.point_under(left, top)
  x = across.floor().to_int_clamped(-max_extent, 2 * max_extent)
  y = down.floor().to_int_clamped(-max_extent, 2 * max_extent)
  reach = (reach_pixels / viewport.placement.scale).ceil().to_int_clamped(1, max_extent)
  question_near(x, y, reach)
}

fn question_near(x: Int, y: Int, reach: Reach) -> Question {
  hit = nearest_mark(editor.layers, x, y, reach) else return :nothing
  :spot(hit.mark.nearest_x(x), hit.mark.nearest_y(y))
}

pub fn click(left: F64, top: F64) { @question = question_at(left, top) }

// A typed place is often a guess, so this looks much further than a click does.
pub fn show_nearest(x: Int, y: Int) {
  @question = question_near(x, y, max_extent)
  if @question is :spot(left, top) { viewport.bring_into_view(left, top) }
}

pub fn hover(pixel: (F64, F64)?) { @pointer = pixel }

pub fn clear() { @question = :nothing }

pub fn show(nozzle: Nozzle) {
  mode.choose(:trace)
  @question = :nozzle(nozzle)
  if best_mark(editor.layers, nozzle) is some(hit) {
    viewport.bring_into_view(hit.mark.middle(), hit.mark.y)
  }
}

// Moves to a neighbor, by rows and by nozzles.
pub fn step(rows: Int, nozzles: Int) {
  from = @traced else return
  row = (from.row + rows).clamp(0, editor.current.head.rows.size - 1)
  index = (from.index + nozzles).clamp(0, editor.current.head.rows[row].nozzles - 1)
  show(Nozzle { row, index })
}

pub fn toggle_missing() {
  nozzle = @traced else return
  editor.change(chart => chart.set_missing(nozzle, not chart.missing.has(nozzle)))
}

// Marks the typed gaps as missing, and traces the first. Returns false if it has marked none.
pub fn mark_gaps(text: Str) -> Bool {
  nozzles = read_gaps(editor.current, text) catch bad {
    messages.show("“{bad.entry}” {bad.fault.reason}.", kind: :warning)
    return false
  }

  first = nozzles.first() else return false
  if not editor.change(chart => chart.add_missing(nozzles)) { return false }
  show(first)
  true
}

// With another head, the same dot or the same position in the head may be another nozzle's.
task let_go {
  restart on editor.current.head

  clear()
}

// With other blocks, the same dot may be another nozzle's.
task let_go_of_spot {
  restart on editor.current.blocks

  if @question is :spot(_, _) { clear() }
}
