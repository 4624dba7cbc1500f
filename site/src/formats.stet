// The CSV files that a chart exports as. No field holds typed text, so none needs quoting.
import ./coverage { Coverage, dots_of }
import ./head { Head, Nozzle }
import ./layer { Layer }
import ./mark { Mark }
import ./report { Entry }

part exported

const dot_columns = "x,y,ink,row,nozzle,head_x,head_y"

fn nozzle_fields(head: Head, nozzle: Nozzle) -> Text {
  "{head.rows[nozzle.row].ink.name},{head.row_name(nozzle.row)},{nozzle.index + 1}"
}

// Where the top of the head's first row has to be, for a nozzle to be over a dot.
fn head_position(head: Head, nozzle: Nozzle, x: Int, y: Int) -> (Int, Int) {
  claim result.0 + nozzle.row * head.row_gap == x
  claim result.1 + head.rows[nozzle.row].offset + nozzle.index * head.pitch == y

  (x - nozzle.row * head.row_gap, y - head.depth_of(nozzle))
}

// This has a line for each time that a nozzle fires. That can be millions, so the text is handed
// over in pieces.
pub fn write_dots_csv(head: Head, layers: [Layer], write: fn(Str), piece_lines: Int = 5000) {
  var piece = "{dot_columns}\n", lines = 0
  for layer in layers {
    for mark in layer.marks {
      piece.add(dot_lines(head, mark))
      lines += mark.dot_count()
      if lines < piece_lines { continue }
      write(replace(edit piece, ""))
      lines = 0
    }
  }

  write(piece)
}

fn dot_lines(head: Head, mark: Mark) -> Text {
  claim result == dots_in(mark).map(dot => dot_line(head, dot)).join("")

  var lines = List<Text>()
  for y in mark.y..mark.bottom() {
    invariant spell(lines, head, range_list(mark.y, y).flat_map(done => dots_along(mark, done)))

    lines.append(lines_along(head, mark, y))
  }

  prove every at, line in lines { line == dot_line(head, dots_in(mark)[at]) }
  lines.join("")
}

fn lines_along(head: Head, mark: Mark, y: Int) -> List<Text> {
  claim spell(result, head, dots_along(mark, y))

  (head_x, head_y) = head_position(head, mark.nozzle, mark.x, y)
  (middle, end) = (",{y},{nozzle_fields(head, mark.nozzle)},", ",{head_y}\n")
  List.filled_by(mark.length, dot => "{mark.x + dot}{middle}{head_x + dot}{end}")
}

// This has a line for each line of each mark, which is that of its first dot and then its length.
pub fn runs_csv(head: Head, layers: [Layer]) -> Text {
  claim result
    == "{dot_columns},length\n"
      + layers.flat_map(layer => layer.marks.flat_map(mark => run_lines(head, mark)))

  var csv = "{dot_columns},length\n"
  for layer in layers {
    for mark in layer.marks { add_runs(edit csv, head, mark) }
  }

  csv
}

fn add_runs(edit csv: Text, head: Head, mark: Mark) {
  claim csv == old csv + run_lines(head, mark)

  nozzle = nozzle_fields(head, mark.nozzle)
  for y in mark.y..mark.bottom() {
    invariant csv == old csv + range_list(mark.y, y).flat_map(done => run_line(head, mark, done))

    (head_x, head_y) = head_position(head, mark.nozzle, mark.x, y)
    csv.add("{mark.x},{y},{nozzle},{head_x},{head_y},{mark.length}\n")
  }
}

pub fn nozzles_csv(head: Head, entries: [Entry]) -> Text {
  var csv = "ink,row,nozzle,firings,tested,missing\n"
  for entry in entries {
    nozzle = nozzle_fields(head, entry.nozzle)
    csv.add("{nozzle},{entry.firings},{entry.standing == :tested},{entry.is_missing}\n")
  }

  csv
}
