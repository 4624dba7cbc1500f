part of staircase

// The labels, by which a print names its own nozzles. A flight is one run down the steps, and a gap
// beside flight 17 and under step 3 is nozzle 20.

const step_numbers_top = 14

// The bare dots between a flight's number and its first step.
const flight_number_gap = 4

// Numbers that were any closer than these would run together.
const least_step_spacing = 16
const least_two_digit_spacing = 20
const least_flight_spacing = 12

// A flight goes by its first nozzle's number, which counts from 1.
type Legend = name | step(Size) | flight(Size)

// `row` is the row whose panel it's in, and (x, y) is its top left corner on the page. Until
// `holds` has been asked, that may be off the page.
data Label { row: RowIndex, legend: Legend, text: Caption, x: Int, y: Int }
  where text.size <= 3 and -max_extent <= x <= 9 * max_extent and 0 <= y <= 2 * max_extent

fn Label.right(self) -> Int { @x + caption_width(@text) }

inline fn Staircase.name_label(self, head: Head, area: Area, row: RowIndex) -> Label {
  Label { row, legend: :name, text: head.row_name(row), x: @panel_left(head, area, row), y: area.y }
}

inline fn step_label(area: Area, dash: Mark) -> Label {
  (row, number) = (dash.nozzle.row, dash.nozzle.index)
  Label { row, legend: :step(number), text: "{number}", x: dash.x, y: area.y + step_numbers_top }
}

inline fn flight_label(dash: Mark) -> Label {
  number = dash.nozzle.index + 1
  text: Caption = "{number}"
  x = dash.x - flight_number_gap - caption_width(text)
  Label { row: dash.nozzle.row, legend: :flight(number), text, x, y: dash.y }
}

// The numbers of a nozzle's flight and of its step.
pub fn Staircase.flight_and_step(self, nozzle: Nozzle) -> (Int, Int) {
  claim result.0 + result.1 == nozzle.index + 1
  claim (result.0 - 1) % @steps == 0 and 0 <= result.1 < @steps

  step = nozzle.index % @steps
  (nozzle.index - step + 1, step)
}

// Whether its Steps give such a flight and such a step, numbered or not.
pub fn Staircase.has_flight_and_step(self, flight: Int, step: Int) -> Bool {
  flight >= 1 and (flight - 1) % @steps == 0 and 0 <= step < @steps
}

fn Staircase.holds(self, head: Head, area: Area, label: Label) -> Bool {
  left = @panel_left(head, area, label.row)
  left <= label.x
    and label.right() <= min(left + @panel_width(head, area), area.right())
    and label.y + caption_height <= area.bottom()
}

// How many steps it is from one numbered step to the next. It takes 12 steps for a number to come
// after one that has two digits.
fn Staircase.steps_apart(self, head: Head, area: Area) -> Int {
  spacing = if @steps >= 12 { least_two_digit_spacing } else { least_step_spacing }
  spacing.ceil_div(@step_width(head, area))
}

// A number goes with the first dash of its step or its flight. If that doesn't fit, no other does.
fn Staircase.labels(self, head: Head, area: Area) -> List<Label> {
  claim every label in result { @is_placed(head, area, label) and @holds(head, area, label) }
  claim never panics

  if not @has_labels { return [] }
  steps_apart = @steps_apart(head, area)
  flights_apart = least_flight_spacing.ceil_div(@steps * head.pitch)

  var labels = List<Label>()
  for row in 0..head.rows.size {
    if @rows.has(row) { labels.push(@name_label(head, area, row)) }
  }

  for dash in @dashes(head, area) {
    invariant every label in labels { @is_placed(head, area, label) }

    (flights_above, step) = (dash.nozzle.index / @steps, dash.nozzle.index % @steps)
    if flights_above == 0 and step % steps_apart == 0 { labels.push(step_label(area, dash)) }
    if step == 0 and flights_above % flights_apart == 0 { labels.push(flight_label(dash)) }
  }

  labels.filter(label => @holds(head, area, label))
}

fn labeling_row(head: Head) -> RowIndex { head.rows.find_where(row => row.ink == :black) else 0 }

fn Label.marks(self, head: Head, area: Area) -> List<Mark> {
  require area.x <= @x and @x + caption_width(@text) <= area.right()
  require area.y <= @y < area.bottom()
  claim every mark in result {
    mark.kind == :label and head.has(mark.nozzle) and mark.is_inside(area) and @encloses(mark)
  }

  claim every mark in result { mark.thickness == 1 }

  row = labeling_row(head)
  strokes = caption(@text, @x - area.x, @y - area.y, :joined).map(stroke => (row, stroke))
  fill(head, area, strokes, :label)
}
