part of staircase

// What has to hold of a staircase's labels.

// Printed labels never lie. Take a panel's name, a flight's number in its gutter, and a step's
// number. The dash on that flight and under that step is the named row's, and the numbers add up to
// its nozzle's. They're that nozzle's flight and step, so typed_sums.stet shows that they can be
// typed.
pub proof fn labels_never_lie(
  stairs: Staircase,
  head: Head,
  area: Area,
  name: Label,
  flight: Label,
  step: Label,
  dash: Mark,
) {
  require stairs.marks(head, area).has(dash) and dash.kind == :dash

  require every label in [name, flight, step] { stairs.labels(head, area).has(label) }
  claim stairs.tell_the_truth(head, area, name, flight, step, dash)

  numbers_add_up(stairs, head, area, name, flight, step, dash.nozzle)
}

// This goes by where the labels are on the paper, as a reader would.
spec fn Staircase.tell_the_truth(
  self,
  head: Head,
  area: Area,
  name: Label,
  flight: Label,
  step: Label,
  dash: Mark,
) -> Bool {
  (:name, :flight(first), :step(number)) =
    (name.legend, flight.legend, step.legend) else return true
  is_in_panel = name.x <= flight.x < dash.x < name.x + @panel_width(head, area)
  is_on_flight = flight.y <= dash.y < flight.y + @steps * head.pitch
  if is_in_panel and is_on_flight and dash.x == step.x {
    (name.text, flight.text, step.text) == (head.row_name(dash.nozzle.row), "{first}", "{number}")
      and first + number == dash.nozzle.index + 1
      and @flight_and_step(dash.nozzle) == (first, number)
  } else {
    true
  }
}

// Two step numbers of a staircase have at least 6 bare dots between them, where two digits of one
// number have 2.
pub proof fn step_numbers_stand_apart(
  stairs: Staircase,
  head: Head,
  area: Area,
  a: Label,
  b: Label,
) {
  require stairs.labels(head, area).has(a) and stairs.labels(head, area).has(b)
  require a.legend is :step(_) and b.legend is :step(_) and a != b
  claim a.right() + 6 <= b.x or b.right() + 6 <= a.x

  if a.x <= b.x {
    number_clears_the_next(stairs, head, area, a, b)
  } else {
    number_clears_the_next(stairs, head, area, b, a)
  }
}

// Whether a label is where README.md puts it, and says what it should.
spec fn Staircase.is_placed(self, head: Head, area: Area, label: Label) -> Bool {
  left = @panel_left(head, area, label.row)
  @has_labels and label.row < head.rows.size and @rows.has(label.row) and match label.legend {
    :name => label.text == head.row_name(label.row) and (label.x, label.y) == (left, area.y)
    :step(number) => label.text == "{number}"
      and number < @steps
      and number % @steps_apart(head, area) == 0
      and (label.x, label.y) == (left + 32 + number * @step_width(head, area), area.y + 14)
    :flight(first) => label.text == "{first}"
      and first >= 1
      and (first - 1) % @steps == 0
      and label.right() + 4 == left + 32
      and label.y == area.y + 28 + head.rows[label.row].offset + (first - 1) * head.pitch
  }
}

spec fn Label.encloses(self, mark: Mark) -> Bool {
  @x <= mark.x and mark.end() <= @right() and @y <= mark.y and mark.bottom() <= @y + caption_height
}

spec fn Label.is_apart_from(self, dash: Mark) -> Bool {
  @right() < dash.x or dash.end() < @x or @y + caption_height < dash.y
}

proof fn numbers_add_up(
  stairs: Staircase,
  head: Head,
  area: Area,
  name: Label,
  flight: Label,
  step: Label,
  nozzle: Nozzle,
) {
  require stairs.is_for(head, nozzle) and stairs.is_placed(head, area, name)
  require stairs.is_placed(head, area, flight) and stairs.is_placed(head, area, step)
  require stairs.holds(head, area, flight)

  spec dash = stairs.dash(head, area, nozzle)
  claim stairs.tell_the_truth(head, area, name, flight, step, dash)

  (:name, :flight(first), :step(number)) = (name.legend, flight.legend, step.legend) else return
  if not name.x <= flight.x < dash.x < name.x + stairs.panel_width(head, area) { return }
  if not flight.y <= dash.y < flight.y + stairs.steps * head.pitch or dash.x != step.x { return }

  // Panels don't overlap, so all three are in the dash's.
  prove name.row == nozzle.row
  prove flight.row == nozzle.row
  prove step.row == nozzle.row
  prove number == nozzle.index % stairs.steps
  prove first - 1 <= nozzle.index < first - 1 + stairs.steps
}

proof fn number_clears_the_next(stairs: Staircase, head: Head, area: Area, a: Label, b: Label) {
  require stairs.is_placed(head, area, a) and stairs.holds(head, area, a)
  require stairs.is_placed(head, area, b) and stairs.holds(head, area, b)
  require a.legend is :step(_) and b.legend is :step(_) and a != b and a.x <= b.x
  claim a.right() + 6 <= b.x

  (:step(first), :step(next)) = (a.legend, b.legend) else return
  if a.row != b.row { return }
  prove first < next
  prove next - first >= stairs.steps_apart(head, area)
  prove b.x - a.x >= if stairs.steps >= 12 { 20 } else { 16 }
  prove caption_width(a.text) == if first < 10 { 6 } else { 14 }
}

// Names and steps' numbers are above every dash, and flights' numbers are in the gutters.
proof fn label_misses_dash(
  stairs: Staircase,
  head: Head,
  area: Area,
  label: Label,
  nozzle: Nozzle,
) {
  require stairs.is_for(head, nozzle) and stairs.is_placed(head, area, label)
  require stairs.holds(head, area, label)
  claim label.is_apart_from(stairs.dash(head, area, nozzle))
}
