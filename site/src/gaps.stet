// Reading a print's gaps as they're typed, such as "K2 17+3, K2-20, C-5 to 7".
import ./chart { Chart }
import ./head { Head, Nozzle }

part typed_sums

pub table Fault | reason: Str {
  unreadable    | "can't be read. Write a gap like K2 17+3, K2-20 or C-5 to 7"
  falling       | "can't be read, since a run has to rise"
  no_row        | "names a row that the head lacks"
  no_sum        | "can't be used, since the chart has no such flight or step"
  no_nozzle     | "names a nozzle that the head lacks"
}

pub data BadEntry { entry: Text, fault: Fault }

// An entry's first and last nozzle numbers, and its flight and step if it's a sum.
data Span { first: Int, last: Int, sum: (Int, Int)? = none }

const after_name = ascii_set(" \t-")

// Each nozzle comes once, in the order in which it's first named. Fails at the first bad entry.
pub fn read_gaps(chart: Chart, text: Str) -> List<Nozzle> {
  claim succeeds == every entry in text.parts(',') { is_acceptable(chart, entry) }
  claim if succeeds {
    every nozzle in result { chart.head.has(nozzle) }
  }

  claim if succeeds {
    every nozzle: Nozzle {
      result.has(nozzle) == any entry in text.parts(',') { names(chart, entry, nozzle) }
    }
  }

  var nozzles = Set<Nozzle>()
  entries = text.split(',').list()
  for at, entry in entries {
    invariant every done in entries[..at] { is_acceptable(chart, done) }
    invariant every nozzle: Nozzle {
      nozzles.has(nozzle) == any done in entries[..at] { names(chart, done, nozzle) }
    }

    if entry.is_blank() { continue }
    named = read_entry(chart, entry.trim().upper_ascii()) catch fault {
      fail BadEntry { entry: entry.trim(), fault }
    }

    nozzles.extend(named)
  }

  nozzles.keys()
}

fn read_entry(chart: Chart, entry: Str) -> List<Nozzle> {
  name_end = entry.bytes.find_in(after_name) else fail Fault.unreadable
  rest = entry[name_end..].trim()
  Span { first, last, sum } = read_span(rest.strip_prefix("-") else rest) else fail Fault.unreadable
  if last < first { fail Fault.falling }

  row = find_row(chart.head, entry[..name_end]) else fail Fault.no_row
  if sum is some((flight, step)) and not has_sum(chart, row, flight, step) { fail Fault.no_sum }
  if first < 1 or last > chart.head.rows[row].nozzles { fail Fault.no_nozzle }
  List.filled_by(last - first + 1, at => Nozzle { row, index: first - 1 + at })
}

// One staircase has to give both numbers, or a slip in typing would mark a working nozzle.
fn has_sum(chart: Chart, row: Int, flight: Int, step: Int) -> Bool {
  chart.blocks.any(block => {
    :staircase(stairs) = block.pattern else return false
    stairs.rows.has(row) and stairs.has_flight_and_step(flight, step)
  })
}

fn find_row(head: Head, name: Str) -> Int? {
  claim if result is some(row) { 0 <= row < head.rows.size and head.row_name(row) == name }
  claim every row in 0..(result else head.rows.size) { head.row_name(row) != name }
  claim never panics

  for row in 0..head.rows.size {
    if head.row_name(row) == name { return row }
  }

  none
}

// Reads "20", "17+3" or "5 TO 7". A run's ends can't be sums, since "1+3 TO 5" could end at a step
// or at a nozzle.
fn read_span(text: Str) -> Span? {
  if text.cut_text("TO") is (from, some(to)) {
    return Span { first: try read_number(from), last: try read_number(to) }
  }

  (before, after) = text.cut('+')
  number = try read_number(before)
  step = try read_number(after else return Span { first: number, last: number })
  total = try number.checked_add(step)
  Span { first: total, last: total, sum: (number, step) }
}

fn read_number(text: Str) -> Int? { text.trim().parse_digits(10) }
