part of gaps

// What has to hold of the gaps that are typed.

spec fn names(chart: Chart, entry: Str, nozzle: Nozzle) -> Bool {
  not entry.is_blank()
    and read_entry(chart, entry.trim().upper_ascii()) returns named
    and named.has(nozzle)
}

spec fn is_acceptable(chart: Chart, entry: Str) -> Bool {
  entry.is_blank() or read_entry(chart, entry.trim().upper_ascii()) succeeds
}

// Whether a staircase of the chart has the nozzle beside that flight and under that step.
spec fn is_read_as(chart: Chart, nozzle: Nozzle, flight: Int, step: Int) -> Bool {
  any block in chart.blocks {
    block.pattern is :staircase(stairs)
      and stairs.is_for(chart.head, nozzle)
      and stairs.flight_and_step(nozzle) == (flight, step)
  }
}

// A row's name and a sum are accepted just when that's how the chart names a nozzle, and they mark
// just that one.
pub proof fn a_sum_names_its_nozzle(
  chart: Chart,
  nozzle: Nozzle,
  flight: u16,
  step: u16,
  typed: Str,
) {
  spec head = chart.head

  require head.has(nozzle) and Int(flight) + step == nozzle.index + 1
  require typed == "{head.row_name(nozzle.row)} {flight}+{step}"

  claim (read_gaps(chart, typed) succeeds) == is_read_as(chart, nozzle, flight, step)
  claim if read_gaps(chart, typed) returns nozzles {
    every other: Nozzle { nozzles.has(other) == (other == nozzle) }
  }

  name_is_plain(head, nozzle.row)
  prove every byte in typed.bytes { byte != ',' and byte is not 'a'..='z' }
  prove typed.parts(',') == [typed]
  prove typed.trim() == typed
  prove typed.upper_ascii() == typed
  entry_reads(chart, nozzle, flight, step, typed)
}

proof fn entry_reads(chart: Chart, nozzle: Nozzle, flight: u16, step: u16, typed: Str) {
  spec head = chart.head

  require head.has(nozzle) and Int(flight) + step == nozzle.index + 1
  require typed == "{head.row_name(nozzle.row)} {flight}+{step}"

  claim (read_entry(chart, typed) succeeds) == is_read_as(chart, nozzle, flight, step)
  claim if read_entry(chart, typed) returns named { named == [nozzle] }

  name = head.row_name(nozzle.row)
  prove typed.bytes.find_in(after_name) == name.size
  prove typed[name.size..].trim() == "{flight}+{step}"
  sum_reads(flight, step)
  row_found(head, nozzle.row)
  prove has_sum(chart, nozzle.row, flight, step) == is_read_as(chart, nozzle, flight, step)
}

proof fn sum_reads(flight: u16, step: u16) {
  spec total = Int(flight) + step
  claim read_span("{flight}+{step}") is some(span)
    and (span.first, span.last) == (total, total)
    and span.sum == some((Int(flight), Int(step)))
}

proof fn name_is_plain(head: Head, row: Size) {
  require row < head.rows.size
  claim head.row_name(row).size >= 1
  claim every byte in head.row_name(row).bytes { byte is 'A'..='Z' | '0'..='9' }
}

// Rows that share an ink have different numbers, and no two inks have the same code.
proof fn names_differ(head: Head, earlier: Size, row: Size) {
  require earlier < row < head.rows.size
  claim head.row_name(earlier) != head.row_name(row)

  ink = head.rows[row].ink
  if head.rows[earlier].ink == ink {
    // Rows that share an ink have different numbers.
    prove head.rows[..earlier].count(it => it.ink == ink)
      < head.rows[..row].count(it => it.ink == ink)
  }
}

proof fn row_found(head: Head, row: Size) {
  require row < head.rows.size
  claim find_row(head, head.row_name(row)) == row

  prove every earlier in 0..row { head.row_name(earlier) != head.row_name(row) } by {
    names_differ(head, earlier, row)
  }
}
