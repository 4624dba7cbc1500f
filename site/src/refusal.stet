// Why a file can't be read as a chart.
import json { Json }
import ./area { Paper }
import ./block { Block }
import ./chart { max_blocks }
import ./head { Head, Nozzle, max_rows }

pub const not_a_chart = "isn't a chart file that this page can open"

// A chart's fields, without the rules that tie them together.
data Parts is Json {
  head: Head,
  paper: Paper,
  blocks: List<Block> = [],
  missing: List<Nozzle> = [],
}

// Gives one reason, in words that follow the file's name.
pub fn why_refused(file: Str) -> Text {
  parts = json.decode<Parts>(file) catch error { return why_unreadable(file, error) }
  if parts.blocks.size > max_blocks {
    "breaks a limit: a page holds up to {max_blocks} blocks"
  } else if not parts.blocks.all(block => parts.paper.holds(block.area)) {
    "has a block off the page"
  } else if not parts.blocks.all(block => block.pattern.suits(parts.head)) {
    "names a row that its head lacks"
  } else if not parts.missing.all(nozzle => parts.head.has(nozzle)) {
    "names a nozzle that its head lacks"
  } else {
    not_a_chart
  }
}

fn why_unreadable(file: Str, error: json.Error) -> Text {
  // The reader doesn't count a null as having the wrong form, but it's no matter of limits either.
  is_null = error.offset is some(at) and file.bytes[at..].starts_with("null")
  if error.cause != :invalid or error.has_wrong_form() or is_null {
    not_a_chart
  } else if error.path == "head" {
    "breaks a limit: a head has 1 to {max_rows} rows"
  } else {
    "breaks a limit: {error.path} {error.reason}"
  }
}
