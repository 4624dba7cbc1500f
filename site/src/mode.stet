// Which of the jobs the person is doing.
pub table Mode | label: Str {
  head         | "Head"
  layout       | "Layout"
  trace        | "Trace"
}

pub var current = Mode.head

pub fn choose(next: Mode) { @current = next }
