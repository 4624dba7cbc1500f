// Every nozzle's figures, to sort and search.
import fields
import extra/data_table { DataTable, column }
import ./editor
import ./head { Head, Nozzle }
import ./popup { Popup }
import ./report { Entry }
import ./tracer

data Line {
  name: Text,
  row: Int,
  index: Int,
  ink: Text,
  firings: Int,
  standing: Text,
  on_print: Text,
}

pub Line is fields.Fields

fn line_for(head: Head, entry: Entry) -> Line {
  Line {
    name: head.nozzle_name(entry.nozzle),
    row: entry.nozzle.row,
    index: entry.nozzle.index,
    ink: head.rows[entry.nozzle.row].ink.label,
    firings: entry.firings,
    standing: entry.standing.label,
    on_print: if entry.is_missing { "Missing" } else { "" },
  }
}

pub view NozzleTable(on.close) {
  live lines = editor.entries.map(entry => line_for(editor.current.head, entry))
  live columns = [
    column("name", "Nozzle"),
    column("ink", "Ink", filter: true),
    column("firings", "Firings", numeric: true),
    column("standing", "Coverage", filter: true),
    column("on_print", "On the print"),
  ]
  live table = data_table.table(@lines, line => line.name, @columns, is_paged: false)

  fn pick(line: Line) {
    tracer.show(Nozzle { row: line.row, index: line.index })
    on.close()
  }

  <Popup title="Nozzles" on.close={on.close()}>
    <DataTable
      table={@table}
      label="Nozzles"
      cards={false}
      style.height="55vh"
      style.max-height="55vh"
    >
      view cell(line, field) {
        if field == "name" {
          <button class="link" aria-label="Trace {line.name}" on.click={pick(line)}>
            {line.name}
          </button>
        } else {
          "{@table.cell_text(line, field)}"
        }
      }
    </DataTable>
  </Popup>
}
