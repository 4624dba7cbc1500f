// The form that describes the head.
import icons { Icon }
import widgets/menus
import ./block_actions { change_and_warn }
import ./chart { Chart }
import ./editor
import ./fitting { change_head }
import ./head {
  Head, Ink, Row, max_dpi, max_nozzles, max_offset, max_pitch, max_row_gap, max_rows, min_dpi,
}
import ./head_drawing { HeadDrawing }
import ./messages
import ./presets
import ./standard_layout { standard_chart }
import ./whole_number { WholeNumber }

// Changes the head, has the blocks follow it, and says what that cost. Returns whether the change
// was made.
fn edit_head(make_change: fn(edit Chart)) -> ignorable Bool {
  missing_before = editor.current.missing.size
  if not change_and_warn(chart => change_head(edit chart, make_change)) { return false }
  report_dropped_nozzles(missing_before - editor.current.missing.size)
  true
}

fn open_sample(head: Head) {
  report_dropped_nozzles(editor.current.missing.size)
  editor.open(standard_chart(head))
}

// The list of missing nozzles is on another panel, where nobody would see them go.
fn report_dropped_nozzles(lost: Int) {
  if lost == 0 { return }
  nozzles = lost.with_noun("nozzle", "nozzles")
  messages.show(
    "That took {nozzles} off your list of missing ones. Undo restores the list.",
    kind: :warning,
  )
}

fn describe(make_change: fn(edit Head)) {
  var head = copy editor.current.head
  make_change(edit head)
  edit_head(chart => chart.set_head(head))
}

// The new row is like the last, but has an ink that the head hasn't got yet.
fn add_row(edit head: Head) {
  ink = Ink.all.first_where(it => not head.rows.any(row => row.ink == it)) else :black
  head.rows.push(Row { ..head.rows[head.rows.size - 1], ink })
}

fn remove_row(row: Int) {
  (name, block_count) = (editor.current.head.row_name(row), editor.current.blocks.size)
  if not edit_head(chart => chart.remove_row(row)) { return }
  lost = block_count - editor.current.blocks.size
  if lost > 0 {
    messages.show("Removed row {name}, and {lost.with_noun("block", "blocks")} that needed it.")
  }
}

pub view HeadPanel() {
  live head = editor.current.head

  <section class="group">
    <header><h2>"Describe the head"</h2><PresetMenu/></header>
    <HeadDrawing head={@head}/>
    <div class="fields">
      <label class="wide-field">
        "Name"
        <input maxlength="60" value={@head.name} on.change={describe(it => it.name = copy value)}/>
      </label>
      <WholeNumber
        name="Dots per inch"
        number={@head.dpi}
        least={min_dpi}
        most={max_dpi}
        on.change={describe(it => it.dpi = value)}
      />
      <WholeNumber
        name="Nozzle pitch"
        number={@head.pitch}
        least={1}
        most={max_pitch}
        on.change={describe(it => it.pitch = value)}
        data-tip="Dots from one nozzle to the next in its row"
      />
      <WholeNumber
        name="Row spacing"
        number={@head.row_gap}
        least={1}
        most={max_row_gap}
        on.change={describe(it => it.row_gap = value)}
        data-tip="Dots from one row to the next"
      />
    </div>
    <p class="note" id="head-facts">
      "Nozzles are {(@head.millimeters(@head.pitch) * 1000.0).to_fixed(0)} µm apart. "
      "One pass covers {@head.swath().with_noun("dot", "dots")}, "
      "or {@head.millimeters(@head.swath()).to_fixed(1)} mm."
    </p>
  </section>
  <section class="group">
    <header>
      <h2>"Rows"</h2>
      <button class="small" disabled={@head.rows.size == max_rows} on.click={describe(add_row)}>
        <Icon name={icons.plus}/>"Add a row"
      </button>
    </header>
    <div class="rows" tabindex="-1">
      <div class="head-row note" aria-hidden="true">
        <span></span><span>"Ink"</span><span>"Nozzles"</span>
        <span data-tip="Dots from the top of the head to the row's first nozzle">"Offset"</span>
      </div>
      for at, row in @head.rows key at {
        <RowFields at={at} row={row} name={@head.row_name(at)} is_alone={@head.rows.size == 1}/>
      }
    </div>
  </section>
}

view RowFields(at: Int, row: Row, name: Str, is_alone: Bool) {
  <div class="head-row">
    <b><span class="inked swatch" style.color={row.ink.color}></span>{name}</b>
    <select
      aria-label="Ink of {name}"
      value={row.ink}
      on.change={describe(it => it.rows[at].ink = value)}
    >
      for ink in Ink.all { <option value={ink.name}>{ink.label}</option> }
    </select>
    <WholeNumber
      name="Nozzles in {name}"
      hides_label={true}
      number={row.nozzles}
      least={1}
      most={max_nozzles}
      on.change={describe(it => it.rows[at].nozzles = value)}
    />
    <WholeNumber
      name="Offset of {name}"
      hides_label={true}
      number={row.offset}
      least={0}
      most={max_offset}
      on.change={describe(it => it.rows[at].offset = value)}
    />
    <button
      class="ghost icon small"
      aria-label="Remove row {name}"
      disabled={is_alone}
      on.click={remove_row(at)}
    >
      <Icon name={icons.x}/>
    </button>
  </div>
}

view PresetMenu() {
  <menus.Menu class="small">
    view label() { "Samples" <Icon name={icons.chevron_down}/> }
    for preset in presets.all key preset.head.name {
      <menus.MenuItem aria-label={preset.head.name} on.click={open_sample(preset.head)}>
        <span class="two-lines">{preset.head.name}<small>{preset.summary}</small></span>
      </menus.MenuItem>
    }
  </menus.Menu>
}
