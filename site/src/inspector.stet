// The settings of the selected block.
import icons { Icon }
import ./advice { block_advice }
import ./area { Area }
import ./block_actions { nudge, set_pattern }
import ./editor
import ./icon_button { IconButton }
import ./mark { max_thickness }
import ./naming { block_name }
import ./row_choice { RowChoice }
import ./ruler { Ruler }
import ./solid { Solid }
import ./staircase { Staircase, max_steps, min_steps }
import ./whole_number { WholeNumber }

pub view Inspector(at: Int) {
  block = editor.current.blocks.get(at) else return

  <section class="group inspector">
    <header>
      <h2>{block_name(editor.current.blocks, at)}</h2>
      <IconButton
        label="Duplicate"
        disabled={not block_actions.can_add}
        on.click={block_actions.duplicate()}
      >
        <Icon name={icons.copy_plus}/>
      </IconButton>
      <IconButton label="Delete" on.click={block_actions.remove()}>
        <Icon name={icons.trash}/>
      </IconButton>
    </header>
    <AreaFields area={block.area}/>
    <div class="fields settings">
      match block.pattern {
        :staircase(stairs) => <StaircaseFields stairs={stairs} area={block.area}/>
        :solid(patch) => <RowsField
          rows={patch.rows}
          on.change={set_pattern(:solid(Solid { rows: value }))}
        />
        :ruler(ruler) => <RulerFields ruler={ruler}/>
      }
    </div>
    for place, said in block_advice(editor.current.head, editor.layers, at) key place {
      <p class="advice" class.caution={said.is_warning} role="status">{said.text}</p>
    }
  </section>
}

view AreaFields(area: Area) {
  live paper = editor.current.paper

  <div class="fields area">
    <WholeNumber
      name="Left"
      number={area.x}
      least={0}
      most={@paper.width - area.width}
      on.change={nudge(:body, value - area.x, 0)}
    />
    <WholeNumber
      name="Top"
      number={area.y}
      least={0}
      most={@paper.height - area.height}
      on.change={nudge(:body, 0, value - area.y)}
    />
    <WholeNumber
      name="Width"
      number={area.width}
      least={1}
      most={@paper.width - area.x}
      on.change={nudge(:right, value - area.width, 0)}
    />
    <WholeNumber
      name="Height"
      number={area.height}
      least={1}
      most={@paper.height - area.y}
      on.change={nudge(:bottom, 0, value - area.height)}
    />
  </div>
}

view StaircaseFields(stairs: Staircase, area: Area) {
  live head = editor.current.head
  live is_fitted =
    area.height == stairs.least_height(@head) and area.width >= stairs.least_width(@head)

  <RowsField
    rows={stairs.rows}
    on.change={set_pattern(:staircase(Staircase { ..stairs, rows: value }))}
  />
  <WholeNumber
    name="Steps"
    number={stairs.steps}
    least={min_steps}
    most={max_steps}
    on.change={set_pattern(:staircase(Staircase { ..stairs, steps: value }))}
  />
  <WholeNumber
    name="Thickness"
    number={stairs.thickness}
    least={1}
    most={max_thickness}
    on.change={set_pattern(:staircase(Staircase { ..stairs, thickness: value }))}
    data-tip="Dots from the top of a dash to its bottom"
  />
  <label class="labels">
    <input
      type="checkbox"
      role="switch"
      checked={stairs.has_labels}
      on.change={block_actions.set_labels(checked)}
    />
    "Labels"
  </label>
  <button disabled={@is_fitted} on.click={block_actions.fit_to_head()}>"Fit to head"</button>
}

view RulerFields(ruler: Ruler) {
  <label>
    "Compare"
    <select
      value={ruler.compared}
      on.change={set_pattern(:ruler(Ruler { ..ruler, compared: value }))}
    >
      <RowOptions/>
    </select>
  </label>
  <label>
    "Against"
    <select
      value={ruler.reference}
      on.change={set_pattern(:ruler(Ruler { ..ruler, reference: value }))}
    >
      <RowOptions/>
    </select>
  </label>
  <label>
    "Measure"
    <select
      value={ruler.direction}
      on.change={set_pattern(:ruler(Ruler { ..ruler, direction: value }))}
    >
      <option value="across">"Across"</option>
      <option value="down">"Down"</option>
    </select>
  </label>
}

view RowsField(rows: RowChoice, on.change: RowChoice) {
  live only: Int? = if rows is :only(row) { row } else { none }

  <label>
    "Rows"
    <select
      value={@only}
      on.change={on.change(if value is some(row) { :only(row) } else { :every_row })}
    >
      <option value="">"All"</option>
      <RowOptions/>
    </select>
  </label>
}

view RowOptions() {
  for row in 0..editor.current.head.rows.size {
    <option value={row}>{editor.current.head.row_name(row)}</option>
  }
}
