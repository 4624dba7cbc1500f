// The blocks on the page, and the buttons that add more.
import icons { Icon }
import ./area { Paper, max_extent }
import ./block_actions
import ./chart { max_blocks, smallest_paper_for }
import ./editor
import ./inspector { Inspector }
import ./naming { block_name, rows_used }
import ./standard_layout { has_standard_layout, lay_out }
import ./whole_number { WholeNumber }

pub view LayoutPanel() {
  <Palette/>
  <BlockList/>
  if editor.selected is some(at) { <Inspector at={at} key={at}/> }
  <PaperFields/>
}

view Palette() {
  <section class="group">
    <div class="tiles">
      <Tile label="Staircase" on.click={block_actions.add_staircase()}>
        <path d="M0 2h9m1 4h9m1 4h9m1 4h9M0 12h9m1 4h9m1 4h9m1 4h9" stroke="#009fdf"/>
      </Tile>
      <Tile label="Solid patch" on.click={block_actions.add_solid()}>
        <path d="M3 2h11v22H3" fill="#009fdf"/>
        <path d="M14 2h11v22H14" fill="#e0218a"/>
        <path d="M25 2h11v22H25" fill="#e8b400"/>
      </Tile>
      <Tile label="Ruler" on.click={block_actions.add_ruler()}>
        <path d="M2 2v11M11 2v11M20 2v11M29 2v11M38 2v11" stroke="currentColor"/>
        <path d="M6 13v11M13 13v11M20 13v11M27 13v11M34 13v11" stroke="#e0218a"/>
      </Tile>
    </div>
    if not block_actions.can_add {
      <p class="note">"A page holds up to {max_blocks} blocks."</p>
    }
  </section>
}

view Tile(label: Str, children: view(), ...button) {
  <button
    class="tile"
    aria-label="Add a {label.lower_ascii()}"
    disabled={not block_actions.can_add}
    ...
  >
    <svg viewBox="0 0 40 26" stroke-width="2" aria-hidden="true">children()</svg>
    "+ {label}"
  </button>
}

view BlockList() {
  live blocks = editor.current.blocks

  <section class="group">
    <header>
      <h2>"Blocks"</h2>
      <button
        class="small"
        data-tip="Replace these with a chart that tests the whole head"
        disabled={has_standard_layout(editor.current)}
        on.click={editor.change(lay_out)}
      >
        <Icon name={icons.wand_sparkles}/>"Standard layout"
      </button>
      <button
        class="small"
        disabled={@blocks.is_empty()}
        on.click={editor.change(it => it.clear_blocks())}
      >
        "Clear"
      </button>
    </header>
    if @blocks.is_empty() {
      <p class="note">"The page is blank. Add a staircase to test every nozzle."</p>
    }
    <div class="blocks">
      for at, block in @blocks key at {
        name = block_name(@blocks, at)
        <button
          class="plain"
          aria-label={name}
          aria-pressed={editor.selected == at}
          on.click={block_actions.show(at)}
        >
          "{name} "<small class="muted">{rows_used(editor.current.head, block.pattern)}</small>
        </button>
      }
    </div>
  </section>
}

view PaperFields() {
  live paper = editor.current.paper
  live head = editor.current.head
  live least = smallest_paper_for(editor.current.blocks)

  fn resize(width: Int, height: Int) { editor.change(it => it.set_paper(Paper { width, height })) }

  <section class="group">
    <div class="fields">
      <WholeNumber
        name="Page width"
        number={@paper.width}
        least={@least.width}
        most={max_extent}
        on.change={resize(value, @paper.height)}
      />
      <WholeNumber
        name="Page height"
        number={@paper.height}
        least={@least.height}
        most={max_extent}
        on.change={resize(@paper.width, value)}
      />
    </div>
    <p class="note" id="paper-facts">
      "Sizes are in dots. At {@head.dpi} dpi, the page is "
      "{@head.millimeters(@paper.width).to_fixed(1)} × {@head.millimeters(@paper.height).to_fixed(1)} mm."
    </p>
  </section>
}
