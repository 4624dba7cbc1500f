// What's known about the traced nozzle.
import icons { Icon }
import ./editor
import ./head_drawing { HeadDrawing }
import ./icon_button { IconButton }
import ./loupe { Loupe }
import ./missing_list { MissingButton, MissingList }
import ./naming { block_name }
import ./trace_advice { label_reading, trace_advice }
import ./tracer { Answer }
import ./whole_number { WholeNumber }

pub view TracePanel() {
  <section class="group">
    if tracer.answer is some(answer) {
      <Identity answer={answer}/>
      <HeadDrawing head={editor.current.head} ringed={answer.nozzle}/>
      if answer.hit is not none { <Loupe x={answer.x} y={answer.y}/> }
      <MissingButton/>
      <Facts answer={answer}/>
    } else {
      <header><h2>"Trace a mark"</h2></header>
      <p class="note">
        "Hold your print beside the chart. Where the print has a gap, click the mark that should "
        "be there to find its nozzle."
      </p>
      <HeadDrawing head={editor.current.head}/>
    }
  </section>
  <MissingList/>
  <PlaceForm/>
}

// This is the keyboard's way to point at a mark.
view PlaceForm() {
  var x = 0
  var y = 0
  live paper = editor.current.paper

  <form class="group" on.submit={tracer.show_nearest(@x, @y)}>
    <header>
      <h2>"Trace a place, in dots"</h2>
      <button class="small" disabled={editor.current.blocks.is_empty()}>"Find its mark"</button>
    </header>
    <div class="fields">
      <WholeNumber
        name="Left"
        number={@x}
        least={0}
        most={@paper.width - 1}
        on.change={@x = value}
      />
      <WholeNumber
        name="Top"
        number={@y}
        least={0}
        most={@paper.height - 1}
        on.change={@y = value}
      />
    </div>
  </form>
}

view Identity(answer: Answer) {
  live head = editor.current.head
  live nozzle = answer.nozzle
  live row = @head.rows[@nozzle.row]

  <header>
    <span class="inked swatch" style.color={@row.ink.color}></span>
    <div class="identity" role="status">
      <h2>{@head.nozzle_name(@nozzle)}</h2>
      <p class="note">
        "{@row.ink.label}, row {@nozzle.row + 1}, nozzle {@nozzle.index + 1} of {@row.nozzles}"
      </p>
    </div>
    <IconButton label="Previous nozzle" disabled={@nozzle.index == 0} on.click={tracer.step(0, -1)}>
      <Icon name={icons.chevron_up}/>
    </IconButton>
    <IconButton
      label="Next nozzle"
      disabled={@nozzle.index == @row.nozzles - 1}
      on.click={tracer.step(0, 1)}
    >
      <Icon name={icons.chevron_down}/>
    </IconButton>
  </header>
}

view Facts(answer: Answer) {
  live head = editor.current.head
  live said = trace_advice(@head, editor.layers, answer.hit, answer.x, answer.y)

  <dl class="facts">
    <dt>"On the head"</dt>
    <dd>"{@head.millimeters(@head.depth_of(answer.nozzle)).to_fixed(2)} mm from the top"</dd>
    <dt>"Fires"</dt>
    <dd>{editor.counts.firings(answer.nozzle).with_noun("time", "times")}</dd>
    if answer.hit is some(hit) {
      <dt>"Mark"</dt>
      <dd>"{block_name(editor.current.blocks, hit.at)}, at {answer.x}, {answer.y}"</dd>
      if label_reading(editor.layers, hit) is some(reading) {
        <dt>"Flight + step"</dt>
        <dd>{reading}</dd>
      }
    }
  </dl>
  <p class="advice" class.caution={@said.is_warning}>{@said.text}</p>
}
