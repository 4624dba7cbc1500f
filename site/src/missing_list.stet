// The list of nozzles that a print showed to be missing, and the controls that change it.
import ./editor
import ./tracer

pub view MissingList() {
  live missing = editor.entries.filter(entry => entry.is_missing)

  <section class="group">
    <header>
      <h2>"Missing from the print"</h2>
      <button
        class="small"
        disabled={@missing.is_empty()}
        on.click={editor.change(it => it.clear_missing())}
      >
        "Clear"
      </button>
    </header>
    <GapForm/>
    if @missing.is_empty() {
      <p class="note">
        "None yet. A nozzle that you mark as missing drops out of the chart on the screen, so you "
        "can check that it matches your print."
      </p>
    } else {
      <div class="row missing-list" style.gap="0.3rem">
        for entry in @missing key editor.current.head.nozzle_name(entry.nozzle) {
          <button
            class="small"
            aria-pressed={tracer.traced == entry.nozzle}
            on.click={tracer.show(entry.nozzle)}
          >
            {editor.current.head.nozzle_name(entry.nozzle)}
          </button>
        }
      </div>
      <p class="note" id="losses">
        "That's {@missing.size.with_noun("nozzle", "nozzles")}, and {@missing.sum(entry => entry.firings).with_noun("dot", "dots")} of this chart. "
        "Exports still include those dots."
      </p>
    }
  </section>
}

view GapForm() {
  var text = ""

  <form class="fields" on.submit={if tracer.mark_gaps(@text) { @text = "" }}>
    <label class="wide-field">
      "Gaps"
      <input value={edit @text} aria-describedby="gap-forms" autocomplete="off" spellcheck="false"/>
    </label>
    <p class="note wide-field" id="gap-forms">
      "Type them like K2 17+3, K2-20, C-5 to 7, and press Enter."
    </p>
  </form>
}

pub view MissingButton() {
  <button class.primary={not tracer.is_missing} on.click={tracer.toggle_missing()}>
    if tracer.is_missing { "Mark as working" } else { "Mark as missing" }
  </button>
}
