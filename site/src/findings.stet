// The nozzles that a print showed to be missing.
import ./editor
import ./tracer

pub view Findings() {
  live missing = editor.entries.filter(entry => entry.is_missing)

  <section class="group">
    <header>
      <h2>"Missing from the print"</h2>
      <button
        class="small"
        disabled={@missing.is_empty()}
        on.click={editor.change(it => it.clear_missing())}
      >
        "Clear"
      </button>
    </header>
    if @missing.is_empty() {
      <p class="note">
        "None yet. A nozzle that you mark as missing drops out of the chart on the screen, so you "
        "can check that it matches your print."
      </p>
    } else {
      <div class="row findings" style.gap="0.3rem">
        for entry in @missing key editor.current.head.nozzle_name(entry.nozzle) {
          <button
            class="small"
            aria-pressed={tracer.traced == entry.nozzle}
            on.click={tracer.show(entry.nozzle)}
          >
            {editor.current.head.nozzle_name(entry.nozzle)}
          </button>
        }
      </div>
      <p class="note" id="losses">
        "That's {@missing.size.with_noun("nozzle", "nozzles")}, and {@missing.sum(entry => entry.firings).with_noun("dot", "dots")} of this chart. "
        "Exports still include those dots."
      </p>
    }
  </section>
}

pub view MissingButton() {
  <button class.primary={not tracer.is_missing} on.click={tracer.toggle_missing()}>
    if tracer.is_missing { "Mark as working" } else { "Mark as missing" }
  </button>
}
