import widgets/shortcuts
import ./commands
import ./popup { Popup }

pub view Help(on.close) {
  <Popup title="How it works" on.close={on.close()}>
    <div class="help">
      <div>
        <h3>"The head"</h3>
        <p>
          "It travels across the page, and its rows of nozzles run down the page. So each nozzle "
          "draws a level line. Pitch, spacing and offsets are in dots. A row's offset is how far "
          "its first nozzle is below the top of the head."
        </p>
        <h3>"Staircases"</h3>
        <p>
          "Each nozzle prints one dash, with bare paper all round it. Only such a dash counts as "
          "a test, and only while no other block touches it. If a pale ink is hard to see, raise "
          "Thickness, and each nozzle prints its dash again, one dot lower each time."
        </p>
        <h3>"Labels"</h3>
        <p>
          "Each run down the steps is a flight. Add the number beside a gap's flight to the one "
          "over its step, so a gap beside 17 and under 3 is nozzle 20. Where they're close "
          "together, only some have numbers. Type it in Trace after its row's name, as in K2 17+3. "
          "A label tests nothing."
        </p>
        <h3>"Solid patches"</h3>
        <p>
          "Each row fills a stripe, in several passes. A dead nozzle leaves a streak, but it's "
          "hard to tell whose. A short patch doesn't use a row's last nozzles, and has a note in "
          "Layout that names them."
        </p>
        <h3>"Rulers"</h3>
        <p>
          "Two rows each print a line of ticks. On your print, the number where they line up is "
          "the error between those rows, in dots. The ticks at 0 are long. A reading counts only "
          "if the compared row's long tick is nearer to the reference row's long tick than to any "
          "of that row's others. Otherwise, or if no pair lines up, the error is beyond the "
          "ruler's reach, on the side where the compared row's long tick lies."
        </p>
        <h3>"Exported dots"</h3>
        <p>
          "Coordinates count from 0 at the page's top left. Each dot also has head_x and head_y, "
          "which say where the top of the head is when it fires, measured at the first row."
        </p>
      </div>
      <div>
        <h3>"Anywhere"</h3>
        <shortcuts.Sheet commands={commands.anywhere}/>
        <h3>"With a block selected"</h3>
        <shortcuts.Sheet commands={commands.on_a_block}/>
        <h3>"With a nozzle traced"</h3>
        <shortcuts.Sheet commands={commands.on_a_nozzle}/>
      </div>
    </div>
  </Popup>
}
