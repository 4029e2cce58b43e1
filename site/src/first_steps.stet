// What an officer sees until the board has its first block.
import widgets/dialog
import ../../src/blocks
import ../../src/sample
import ../../src/sprays

pub view FirstSteps() {
  live may_load = Server.sample.may_load()
  live choices = Server.blocks.choices()

  if @choices?.is_empty() == true {
    <div class="card stack">
      <h2>"Set up your board"</h2>
      <ol>
        <li><a href="/waits">"Enter your markets and products"</a> ", and the wait for each."</li>
        <li><a href="/people">"Invite your growers and packers."</a></li>
        <li><a href="/blocks">"Add each grower's blocks."</a></li>
      </ol>
      if @may_load == true {
        <div class="row">
          <button disabled={load_sample.running} on.click={load_sample()}>
            "Load a sample harvest"
          </button>
          <span class="muted">"For trying the app out."</span>
        </div>
      }
    </div>
  }
}

// This is outside the view, since that goes as soon as the first call has been saved.
action load_sample() {
  skip if running

  warning = "Its waits are invented, and it can't be removed. Don't load it into a board that you'll use for real fruit."
  if not await dialog.confirm("Load a sample harvest?", detail: warning, accept: "Load it") {
    return
  }

  late_spray = await Server.sample.load()
  _ = await Server.sprays.log(late_spray)
}
