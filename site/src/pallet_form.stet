// The form that records a pallet. It shows which markets are open as the fruit is entered.
import editing { Draft }
import icons { Icon }
import router
import ../../src/blocks
import ../../src/packing
import ../../src/pallet_contents { Contents }
import ../../src/records { Pick, Picks }
import ./findings { Verdicts }
import ./layout { Shell }
import ./parts { Field, MarketField, Picker }

// A run of pallets often has the same fruit, so `like` can name one to start from.
view NewPalletScreen(like: Text? = none) at "/pallets/new" in Shell {
  live markets = await Server.packing.markets()
  live template = await Server.packing.template(like)
  var draft = Draft<Contents>.blank().preset((edit new) => {
    new.picks.set(@template.picks)
    if @template.picks.is_empty() { new.picks.add().row.set(0) }
  })

  // The field and the preview both follow this, and not later changes to the other pallet.
  var market_id = @template.market_id

  <title>"Record a pallet"</title>
  <header>
    <hgroup>
      <h1>"Record a pallet"</h1>
      <p>"Check the blocks and dates. Afterwards, only a compliance officer can change them."</p>
    </hgroup>
  </header>
  <div class="columns from-top">
    <form
      class="card"
      edits={edit @draft}
      key={1}
      on.submit={
        // allow(unchecked-edit): This adds a pallet, and leaves the one that it started from alone.
        id = await Server.packing.record(form)
        form.reset()
        router.push("/pallets/{id}")
      }
    >
      <ContentsFields contents={edit @draft}/>
      <MarketField label="Headed for" markets={@markets} name="market_id" value={edit @market_id}/>
      <footer><button class="primary">"Record pallet"</button></footer>
    </form>
    <aside class="card stack tight">
      <h2>"Markets for this fruit"</h2>
      if entered_picks(@draft) is some(picks) {
        <Preview picks={picks} market_id={@market_id}/>
      } else {
        <p class="muted">"Enter each block and its picking date to see which markets are open."</p>
      }
    </aside>
  </div>
}

// This is none until every row is complete, since a verdict on part of the fruit would mislead.
fn entered_picks(draft: Draft<Contents>) -> Picks? {
  var picks = List<Pick>()
  for entry in draft.picks {
    picks.push(Pick {
      block_id: try entry.block_id.value(),
      picked_on: try entry.picked_on.value(),
    })
  }

  Picks.of(picks)
}

view Preview(picks: Picks, market_id: Str) {
  live verdicts = Server.packing.preview(picks)

  if @verdicts is some(verdicts) {
    if verdicts.any(it => it.market_id == market_id and not it.findings.is_empty()) {
      <p class="alert warning">"This pallet will go on hold."</p>
    }
    <Verdicts verdicts={verdicts} destination_id={market_id}/>
  }
}

pub view ContentsFields(edit contents: Draft<Contents>) {
  live choices = Server.blocks.choices()

  <Field label="Pallet label" value={edit @contents.label} required autofocus autocomplete="off"/>
  if @choices is some(choices) {
    for i, _entry in @contents.picks {
      <div class="pick-fields">
        <Picker label="Block {i + 1}" choices={choices} id={edit @contents.picks[i].block_id}/>
        <Field
          label="Picked on"
          aria-label="Block {i + 1} picked on"
          type="date"
          value={edit @contents.picks[i].picked_on}
          required
        />
        <button
          type="button"
          class="ghost icon"
          aria-label="Remove block {i + 1}"
          disabled={@contents.picks.size == 1}
          on.click={_ = @contents.picks.remove(i)}
        >
          <Icon name={icons.x}/>
        </button>
      </div>
    }
  }
  <div>
    <button
      type="button"
      class="small"
      on.click={@contents.picks.add().row.set(Random.below(1 << 50))}
    >
      <Icon name={icons.plus}/>"Add another block or date"
    </button>
  </div>
}
