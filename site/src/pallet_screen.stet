// One pallet: where it may go, what's in it, and what has happened to it.
import icons { Icon }
import ../../share/dates
import ../../src/account
import ../../src/pallets { PalletPage }
import ./correction_forms { OfficerButtons }
import ./dispatch_buttons { DispatchButtons }
import ./findings { Verdicts }
import ./layout { Shell }
import ./parts { History, PassageLine }

view PalletScreen(id: Text) at "/pallets/{id}" in Shell {
  live me = await Server.account.me()
  live pallet = await Server.pallets.one(id)

  <title>"Pallet {@pallet.label}"</title>
  <header>
    <h1>"Pallet {@pallet.label}"</h1>
    <a class="button screen-only" href="/pallets/new?like={id}">
      <Icon name={icons.copy_plus}/>"Another with this fruit"
    </a>
    <a class="button screen-only" href="/pallets/new"><Icon name={icons.plus}/>"Record another"</a>
  </header>
  <div class="banner tinted" data-status={@pallet.status.name}>
    <hgroup role="status">
      <h2>{@pallet.status.title}</h2><p>{summary(@pallet)}</p>
      if @pallet.passage is some(passage) { <p><PassageLine passage={passage}/></p> }
    </hgroup>
    if @pallet.passage is none { <DispatchButtons pallet={@pallet}/> }
    if @me.may.has(:manage) { <OfficerButtons pallet={@pallet}/> }
  </div>
  <div class="columns from-top pallet-details">
    if @pallet.status is not :cancelled {
      <section>
        <h2>"Markets"</h2>
        <Verdicts
          verdicts={@pallet.verdicts}
          destination_id={@pallet.market_id}
          recorded_at={@pallet.history.last()?.at}
        />
      </section>
    }
    <div class="stack">
      <FruitList pallet={@pallet}/>
      <History lines={@pallet.history}/>
    </div>
  </div>
}

fn summary(pallet: PalletPage) -> Text {
  match pallet.status {
    :cleared => "All its fruit was picked after the waits for {pallet.market}."
    :held => "It can't ship to {pallet.market}."
    :shipped => "It has left for {pallet.market}, and is still cleared."
    :at_risk => "It has left for {pallet.market}, and is no longer cleared."
    :followed_up => "It isn't cleared for {pallet.market}, and an officer has dealt with that."
    :cancelled => "It won't be shipped."
  }
}

view FruitList(pallet: PalletPage) {
  <section>
    <h2>"Fruit"</h2>
    <ul class="list fruit">
      for i, fruit in pallet.fruit key i {
        <li>
          <div><a href="/blocks/{fruit.block_id}">{fruit.block}</a></div>
          <span class="muted">"Picked {dates.long(fruit.picked_on)}"</span>
        </li>
      }
    </ul>
  </section>
}
