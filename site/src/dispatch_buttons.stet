// What a packer can do with a pallet that's in store.
import calls
import icons { Icon }
import widgets/dialog
import widgets/menus
import ../../src/dispatch
import ../../src/pallets { PalletPage }

pub view DispatchButtons(pallet: PalletPage) {
  live decision = calls.deciding_on(pallet.position)
  live others =
    pallet.verdicts.filter(it => it.findings.is_empty() and it.market_id != pallet.market_id)

  if pallet.status is :held | :cleared and not @others.is_empty() {
    <menus.Menu>
      view label() { <Icon name={icons.signpost}/>"Redirect" }
      for other in @others {
        <menus.MenuItem on.click={await Server.dispatch.redirect(@decision.seen, other.market_id)}>
          "To {other.market}"
        </menus.MenuItem>
      }
    </menus.Menu>
  }
  if pallet.status is :cleared {
    <button
      class="primary"
      on.click={
        if await dialog.confirm("Ship {pallet.label} to {pallet.market}?", accept: "Ship it") {
          await Server.dispatch.ship(@decision.seen)
        }
      }
    >
      <Icon name={icons.ship}/>"Ship to {pallet.market}"
    </button>
  }
}
