// What a packer can do with a pallet that's in store.
import calls { Seen }
import icons { Icon }
import locale
import widgets/dialog
import widgets/menus
import widgets/toasts
import ../../src/dispatch
import ../../src/pallet_list { PalletRow }
import ../../src/pallets { PalletPage }

pub view DispatchButtons(pallet: PalletPage) {
  live decision = calls.deciding_on(pallet.position)
  live others =
    pallet.verdicts.filter(it => it.findings.is_empty() and it.market_id != pallet.market_id)

  if pallet.status is :held | :cleared and not @others.is_empty() {
    <menus.Menu>
      view label() { <Icon name={icons.signpost}/>"Redirect" }
      for other in @others {
        <menus.MenuItem on.click={await Server.dispatch.redirect(@decision.seen, other.market_id)}>
          "To {other.market}"
        </menus.MenuItem>
      }
    </menus.Menu>
  }
  if pallet.status is :cleared {
    <button
      class="primary"
      on.click={
        if await dialog.confirm("Ship {pallet.label} to {pallet.market}?", accept: "Ship it") {
          await Server.dispatch.ship(@decision.seen)
        }
      }
    >
      <Icon name={icons.ship}/>"Ship to {pallet.market}"
    </button>
  }
}

// Ships the pallets that are ticked in a list, with no consignment.
pub view ShipSelected(selected: [PalletRow], on.done) {
  if not selected.is_empty() {
    <button on.click={if await ship_all(copy selected) { await on.done() }}>
      <Icon name={icons.ship}/>"Ship {selected.size} selected"
    </button>
  }
}

// Each is shipped or refused by itself. Returns false if the packer thinks better of it.
fn ship_all(pallets: List<PalletRow>) -> Bool {
  markets = locale.list(Set.of(pallets.map(it => copy it.market)).into_list())
  question: Text = "Ship {pallets.size.with_noun("pallet", "pallets")} to {markets}?"
  if not await dialog.confirm(question, accept: "Ship") { return false }

  var shipped = 0
  for pallet in pallets {
    position = pallet.position else panic("every row that's sent has its position")

    // allow(unchecked-edit): This is the row as it was when it was ticked, and not a later one.
    await Server.dispatch.ship(Seen.of(position)) catch refusal {
      subject: Text = if refusal.message.starts_with(pallet.label) {
        ""
      } else {
        "{pallet.label}: "
      }

      toasts.show("{subject}{refusal.message}", kind: :error, duration: 0s)
      continue
    }

    shipped += 1
  }

  toasts.show("Shipped {shipped} of {pallets.size}.")
  true
}
