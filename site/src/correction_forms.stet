// The officer's buttons and forms for a pallet.
import calls
import editing { Draft }
import icons { Icon }
import widgets/menus
import ../../share/decisions { Decision }
import ../../src/corrections
import ../../src/pallets { PalletPage }
import ./findings
import ./pallet_form { ContentsFields }
import ./parts { DialogButtons, FormDialog, ReasonDialog, ReasonField }

table effect(decision: Decision) -> Str {
  :return_to_store => "Use this if it has come back, or was marked as shipped or cancelled by mistake. It leaves any consignment that it's in."
  :cancel          => "Use this if it was broken down, dumped or recorded by mistake. It can't then be shipped."
}

// The dialog hides the page, so this repeats the waits that the follow-up will cover.
fn follow_up_effect(pallet: PalletPage) -> Text {
  verdicts = pallet.verdicts.filter(it => it.market_id == pallet.market_id)
  covered = findings.waits_in(verdicts.flat_map(it => copy it.findings).map(it => copy it.cause))
  "Say what was done, such as a recall. It leaves the hold list, unless another spray turns up or a wait grows ({covered})."
}

pub view OfficerButtons(pallet: PalletPage) {
  live deciding = calls.deciding_on(pallet.position)
  live following_up = calls.deciding_on(pallet.risk)
  var asking: Decision? = none
  var is_following_up = false
  var is_correcting = false

  if pallet.status is :at_risk {
    <button class="primary" on.click={@is_following_up = true}>"Record a follow-up"</button>
  }
  <menus.Menu class="icon" aria-label="More">
    view label() { <Icon name={icons.ellipsis}/> }
    <menus.MenuItem on.click={@is_correcting = true}>"Correct its label or fruit"</menus.MenuItem>
    for decision in Decision.all key decision {
      if not decisions.applies(decision, pallet.status) { continue }
      if decision is :cancel and pallet.passage is not none { continue }
      <menus.MenuItem on.click={@asking = decision}>{decision.title}</menus.MenuItem>
    }
  </menus.Menu>

  if @is_correcting {
    <CorrectionDialog pallet={pallet} on.close={@is_correcting = false}/>
  }
  if @is_following_up {
    <ReasonDialog
      title="Pallet {pallet.label}"
      effect={follow_up_effect(pallet)}
      accept="Record a follow-up"
      on.send={await Server.corrections.follow_up(@following_up.seen, value)}
      on.close={@is_following_up = false}
    />
  }
  if @asking is some(decision) {
    <ReasonDialog
      title="Pallet {pallet.label}"
      effect={effect(decision)}
      accept={decision.title}
      on.send={await Server.corrections.decide(@deciding.seen, decision, value)}
      on.close={@asking = none}
    />
  }
}

view CorrectionDialog(pallet: PalletPage, on.close) {
  // The form doesn't follow the pallet. Pickings have no ids, so if another officer's correction
  // were merged into it, what's typed for one picking could land on another.
  var opened = pallet
  var draft = Draft.of(@opened.contents)

  <FormDialog title="Correct {@opened.label}" on.close={on.close()}>
    <form
      edits={edit @draft}
      key={@opened.corrections}
      on.submit={
        await Server.corrections.correct(pallet.id, @opened.corrections, form)
        on.close()
      }
    >
      <ContentsFields contents={edit @draft}/>
      <ReasonField/>
      if pallet.corrections != @opened.corrections {
        <div class="alert warning">
          <span>"This form is out of date."</span>
          <button type="button" class="small end" on.click={@opened = pallet}>"Start again"</button>
        </div>
      }
      <DialogButtons accept="Save correction" on.cancel={on.close()}/>
    </form>
  </FormDialog>
}
