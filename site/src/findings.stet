// Views that say which markets are open to a pallet, and why the rest aren't.
import icons { Icon }
import time
import ../../share/dates
import ../../share/status { Status }
import ../../src/ledger { Finding, Verdict }
import ../../src/picking { Cause }
import ./parts

pub view StatusBadge(status: Status) { <span class="badge {status.tone}">{status.title}</span> }

pub view OpenMarkets(names: [Text]) {
  <div class="row tight open-markets">
    for name in names { <span class="badge success">{name}</span> }
    if names.is_empty() { <span class="muted">"None"</span> }
  </div>
}

// The destination comes first, and then the open markets. `recorded_at` is when the pallet was
// recorded, if it has been.
pub view Verdicts(verdicts: [Verdict], destination_id: Str, recorded_at: Moment? = none) {
  live in_order =
    verdicts.sorted_by(it => (it.market_id != destination_id, not it.findings.is_empty()))

  <ul class="list verdicts">
    for verdict in @in_order {
      <li>
        <div class="stack tight">
          <div class="row">
            <strong>{verdict.market}</strong>
            if verdict.market_id == destination_id { <span class="badge">"Destination"</span> }
            if verdict.findings.is_empty() {
              <span class="badge success end"><Icon name={icons.check}/>"Open"</span>
            } else {
              <span class="badge danger end"><Icon name={icons.x}/>"Closed"</span>
            }
          </div>
          for i, finding in verdict.findings key i {
            <Explanation finding={finding} recorded_at={recorded_at}/>
          }
        </div>
      </li>
    }
  </ul>
}

pub view Explanation(finding: Finding, recorded_at: Moment?) {
  <div class="finding">
    <p>
      <strong>{finding.cause.product}</strong>
      " on " <a href="/blocks/{finding.block_id}">{finding.block}</a>
      ", {dates.long(finding.cause.sprayed_on)}"
    </p>
    <p class="muted">{shortfall(finding)}</p>
    if recorded_at is some(packed) and finding.logged.at > packed {
      <p class="late">
        <Icon name={icons.clock_alert}/>
        "Reported after packing, by {finding.logged.author} on {parts.day_of(finding.logged.at)}"
      </p>
    }
  </div>
}

fn shortfall(finding: Finding) -> Text {
  waited = time.days_between(finding.cause.sprayed_on, finding.picked_on)
  gap: Text = if waited == 0 { "the same day" } else { "{waited.with_noun("day", "days")} later" }
  picked: Text = "Picked {gap}, on {dates.short(finding.picked_on)}."
  wait = finding.cause.wait else return "{picked} No wait is set."
  "{picked} The wait is {wait.with_noun("day", "days")}."
}

pub fn wait_of(cause: Cause) -> Text { cause.wait?.with_noun("day", "days") else "not set" }

// Each product once, with its wait.
pub fn waits_in(causes: [Cause]) -> Text {
  Set.of(causes.map(it => Text("{it.product}: {wait_of(it)}"))).into_list().join(", ")
}
