import tasks
import test_tabs { css }
import server/scenarios { wait }
import ./corrections { risk_now }
import ./dispatch { report_copper }
import ./main { play }
import ./people { invited }
import ./spray_review { give_reason }
import ./sprays { spraying }
import ./waits { set_wait }
import ./wharf { Wharf, set_up_wharf }

// C-1 departs with both pallets, which then turn out to be four days short of Japan's wait.
fn depart_too_soon() -> Wharf {
  wharf = set_up_wharf()
  wharf.depart_with_both()
  report_copper(wharf.firm)
  _ = wharf.firm.hemi.send(spraying(wharf.firm.east, wharf.firm.copper, "2027-02-15"))
  wharf
}

test "a load is followed up with one reason, at the waits that the officer saw"
    with scenarios, test_tabs {
  play(() => {
    (wharf, (olive, _)) = (depart_too_soon(), invited("olive", :officer))
    (firm, c1) = (copy wharf.firm, copy wharf.c1)
    (tab, stale) = (firm.officer.open_tab("/consignments/{c1}"), wharf.follow_up_of(c1))
    expect tab.texts(css(".against li")) == [
      "Copper on Riverbend · North, 15 Feb 2027 Wait: 14 days",
      "Copper on Hilltop · East, 15 Feb 2027 Wait: 14 days",
    ]

    set_wait(olive, firm.japan, firm.copper, 15)
    wait(20s)
    expect firm.officer.send(stale) fails e and e.code == "changed_elsewhere"
    give_reason(tab, "Follow up 2 pallets", "Told the buyer.")
    expect tab.has_text(css("dialog"), "changed")
      and tab.has_text(css("dialog"), "(Copper: 15 days)")
    expect firm.pat.send(wharf.follow_up_of(c1)) fails e and e.kind is :forbidden
    expect wharf.statuses() == [:at_risk, :at_risk]

    tab.reload()
    give_reason(tab, "Follow up 2 pallets", "Told the buyer.")
    expect wharf.statuses() == [:followed_up, :followed_up]
    expect tab.texts(css(".banner p")) == ["It has 2 pallets, of which 2 aren't cleared for Japan."]
    expect wharf.history(c1)[0] == "Followed up KP-1, KP-2: “Told the buyer.”"
    for id in [copy wharf.kp1, copy wharf.kp2] {
      expect wharf.pallet_history(id)[0] == "Followed up: “Told the buyer.”"
    }

    set_wait(olive, firm.japan, firm.copper, 16)
    expect wharf.statuses() == [:at_risk, :at_risk]
  })
}

test "following up a load leaves alone the pallets that aren't at risk" with scenarios {
  play(() => {
    wharf = depart_too_soon()
    (firm, c1) = (copy wharf.firm, copy wharf.c1)

    // This one covers any later wait, which it wouldn't if it were made again.
    set_wait(firm.officer, firm.japan, firm.copper, none)
    stale = wharf.follow_up_of(c1)
    firm.officer.send(Server.corrections.follow_up(risk_now(firm, wharf.kp1), "Recalled."))
    expect firm.officer.send(stale) fails e and e.code == "changed_elsewhere"

    set_wait(firm.officer, firm.japan, firm.copper, 14)
    firm.officer.send(wharf.follow_up_of(c1))
    expect wharf.history(c1)[..2] == ["Followed up KP-2: “Why.”", "KP-1: Followed up: “Recalled.”"]
    expect firm.officer.send(wharf.follow_up_of(c1)) fails e
      and e.message == "None of its pallets is at risk."
    set_wait(firm.officer, firm.japan, firm.copper, 365)
    expect wharf.statuses() == [:followed_up, :at_risk]
  })
}

test "if a load's follow-up and a spray race, the sprayed pallet stays on the hold list"
    with scenarios {
  play(() => {
    wharf = depart_too_soon()
    firm = copy wharf.firm
    following_up = wharf.follow_up_of(wharf.c1)
    simulate(only: [], () => {
      are_saved = tasks.map_index(2, i => match i {
        0 => firm.officer.post_call(following_up).status() == 200
        else => firm.gina.post_call(spraying(firm.north, firm.oil, "2027-02-24")).status() == 200
      })

      expect are_saved[1] and wharf.statuses()[0] is :at_risk
      expect (wharf.statuses()[1] is :followed_up) == are_saved[0]
    })
  })
}
