// Mails the officers when a late spray or a changed wait holds pallets. One may already be at sea,
// so that can't wait until someone next looks at the board.
import error
import json { Json }
import smtp
import server/backend { Tx }
import server/jobs
import server/mail
import server/members { Member }
import ../share/roles { Role }
import ./mail_settings { Mailer }
import ./records { Pallet }
import ./state { database, State }

// `changed_waits` says which waits changed, and is none if the cause is a spray.
data Alert { officer_id: Text, pallets: List<Text>, changed_waits: Text? = none }

Alert is Json { is_saved = true }

data Alerts {}

Alerts is jobs.Queue {
  name = "late_spray_alerts"
  Value = Alert
}

pub fn add(db: State, edit tx: Tx, pallet_ids: [Text], changed_waits: Text? = none) {
  if pallet_ids.is_empty() { return }
  pallets = pallet_ids.filter_map(id => db.pallets.get(id)).map(pallet => describe(db, pallet))

  for officer in tx.members.list().items.filter(member => is_active_officer(member)) {
    Alerts {}.add(edit tx, officer.id, Alert {
      officer_id: officer.id,
      pallets: copy pallets,
      changed_waits,
    })
  }
}

fn describe(db: State, pallet: Pallet) -> Text {
  stage = if pallet.stage is :shipped { "already shipped" } else { "in store" }
  id = pallet.consignment_id else return "{pallet.label} ({stage})"
  "{pallet.label} ({stage}, in consignment {db.reference_of(id)})"
}

fn is_active_officer(member: Member) -> Bool {
  member.role >= Role.officer.rank and not member.disabled and not member.invited
}

// Runs until the server stops. account_mail logs what's wrong if the settings can't be read.
pub fn send_queued() {
  (mailer, site_url) = (mail_settings.mailer(), mail_settings.site_url()) catch _ { return }
  Alerts {}.run_calls(database, :one_peer, job => send(mailer, site_url, job))
}

fn send(mailer: Mailer, site_url: Href, job: jobs.Job<Alert>) {
  // They may have left since the alert was queued.
  officer = database.members().get(job.value.officer_id) else return
  if not is_active_officer(officer) { return }

  address = smtp.Address.parse_international(officer.name)
    else fail jobs.give_up(error.other("bad address"))
  link: Href = "{site_url}/holds"
  (cause, opening): (Str, Text) = match job.value.changed_waits {
    none => ("A late spray", "A spray has been reported that counts against:")
    some(waits) => (
      "A changed wait",
      "These waits have changed:\n\n{waits}\n\nThat has put these on the hold list:",
    )
  }

  message = smtp.Mail {
    sender: smtp.Mailbox { name: "", address: mailer.sender },
    to: [smtp.Mailbox { name: "", address }],
    subject: "{cause} affects {job.value.pallets.size.with_noun("pallet", "pallets")}",
    text: "{opening}\n\n{job.value.pallets.join("\n")}\n\n{link}\n",
  }

  with mail.Transport = mailer.relay {
    jobs.require_sent(mail.try_send(job.idempotency_key, message))
  }
}
