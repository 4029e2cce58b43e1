// Mails the officers when a late spray or a changed wait holds pallets. One may already be at sea,
// so that can't wait until someone next looks at the board.
import error
import json { Json }
import smtp
import server/backend { Tx }
import server/jobs
import server/mail
import server/members { Member }
import ../share/roles { Role }
import ./mail_settings { Mailer }
import ./records { Pallet }
import ./state { database, State }

// What put the pallets on the hold list. A change of waits comes with its line in their history.
pub type Cause = late_spray | changed_waits(Text)

// An email that's waiting to be sent. Those that an earlier version queued still have to go out,
// and the first of them were all about sprays and gave no cause. So one is saved in this shape, and
// only `Alert.of` and `Alert.cause` know what `changed_waits` means.
data Alert { officer_id: Text, pallets: List<Text>, changed_waits: Text? = none }

Alert is Json { is_saved = true }

fn Alert.of(officer_id: Text, pallets: List<Text>, cause: Cause) -> Alert {
  claim result.officer_id == officer_id and result.pallets == pallets and result.cause() == cause

  match cause {
    :late_spray => Alert { officer_id, pallets }
    :changed_waits(line) => Alert { officer_id, pallets, changed_waits: line }
  }
}

fn Alert.cause(self) -> Cause {
  if @changed_waits is some(line) { :changed_waits(line) } else { :late_spray }
}

data Alerts {}

Alerts is jobs.Queue {
  // It carries both causes. Emails are saved under this name, so a new one would strand those that
  // are waiting.
  name = "late_spray_alerts"
  Value = Alert
}

pub fn add(db: State, edit tx: Tx, pallet_ids: [Text], cause: Cause) {
  if pallet_ids.is_empty() { return }
  pallets = pallet_ids.filter_map(id => db.pallets.get(id)).map(pallet => describe(db, pallet))

  for officer in tx.members.list().items.filter(member => is_active_officer(member)) {
    Alerts {}.add(edit tx, officer.id, Alert.of(officer.id, copy pallets, cause))
  }
}

fn describe(db: State, pallet: Pallet) -> Text {
  stage = if pallet.stage is :shipped { "already shipped" } else { "in store" }
  id = pallet.consignment_id else return "{pallet.label} ({stage})"
  "{pallet.label} ({stage}, in consignment {db.reference_of(id)})"
}

fn is_active_officer(member: Member) -> Bool {
  member.role >= Role.officer.rank and not member.disabled and not member.invited
}

// Runs until the server stops. account_mail logs what's wrong if the settings can't be read.
pub fn send_queued() {
  (mailer, site_url) = (mail_settings.mailer(), mail_settings.site_url()) catch _ { return }
  Alerts {}.run_calls(database, :one_peer, job => send(mailer, site_url, job))
}

fn send(mailer: Mailer, site_url: Href, job: jobs.Job<Alert>) {
  // They may have left since the alert was queued.
  officer = database.members().get(job.value.officer_id) else return
  if not is_active_officer(officer) { return }

  address = smtp.Address.parse_international(officer.name)
    else fail jobs.give_up(error.other("bad address"))
  (subject, text) = wording(job.value, site_url)
  message = smtp.Mail {
    sender: smtp.Mailbox { name: "", address: mailer.sender },
    to: [smtp.Mailbox { name: "", address }],
    subject,
    text,
  }

  with mail.Transport = mailer.relay {
    jobs.require_sent(mail.try_send(job.idempotency_key, message))
  }
}

// Returns the email's subject and its text.
fn wording(alert: Alert, site_url: Href) -> (Text, Text) {
  (cause, opening): (Str, Text) = match alert.cause() {
    :late_spray => ("A late spray", "A spray has been reported that counts against:")
    :changed_waits(line) => (
      "A changed wait",
      "These waits have changed:\n\n{line}\n\nThat has put these on the hold list:",
    )
  }

  link: Href = "{site_url}/holds"
  (
    "{cause} affects {alert.pallets.size.with_noun("pallet", "pallets")}",
    "{opening}\n\n{alert.pallets.join("\n")}\n\n{link}\n",
  )
}
