// What officers do to other people's accounts. They can demote or disable each other, but nobody
// can change their own account, so an officer is always left.
//
// Nothing here sets a password or an address, since whoever can do that can sign in as anyone, and
// read what's private to them. People choose their own passwords, by a link that's mailed to them.
import calls
import fields
import server/backend { After, Staff, Tx }
import server/members { Member }
import server/password_reset
import ../share/roles { Role }
import ./account
import ./account_mail
import ./records { Name }
import ./sample_data
import ./state { database, State }

// If the role went to whoever joined first, a stranger could take over a new server. If no officer
// can sign in, a new ADMIN_EMAIL adds another, who can then disable the old ones.
pub fn add_first_officer() {
  members.add_admin_from_env_with(
    "ADMIN_EMAIL",
    "ADMIN_PASSWORD",
    database,
    Role.officer.rank,
    (draft, officer) => {
      if draft.tx.role < Role.officer.rank { panic("this change is made as the new officer") }
      draft.state.names.insert(officer.id, "Compliance")
    },
  )
}

pub data Person {
  key id: Text,
  name: Text,
  email: Text,
  role: Role,
  is_invited: Bool,
  is_disabled: Bool,
  may_change: Bool,
}

pub Person is fields.Fields

export query list(staff: Staff) -> List<Person> {
  database.members().list().items.map(member => Person {
    id: member.id,
    name: account.name_of(database.state(), member.id),
    email: member.name,
    role: roles.with_rank(member.role),
    is_invited: member.invited,
    is_disabled: member.disabled,
    may_change: member.id != staff.id,
  })
}

// Why someone can't sign in.
pub type Absence = disabled | yet_to_accept

pub fn absences(member: Member) -> List<Absence> {
  Absence.all.filter(absence => match absence {
    :disabled => member.disabled
    // With no passwords, the sample's growers count as invited too, but nobody is waiting for them.
    :yet_to_accept => member.invited and not sample_data.is_growers_address(member.name)
  })
}

// Adds a member, and mails them a link. Until they've used it, inviting them again sends a new one.
// Checking the mail settings needs a port, which a transaction can't use. So this returns `After`,
// and Invitation's `save` is the transaction.
export mutation invite(_: Staff, name: Name, email: Text, role: Role) -> After<Invitation, ()> {
  account_mail.check_can_send()
  After(Invitation { name, email, role })
}

data Invitation { name: Name, email: Text, role: Role }

Invitation is backend.Change {
  fn save(self, staff: Staff, edit db: State, edit tx: Tx) {
    member = password_reset.invite(edit tx, @email, members.as_staff(staff), database)
    if @role is not :grower { check_has_no_blocks(db, member.id) }
    members.set_role(edit tx, member.id, @role.rank, members.as_staff(staff), database)
    db.names.put(member.id, @name)
  }
}

// Removes someone who hasn't accepted, which ends their link and frees their address.
export mutation withdraw(staff: Staff, edit db: State, edit tx: Tx, id: Text) {
  check_has_no_blocks(db, id)
  members.withdraw_invitation(edit tx, id, members.as_staff(staff), database)
  db.names.remove(id)
}

export mutation set_role(staff: Staff, edit db: State, edit tx: Tx, id: Text, role: Role) {
  if role is not :grower { check_has_no_blocks(db, id) }
  members.set_role(edit tx, id, role.rank, members.as_staff(staff), database)
}

// For someone who has left. They're signed out and can't sign in, and their rows stay.
export mutation set_disabled(
  staff: Staff,
  edit _db: State,
  edit tx: Tx,
  id: Text,
  is_disabled: Bool,
) {
  if is_disabled {
    members.disable(edit tx, id, members.as_staff(staff), database)
  } else {
    members.enable(edit tx, id, members.as_staff(staff), database)
  }
}

// A block with no grower would have nobody to log its sprays.
fn check_has_no_blocks(db: State, id: Str) {
  if db.blocks.all().values().any(block => block.grower_id == id) {
    fail calls.invalid("Give their blocks to another grower first.")
  }
}
