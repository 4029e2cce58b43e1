// The list of blocks, and whose each one is.
import calls { Edit }
import fields
import server/backend { Staff, Tx, User }
import ../share/form_choices { Choice }
import ../share/roles { Role }
import ./access
import ./account
import ./names
import ./people { Absence }
import ./records { Block, Name }
import ./state { database, State }

// A block, as the officer edits it.
pub data Details { orchard: Name, name: Name, variety: Name, grower_id: Text? }

pub Details is fields.Fields

pub fn details_of(block: Block) -> Details {
  Details {
    orchard: block.orchard,
    name: block.name,
    variety: block.variety,
    grower_id: block.grower_id,
  }
}

export query choices(user: User, db: State) -> List<Choice> {
  access.blocks(db, user)
    .map((id, block) => Choice { id, name: block.title() })
    .sorted_by(choice => choice.name[..])
}

export query growers(_staff: Staff) -> List<Choice> {
  database.members()
    .list().items
    .filter(member => member.role == Role.grower.rank)
    .map(member => Choice {
      id: member.id,
      name: "{account.name_of(database.state(), member.id)} ({member.name}){if member.disabled { ", disabled" } else { "" }}",
    })
}

// A block whose grower can't sign in, so that nobody is logging its sprays.
pub data Unattended { key id: Text, title: Text, grower: Text, absences: List<Absence> }

export query unattended(_staff: Staff) -> List<Unattended> {
  db = database.state()
  var found = List<Unattended>()
  for id, block in db.blocks.all().to_map() {
    grower = database.members().get(block.grower_id) else continue
    absences = people.absences(grower)
    if absences.is_empty() { continue }
    name = account.name_of(db, block.grower_id)
    found.push(Unattended { id, title: block.title(), grower: name, absences })
  }

  found.sorted_by(it => it.title[..])
}

export mutation add(user: User, edit db: State, edit tx: Tx, details: Details) -> Text {
  claim if succeeds { is_fairly_given(old db, db, old tx, result) }

  access.permit(user, :manage)
  id = tx.new_id()
  save(edit db, tx, id, details)
  id
}

export mutation update(
  user: User,
  edit db: State,
  edit tx: Tx,
  id: Text,
  change: Edit<Details>,
) -> Details {
  claim if succeeds { is_fairly_given(old db, db, old tx, id) }

  access.permit(user, :manage)
  details = change.over(details_of(access.block(db, user, id)))
  save(edit db, tx, id, details)
  details
}

// A disabled grower can keep a block, but isn't given one.
spec fn is_fairly_given(before: State, after: State, tx: Tx, id: Text) -> Bool {
  block = after.blocks.row(id) else return false
  tx.members.get(block.grower_id)?.disabled == false
    or before.blocks.row(id)?.grower_id == block.grower_id
}

fn save(edit db: State, tx: Tx, id: Str, details: Details) {
  grower_id = details.grower_id else fail calls.invalid("Choose a grower.", field: "grower_id")
  grower = tx.members.get(grower_id)
  if grower?.role != Role.grower.rank {
    fail calls.invalid("That person isn't a grower.", field: "grower_id")
  }

  if grower?.disabled == true and db.blocks.get(id)?.grower_id != grower_id {
    fail calls.invalid("That grower is disabled, and can't be given a block.", field: "grower_id")
  }

  block = Block {
    orchard: details.orchard,
    name: details.name,
    variety: details.variety,
    grower_id,
  }

  // With two blocks of one name, a spray could be logged on one and its fruit packed from the
  // other.
  title = names.key(block.title())
  for row in db.blocks.all() {
    if row.key() != id and names.key(row.value().title()) == title {
      fail calls.invalid("That orchard already has a block with this name.", field: "name")
    }
  }

  db.blocks.put(id, block)
}
