// The record of who changed what, and when.
import fields
import server/backend { Tx }
import ./account
import ./records { Entry, Stamp }
import ./state { State }

pub data Line { text: Text, author: Text, at: Moment }

pub Line is fields.Fields

pub fn stamp(tx: Tx) -> Stamp { Stamp { user_id: tx.user_id, at: tx.now } }

pub fn add(edit db: State, edit tx: Tx, subject: Str, text: Text) {
  db.history.insert((subject, tx.new_id()), Entry { text, stamp: stamp(tx) })
}

pub fn line(db: State, text: Str, made: Stamp) -> Line {
  Line { text, author: account.name_of(db, made.user_id), at: made.at }
}

pub fn newest_first(db: State, subject: Str) -> List<Line> {
  db.history.all()
    .under(subject)
    .reversed()
    .values()
    .map(entry => line(db, entry.text, entry.stamp))
}

// Each change to a pallet or a consignment adds to its history, so the history's length tells one
// state of it from another.
pub fn revision(db: State, subject: Str) -> Int {
  claim is_current(db, subject, result)

  db.history.count_under(subject)
}

pub spec fn is_current(db: State, subject: Text, seen: Int) -> Bool { seen == entries(db, subject) }

pub fn has_new_entry(before: State, after: State, subject: Str) -> Bool {
  claim result == has_grown(before, after, subject)

  after.history.count_under(subject) > before.history.count_under(subject)
}

// No entry has changed, and each that's new has this stamp.
pub spec fn only_adds(before: State, after: State, made: Stamp) -> Bool {
  none_shrinks = every subject: Text { entries(after, subject) >= entries(before, subject) }
  none_shrinks and every key: (Text, Text) {
    identical(after.history.row(key), before.history.row(key))
      or (before.history.row(key) is none and after.history.row(key)?.stamp == made)
  }
}

pub spec fn has_grown(before: State, after: State, subject: Text) -> Bool {
  entries(after, subject) > entries(before, subject)
}

spec fn entries(db: State, subject: Text) -> Int { db.history.count_in(:under(subject)) }
