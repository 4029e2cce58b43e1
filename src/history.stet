// The record of who changed what, and when.
import fields
import server/backend { Tx }
import ./account
import ./records { Entry, Stamp }
import ./state { State }

pub data Line { text: Text, author: Text, at: Moment }

pub Line is fields.Fields

pub fn stamp(tx: Tx) -> Stamp { Stamp { user_id: tx.user_id, at: tx.now } }

pub fn add(edit db: State, edit tx: Tx, subject: Str, text: Text) {
  db.history.insert((subject, tx.new_id()), Entry { text, stamp: stamp(tx) })
}

pub fn line(db: State, text: Str, made: Stamp) -> Line {
  Line { text, author: account.name_of(db, made.user_id), at: made.at }
}

pub fn newest_first(db: State, subject: Str) -> List<Line> {
  db.history.all()
    .under(subject)
    .reversed()
    .values()
    .map(entry => line(db, entry.text, entry.stamp))
}
