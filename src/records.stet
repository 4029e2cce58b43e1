// The rows that the server saves. A form shows the message that follows each `where`.
import json { Json }
import time { Date }
import server/store
import ../share/labels
import ../share/phases { Phase }

pub type Name = Text
  where not it.is_blank() and it.char_count() <= 60, "Enter a name of up to 60 characters."

pub type Note = Text where it.char_count() <= 300, "Keep the note to 300 characters."

pub type Reason = Text
  where not it.is_blank() and it.char_count() <= 300, "Explain in up to 300 characters."

// A crop grows within a year, so the longest wait covers a whole season.
pub type Days = Int where 0 <= it <= 365, "Enter from 0 to 365 days."

// Who did something, and when.
pub data Stamp { user_id: Text, at: Moment }

// One line of the history.
pub data Entry { text: Text, stamp: Stamp }

// Something that's sprayed on vines.
pub data Product { name: Name }

// A country that fruit is sold to. Its waits are by product id.
pub data Market { name: Name, waits: Map<Text, Days> = Map() }

pub fn Market.wait_for(self, product_id: Str) -> Days? { @waits.get(product_id) }

pub fn Market.set_wait(edit self, product_id: Str, wait: Days?) {
  match wait {
    some(days) => @waits[product_id] = days
    none => _ = @waits.swap_remove(product_id)
  }
}

// A section of an orchard.
pub data Block { orchard: Name, name: Name, variety: Name, grower_id: Text }

pub fn Block.title(self) -> Text { "{@orchard.trim()} · {@name.trim()}" }

// Why someone did something.
pub data Remark { reason: Reason, stamp: Stamp }

// A spray that its grower says is a mistake is queried. It counts until an officer strikes it out.
pub type Standing = logged | queried(Remark) | upheld(Remark) | struck_out(Remark)

// One use of a product on a block.
pub data Spray {
  id: Text,
  product_id: Text,
  sprayed_on: Date,
  note: Note,
  logged: Stamp,
  standing: Standing = :logged,

  // The remarks that came before the one in `standing`, oldest first.
  earlier_remarks: List<Standing> = [],
}

// Each standing that came with a remark, oldest first.
pub fn Spray.remarks(self) -> List<Standing> {
  // The store's rule keeps whatever this gives, so no remark may miss getting into it.
  claim @standing is :logged or result.last() == @standing

  if @standing is :logged { @earlier_remarks } else { @earlier_remarks + [@standing] }
}

pub fn Spray.with_standing(self, standing: Standing) -> Spray {
  Spray { ..self, standing, earlier_remarks: @remarks() }
}

// What's printed on a pallet's card.
pub type Label = Text where labels.is_valid(it), "Use up to 30 letters, digits and hyphens."

// Labels that differ only in capitals or hyphens are the same pallet's.
pub fn label_key(label: Str) -> Text { label.upper_ascii().replace("-", "") }

// The fruit that was picked from one block on one day.
pub data Pick { block_id: Text, picked_on: Date }

pub type Picks = List<Pick> where 1 <= it.size <= 100, "List from 1 to 100 pickings."

pub type Stage = in_store | shipped | cancelled

// A spray against a pallet, and the wait that the pallet's market had for it, if that was set.
pub data SprayWait { spray_id: Text, wait: Days? }

// A wait that isn't set is longer than any number.
pub fn SprayWait.covers(self, spray: Spray, market: Market) -> Bool {
  if @spray_id != spray.id { return false }
  longest = @wait else return true
  market.wait_for(spray.product_id) is some(days) and days <= longest
}

// A hold isn't saved, so there's nothing here that anyone could switch off.
pub data Pallet {
  label: Label,
  picks: Picks,
  market_id: Text,
  recorded: Stamp,
  stage: Stage = :in_store,

  // What the officer saw at the latest follow-up since the pallet shipped.
  follow_up: List<SprayWait> = [],

  // A consignment has no list of its pallets, so none can be in two.
  consignment_id: Text? = none,

  // This goes up with each change to its label or fruit, so that a statement can tell.
  corrections: Int = 0,
}

// That field had sprays' ids but no waits, so nothing says how much its follow-ups covered.
pub Pallet is store.Row { removed = ["followed_up"] }

// A load of pallets that leaves for one market on one vessel.
pub data Consignment {
  reference: Label,
  market_id: Text,
  buyer: Name,
  vessel: Name,
  arrives_on: Date,
  phase: Phase = :loading,
}

pub const most_pallets = 500

// Whether a pallet with this market and stage can be in the consignment.
pub fn Consignment.carries(self, market_id: Str, stage: Stage) -> Bool {
  market_id == @market_id and stage == if @phase is :loading { Stage.in_store } else { :shipped }
}

// A pallet, as it read when a statement was issued.
pub data StatedPallet { id: Text, label: Label, picks: Picks, corrections: Int }

// A statement has its own copy of every name, so that nothing can change what it says. Its validity
// isn't saved.
pub data Statement {
  reference: Label,
  market_id: Text,
  market: Name,
  buyer: Name,
  vessel: Name,
  issuer: Name,
  issued_at: Moment,
  pallets: List<StatedPallet>,
  block_titles: Map<Text, Text>,  // by block id
}

// It's a document for a buyer, so the page gets all of it.
pub Statement is Json
