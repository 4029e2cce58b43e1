// A season in play: the server, the model beside it, and what its steps and comparisons share.
import calls { ExportCall }
import random
import time { Date }
import server/scenarios { TestClient }
import ./consignments { ConsignmentPage }
import ./season_model { Load, Model, Packed, Person }
import ./testing/exporter { Exporter }
import ./testing/values { date }

// `reached` names what has happened so far, to show that a season isn't all refusals.
pub data Season {
  firm: Exporter,
  rng: random.Rng,
  model: Model = Model {},
  reached: Set<Text> = Set(),
}

pub fn on_day(day: Int) -> Date { date("2027-02-09").plus_days(day) else panic("that's near") }

pub fn Season.block_id(self, block: Int) -> Text {
  [copy @firm.north, copy @firm.south, copy @firm.east][block]
}

pub fn Season.market_id(self, market: Int) -> Text {
  if market == 0 { @firm.japan } else { @firm.china }
}

pub fn Season.product_id(self, product: Int) -> Text {
  if product == 0 { @firm.copper } else { @firm.oil }
}

pub fn Season.client(self, person: Person) -> TestClient {
  match person {
    :gina => @firm.gina
    :hemi => @firm.hemi
    :pat => @firm.pat
    :officer => @firm.officer
  }
}

pub fn Season.usually(edit self, person: Person) -> Person {
  if @rng.below(4) > 0 { person } else { Person.all[@rng.below(4)] }
}

// Returns the reply, or none if it's rightly refused. A broken rule of the store isn't a refusal.
pub fn Season.attempt<T: Owned>(
  edit self,
  name: Str,
  person: Person,
  call: ExportCall<T>,
  is_allowed: Bool,
) -> T? {
  if not is_allowed {
    expect @client(person).send(call) fails e and e.kind is :invalid | :forbidden | :not_found
    return none
  }

  @reached.add(name)
  @client(person).send(call)
}

pub fn Season.save(edit self, at: Int, person: Person, pallet: Packed) {
  @model.pallets[at] = Packed { ..pallet, authors: pallet.authors + [person] }
}

pub fn Season.is_loose(self, at: Int) -> Bool {
  @model.pallets[at].stage is :in_store and @model.load_of(at) is none
}

pub fn Season.may_go(self, at: Int, market: Int) -> Bool {
  @is_loose(at) and @model.is_open(@model.pallets[at].fruit, market)
}

pub fn Season.page_of(self, load: Load) -> ConsignmentPage {
  @firm.pat.send(Server.consignments.one(load.id))
}
