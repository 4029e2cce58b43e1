// A plain model of a season, written from NOTES.md, for season.tests. It shares none of the
// server's logic. It counts days from 0, and knows blocks, products, markets and sprays by
// position.
import ../share/status { Status }
import ./records { Days, Name, Stage }
import ./sprays { Mark }

// A wait that isn't set is taken to outlast the season.
pub const forever = 200

pub type Person = gina | hemi | pat | officer

pub data Sprayed {
  id: Text,
  block: Int,
  product: Int,
  day: Int,
  mark: Mark = :logged,

  // Each remark's kind and author, oldest first.
  remarks: List<(Mark, Person)> = [],
}

pub data Fruit { block: Int, day: Int }

pub data Packed {
  id: Text,
  market: Int,
  fruit: List<Fruit>,
  recorded_on: Int,
  stage: Stage = :in_store,
  corrections: Int = 0,

  // Each spray that was followed up, and the days that it closed the market for then.
  followed_up: Map<Text, List<Int>> = Map(),

  // Who made each change to it, oldest first.
  authors: List<Person>,
}

// `is_spoiled` is set for good once one of its pallets is corrected or returned.
pub data Stated {
  market: Int,
  buyer: Name,
  vessel: Name,
  fruit: List<List<Fruit>>,
  is_spoiled: Bool = false,
}

// A consignment. Unlike the server's, it lists its own pallets, in order.
pub data Load {
  id: Text,
  market: Int,
  arrives: Int,
  buyer: Name = "Tokyo Fresh",
  vessel: Name = "Southern Star",
  has_departed: Bool = false,
  pallets: List<Int> = [],
  statements: List<Stated> = [],
}

// It starts as testing/exporter.tests sets the server up.
pub data Model {
  today: Int = 20,
  waits: List<List<Days?>> = [[14, 3], [7, 10]],
  growers: List<Person> = [:gina, :gina, :hemi],
  sprays: List<Sprayed> = [],
  pallets: List<Packed> = [],
  loads: List<Load> = [],
}

pub fn Person.is_staff(self) -> Bool { self is :pat | :officer }

pub fn Model.sees(self, person: Person, block: Int) -> Bool {
  person.is_staff() or @growers[block] == person
}

// Lists each day of the wait, rather than doing sums on dates.
fn Model.closed_days(self, spray: Sprayed, market: Int) -> List<Int> {
  if spray.mark is :struck_out { return [] }
  length = @waits[market][spray.product].map(it => Int(it)) else forever
  List.filled_by(length, offset => spray.day + offset)
}

// Each spray that this person can see closing the market to that fruit: its id, and the day picked.
pub fn Model.objections(self, person: Person, fruit: [Fruit], market: Int) -> List<(Text, Int)> {
  var found = List<(Text, Int)>()
  for picking in fruit.filter(it => @sees(person, it.block)) {
    for spray in @sprays.filter(it => it.block == picking.block) {
      if @closed_days(spray, market).has(picking.day) { found.push((spray.id, picking.day)) }
    }
  }

  found
}

pub fn Model.is_open(self, fruit: [Fruit], market: Int) -> Bool {
  @objections(:officer, fruit, market).is_empty()
}

// The sprays that are against a pallet now, and the days that each closes its market for.
pub fn Model.closures(self, person: Person, pallet: Packed) -> Map<Text, List<Int>> {
  against = @objections(person, pallet.fruit, pallet.market)
  sprays = @sprays.filter(spray => against.any(it => it.0 == spray.id))
  Map.of(sprays, spray => (copy spray.id, @closed_days(spray, pallet.market)))
}

pub fn Model.status(self, person: Person, pallet: Packed) -> Status {
  against = @objections(person, pallet.fruit, pallet.market)
  if pallet.stage is :cancelled { return :cancelled }
  if pallet.stage is :in_store {
    return if against.is_empty() { :cleared } else { :held }
  }

  for id, days in @closures(person, pallet) {
    seen = pallet.followed_up.get(id) else return :at_risk
    if days.any(day => not seen.has(day)) { return :at_risk }
  }

  if against.is_empty() { :shipped } else { :followed_up }
}

// The positions of the pallets that are on an officer's hold list.
pub fn Model.hold_list(self) -> List<Int> {
  positions = List.filled_by(@pallets.size, at => Int(at))
  positions.filter(at => @status(:officer, @pallets[at]) is :held | :at_risk)
}

// How a mail names a pallet.
pub fn Model.line_about(self, at: Int) -> Text {
  place = if @pallets[at].stage is :shipped { "already shipped" } else { "in store" }
  load = @load_of(at) else return "KP-{at} ({place})"
  "KP-{at} ({place}, in consignment C-{load})"
}

// The positions of the pallets that have fruit from the block, with the latest first.
pub fn Model.pallets_from(self, block: Int) -> List<Int> {
  positions = List.filled_by(@pallets.size, at => Int(at)).reversed()
  positions.filter(at => @pallets[at].fruit.any(it => it.block == block))
}

pub fn Model.next_picking(self, block: Int, market: Int) -> Int? {
  for day in @today..forever {
    if @is_open([Fruit { block, day }], market) { return day }
  }

  none
}

pub fn Model.load_of(self, pallet: Int) -> Int? { @loads.find_where(it => it.pallets.has(pallet)) }

pub fn Model.is_load_open(self, load: Load, market: Int) -> Bool {
  not load.pallets.is_empty() and load.pallets.all(at => @is_open(@pallets[at].fruit, market))
}

pub fn Model.issue(edit self, at: Int) {
  load = copy @loads[at]
  fruit = load.pallets.map(it => copy @pallets[it].fruit)
  stated = Stated { market: load.market, buyer: load.buyer, vessel: load.vessel, fruit }
  @loads[at].statements.push(stated)
}

pub fn Model.spoil_statements(edit self, pallet: Int) {
  at = @load_of(pallet) else return
  for edit statement in @loads[at].statements { statement.is_spoiled = true }
}

pub fn Model.is_valid(self, load: Load, statement: Int) -> Bool {
  Stated { market, buyer, vessel, fruit, is_spoiled } = load.statements[statement]
  statement == load.statements.size - 1
    and buyer == load.buyer
    and vessel == load.vessel
    and not is_spoiled
    and fruit.all(it => @is_open(it, market))
}
