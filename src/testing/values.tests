// Short ways to write the values that tests send.
import time { Date }
import ../blocks { Details }
import ../booking { Booking }
import ../pallet_contents { Contents, PickEntry }
import ../records { Label, Name }

pub fn date(text: Str) -> Date { Date.parse(text) else panic("that isn't a date") }

pub fn label_of(text: Str) -> Label { Label.of(text) else panic("that isn't a label") }

pub fn hayward(orchard: Name, name: Name, grower_id: Text) -> Details {
  Details { orchard, name, variety: "Hayward", grower_id }
}

// Each of `fruit` is a block's id and the day that it was picked.
pub fn contents_of(label: Label, fruit: [(Str, Str)]) -> Contents {
  picks = List.filled_by(fruit.size, row => PickEntry {
    row,
    block_id: Text(fruit[row].0),
    picked_on: date(fruit[row].1),
  })

  Contents { label, picks }
}

pub fn southern_star(reference: Label, market_id: Text) -> Booking {
  Booking {
    reference,
    market_id,
    buyer: "Tokyo Fresh",
    vessel: "Southern Star",
    arrives_on: date("2027-03-20"),
  }
}
