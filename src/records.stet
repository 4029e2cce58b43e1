// The rows that the server saves. A form shows the message that follows each `where`.

pub type Name = Text
  where not it.is_blank() and it.char_count() <= 60, "Enter a name of up to 60 characters."

// A crop grows within a year, so the longest wait covers a whole season.
pub type Days = Int where 0 <= it <= 365, "Enter from 0 to 365 days."

// Who did something, and when.
pub data Stamp { user_id: Text, at: Moment }

// One line of the history.
pub data Entry { text: Text, stamp: Stamp }

// Something that's sprayed on vines.
pub data Product { name: Name }

// A country that fruit is sold to. Its waits are by product id.
pub data Market { name: Name, waits: Map<Text, Days> = Map() }

pub fn Market.wait_for(self, product_id: Str) -> Days? { @waits.get(product_id) }

pub fn Market.set_wait(edit self, product_id: Str, wait: Days?) {
  match wait {
    some(days) => @waits[product_id] = days
    none => _ = @waits.swap_remove(product_id)
  }
}
