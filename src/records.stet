// The rows that the server saves. A form shows the message that follows each `where`.

pub type Name = Text
  where not it.is_blank() and it.char_count() <= 60, "Enter a name of up to 60 characters."

// A country that fruit is sold to.
pub data Market { name: Name }
