// Where a pallet stands with the market that it's headed for.

pub table Status | title: Str             | tone: Literal {
  at_risk        | "Shipped, at risk"     | "danger"
  held           | "On hold"              | "warning"
  cleared        | "Cleared"              | "success"
  shipped        | "Shipped"              | "hue-1"
  followed_up    | "Shipped, followed up" | "muted"
  cancelled      | "Cancelled"            | "muted"
}

// These are the pallets that belong on the hold list.
pub fn Status.is_held_or_at_risk(self) -> Bool { self is :at_risk | :held }
