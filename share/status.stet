// Where a pallet stands with the market that it's headed for.

pub table Status | title: Str | tone: Literal {
  at_risk | "Shipped, at risk" | "danger"
  held | "On hold" | "warning"
  cleared | "Cleared" | "success"
  shipped | "Shipped" | "hue-1"
  cancelled | "Cancelled" | "muted"
}
