// How far a consignment has got.

pub table Phase | title: Str | tone: Literal {
  loading       | "Loading"  | "muted"
  departed      | "Departed" | "hue-1"
}
