// How far a consignment has got.

pub table Phase | title: Str     | tone: Literal {
  loading       | "Being loaded" | "muted"
  departed      | "Departed"     | "hue-1"
}
