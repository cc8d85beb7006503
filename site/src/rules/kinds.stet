// The kinds of thing that a visitor can own, and that a monkey can take.

// No ransom is ever larger than this, so that it can be counted at a glance.
pub const max_price = 12

pub type Price = Int where 1 <= it <= max_price

// `worth` is about how many fruits an owner would give to get one back. No monkey is told it.
pub table Kind | label: Str   | worth: Price {
  balloon      | "Balloon"    | 2
  hat          | "Hat"        | 3
  parasol      | "Parasol"    | 4
  spectacles   | "Spectacles" | 6
  camera       | "Camera"     | 8
  crown        | "Crown"      | 11
}

pub fn Kind.with_article(self) -> Text {
  if self == :spectacles { @name } else { "a {@name}" }
}

pub fn Kind.plural(self) -> Text {
  if self == :spectacles { @name } else { "{@name}s" }
}
