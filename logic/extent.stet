// The size that a formula will have, worked out without building it.

import ./syntax { Connective }

// A truth value is set apart, since `join` leaves it out of a junction of its own kind. A size
// stops growing at the largest Int, which is over any limit.
pub type Extent = truth(Connective) | other(Count)

pub type Count = Int where it >= 0

pub fn Extent.size(self) -> Count {
  match self {
    :truth(_) => 1
    :other(size) => size
  }
}

// The extent once `count` more things stand beside it, outside any junction.
pub fn Extent.plus(self, count: Count) -> Extent { :other(@size().saturating_add(count)) }

pub fn Extent.joined(self, connective: Connective, other: Extent) -> Extent {
  if self == :truth(connective) { return other }
  if other == :truth(connective) { return self }
  @plus(other.size())
}

// The extent of a junction of `count` copies.
pub fn Extent.repeated(self, connective: Connective, count: Size) -> Extent {
  if count == 0 or self == :truth(connective) { return :truth(connective) }
  if count == 1 { self } else { :other(@size().saturating_mul(count)) }
}
