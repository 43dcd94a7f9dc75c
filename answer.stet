import ./problem { Problem }

// A result, which is unresolved if any piece that it was computed from is.
pub type Answer<T: Owned> = resolved(T) | unresolved(T)

internal fn Answer.of(take found: T, is_resolved: Bool) -> Answer<T> {
  if is_resolved { :resolved(found) } else { :unresolved(found) }
}

pub fn Answer.is_resolved(self) -> Bool { self is :resolved(_) }

// Returns the result, or fails if it's unresolved.
pub fn Answer.value(take self) -> T fails Problem {
  claim succeeds == (old self).is_resolved()
  claim if succeeds { old self is :resolved(found) and identical(result, found) }

  match take self {
    :resolved(found) => found
    :unresolved(_) => fail Problem.unresolved
  }
}

// Returns the result even if it's unresolved, when it may be far from the truth.
pub fn Answer.guess(take self) -> T {
  match take self {
    :resolved(found) | :unresolved(found) => found
  }
}
