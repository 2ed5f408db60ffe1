// The smallest type that keeps a set of promises about size.

import ./timing { Positive }

// One person's type has to be at least as large as another's.
pub data Parity { person: Size, other: Size }

// Raises each person's size to that of anyone they have to match, directly or through others.
pub fn raise_to_parity(edit sizes: List<Positive>, parities: [Parity]) {
  claim is_raised(sizes, old sizes, parities)

  // For each person, those who have to match their type.
  var matchers = Map<Size, List<Size>>()
  for parity in parities {
    invariant every _, people in matchers {
      every person in people { has_parity(parities, person) }
    }

    matchers.get_or_insert(parity.other, []).push(parity.person)
  }

  // The largest is taken first, so that nobody is raised twice.
  var pending = matchers.keys().sorted_by(person => sizes[person])
  while pending.pop() is some(other) {
    invariant is_raised(sizes, old sizes, parities)

    people = matchers.get(other) else continue
    for person in people {
      if sizes[person] >= sizes[other] { continue }
      sizes[person] = sizes[other]
      pending.push(person)
    }
  }
}

// Each size is one of the given ones. None has fallen, and none has risen without a parity that
// asks for it.
pub spec fn is_raised(sizes: [Positive], given: [Positive], parities: [Parity]) -> Bool {
  sizes.size == given.size and every person, size in sizes {
    given.has(size)
      and (size == given[person] or (size > given[person] and has_parity(parities, person)))
  }
}

spec fn has_parity(parities: [Parity], person: Int) -> Bool {
  any parity in parities { parity.person == person }
}
