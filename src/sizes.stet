// The smallest type that keeps a set of promises about size.

import ./timing { Positive }

// One person's type has to be at least as large as another's.
pub data Parity { person: Size, other: Size }

// Raises each person's size to that of anyone they have to match, directly or through others.
pub fn raise_to_parity(edit sizes: List<Positive>, parities: [Parity]) {
  claim is_raised(sizes, old sizes, parities)

  var followers = Map<Size, List<Size>>()
  for parity in parities {
    invariant every _, people in followers {
      every person in people { has_parity(parities, person) }
    }

    followers.get_or_insert(parity.other, []).push(parity.person)
  }

  // The largest is taken first, so that nobody is raised twice.
  var pending = followers.keys().sorted_by(person => sizes[person])
  while pending.pop() is some(leader) {
    invariant is_raised(sizes, old sizes, parities)

    people = followers.get(leader) else continue
    for person in people {
      if sizes[person] >= sizes[leader] { continue }
      sizes[person] = sizes[leader]
      pending.push(person)
    }
  }
}

// Each size is one of the given ones. None has fallen, and none has risen without a parity that
// asks for it.
pub spec fn is_raised(sizes: [Positive], given: [Positive], parities: [Parity]) -> Bool {
  sizes.size == given.size and every person, size in sizes {
    given.has(size)
      and (size == given[person] or (size > given[person] and has_parity(parities, person)))
  }
}

spec fn has_parity(parities: [Parity], person: Int) -> Bool {
  any parity in parities { parity.person == person }
}
