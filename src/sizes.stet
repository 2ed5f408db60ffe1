// The smallest type that keeps a set of promises about size.

import ./timing { Positive }

// One person's type has to be at least as large as another's.
pub data Parity { person: Size, other: Size }

// Raises each person's size to that of anyone they have to match, directly or through others.
pub fn raise_to_parity(edit sizes: List<Positive>, parities: [Parity]) {
  var followers = Map<Size, List<Size>>()
  for parity in parities {
    followers.get_or_insert(parity.other, []).push(parity.person)
  }

  // The largest is taken first, so that nobody is raised twice.
  var pending = followers.keys().sorted_by(person => sizes[person])
  while pending.pop() is some(leader) {
    people = followers.get(leader) else continue
    for person in people {
      if sizes[person] >= sizes[leader] { continue }
      sizes[person] = sizes[leader]
      pending.push(person)
    }
  }
}
