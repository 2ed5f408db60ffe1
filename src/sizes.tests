type Someone = Int where 0 <= it < 5

test "each size is the largest that its owner has to match" (
  given: [Positive; 5],
  pairs: List<(Someone, Someone)>,
) {
  var expected = given
  for _ in 0..5 {
    for (person, other) in pairs { expected[person] = max(expected[person], expected[other]) }
  }

  var sizes = copy given[..]
  raise_to_parity(edit sizes, pairs.map(((person, other)) => Parity { person, other }))
  expect sizes == expected[..]
}
