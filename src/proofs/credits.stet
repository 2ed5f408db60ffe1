part of credits

proof fn none_twice(timed: Schedule, people: [Person]) {
  spec names = timed.reading()

  require shows_only(timed, people)
    and every person in people { names.count(name => name.id == person.id) <= 1 }

  claim timed.shows_nobody_twice()
}

proof fn same_landmarks(roll: [Line], lines: [UntimedLine]) {
  require roll.size == lines.size and every at, line in roll {
    line.content == lines[at].content and line.size == lines[at].size
  }

  claim landmarks_of(roll) == landmarks_in(lines)

  if roll.size > 0 {
    same_landmarks(roll[..roll.size - 1], lines[..lines.size - 1])
  }
}
