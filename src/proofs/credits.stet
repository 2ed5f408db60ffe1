part of credits

proof fn none_twice(timed: Schedule, people: [Person]) {
  spec names = timed.reading()

  require shows_only(timed, people)
    and every person in people { names.count(name => name.id == person.id) <= 1 }

  claim timed.shows_nobody_twice()
}
