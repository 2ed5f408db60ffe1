// A slow, plain account of who gets the seats in the roll, written from the rules. Each offer of a
// seat is decided by setting the whole roll again in the model's lines.

import ./model { Model }
import ./plan { Person, Section }
import ./promise { Promise }

// `model` has the accepted promises.
data Seating { model: Model, people: List<Person>, credited: Set<Text> }

// Seats just those whom a promise names.
fn Seating.new(model: Model, people: [Person]) -> Seating {
  Seating {
    model,
    people: people.sorted_by(person => -person.weeks),
    credited: Set.of(model.plan.promises.flat_map(promise => promise.people().map(id => "{id}"))),
  }
}

// The ids of those who'd be in a section's promised lines if there were time for any headings.
pub fn longest_serving(model: Model, people: [Person], section: Section) -> Set<Text> {
  var seating = Seating.new(model, people)
  seating.model.plan.timing.frames = 1_000_000
  seating.fill_lines(section.name, model.lines_owed(section, Set()))
  Set.of(seating.members(section.name).map(person => "{person.id}")).intersection(seating.credited)
}

// The ids of those who are credited. `refused` are the promises that the model doesn't have.
pub fn seat_by_policy(model: Model, people: [Person], refused: [Promise]) -> Set<Text> {
  var seating = Seating.new(model, people)
  for promise in model.plan.promises {
    if promise is :min_lines(terms) { seating.keep_lines(terms.section, terms.lines) }
  }

  for promise in refused {
    if promise.people().first() is some(holder) { seating.offer(holder) }
  }

  for promise in refused {
    if promise is :before(terms) | :as_large_as(terms) { seating.offer(terms.other) }
  }

  for promise in refused {
    if promise is :min_lines(terms) { seating.fill_lines(terms.section, terms.lines) }
  }

  match model.plan.policy {
    :most_weeks => for person in copy seating.people { seating.offer(person.id) }
    :proportional => seating.share_in_proportion()
  }

  seating.credited
}

fn Seating.offer(edit self, id: Str) {
  if @credited.has(id) { return }

  @credited.add(id)
  if @model.obstacle(@credited) is not none { _ = @credited.swap_remove(id) }
}

fn Seating.members(self, section: Str) -> List<Person> {
  @people.filter(person => person.section == section)
}

fn Seating.section(self, name: Str) -> Section {
  @model.plan.sections.first_where(each => each.name == name) else panic("no {name}")
}

fn Seating.lines(self, name: Str) -> Int { @model.extent(@section(name), @credited).lines }

fn Seating.fill_lines(edit self, section: Str, lines: Int) {
  for person in @members(section) {
    if @model.filled_lines(@section(section), @credited) < lines { @offer(person.id) }
  }
}

// The same, but passes over anyone beside whom no choice of people would keep every promise.
fn Seating.keep_lines(edit self, section: Str, lines: Int) {
  for person in @members(section) {
    if @model.filled_lines(@section(section), @credited) >= lines { return }
    if @credited.has(person.id) { continue }
    if @model.can_keep_promises(@credited.keys() + ["{person.id}"]) { @credited.add(person.id) }
  }
}

// The next offer goes to the section with the most weeks for each line, counting half a line more
// than it has, and within that section to whoever has the most weeks.
fn Seating.share_in_proportion(edit self) {
  var queues = @model.plan.sections.map(section => @members(section.name))
  loop {
    queues.retain(queue => not queue.is_empty())
    at = queues.find_min_by(queue => {
      weeks = @members(queue[0].section).sum(person => person.weeks)
      -F64(weeks) / (F64(@lines(queue[0].section)) + 0.5)
    }) else return

    @offer(queues[at].remove(0).id)
  }
}
