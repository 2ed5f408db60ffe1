// Keeps track of who has a seat in the roll, and how tall that makes it. Seats are counted in each
// section's tightest layout, so that nobody is turned away for the sake of a looser one.

import ./obstacle { Obstacle }
import ./order { Precedence }
import ./production { Production }
import ./schedule { Heading, Name, Row, UntimedLine }
import ./spaces { fill_spaces }
import ./timing { Positive }

// People of one role who are next to each other in the running order, and share lines, or one
// person who has a line alone.
pub data Run { role: Size, size: Positive, people: List<Size>, is_own_line: Bool = false }

fn Run.columns(self, of_section: Positive) -> Positive {
  if @is_own_line { 1 } else { of_section }
}

pub fn Run.has_space(self, columns: Positive) -> Bool { @people.size % @columns(columns) != 0 }

pub type Roll {
  production: read Production,
  runs: List<Run>,  // in running order, before any spaces are filled
  pub readonly room: Int,
  tightest: List<Positive>,              // for each section
  run_of: List<Size?>,                   // for each person
  is_seated: List<Bool>,                 // for each person
  leaders: List<List<Size>>,             // for each person, those who have to be ahead in the role
  spaces: List<Size>,                    // for each role, the empty ones in all of its lines
  pub readonly has_heading: List<Bool>,  // for each role
  pub readonly line_counts: List<Size>,  // for each section, without headings
  pub readonly held_lines: List<Size>,   // those of them that filling spaces would save
  pub readonly height: Int = 0,
}
  claim @height <= @room

// An empty roll that may grow to `room` pixels. `rules` are the promises of order within roles.
pub fn Roll.new(
  production: Production,
  take runs: List<Run>,
  room: Int,
  rules: [Precedence] = [],
) -> Roll {
  require room >= 0

  var run_of = List<Size?>.filled(production.people.size, none)
  for at, run in runs {
    for person in run.people { run_of[person] = at }
  }

  var leaders = List.filled(production.people.size, List<Size>())
  for rule in rules { leaders[rule.later].push(rule.earlier) }

  Roll {
    production,
    room,
    tightest: production.plan.sections.map(
      section => section.columns.max() else panic("no layout")
    ),
    run_of,
    is_seated: List.filled(production.people.size, false),
    leaders,
    spaces: List.filled(production.roles.size, Size(0)),
    has_heading: List.filled(production.roles.size, false),
    line_counts: List.filled(production.plan.sections.size, Size(0)),
    held_lines: List.filled(production.plan.sections.size, Size(0)),
    runs,
  }
}

// Whether someone belongs in the roll, and has no seat yet.
pub fn Roll.is_waiting(self, person: Size) -> Bool {
  @run_of[person] is not none and not @is_seated[person]
}

// What keeps a waiting person from a seat, if anything does.
pub fn Roll.obstacle(self, person: Size) -> Obstacle? {
  if @needs_new_line(person) { @obstacle_to_line(person) } else { none }
}

// Gives a seat to someone who's waiting, or returns why they can't have one. Any space in their
// role will do, so those who are bound by a promise of order have to go through `seat_promised`.
pub fn Roll.seat(edit self, person: Size) -> Obstacle? {
  if not @is_waiting(person) { return none }
  if @needs_new_line(person) and @add_line(person) is some(obstacle) { return obstacle }

  @spaces[@production.role_of[person]] -= 1
  @is_seated[person] = true
  none
}

// Seats everyone who has a promise in an empty roll, or returns why they don't all fit. Their order
// can keep them out of some spaces, and so cost more lines, whose spaces anyone else may then take.
pub fn Roll.seat_promised(edit self, people: [Size]) -> Obstacle? {
  for person in people {
    if @seat(person) is some(obstacle) { return obstacle }
  }

  for person in @runs.chunks_by(run => run.role).flat_map(runs => @extra_line_starters(runs)) {
    if @add_line(person) is some(obstacle) { return obstacle }
  }

  none
}

// The first name of each shared line that one role needs beyond those that its seats would fill.
fn Roll.extra_line_starters(self, runs: [Run]) -> List<Size> {
  if runs.count(run => not run.is_own_line) < 2 { return [] }

  section = @section_of(runs[0])
  columns = @tightest[section]
  shared = @shown_runs(section, runs, columns).filter(run => not run.is_own_line)
  starters = shared.flat_map(run => run.people.chunks(columns).map(line => line[0]))
  starters[shared.sum(run => run.people.size).ceil_div(columns)..]
}

// Brings a section up to so many lines with the people that it has, by leaving some spaces
// unfilled. Returns false if there aren't enough such spaces, or the lines don't fit.
pub fn Roll.hold_lines(edit self, section: Size, lines: Size) -> Bool {
  unfilled =
    @seated_runs(@runs_in(section)).sum(run => run.people.size.ceil_div(@tightest[section]))
  if lines > unfilled { return false }
  if @production.plan.sections[section].allowance is some(most) and lines > most { return false }

  added = lines - @line_counts[section]
  height = @height + added * @shared_line_height(section)
  if height > @room { return false }

  @height = height
  @line_counts[section] = lines
  @held_lines[section] += added
  true
}

pub fn Roll.release_lines(edit self, section: Size) {
  @height -= @held_lines[section] * @shared_line_height(section)
  @line_counts[section] -= @held_lines[section]
  @held_lines[section] = 0
}

fn Roll.shared_line_height(self, section: Size) -> Size {
  @production.plan.style.name_gap + @production.name_size(section)
}

fn Roll.run_at(self, person: Size) -> Size { @run_of[person] else panic("they aren't in the roll") }

fn Roll.needs_new_line(self, person: Size) -> Bool {
  @runs[@run_at(person)].is_own_line or @spaces[@production.role_of[person]] == 0
}

// Adds an empty line of the kind that this person takes, or returns why there can't be one. It
// takes the place of a held line, if the section has any.
fn Roll.add_line(edit self, person: Size) -> Obstacle? {
  if @obstacle_to_line(person) is some(obstacle) { return obstacle }

  role = @production.role_of[person]
  section = @production.section_of(person)
  @height += @new_line_height(person)
  @has_heading[role] = true
  if @held_lines[section] > 0 { @held_lines[section] -= 1 } else { @line_counts[section] += 1 }
  @spaces[role] += @runs[@run_at(person)].columns(@tightest[section])
  none
}

fn Roll.obstacle_to_line(self, person: Size) -> Obstacle? {
  section = @production.section_of(person)
  lines = @line_counts[section] - @held_lines[section]
  if @production.plan.sections[section].allowance is some(most) and lines >= most {
    return :over_allowance
  }

  if @height + @new_line_height(person) > @room { :no_room } else { none }
}

// A role's or a section's first line brings its heading with it.
fn Roll.new_line_height(self, person: Size) -> Int {
  style = @production.plan.style
  section = @production.section_of(person)
  var height = style.name_gap + @runs[@run_at(person)].size
  if @held_lines[section] > 0 { height -= @shared_line_height(section) }
  if not @has_heading[@production.role_of[person]] { height += style.role_gap + style.role_size }
  if @line_counts[section] == 0 { height += style.section_gap + style.section_size }
  height
}

// Runs of one section, as they're shown in so many columns.
fn Roll.shown_runs(self, section: Size, runs: [Run], columns: Positive) -> List<Run> {
  min_lines = if @held_lines[section] > 0 { @line_counts[section] } else { 0 }
  fill_spaces(@seated_runs(runs), columns, @leaders, min_lines)
}

fn Roll.seated_runs(self, runs: [Run]) -> List<Run> {
  runs.map(run => Run { ..run, people: run.people.filter(person => @is_seated[person]) })
}

fn Roll.runs_in(self, section: Size) -> List<Run> {
  @runs.filter(run => @section_of(run) == section)
}

fn Roll.section_of(self, run: Run) -> Size { @production.roles[run.role].section }

pub data Extent { lines: Int, height: Int }

// The space that a section's seated names would take in so many columns, without their headings.
pub fn Roll.names_extent(self, section: Size, columns: Positive) -> Extent {
  var extent = Extent { lines: 0, height: 0 }
  for run in @shown_runs(section, @runs_in(section), columns) {
    lines = run.people.size.ceil_div(columns)
    extent.lines += lines
    extent.height += lines * (@production.plan.style.name_gap + run.size)
  }

  extent
}

// Sets the seated people under their headings, with `columns` for each section.
pub fn Roll.lines(self, columns: [Positive]) -> List<UntimedLine> {
  style = @production.plan.style
  shown = @runs.chunks_by(run => @section_of(run)).flat_map(runs => {
    section = @section_of(runs[0])
    @shown_runs(section, runs, columns[section])
  })

  var lines = List<UntimedLine>(), last_section: Size? = none, last_role: Size? = none
  for run in shown {
    if run.people.is_empty() { continue }

    role = @production.roles[run.role]
    if last_section != role.section {
      heading = Heading { title: @production.plan.sections[role.section].name }
      lines.push(UntimedLine {
        content: :section(heading),
        gap: style.section_gap,
        size: style.section_size,
      })
    }

    if last_role != run.role {
      heading = Heading { title: role.title }
      lines.push(UntimedLine {
        content: :role(heading),
        gap: style.role_gap,
        size: style.role_size,
      })
    }

    run_columns = run.columns(columns[role.section])
    for people in run.people.chunks(run_columns) {
      names = people.map(person => name_of(@production, person, run.size))
      row = Row { columns: run_columns, names }
      lines.push(UntimedLine { content: :names(row), gap: style.name_gap, size: run.size })
    }

    last_section = role.section
    last_role = run.role
  }

  lines
}

pub fn name_of(production: Production, at: Size, size: Positive) -> Name {
  person = production.people[at]
  Name { id: person.id, name: person.name, role: person.role, section: person.section, size }
}
