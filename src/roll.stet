// Keeps track of who has a seat in the roll, and how tall that makes it. Seats are counted in each
// section's tightest layout, so that nobody is turned away for the sake of a looser one.

import ./obstacle { Obstacle }
import ./order { Precedence }
import ./running_order { Run, RunningOrder, count_lines }
import ./spaces { fill_spaces }
import ./timing { Positive }

pub type Roll {
  pub readonly order: RunningOrder,
  pub readonly room: Int,
  tightest: List<Positive>,              // for each section
  is_seated: List<Bool>,                 // for each person
  leaders: List<List<Size>>,             // for each person, those who have to be ahead in the role
  spaces: List<Size>,                    // for each role, the empty ones in all of its lines
  role_lines: List<Size>,                // for each role, without its heading
  pub readonly line_counts: List<Size>,  // for each section, without headings
  pub readonly held_lines: List<Size>,   // those of them that filling spaces would save
  pub readonly height: Int = 0,
}
  claim @height <= @room

// An empty roll that may grow to `room` pixels. `rules` are the promises of order within roles.
pub fn Roll.new(take order: RunningOrder, room: Int, rules: [Precedence] = []) -> Roll {
  require room >= 0

  production = order.production
  var leaders = List.filled(production.people.size, List<Size>())
  for rule in rules { leaders[rule.later].push(rule.earlier) }

  Roll {
    room,
    tightest: production.plan.sections.map(
      section => section.columns.max() else panic("no layout")
    ),
    is_seated: List.filled(production.people.size, false),
    leaders,
    spaces: List.filled(production.roles.size, Size(0)),
    role_lines: List.filled(production.roles.size, Size(0)),
    line_counts: List.filled(production.plan.sections.size, Size(0)),
    held_lines: List.filled(production.plan.sections.size, Size(0)),
    order,
  }
}

// Whether someone belongs in the roll, and has no seat yet.
pub fn Roll.is_waiting(self, person: Size) -> Bool {
  @order.run_of[person] is not none and not @is_seated[person]
}

pub fn Roll.has_heading(self, role: Size) -> Bool { @role_lines[role] > 0 }

// What keeps a waiting person from a seat, if anything does.
pub fn Roll.obstacle(self, person: Size) -> Obstacle? {
  role = @order.production.role_of[person]
  run = @order.runs[role][@order.run_of[person] else panic("they aren't in the roll")]
  if run.is_own_line or @spaces[role] == 0 { @obstacle_to_line(role, run.size) } else { none }
}

// Gives a seat to someone who's waiting, or returns why they can't have one. Any space in their
// role will do, so those who are bound by a promise of order have to go through `seat_promised`.
pub fn Roll.seat(edit self, person: Size) -> Obstacle? {
  at = @order.run_of[person] else return none
  if @is_seated[person] { return none }
  if @obstacle(person) is some(obstacle) { return obstacle }

  role = @order.production.role_of[person]
  run = @order.runs[role][at]
  (size, is_own_line) = (run.size, run.is_own_line)
  if is_own_line or @spaces[role] == 0 { @add_line(role, size) }

  @spaces[role] -= if is_own_line { @tightest[@section_of(role)] } else { 1 }
  @is_seated[person] = true
  none
}

// Seats everyone who has a promise in an empty roll, or returns why they don't all fit. Their order
// can keep them out of some spaces, and so cost more lines, whose spaces anyone else may then take.
pub fn Roll.seat_promised(edit self, people: [Size]) -> Obstacle? {
  for person in people {
    if @seat(person) is some(obstacle) { return obstacle }
  }

  for role in @order.sections.flat_map(section => @order.roles[section]) {
    if @add_extra_lines(role) is some(obstacle) { return obstacle }
  }

  none
}

// Adds the shared lines that a role needs beyond those that its seats would fill.
fn Roll.add_extra_lines(edit self, role: Size) -> Obstacle? {
  if @order.runs[role].count(run => not run.is_own_line) < 2 { return none }

  section = @section_of(role)
  (columns, size) = (@tightest[section], @order.production.name_size(section))
  runs = @seated_runs(role)
  var spare_lines: Size = count_lines(runs, columns)
  needed = count_lines(fill_spaces(runs, columns, @leaders, edit spare_lines), columns)
  while @role_lines[role] < needed {
    if @obstacle_to_line(role, size) is some(obstacle) { return obstacle }
    @add_line(role, size)
  }

  none
}

// Brings a section up to so many lines with the people that it has, by leaving some spaces
// unfilled. Returns false if there aren't enough such spaces, or the lines don't fit.
pub fn Roll.hold_lines(edit self, section: Size, lines: Size) -> Bool {
  if lines > @unfilled_lines(section, @tightest[section]) { return false }
  if @order.production.plan.sections[section].allowance is some(most) and lines > most {
    return false
  }

  added = lines - @line_counts[section]
  height = @height + added * @shared_line_height(section)
  if height > @room { return false }

  @height = height
  @line_counts[section] = lines
  @held_lines[section] += added
  true
}

pub fn Roll.release_lines(edit self, section: Size) {
  @height -= @held_lines[section] * @shared_line_height(section)
  @line_counts[section] -= @held_lines[section]
  @held_lines[section] = 0
}

pub fn Roll.shared_line_height(self, section: Size) -> Size {
  @order.production.plan.style.name_gap + @order.production.name_size(section)
}

// Adds an empty line for type of this size. It takes the place of a held line, if the section has
// any.
fn Roll.add_line(edit self, role: Size, size: Positive) {
  require @obstacle_to_line(role, size) is none

  section = @section_of(role)
  @height += @new_line_height(role, size)
  @role_lines[role] += 1
  if @held_lines[section] > 0 { @held_lines[section] -= 1 } else { @line_counts[section] += 1 }
  @spaces[role] += @tightest[section]
}

fn Roll.obstacle_to_line(self, role: Size, size: Positive) -> Obstacle? {
  section = @section_of(role)
  lines = @line_counts[section] - @held_lines[section]
  if @order.production.plan.sections[section].allowance is some(most) and lines >= most {
    return :over_allowance
  }

  if @height + @new_line_height(role, size) > @room { :no_room } else { none }
}

// A role's or a section's first line brings its heading with it.
fn Roll.new_line_height(self, role: Size, size: Positive) -> Int {
  style = @order.production.plan.style
  section = @section_of(role)
  var height = style.name_gap + size
  if @held_lines[section] > 0 { height -= @shared_line_height(section) }
  if not @has_heading(role) { height += style.role_gap + style.role_size }
  if @line_counts[section] == 0 { height += style.section_gap + style.section_size }
  height
}

// The runs of each of a section's roles, as they're shown in so many columns.
pub fn Roll.shown_runs(self, section: Size, columns: Positive) -> List<List<Run>> {
  min_lines = if @held_lines[section] > 0 { @line_counts[section] } else { 0 }
  var spare_lines: Size = max(@unfilled_lines(section, columns) - min_lines, 0)
  var shown = List<List<Run>>()
  for role in @order.roles[section] {
    shown.push(fill_spaces(@seated_runs(role), columns, @leaders, edit spare_lines))
  }

  shown
}

// The lines that a section's seated names would take in so many columns, without their headings.
pub fn Roll.shown_lines(self, section: Size, columns: Positive) -> Int {
  @shown_runs(section, columns).sum(runs => count_lines(runs, columns))
}

fn Roll.unfilled_lines(self, section: Size, columns: Positive) -> Int {
  @order.roles[section].sum(role => count_lines(@seated_runs(role), columns))
}

fn Roll.seated_runs(self, role: Size) -> List<Run> {
  @order.runs[role].map(run => Run {
    ..run,
    people: run.people.filter(person => @is_seated[person]),
  })
}

fn Roll.section_of(self, role: Size) -> Size { @order.production.roles[role].section }
