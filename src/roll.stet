// Keeps track of who has a seat in the roll, and how tall that makes it. Seats are counted in each
// section's tightest layout, so that nobody is turned away for the sake of a looser one. Blocks are
// there whoever is seated, so they're in neither the height nor the room.

part proofs/roll

import ./causes { ample_height, has_grounds, largest_type }
import ./notice { logo_height }
import ./obstacle { Obstacle, Refusal }
import ./order { Precedence, is_there_once, sum_differs_once, sum_in_any_order }
import ./packing { one_more_name, pack, places_add_up, places_taken }
import ./role_headings { headings_added_by_line }
import ./running_order { Run, RunningOrder, count_lines, headcount, lines_in }
import ./spaces { fill_spaces, is_refilled }
import ./timing { Positive }

pub type Roll {
  pub readonly order: RunningOrder,
  pub readonly room: Int,
  pub readonly tightest: List<Positive>,  // for each section
  pub readonly is_seated: List<Bool>,     // for each person
  predecessors: List<List<Size>>,         // for each person, those to be read earlier in the role
  spaces: List<Size>,                     // for each role, the empty ones in all of its lines
  role_lines: List<Size>,                 // for each role, without its heading
  pub readonly line_counts: List<Size>,   // for each section, without headings
  pub readonly held_lines: List<Size>,    // those of them that filling spaces would save
  pub readonly height: Int = 0,
}
  claim @has_an_entry_for_each()
  claim every person, is_seated in @is_seated {
    if is_seated { @order.run_of[person] is not none }
  }
  // The counts agree with each other, and with who's seated.
  claim every role, lines in @role_lines {
    lines * @width(role)
      == places_taken(@order.seated(role, @is_seated), @width(role)) + @spaces[role]
  }
  claim every section, lines in @line_counts {
    lines == @counts().lines_in_roles(@order, section) + @held_lines[section]
  }
  claim every section, held in @held_lines {
    held == 0
      or @line_counts[section]
        <= lines_before_filling(@order, @is_seated, section, @tightest[section])
  }
  claim @height == @counts().height(@order)
  claim @is_seated.count(is_seated => is_seated) == seats_in(@order, @is_seated)
  // They're within the running time and the allowances.
  claim @height <= @room
  claim every at, section in @order.production.plan.sections {
    if section.allowance is some(most) { @line_counts[at] <= most }
  }

// Each role has just the lines that its seated names are packed into, and whoever is still waiting
// can take any of its spaces.
pub spec fn Roll.is_settled(self) -> Bool {
  (every role in 0..@role_lines.size { @role_lines[role] == @packed_lines(role) })
    and every person, is_seated in @is_seated { is_seated or not @is_bound(person) }
}

// What a refusal for this reason says about the plan or the room.
pub spec fn Roll.is_short_of(self, reason: Obstacle) -> Bool {
  production = @order.production
  if reason is :no_room {
    @room < ample_height(production.plan, production.people.size)
  } else {
    has_grounds(reason, production.plan, production.people)
  }
}

// What stays as it was when seats are given and lines are held.
pub spec fn Roll.follows_from(self, earlier: Roll) -> Bool {
  identical(@order, earlier.order)
    and @room == earlier.room
    and if earlier.is_settled() { @is_settled() }
}

// No section has lost a line, and nobody who had no room has any now.
pub spec fn Roll.is_as_full_as(self, earlier: Roll) -> Bool {
  identical(@order, earlier.order)
    and (every section, lines in earlier.line_counts { @line_counts[section] >= lines })
    and every person in 0..@is_seated.size {
      if earlier.has_had_turn(person) { @has_had_turn(person) }
    }
}

// An empty roll that may grow to `room` pixels. `rules` are the promises of order within roles.
pub fn Roll.new(take order: RunningOrder, room: Int, rules: [Precedence] = []) -> Roll {
  require room >= 0
  claim identical(result.order, old order) and result.room == room and result.is_dense()

  production = order.production
  var predecessors = List.filled(production.people.size, List<Size>())
  for rule in rules {
    // No space is ahead of a role's first run.
    if order.run_of[rule.earlier] != 0 { predecessors[rule.later].push(rule.earlier) }
  }

  proof empty_adds_up(order, Counts {
    is_seated: List.filled(production.people.size, false),
    role_lines: List.filled(production.roles.size, Size(0)),
    line_counts: List.filled(production.plan.sections.size, Size(0)),
  })

  Roll {
    room,
    tightest: production.plan.sections.map(
      section => section.columns.max() else panic("no layout")
    ),
    is_seated: List.filled(production.people.size, false),
    predecessors,
    spaces: List.filled(production.roles.size, Size(0)),
    role_lines: List.filled(production.roles.size, Size(0)),
    line_counts: List.filled(production.plan.sections.size, Size(0)),
    held_lines: List.filled(production.plan.sections.size, Size(0)),
    order,
  }
}

// Whether someone belongs in the roll, and has no seat yet.
pub fn Roll.is_waiting(self, person: Size) -> Bool {
  @order.run_of[person] is not none and not @is_seated[person]
}

pub fn Roll.has_lines(self, role: Size) -> Bool { @role_lines[role] > 0 }

// They have a card or a seat, or else their role has no space, and no line can be added to it.
pub spec fn Roll.has_had_turn(self, person: Size) -> Bool {
  not @is_waiting(person)
    or (@order.production.role_of.get(person) is some(role)
      and @spaces[role] == 0
      and @is_full_for(role))
}

// What keeps a waiting person from a seat, if anything does.
pub fn Roll.obstacle(self, person: Size) -> Obstacle? {
  claim if @is_settled() and @is_waiting(person) and @has_had_turn(person) { result is not none }

  role = @order.production.role_of[person]
  run = @order.runs[role][@order.run_of[person] else panic("they aren't in the roll")]
  if run.is_line_alone or @spaces[role] == 0 { @obstacle_to_line(role, run.size) } else { none }
}

// Whether someone is in the roll, and may be kept out of a space in their role.
fn Roll.is_bound(self, person: Size) -> Bool {
  at = @order.run_of[person] else return false
  runs = @order.runs[@order.production.role_of[person]]
  at < runs.size - 1 or runs[at].is_line_alone or not @predecessors[person].is_empty()
}

// Gives a seat to someone who's waiting, or returns why they can't have one. Any space in their
// role will do, so those who are bound by a promise of order have to go through `seat_promised`.
pub fn Roll.seat(edit self, person: Size) -> Obstacle? {
  claim if (old self).is_settled() { @is_settled() }
  claim if (old self).is_dense() { @is_dense() }
  claim result is not none or not @is_waiting(person)
  claim if ((old self).is_settled() or (old self).is_dense()) and result is some(reason) {
    @is_short_of(reason)
  }

  // A settled roll only gets fuller, so an obstacle never goes away.
  claim if (old self).is_settled() {
    every other in 0..@is_seated.size {
      if other == person or (old self).has_had_turn(other) { @has_had_turn(other) }
    }
  }

  // No section loses a line, and nobody loses a seat.
  claim every section, lines in old @line_counts { @line_counts[section] >= lines }
  claim every other, was_seated in old @is_seated {
    if was_seated { @is_seated[other] }
  }

  at = @order.run_of[person] else return none
  if @is_seated[person] { return none }
  if @obstacle(person) is some(obstacle) {
    prove if @is_dense() { @is_lean() } by {
      prove every each in 0..@role_lines.size { @role_lines[each] <= @packed_lines(each) } by {
        dense_is_least(self, each)
      }
    }

    proof is_below_ample(self, @order.production.section_of(person))
    return obstacle
  }

  spec before = self
  role = @order.production.role_of[person]
  run = @order.runs[role][at]
  if run.is_line_alone or @spaces[role] == 0 { @add_line(role) }
  @take_place(person, role, at)
  prove if before.is_settled() {
    every other in 0..@is_seated.size {
      if before.has_had_turn(other) { @has_had_turn(other) }
    }
  } by {
    cases before.spaces[role] == 0
  }

  prove if before.is_settled() { @is_settled() } by {
    stays_settled(before, self, person, role, at)
  }

  none
}

// Seats someone in a line that's there already, which grows if their type is larger.
fn Roll.take_place(edit self, person: Size, role: Size, at: Size) {
  proved require person < @is_seated.size and not @is_seated[person]
  proved require @order.production.role_of[person] == role and @order.run_of[person] == at
  proved require @height
      + @order.runs[role][at].size
      - @order.production.type_size(@order.production.roles[role].section)
    <= @room
  claim identical(@is_seated, (old @is_seated).with_item_at(person, true))
  claim every other, spaces in @spaces {
    spaces
      == (old @spaces)[other]
        - if other != role {
          0
        } else if @order.runs[role][at].is_line_alone {
          @width(role)
        } else {
          1
        }
  }

  spec before = @counts()
  (section, run) = (@section_of(role), @order.runs[role][at])
  proof seat_is_counted(@order, @is_seated, person, role, at)
  proof seat_adds_up(@order, @is_seated, person, role, at, @tightest[section])
  @height += run.size - @order.production.name_size(section)
  @spaces[role] -= if run.is_line_alone { @tightest[section] } else { 1 }
  @is_seated[person] = true
  proof only_role_changed(@order, before, @counts(), role, section)
}

// Seats everyone who has a promise in an empty roll, or returns why they don't all fit. Their order
// can keep them out of some spaces, and so cost more lines, whose spaces anyone else may then take.
pub fn Roll.seat_promised(edit self, people: [Size]) -> Refusal? {
  proved require @is_dense()
  claim result is not none or @is_settled()
  claim if result is some(refusal) { @is_short_of(refusal.reason) }

  for person in people {
    invariant @is_dense()

    if @seat(person) is some(reason) {
      return Refusal { reason, section: @order.production.section_of(person) }
    }
  }

  // Only a promise binds someone, so they're all seated by now. Going over them here makes the
  // count of lines right for any running order, so that its proof needn't rest on how that was
  // sorted.
  for person in 0..@is_seated.size {
    invariant @is_dense() and every done in 0..person { @is_seated[done] or not @is_bound(done) }

    if @is_bound(person) and @seat(person) is some(reason) {
      return Refusal { reason, section: @order.production.section_of(person) }
    }
  }

  prove every role in 0..@role_lines.size {
    @role_lines[role] <= @packed_lines(role)
      and (@is_interleaved(role) or @role_lines[role] == @packed_lines(role))
  } by {
    dense_is_least(self, role)
  }

  roles = @order.all_roles()
  for at, role in roles {
    invariant every other in 0..@role_lines.size {
      @role_lines[other] <= @packed_lines(other)
        and (@role_lines[other] == @packed_lines(other)
          or (@is_interleaved(other) and not roles[..at].has(other)))
    }

    if @is_interleaved(role) and @add_extra_lines(role) is some(reason) {
      return Refusal { reason, section: @section_of(role) }
    }
  }

  none
}

// Whether a role has shared lines on both sides of a line alone.
fn Roll.is_interleaved(self, role: Size) -> Bool {
  @order.runs[role].count(run => not run.is_line_alone) > 1
}

// The most lines that filling spaces saves a section.
pub fn Roll.most_saved_by_filling(self, section: Size) -> Int {
  @order.roles[section].sum(role => @order.most_saved_by_filling(role))
}

// Adds the shared lines that a role needs beyond those that its seats would fill.
fn Roll.add_extra_lines(edit self, role: Size) -> Obstacle? {
  proved require @is_lean()
  claim if result is some(reason) { @is_short_of(reason) }
  claim if result is none {
    @role_lines
      == (old @role_lines).with_item_at(role, max((old @role_lines)[role], @packed_lines(role)))
  }

  section = @section_of(role)
  (columns, size) = (@tightest[section], @order.production.name_size(section))
  runs = @seated_runs(role)
  var spare_lines: Size = count_lines(runs, columns)
  needed = count_lines(fill_spaces(runs, columns, @predecessors, edit spare_lines), columns)
  while @role_lines[role] < needed {
    invariant @role_lines == (old @role_lines).with_item_at(role, @role_lines[role])

    proof is_below_ample(self, section)
    if @obstacle_to_line(role, size) is some(obstacle) { return obstacle }
    @add_line(role)
  }

  none
}

// Brings a section up to so many lines with the people that it has, by leaving some spaces
// unfilled. Returns false if there aren't enough such spaces, or the lines don't fit.
pub fn Roll.hold_lines(edit self, section: Size, lines: Size) -> Bool {
  require lines > @line_counts[section]
  claim if (old self).is_settled() { @is_settled() }

  proof no_seats_without_lines(self, section, @tightest[section])
  spec before = @counts()
  if lines > @lines_before_filling(section, @tightest[section]) { return false }
  if @order.production.plan.sections[section].allowance is some(most) and lines > most {
    return false
  }

  added = lines - @line_counts[section]
  height = @height + added * @order.production.shared_line_height(section)
  if height > @room { return false }

  @height = height
  @line_counts[section] = lines
  @held_lines[section] += added
  proof only_lines_changed(@order, before, @counts(), section)
  true
}

pub fn Roll.release_lines(edit self, section: Size) {
  require section < @held_lines.size
  claim if (old self).is_settled() { @is_settled() }

  proof no_seats_without_lines(self, section, @tightest[section])
  spec before = @counts()
  @height -= @held_lines[section] * @order.production.shared_line_height(section)
  @line_counts[section] -= @held_lines[section]
  @held_lines[section] = 0
  proof only_lines_changed(@order, before, @counts(), section)
}

// Adds an empty line to a role. It takes the place of a held line, if the section has any.
fn Roll.add_line(edit self, role: Size) {
  proved require role < @role_lines.size and not @is_full_for(role)
  claim @height == old @height + (old self).line_cost(role)
  claim @role_lines == (old @role_lines).with_item_at(role, (old @role_lines)[role] + 1)
  claim every other in 0..@role_lines.size {
    if (old self).is_full_for(other) { @is_full_for(other) }
  }

  claim @spaces == (old @spaces).with_item_at(role, (old @spaces)[role] + @width(role))

  spec before = @counts()
  section = @section_of(role)
  @height += @new_line_height(role, @order.production.name_size(section))
  @role_lines[role] += 1
  if @held_lines[section] > 0 { @held_lines[section] -= 1 } else { @line_counts[section] += 1 }
  @spaces[role] += @tightest[section]
  proof only_role_changed(@order, before, @counts(), role, section)
}

fn Roll.obstacle_to_line(self, role: Size, size: Positive) -> Obstacle? {
  section = @section_of(role)
  lines = @line_counts[section] - @held_lines[section]
  if @order.production.plan.sections[section].allowance is some(most) and lines >= most {
    return :over_allowance
  }

  if @height + @new_line_height(role, size) > @room { :no_room } else { none }
}

// A role's or a section's first line brings its heading with it, and a section's its logos too.
fn Roll.new_line_height(self, role: Size, size: Positive) -> Int {
  style = @order.production.plan.style
  section = @section_of(role)
  var height = style.name_gap + size
  if @held_lines[section] > 0 { height -= @order.production.shared_line_height(section) }
  height += headings_added_by_line(self, role) * style.role_heading_height()
  if @line_counts[section] == 0 { height += @order.production.section_overhead(section) }
  height
}

// A section's seated names in so many columns, with their spaces filled. It has the runs of each
// role, and their lines without the headings.
pub data Layout { columns: Positive, roles: List<List<Run>>, lines: Int }

pub spec fn Roll.has_layout(self, section: Int, layout: Layout) -> Bool {
  roles = @order.roles_in(section)
  layout.roles.size == roles.size
    and (every at, role in roles {
      is_refilled(layout.roles[at], @order.seated(role, @is_seated))
    })
    and layout.lines == layout.roles.sum(runs => lines_in(runs, layout.columns))
}

// The roll's height with a layout for each section.
pub spec fn Roll.height_in(self, layouts: [Layout]) -> Int {
  @height + @order.sections.sum(section => if layouts.get(section) is some(layout) {
    @excess(section, layout)
  } else {
    0
  })
}

// How much taller a layout makes a section than it was counted.
pub spec fn Roll.excess(self, section: Int, layout: Layout) -> Int {
  (layout.lines - (@line_counts.get(section) else 0)) * @order.production.line_height(section)
}

pub fn Roll.lay_out(self, section: Size, columns: Positive) -> Layout {
  claim result.columns == columns and @has_layout(section, result)

  // The tightest layout takes exactly the lines that were counted.
  claim if @is_settled() and columns == @tightest[section] { result.lines == @line_counts[section] }

  min_lines = if @held_lines[section] > 0 { @line_counts[section] } else { 0 }
  var spare_lines: Size = max(@lines_before_filling(section, columns) - min_lines, 0)
  var layout = Layout { columns, roles: [], lines: 0 }
  spec spare_at_first = spare_lines
  roles = @order.roles[section]
  for at, role in roles {
    invariant layout.columns == columns
      and layout.roles.size == at
      and spare_lines <= spare_at_first
    invariant every done in 0..at {
      is_refilled(layout.roles[done], @order.seated(roles[done], @is_seated))
    }

    invariant layout.lines == layout.roles.sum(runs => lines_in(runs, columns))
      and layout.lines >= 0
    invariant layout.lines + spare_at_first - spare_lines
      == roles[..at].sum(each => lines_in(@order.seated(each, @is_seated), columns))
    invariant if @is_settled()
        and columns == @tightest[section]
        and (spare_lines > 0 or min_lines == 0) {
      layout.lines == roles[..at].sum(each => @counts().lines_of(each))
    }

    prove roles[..at + 1].sum(each => lines_in(@order.seated(each, @is_seated), columns))
      <= lines_before_filling(@order, @is_seated, section, columns)
    prove @width(role) == @tightest[section]
    runs = fill_spaces(@seated_runs(role), columns, @predecessors, edit spare_lines)
    layout.lines += count_lines(runs, columns)
    layout.roles.push(runs)
  }

  layout
}

// All of a section's lines of names, as they stand before any spaces are filled.
fn Roll.lines_before_filling(self, section: Size, columns: Positive) -> Int {
  claim result == lines_before_filling(@order, @is_seated, section, columns)

  @order.roles[section].sum(role => count_lines(@seated_runs(role), columns))
}

fn Roll.seated_runs(self, role: Size) -> List<Run> {
  claim identical(result, @order.seated(role, @is_seated))

  @order.runs[role].map(run => Run {
    ..run,
    people: run.people.filter(person => @is_seated[person]),
  })
}

fn Roll.section_of(self, role: Size) -> Size { @order.production.roles[role].section }
