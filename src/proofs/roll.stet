part of roll

spec fn Roll.has_an_entry_for_each(self) -> Bool {
  production = @order.production
  (sections, roles) = (production.plan.sections, production.roles)
  @is_seated.size == production.people.size
    and @predecessors.size == production.people.size
    and @spaces.size == roles.size
    and @role_lines.size == roles.size
    and @line_counts.size == sections.size
    and @held_lines.size == sections.size
    and @tightest.size == sections.size
    and every at, section in sections { section.columns.has(@tightest[at]) }
}

// How many columns a role's seats are counted in.
spec fn Roll.width(self, role: Int) -> Positive {
  section = @order.production.roles.get(role)?.section else return 1
  @tightest.get(section) else 1
}

spec fn Roll.packed_lines(self, role: Int) -> Int {
  pack(@order.seated(role, @is_seated), @width(role), @predecessors).lines
}

// The height that one more shared line would add.
spec fn Roll.line_cost(self, role: Size) -> Int {
  production = @order.production
  style = production.plan.style
  section = production.roles.get(role)?.section else return 0
  (if @held_lines[section] > 0 { 0 } else { production.line_height(section) })
    + @counts().new_headings(@order, section, role) * (style.role_gap + style.role_size)
    + if @line_counts[section] > 0 {
      0
    } else {
      style.section_gap + style.section_size + production.logo_height(section)
    }
}

spec fn Roll.is_full_for(self, role: Size) -> Bool {
  section = @order.production.roles.get(role)?.section else return false
  @height + @line_cost(role) > @room
    or (@order.production.plan.sections[section].allowance is some(most)
      and @line_counts[section] - @held_lines[section] >= most)
}

// No role has a line more than its seats would fill.
pub spec fn Roll.is_dense(self) -> Bool {
  every role, spaces in @spaces { spaces < @width(role) }
}

// What the height depends on. Lemmas take this, since a Roll's claims don't hold in mid-change.
pub spec data Counts { is_seated: [Bool], role_lines: [Size], line_counts: [Size] }

pub spec fn Roll.counts(self) -> Counts {
  Counts { is_seated: @is_seated, role_lines: @role_lines, line_counts: @line_counts }
}

spec fn Counts.height(self, order: RunningOrder) -> Int {
  order.sections.sum(section => @section_height(order, section))
}

pub spec fn Counts.section_height(self, order: RunningOrder, section: Size) -> Int {
  style = order.production.plan.style
  lines = @line_counts.get(section) else 0
  (if lines > 0 {
    style.section_gap + style.section_size + order.production.logo_height(section)
  } else {
    0
  })
    + lines * order.production.line_height(section)
    + order.roles_in(section).sum(role => @overhead(order, section, role))
    - @omitted_height(order, section)
}

// The height of the namesake's heading if that's omitted, or else 0.
pub spec fn Counts.omitted_height(self, order: RunningOrder, section: Int) -> Int {
  style = order.production.plan.style
  role = @unheaded_namesake(order, section) else return 0
  if @lines_of(role) > 0 { style.role_gap + style.role_size } else { 0 }
}

// The section's namesake, unless a role ahead of it has lines.
pub spec fn Counts.unheaded_namesake(self, order: RunningOrder, section: Int) -> Size? {
  if any role in order.roles_ahead(section) { @lines_of(role) > 0 } { return none }
  try order.production.namesakes.get(section)
}

// How many more role headings would be shown with one more line in this role.
pub spec fn Counts.new_headings(self, order: RunningOrder, section: Int, role: Size) -> Int {
  if @lines_of(role) > 0 or @unheaded_namesake(order, section) == role { return 0 }
  if @omitted_height(order, section) > 0 and order.roles_ahead(section).has(role) { 2 } else { 1 }
}

// A role's heading, even if it's left out, and the height that its larger type adds to its lines.
pub spec fn Counts.overhead(self, order: RunningOrder, section: Int, role: Size) -> Int {
  style = order.production.plan.style
  (if @lines_of(role) > 0 { style.role_gap + style.role_size } else { 0 })
    + growth(order.seated(role, @is_seated), order.production.type_size(section))
}

pub spec fn growth(runs: [Run], name_size: Int) -> Int {
  runs.sum(run => run.people.size * (run.size - name_size))
}

spec fn Counts.lines_of(self, role: Size) -> Int { @role_lines.get(role) else 0 }

spec fn Counts.lines_in_roles(self, order: RunningOrder, section: Int) -> Int {
  order.roles_in(section).sum(role => @lines_of(role))
}

spec fn lines_before_filling(
  order: RunningOrder,
  is_seated: [Bool],
  section: Int,
  columns: Positive,
) -> Int {
  order.roles_in(section).sum(role => lines_in(order.seated(role, is_seated), columns))
}

proof fn empty_adds_up(order: RunningOrder, counts: Counts) {
  require every is_seated in counts.is_seated { not is_seated }
  require (every lines in counts.role_lines { lines == 0 })
    and every lines in counts.line_counts { lines == 0 }
  claim counts.height(order) == 0
  claim seats_in(order, counts.is_seated) == 0
  claim every section in 0..order.roles.size { counts.lines_in_roles(order, section) == 0 }
  claim every role in 0..order.runs.size {
    every run in order.seated(role, counts.is_seated) { run.people.is_empty() }
  }

  prove every role in 0..order.runs.size {
    every run in order.seated(role, counts.is_seated) { run.people.is_empty() }
  }

  prove every section, roles in order.roles {
    every role in roles { counts.overhead(order, section, role) == 0 }
  }
}

proof fn only_section_changed(order: RunningOrder, was: Counts, now: Counts, section: Size) {
  require section < order.roles.size
  require every other in order.sections {
    other == section or now.section_height(order, other) == was.section_height(order, other)
  }

  claim now.height(order) - was.height(order)
    == now.section_height(order, section) - was.section_height(order, section)

  sum_differs_once(
    order.sections,
    section,
    each => now.section_height(order, each),
    each => was.section_height(order, each),
  )
  is_there_once(order.sections, order.production.plan.sections.size, section)
}

proof fn only_lines_changed(order: RunningOrder, was: Counts, now: Counts, section: Size) {
  require section < order.roles.size
    and identical(now.is_seated, was.is_seated)
    and identical(now.role_lines, was.role_lines)
  require every other in 0..order.roles.size {
    other == section or now.line_counts.get(other) == was.line_counts.get(other)
  }

  spec lines_was = was.line_counts.get(section) else 0
  spec lines_now = now.line_counts.get(section) else 0

  require (lines_was > 0) == (lines_now > 0)

  claim now.height(order) - was.height(order)
    == (lines_now - lines_was) * order.production.line_height(section)

  only_section_changed(order, was, now, section)
}

// A role without lines has nobody seated, so a section holds no lines unless it has others.
pub proof fn no_seats_without_lines(roll: Roll, section: Size, columns: Positive) {
  require section < roll.line_counts.size

  spec unfilled = lines_before_filling(roll.order, roll.is_seated, section, columns)
  claim every role in roll.order.roles[section] {
    if not roll.has_lines(role) {
      every run in roll.order.seated(role, roll.is_seated) { run.people.is_empty() }
    }
  }

  claim if roll.line_counts[section] == roll.held_lines[section] {
    unfilled == 0 and every role in roll.order.roles[section] { not roll.has_lines(role) }
  }

  if roll.line_counts[section] == roll.held_lines[section] {
    prove every role in roll.order.roles[section] { roll.counts().lines_of(role) == 0 }
  }
}

proof fn only_role_changed(
  order: RunningOrder,
  was: Counts,
  now: Counts,
  role: Size,
  section: Size,
) {
  require role < order.runs.size and section == order.production.roles[role].section
  require every other in 0..order.runs.size {
    other == role
      or (identical(order.seated(other, now.is_seated), order.seated(other, was.is_seated))
        and now.lines_of(other) == was.lines_of(other))
  }

  require every other in 0..order.roles.size {
    other == section or now.line_counts.get(other) == was.line_counts.get(other)
  }

  spec style = order.production.plan.style
  spec with_first_line =
    style.section_gap + style.section_size + order.production.logo_height(section)
  spec lines_was = was.line_counts.get(section) else 0
  spec lines_now = now.line_counts.get(section) else 0
  claim now.height(order) - was.height(order)
    == now.overhead(order, section, role)
      - was.overhead(order, section, role)
      + was.omitted_height(order, section)
      - now.omitted_height(order, section)
      + (lines_now - lines_was) * order.production.line_height(section)
      + (if lines_now > 0 { with_first_line } else { 0 })
      - (if lines_was > 0 { with_first_line } else { 0 })
  claim every other in 0..order.roles.size {
    now.lines_in_roles(order, other) - was.lines_in_roles(order, other)
      == if other == section { now.lines_of(role) - was.lines_of(role) } else { 0 }
  }

  prove every other, roles in order.roles {
    roles.count(each => each == role) == Int(other == section)
  }

  prove every other, roles in order.roles {
    now.lines_in_roles(order, other) - was.lines_in_roles(order, other)
      == if other == section { now.lines_of(role) - was.lines_of(role) } else { 0 }
  } by {
    sum_differs_once(roles, role, each => now.lines_of(each), each => was.lines_of(each))
  }

  prove every other, roles in order.roles {
    roles.sum(each => now.overhead(order, other, each))
        - roles.sum(each => was.overhead(order, other, each))
      == if other == section {
        now.overhead(order, section, role) - was.overhead(order, section, role)
      } else {
        0
      }
  } by {
    sum_differs_once(
      roles,
      role,
      each => now.overhead(order, other, each),
      each => was.overhead(order, other, each),
    )
  }

  only_section_changed(order, was, now, section)
}

// Seating someone adds them to their own run, and changes no other.
proof fn one_more_seat(order: RunningOrder, is_seated: [Bool], person: Size, role: Size, at: Size) {
  require is_seated.size == order.run_of.size and person < is_seated.size and not is_seated[person]
  require order.production.role_of[person] == role and order.run_of[person] == at

  spec seats = is_seated.with_item_at(person, true)
  spec was = order.seated(role, is_seated)
  spec now = order.seated(role, seats)
  claim every other in 0..order.runs.size {
    other == role or identical(order.seated(other, seats), order.seated(other, is_seated))
  }

  claim at < was.size and at < now.size and identical(now, was.with_item_at(at, now[at]))
  claim now[at].people.size == was[at].people.size + 1
  claim was[at].people == now[at].people.filter(each => each != person)

  prove every other, runs in order.runs {
    every place, run in runs {
      if other != role or place != at { identical(run.with_only(seats), run.with_only(is_seated)) }
    }
  } by {
    one_more_in_run(run, is_seated, person)
  }

  one_more_in_run(order.runs[role][at], is_seated, person)
}

proof fn one_more_in_run(run: Run, is_seated: [Bool], person: Size) {
  require person < is_seated.size and not is_seated[person]

  spec was = run.with_only(is_seated).people
  spec now = run.with_only(is_seated.with_item_at(person, true)).people
  claim now.size == was.size + run.people.count(each => each == person)
  claim was == now.filter(each => each != person)
  claim run.people.has(person) or now == was

  decreases run.people.size

  if run.people.size > 0 {
    one_more_in_run(Run { ..run, people: run.people[..run.people.size - 1] }, is_seated, person)
  }
}

// What one more seat does to each sum over the seated runs.
proof fn seat_adds_up(
  order: RunningOrder,
  is_seated: [Bool],
  person: Size,
  role: Size,
  at: Size,
  columns: Positive,
) {
  require is_seated.size == order.run_of.size and person < is_seated.size and not is_seated[person]
  require order.production.role_of[person] == role and order.run_of[person] == at

  spec seats = is_seated.with_item_at(person, true)
  spec run = order.runs[role][at]
  spec section = order.production.roles[role].section
  spec size = order.production.type_size(section)
  claim every other in 0..order.runs.size {
    other == role or identical(order.seated(other, seats), order.seated(other, is_seated))
  }

  claim places_taken(order.seated(role, seats), columns)
    == places_taken(order.seated(role, is_seated), columns)
      + (if run.is_line_alone { columns } else { 1 })
  claim growth(order.seated(role, seats), size)
    == growth(order.seated(role, is_seated), size) + run.size - size
  claim every other in 0..order.roles.size {
    every width: Positive {
      lines_before_filling(order, seats, other, width)
        >= lines_before_filling(order, is_seated, other, width)
    }
  }

  one_more_seat(order, is_seated, person, role, at)
  prove every width: Positive {
    lines_in(order.seated(role, seats), width) >= lines_in(order.seated(role, is_seated), width)
  }

  prove every other in 0..order.roles.size {
    every width: Positive {
      lines_before_filling(order, seats, other, width)
        >= lines_before_filling(order, is_seated, other, width)
    }
  } by {
    sum_le(
      order.roles_in(other),
      each => lines_in(order.seated(each, is_seated), width),
      each => lines_in(order.seated(each, seats), width),
    )
  }
}

proof fn stays_settled(was: Roll, now: Roll, person: Size, role: Size, at: Size) {
  require was.is_settled()
    and identical(now.order, was.order)
    and identical(now.predecessors, was.predecessors)
    and identical(now.tightest, was.tightest)
  require person < was.is_seated.size
    and not was.is_seated[person]
    and identical(now.is_seated, was.is_seated.with_item_at(person, true))
  require was.order.production.role_of[person] == role and was.order.run_of[person] == at
  require every other, lines in now.role_lines {
    lines == was.role_lines[other] + Int(other == role and was.spaces[role] == 0)
  }

  claim now.is_settled()

  order = was.order
  (runs, more) = (order.seated(role, was.is_seated), order.seated(role, now.is_seated))
  one_more_seat(order, was.is_seated, person, role, at)
  prove not was.is_bound(person)
  prove at == runs.size - 1 and not runs[at].is_line_alone and identical(runs[..at], more[..at])
  prove every earlier in 0..at {
    not order.runs[role][earlier].people.has(person) and not runs[earlier].people.has(person)
  }

  one_more_name(runs, more, person, was.width(role), was.predecessors)
  prove now.role_lines[role] == now.packed_lines(role)
  prove every other in 0..now.role_lines.size { now.role_lines[other] == now.packed_lines(other) }
}

// Packing never beats a dense count, and only falls short of it around a line alone.
proof fn dense_is_least(roll: Roll, role: Size) {
  require roll.is_dense() and role < roll.role_lines.size
  claim roll.role_lines[role] <= roll.packed_lines(role)
  claim roll.is_interleaved(role) or roll.role_lines[role] == roll.packed_lines(role)

  (runs, width) = (roll.order.seated(role, roll.is_seated), roll.width(role))
  places_add_up(runs, width, roll.predecessors)
  spaces = pack(runs, width, roll.predecessors).spaces.sum()
  prove spaces >= 0
  prove runs.count(run => not run.is_line_alone)
    == roll.order.runs[role].count(run => not run.is_line_alone)
  prove (roll.role_lines[role] - roll.packed_lines(role)) * width == roll.spaces[role] - spaces
}

// The height of a section's logos, unless they're counted already.
pub spec fn Roll.logos_to_come(self, section: Int) -> Int {
  if (@line_counts.get(section) else 0) > 0 { 0 } else { @order.production.logo_height(section) }
}

pub proof fn obstacle_is_real(roll: Roll, person: Size) {
  require roll.is_settled() and person < roll.is_seated.size and roll.is_waiting(person)

  spec production = roll.order.production
  spec section = production.section_of(person)
  claim match roll.obstacle(person) {
    none => true
    some(:over_allowance) =>
      production.plan.sections[section].allowance == roll.line_counts[section]
    some(:no_room) => roll.height
        + production.plan.style.headed_line(production.type_size(section))
        + roll.logos_to_come(section)
        + roll.counts().omitted_height(roll.order, section)
      > roll.room
    else => false
  }
}

// The section's namesake has lines, and no heading above them.
pub spec fn Roll.omits_heading(self, section: Int) -> Bool {
  @counts().omitted_height(@order, section) > 0
}

// A heading is only left out of a section that has lines.
pub proof fn omitted_heading_is_real(roll: Roll, section: Size) {
  require section < roll.line_counts.size
  claim if roll.omits_heading(section) { roll.line_counts[section] > 0 }

  no_seats_without_lines(roll, section, 1)
}

pub proof fn someone_is_seated(roll: Roll, role: Size) {
  require roll.is_settled() and role < roll.order.runs.size and roll.has_lines(role)
  claim any person, is_seated in roll.is_seated {
    is_seated and roll.order.production.role_of[person] == role
  }

  runs = roll.order.seated(role, roll.is_seated)
  prove any run in runs { run.people.size > 0 }
  if runs.find_where(run => run.people.size > 0) is some(at) {
    person = runs[at].people[0]
    prove roll.order.runs[role][at].people.has(person) and roll.is_seated[person]
  }
}

spec fn seats_in(order: RunningOrder, is_seated: [Bool]) -> Int {
  order.sections.sum(section => seats_in_section(order, is_seated, section))
}

spec fn seats_in_section(order: RunningOrder, is_seated: [Bool], section: Int) -> Int {
  order.roles_in(section).sum(role => headcount(order.seated(role, is_seated)))
}

proof fn seat_is_counted(
  order: RunningOrder,
  is_seated: [Bool],
  person: Size,
  role: Size,
  at: Size,
) {
  require is_seated.size == order.run_of.size and person < is_seated.size and not is_seated[person]
  require order.production.role_of[person] == role and order.run_of[person] == at

  claim seats_in(order, is_seated.with_item_at(person, true)) == seats_in(order, is_seated) + 1

  seats = is_seated.with_item_at(person, true)
  section = order.production.roles[role].section
  is_there_once(order.sections, order.production.plan.sections.size, section)
  one_more_seat(order, is_seated, person, role, at)

  prove every other, roles in order.roles {
    seats_in_section(order, seats, other)
      == seats_in_section(order, is_seated, other) + Int(other == section)
  } by {
    sum_differs_once(
      roles,
      role,
      each => headcount(order.seated(each, seats)),
      each => headcount(order.seated(each, is_seated)),
    )
  }

  sum_differs_once(
    order.sections,
    section,
    each => seats_in_section(order, seats, each),
    each => seats_in_section(order, is_seated, each),
  )
}

// No role has more lines than its names are packed into.
spec fn Roll.is_lean(self) -> Bool {
  every role, lines in @role_lines { lines <= @packed_lines(role) }
}

// Each seat accounts for a line and its headings at most, which leaves the ample height one more,
// and the logos or the heading that it would bring to this section.
proof fn is_below_ample(roll: Roll, section: Size) {
  require section < roll.line_counts.size

  spec plan = roll.order.production.plan
  spec most = plan.style.headed_line(largest_type(plan))
  claim if roll.is_lean() {
    roll.height
        + most
        + roll.logos_to_come(section)
        + roll.counts().omitted_height(roll.order, section)
      <= ample_height(plan, roll.order.production.people.size)
  }

  if roll.is_lean() {
    order = roll.order
    prove every each in order.sections {
      height_without_logos(roll, each) <= most * seats_in_section(order, roll.is_seated, each)
    } by {
      section_is_below_ample(roll, each)
    }

    sum_within(
      order.sections,
      each => height_without_logos(roll, each),
      each => seats_in_section(order, roll.is_seated, each),
      most,
    )
    logos_add_up(roll, section)
  }
}

// This counts a heading for each role that has lines.
spec fn height_without_logos(roll: Roll, section: Size) -> Int {
  roll.counts().section_height(roll.order, section)
    + roll.counts().omitted_height(roll.order, section)
    + roll.logos_to_come(section)
    - roll.order.production.logo_height(section)
}

proof fn logos_add_up(roll: Roll, section: Size) {
  require section < roll.line_counts.size

  spec plan = roll.order.production.plan
  spec sections = roll.order.sections
  spec all = plan.sections.sum(each => logo_height(plan.notices, plan.style.notice_gap, each.name))
  claim roll.height
      + roll.logos_to_come(section)
      + roll.counts().omitted_height(roll.order, section)
    <= sections.sum(each => height_without_logos(roll, each)) + all

  production = roll.order.production
  is_there_once(sections, plan.sections.size, section)
  sum_in_any_order(sections, plan.sections.size, each => production.logo_height(each))
  prove range_list(0, plan.sections.size).sum(each => production.logo_height(each)) == all
}

proof fn section_is_below_ample(roll: Roll, section: Size) {
  require roll.is_lean() and section < roll.line_counts.size

  spec order = roll.order
  spec plan = order.production.plan
  spec seats = seats_in_section(order, roll.is_seated, section)
  claim height_without_logos(roll, section) <= plan.style.headed_line(largest_type(plan)) * seats

  roles = order.roles[section]
  size = order.production.type_size(section)
  most_overhead = plan.style.role_gap + plan.style.role_size + largest_type(plan) - size
  prove every role in roles {
    roll.counts().lines_of(role) <= headcount(order.seated(role, roll.is_seated))
      and lines_in(order.seated(role, roll.is_seated), roll.tightest[section])
        <= headcount(order.seated(role, roll.is_seated))
      and roll.counts().overhead(order, section, role)
        <= most_overhead * headcount(order.seated(role, roll.is_seated))
  } by {
    runs = order.seated(role, roll.is_seated)
    prove roll.counts().lines_of(role) <= roll.packed_lines(role)
      and roll.packed_lines(role) <= headcount(runs)
    runs_within(runs, size, largest_type(plan), roll.tightest[section])
  }

  sum_within(
    roles,
    role => roll.counts().overhead(order, section, role),
    role => headcount(order.seated(role, roll.is_seated)),
    most_overhead,
  )
  prove roll.counts().lines_in_roles(order, section) <= seats
  prove lines_before_filling(order, roll.is_seated, section, roll.tightest[section]) <= seats
  prove roll.line_counts[section] * order.production.line_height(section)
    <= seats * order.production.line_height(section)
}

proof fn runs_within(runs: [Run], size: Int, largest: Int, columns: Positive) {
  require every run in runs { run.size <= largest }
  claim growth(runs, size) <= (largest - size) * headcount(runs)
    and lines_in(runs, columns) <= headcount(runs)

  if runs.size > 0 { runs_within(runs[..runs.size - 1], size, largest, columns) }
}

proof fn sum_within(items: [Size], f: fn(Size) -> Int, g: fn(Size) -> Int, factor: Int) {
  require every item in items { f(item) <= factor * g(item) }
  claim items.sum(f) <= factor * items.sum(g)

  if items.size > 0 { sum_within(items[..items.size - 1], f, g, factor) }
}
