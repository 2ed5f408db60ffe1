// A plan and its people, once they've been checked against each other. The rest of the library
// refers to a person, a role or a section by its position here.

import ./notice { notices_fit_in }
import ./placement { Placement }
import ./plan { Person, Plan }
import ./promise { Promise }
import ./timing { Positive }

// A heading within a section.
pub data Role { title: Text, section: Size }

pub type Production {
  pub readonly plan: Plan,
  pub readonly people: List<Person>,
  pub readonly roles: List<Role>,          // in order of their first appearance
  pub readonly namesakes: List<Size?>,     // for each section, its role that has the same name
  pub readonly role_of: List<Size>,        // for each person
  pub readonly by_weeks: List<Size>,       // most weeks first, and then as listed
  pub readonly members: List<List<Size>>,  // for each section, in the same order
  pub readonly notices: Placement,
  people_by_id: Map<Text, Size>,
  sections_by_name: Map<Text, Size>,
}
  // An id stands for one person, and a name for one section.
  claim every at, person in @people { @people_by_id.get(person.id) == at }
  claim every id, at in @people_by_id { at < @people.size and @people[at].id == id }
  claim every at, section in @plan.sections { @sections_by_name.get(section.name) == at }
  // The queues have everyone, so that nobody misses their turn.
  claim @members.size == @plan.sections.size and every at, role in @role_of {
    @by_weeks.has(at)
      and @roles.get(role) is some(heading)
      and @members.get(heading.section) is some(queue)
      and queue.has(at)
  }
  // Each person's role has their own title and section.
  claim every role in @roles { role.section < @plan.sections.size }
  claim @role_of.size == @people.size and every at, person in @people {
    @roles.get(@role_of[at]) is some(role)
      and role.title == person.role
      and @plan.sections.get(role.section) is some(section)
      and section.name == person.section
  }
  claim @namesakes.size == @plan.sections.size and every at, role in @roles {
    (@namesakes[role.section] == at) == (role.title == @plan.sections[role.section].name)
  }
  claim every section, namesake in @namesakes {
    if namesake is some(role) { @roles.get(role)?.section == section }
  }
  claim @notices.is_of(@plan.notices, @plan)

pub type Mistake =
  | repeated_id(Text)
  | repeated_section(Text)
  | repeated_title(Text)
  | unknown_section(Text)
  | unknown_person(Text)
  | type_taller_than_screen(Int)
  | too_few_frames(needed: Int)

pub Mistake is Shown {
  fn text(self) -> Text {
    match self {
      :repeated_id(id) => "two people have the id \"{id}\""
      :repeated_section(name) => "two sections are named \"{name}\""
      :repeated_title(title) => "two notices have the title \"{title}\""
      :unknown_section(name) => "the plan has no section named \"{name}\""
      :unknown_person(id) => "a promise names \"{id}\", but nobody has that id"
      :type_taller_than_screen(size) => "type of {size} pixels is taller than the screen"
      :too_few_frames(needed) =>
        "the compulsory notices don't fit: \"frames\" has to be at least {needed}"
    }
  }
}

// The plan and the people match up, all of the type fits on the screen, and the compulsory notices
// fit in the time.
pub spec fn is_valid(plan: Plan, people: [Person]) -> Bool {
  (every later in 0..people.size {
    every earlier in 0..later { people[earlier].id != people[later].id }
  })
    and (every later in 0..plan.sections.size {
      every earlier in 0..later { plan.sections[earlier].name != plan.sections[later].name }
    })
    and (every person in people { has_section(plan, person.section) })
    and (every promise in plan.promises { has_known_parties(promise, plan, people) })
    and type_fits_screen(plan)
    and has_valid_notices(plan)
}

spec fn has_valid_notices(plan: Plan) -> Bool {
  (every later in 0..plan.notices.size {
    every earlier in 0..later { plan.notices[earlier].title() != plan.notices[later].title() }
  })
    and (every notice in plan.notices {
      if notice.section() is some(name) { has_section(plan, name) }
    })
    and notices_fit_in(plan, plan.timing.frames)
}

// The compulsory notices fit in so many frames, and in no fewer.
pub spec fn are_least_frames(plan: Plan, frames: Int) -> Bool {
  notices_fit_in(plan, frames) and not notices_fit_in(plan, frames - 1)
}

spec fn has_known_parties(promise: Promise, plan: Plan, people: [Person]) -> Bool {
  (every id in promise.people() {
    any person in people { person.id == id }
  }) and if promise is :min_lines(terms) { has_section(plan, terms.section) }
}

spec fn has_section(plan: Plan, name: Str) -> Bool {
  any section in plan.sections { section.name == name }
}

spec fn type_fits_screen(plan: Plan) -> Bool {
  style = plan.style
  tallest = max(max(style.name_size, style.card_size), max(style.role_size, style.section_size))
  tallest <= plan.timing.screen_height
    and every section in plan.sections { (section.name_size else 0) <= plan.timing.screen_height }
}

pub fn Production.new(take plan: Plan, take people: List<Person>) -> Production {
  claim if succeeds { result.plan == old plan and result.people == old people }
  claim succeeds == is_valid(old plan, old people)
  claim if fails :too_few_frames(needed) { are_least_frames(old plan, needed) }

  check_sizes(plan)

  var people_by_id = Map<Text, Size>(), sections_by_name = Map<Text, Size>()
  for at, section in plan.sections {
    invariant every name, found in sections_by_name {
      found < at and plan.sections[found].name == name
    }

    invariant every done in 0..at { sections_by_name.get(plan.sections[done].name) == done }

    if sections_by_name.has(section.name) { fail Mistake.repeated_section(section.name) }
    sections_by_name[section.name] = at
  }

  var roles = List<Role>(), role_of = List<Size>(), roles_by_title = Map<(Size, Text), Size>()
  for at, person in people {
    invariant every id, found in people_by_id { found < at and people[found].id == id }
    invariant every done in 0..at { people_by_id.get(people[done].id) == done }
    invariant every role in roles { role.section < plan.sections.size }
    invariant every key, role in roles_by_title {
      role < roles.size and roles[role].section == key.0 and roles[role].title == key.1
    }

    invariant every index, role in roles { roles_by_title.get((role.section, role.title)) == index }
    invariant role_of.size == at and every done in 0..at {
      role_of[done] < roles.size
        and roles[role_of[done]].title == people[done].role
        and plan.sections[roles[role_of[done]].section].name == people[done].section
    }

    if people_by_id.has(person.id) { fail Mistake.repeated_id(person.id) }
    people_by_id[person.id] = at

    section = sections_by_name.get(person.section) else fail Mistake.unknown_section(person.section)
    role = roles_by_title.get_or_insert((section, person.role), roles.size)
    if role == roles.size { roles.push(Role { title: person.role, section }) }
    role_of.push(role)
  }

  for promise in plan.promises {
    for id in promise.people() {
      if not people_by_id.has(id) { fail Mistake.unknown_person(id) }
    }

    if promise is :min_lines(terms) and not sections_by_name.has(terms.section) {
      fail Mistake.unknown_section(terms.section)
    }
  }

  notices = place_notices(plan, sections_by_name)

  // This step keeps the proof quick.
  prove is_valid(plan, people)

  by_weeks = List<Size>.filled_by(people.size, at => at).sorted_by(at => -people[at].weeks)
  var members = List.filled(plan.sections.size, List<Size>())
  for at, person in by_weeks {
    invariant every done in by_weeks[..at] { members[roles[role_of[done]].section].has(done) }

    members[roles[role_of[person]].section].push(person)
  }

  namesakes = List<Size?>.filled_by(
    plan.sections.size,
    at => roles_by_title.get((at, plan.sections[at].name)),
  )

  Production {
    plan,
    people,
    roles,
    namesakes,
    role_of,
    by_weeks,
    members,
    notices,
    people_by_id,
    sections_by_name,
  }
}

fn place_notices(plan: Plan, sections_by_name: Map<Text, Size>) -> Placement {
  proved require every at, section in plan.sections { sections_by_name.get(section.name) == at }
  proved require every name, at in sections_by_name {
    at < plan.sections.size and plan.sections[at].name == name
  }

  claim succeeds == has_valid_notices(plan)
  claim if succeeds { result.is_of(plan.notices, plan) }
  claim if fails :too_few_frames(needed) { are_least_frames(plan, needed) }

  var titles = Set<Text>()
  for at, notice in plan.notices {
    invariant every title in titles {
      any done in 0..at { plan.notices[done].title() == title }
    }

    invariant every done in 0..at { titles.has(plan.notices[done].title()) }

    if titles.has(notice.title()) { fail Mistake.repeated_title(notice.title()) }
    titles.add(notice.title())
    if notice.section() is some(name) and not sections_by_name.has(name) {
      fail Mistake.unknown_section(name)
    }
  }

  placed = Placement.new(plan, sections_by_name)
  needed = placed.least_frames(plan.timing)
  if needed > plan.timing.frames { fail Mistake.too_few_frames(needed) }
  placed
}

fn check_sizes(plan: Plan) {
  claim succeeds == type_fits_screen(plan)

  style = plan.style
  var sizes: List<Positive> = [
    style.name_size,
    style.role_size,
    style.section_size,
    style.card_size,
  ]
  sizes.append(plan.sections.filter_map(section => section.name_size))
  for size in sizes {
    if size > plan.timing.screen_height { fail Mistake.type_taller_than_screen(size) }
  }
}

pub fn Production.person_at(self, id: Str) -> Size {
  claim result < @people.size and @people[result].id == id

  @people_by_id.get(id) else panic("the ids in promises were checked")
}

pub fn Production.section_at(self, name: Str) -> Size {
  @sections_by_name.get(name) else panic("the sections in promises were checked")
}

pub spec fn Production.may_have_line_alone(self, person: Size) -> Bool {
  @people.get(person) is some(holder)
    and any promise in @plan.promises { promise.may_give_line_alone(holder.id) }
}

pub fn Production.section_of(self, person: Size) -> Size { @roles[@role_of[person]].section }

// The size of a section's names, unless a promise makes one larger.
pub fn Production.name_size(self, section: Size) -> Positive {
  @plan.sections[section].name_size else @plan.style.name_size
}

// The same for claims, with a value for any section.
pub spec fn Production.type_size(self, section: Int) -> Int {
  @plan.sections.get(section)?.name_size else @plan.style.name_size
}

// What a section's first line brings with it: the section's heading, and all of its logos.
pub fn Production.section_overhead(self, section: Size) -> Size {
  @plan.style.section_gap + @plan.style.section_size + @notices.logo_heights[section]
}

// For claims, with a value for any section.
pub spec fn Production.logo_height(self, section: Int) -> Int {
  @notices.logo_heights.get(section) else 0
}

// A shared line of names, with the gap above it.
pub fn Production.shared_line_height(self, section: Size) -> Size {
  @plan.style.name_gap + @name_size(section)
}

// The same for claims, with a value for any section.
pub spec fn Production.line_height(self, section: Int) -> Int {
  @plan.style.name_gap + @type_size(section)
}
