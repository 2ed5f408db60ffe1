// The library's entry point, which shares the running time of the credits among a production's
// people.

part proofs/credits

import json { Json }
import ./award { award }
import ./causes { has_grounds }
import ./landmarks { landmarks_in, landmarks_of, missing_logos, shows_logo, shows_notices }
import ./listing {
  are_under_own_headings, has_permitted_rows, keeps_allowances, lines_for, names_in,
  omits_role_heading, repeats_no_heading,
}
import ./notice { Notice, logo_height }
import ./obstacle { Obstacle, Refusal }
import ./plan { Person, Plan }
import ./production { Production, are_least_frames, is_valid }
import ./promise { Promise }
import ./refusals { find_refusals }
import ./roll { Layout, Roll, obstacle_is_real, omitted_heading_is_real }
import ./schedule { Line, Schedule, UntimedLine, contents_of, frames_of, schedule }
import ./secure { Reservation, secure }
import ./tighten { choose_layouts, is_usable }
import ./typeset { has_lines_if_counted, typeset }

pub data Omission { person: Person, reason: Obstacle }

// A promise that isn't kept. Promises are numbered from 1, as the plan lists them. If the
// reason is :out_of_order, `rivals` has the numbers of the promises that it contradicts.
pub data Conflict { number: Int, promise: Promise, reason: Obstacle, rivals: List<Int> }

// What a section was given. `lines` counts its lines of names, and `credited` includes its cards.
pub data Share { section: Text, columns: Int, lines: Int, credited: Int, submitted: Int }

pub data Credits {
  schedule: Schedule,
  shares: List<Share>,  // in the plan's order
  conflicts: List<Conflict>,
  omissions: List<Omission>,         // most weeks first
  logos_not_shown: List<Text> = [],  // their titles, as listed
}

pub Credits is Json

// Each name is a submitted person's, with their own role and section, and is as tall as its line.
spec fn shows_only(timed: Schedule, people: [Person]) -> Bool {
  (every name in timed.reading() { name.is_among(people) }) and every line in timed.roll {
    every name in line.content.shown() { name.size == line.size }
  }
}

spec fn are_kept_or_reported(
  promises: [Promise],
  people: [Person],
  timed: Schedule,
  conflicts: [Conflict],
) -> Bool {
  (every at, promise in promises {
    promise.is_honored(timed, people)
      != any conflict in conflicts { conflict.number == at + 1 and conflict.promise == promise }
  }) and every conflict in conflicts { promises.get(conflict.number - 1) == conflict.promise }
}

// Their section has all the lines of its allowance, or there's no time left for a line of theirs
// with its headings, and with the section's logos if it would be the first. If the roll leaves out
// a role's heading there, the line may bring that back too.
spec fn Omission.is_forced(self, plan: Plan, timed: Schedule) -> Bool {
  any section in plan.sections {
    section.name == @person.section and match @reason {
      :over_allowance =>
        section.allowance is some(most) and lines_for(timed.contents(), section.name) == most
      :no_room => {
        line = plan.style.headed_line(section.name_size else plan.style.name_size)
        logos = logo_height(plan.notices, plan.style.notice_gap, section.name)
        is_first = lines_for(timed.contents(), section.name) == 0
        heading = if omits_role_heading(timed.contents(), section.name) {
          plan.style.role_gap + plan.style.role_size
        } else {
          0
        }

        not timed.has_time_for(plan.timing, line + if is_first { logos } else { heading })
      }
      :taller_than_screen | :out_of_order => false
    }
  }
}

// Fails with a `production.Mistake` if the plan and the people don't match up, or the compulsory
// notices don't fit.
pub fn allocate(plan: Plan, people: [Person]) -> Credits {
  claim succeeds == is_valid(plan, people)
  claim if fails :too_few_frames(needed) { are_least_frames(plan, needed) }

  // The credits end within their frames, and never scroll faster than the reading limit.
  claim if succeeds { result.schedule.is_in_time(plan.timing) }
  claim if succeeds { result.schedule.scrolls_clear(plan.timing) }
  claim if succeeds { result.schedule.is_readable(plan.timing) }
  claim if succeeds {
    result.schedule.has_no_overlap() and result.schedule.has_stills_apart()
  }

  // Only submitted people are shown, once each, and under their own headings.
  claim if succeeds {
    shows_only(result.schedule, people) and result.schedule.shows_nobody_twice()
  }

  claim if succeeds { are_under_own_headings(result.schedule.contents()) }

  // The roll never shows the same heading twice running.
  claim if succeeds { repeats_no_heading(result.schedule.contents()) }

  // No section has more lines than its allowance, or columns that it doesn't permit.
  claim if succeeds { keeps_allowances(result.schedule.contents(), plan) }
  claim if succeeds { has_permitted_rows(result.schedule.contents(), plan) }

  // Each card and block is shown once, whole and in its place. So is each logo whose section has
  // names in the roll, and the other logos are reported.
  claim if succeeds { shows_notices(result.schedule, plan) }
  claim if succeeds {
    result.logos_not_shown == missing_logos(plan.notices, result.schedule)
  }

  // Each promise is kept, or else reported as a conflict.
  claim if succeeds {
    are_kept_or_reported(plan.promises, people, result.schedule, result.conflicts)
  }

  // Everyone is in the credits or on the omissions list, and never on both.
  claim if succeeds {
    every person in people {
      result.schedule.shows(person.id)
        != any omitted in result.omissions { omitted.person == person }
    }
  }

  // Nobody is left out until the time or their allowance has run out.
  claim if succeeds {
    every omitted in result.omissions {
      people.has(omitted.person) and omitted.is_forced(plan, result.schedule)
    }
  }

  // A conflict has grounds for its reason. That only a refused promise can be a conflict is checked
  // on every call, in `find_conflicts`.
  claim if succeeds {
    every conflict in result.conflicts { has_grounds(conflict.reason, plan, people) }
  }

  production = Production.new(plan, people)
  refusals = find_refusals(production)
  var reserved = secure(production, refusals)
  award(production, edit reserved.roll)

  layouts = choose_layouts(reserved.roll)
  timed = time_credits(production, reserved, layouts)
  prove every at, person in people {
    if reserved.roll.is_waiting(at) and reserved.roll.obstacle(at) is some(reason) {
      Omission { person, reason }.is_forced(plan, timed)
    }
  } by {
    section = production.section_of(at)
    obstacle_is_real(reserved.roll, at)
    omitted_heading_is_real(reserved.roll, section)
    has_lines_if_counted(reserved.roll, section, layouts[section])
  }

  Credits {
    shares: find_shares(production, reserved.roll, layouts),
    conflicts: find_conflicts(plan.promises, people, refusals, timed),
    omissions: find_omissions(people, reserved.roll, timed),
    logos_not_shown: find_logos_not_shown(plan.notices, timed),
    schedule: timed,
  }
}

fn time_credits(production: Production, reserved: Reservation, layouts: [Layout]) -> Schedule {
  proved require reserved.is_for(production)
    and reserved.roll.height_in(layouts) <= reserved.roll.room
  proved require layouts.size == production.plan.sections.size
    and every at, layout in layouts { is_usable(reserved.roll, at, layout) }
  claim result.is_in_time(production.plan.timing)
    and result.is_readable(production.plan.timing)
    and result.has_no_overlap()
    and result.has_stills_apart()
  claim result.card_frames() == production.notices.still_frames + frames_of(reserved.cards)
    and result.roll_height() == reserved.roll.height_in(layouts) + production.notices.block_height
  claim result.scrolls_clear(production.plan.timing) and shows_notices(result, production.plan)
  claim shows_only(result, production.people) and result.shows_nobody_twice()
  claim are_under_own_headings(result.contents())
    and repeats_no_heading(result.contents())
    and has_permitted_rows(result.contents(), production.plan)
  claim every at, section in production.plan.sections {
    lines_for(result.contents(), section.name) == layouts[at].lines
  }

  claim every at, section in production.plan.sections {
    if reserved.roll.omits_heading(at) { omits_role_heading(result.contents(), section.name) }
  }

  claim every at, person in production.people {
    result.shows(person.id) != reserved.roll.is_waiting(at)
  }

  lines = typeset(reserved.roll, layouts)
  notices = production.notices
  timed = schedule(production.plan.timing, reserved.cards, lines, notices.opening, notices.closing)
  prove timed.reading() == reserved.cards.map(card => card.name) + names_in(contents_of(lines))
  prove every name in names_in(contents_of(lines)) { name.is_among(production.people) }
  prove every at, person in production.people {
    timed.reading().count(name => name.id == person.id) == Int(not reserved.roll.is_waiting(at))
  }

  proof same_landmarks(timed.roll, lines)
  prove production.plan.sections.map(section => lines_for(timed.contents(), section.name) > 0)
    == layouts.map(layout => layout.lines > 0)
  proof none_twice(timed, production.people)
  timed
}

fn find_shares(production: Production, roll: Roll, layouts: [Layout]) -> List<Share> {
  List.filled_by(layouts.size, at => Share {
    section: production.plan.sections[at].name,
    columns: layouts[at].columns,
    lines: layouts[at].lines,
    credited: production.members[at].count(person => not roll.is_waiting(person)),
    submitted: production.members[at].size,
  })
}

// This goes by what the finished list shows, and takes only the reasons from the earlier steps.
fn find_conflicts(
  promises: [Promise],
  people: [Person],
  refusals: Map<Size, Refusal>,
  timed: Schedule,
) -> List<Conflict> {
  proved require timed.shows_nobody_twice()
  claim are_kept_or_reported(promises, people, timed, result)
  claim every conflict in result {
    any _, refusal in refusals { refusal.reason == conflict.reason }
  }

  var conflicts = List<Conflict>()
  for at, promise in promises {
    if promise.is_kept(timed, people) { continue }
    refusal = refusals.get(at) else panic("a promise was accepted and then broken")
    rivals = refusal.promises.filter(other => other != at).map(other => other + 1).sorted()
    conflicts.push(Conflict { number: at + 1, promise, reason: refusal.reason, rivals })
  }

  conflicts
}

// This too goes by the finished list, so that no slip in an earlier step can hide someone.
fn find_omissions(people: [Person], roll: Roll, timed: Schedule) -> List<Omission> {
  proved require roll.is_settled() and people.size == roll.is_seated.size
  proved require every at, person in people {
    timed.shows(person.id) != roll.is_waiting(at) and roll.has_had_turn(at)
  }

  claim every omitted in result {
    any at, person in people {
      omitted.person == person and roll.is_waiting(at) and roll.obstacle(at) == omitted.reason
    }
  }

  claim every person in people {
    timed.shows(person.id) != any omitted in result { omitted.person == person }
  }

  shown = timed.shown_ids()
  var omissions = List<Omission>()
  for at, person in people {
    if shown.has(person.id) { continue }
    reason = roll.obstacle(at) else {
      prove false  // They had their turn, so this can't be reached.
      panic("someone was left out though there's room for them")
    }

    omissions.push(Omission { person, reason })
  }

  omissions.sorted_by(omitted => -omitted.person.weeks)
}

fn find_logos_not_shown(notices: [Notice], timed: Schedule) -> List<Text> {
  claim result == missing_logos(notices, timed)

  var shown = Set<Text>(), titles = List<Text>()
  for at, line in timed.roll {
    invariant every title: Text { shown.has(title) == shows_logo(timed.roll[..at], title) }

    if line.content is :logo(logo) { shown.add(logo.title) }
  }

  for at, notice in notices {
    invariant titles == missing_logos(notices[..at], timed)

    if notice is :logo(logo) and not shown.has(logo.title) { titles.push(logo.title) }
  }

  titles
}
