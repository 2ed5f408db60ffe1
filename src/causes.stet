// For claims only: what a plan must have for a promise to be refused for each reason. These are
// loose, and only rule out a conflict that has no grounds at all.

import ./notice { block_height, logo_height, still_frames }
import ./obstacle { Obstacle }
import ./plan { Person, Plan }
import ./promise { Promise }

pub spec fn has_grounds(reason: Obstacle, plan: Plan, people: [Person]) -> Bool {
  match reason {
    :no_room => not has_ample_time(plan, people)
    :over_allowance => any section in plan.sections { section.allowance is not none }
    :taller_than_screen => any promise in plan.promises {
      promise is :min_size(terms) and terms.size > plan.timing.screen_height
    }
    :out_of_order => any promise in plan.promises { promise is :before(_) | :first_in_section(_) }
  }
}

// There's time for every card, and then for a roll of the ample height with every block.
pub spec fn has_ample_time(plan: Plan, people: [Person]) -> Bool {
  card_frames =
    still_frames(plan.notices) + people.sum(person => longest_card(plan.promises, person.id))
  ample_height(plan, people.size)
      + block_height(plan.notices, plan.style.notice_gap)
      + plan.timing.screen_height
    <= (plan.timing.frames - card_frames) * plan.timing.top_speed()
}

// A line for everyone and one to spare, each in the largest type and with headings of its own, and
// every logo.
pub spec fn ample_height(plan: Plan, people: Int) -> Int {
  (people + 1) * plan.style.headed_line(largest_type(plan))
    + plan.sections.sum(section => logo_height(plan.notices, plan.style.notice_gap, section.name))
}

// The frames of the longest card that this person was promised, or 0.
pub spec fn longest_card(promises: [Promise], id: Str) -> Int {
  claim result >= 0
  claim every promise in promises {
    if promise is :solo_card(terms) and terms.person == id { terms.frames <= result }
  }

  last = promises.last() else return 0
  earlier = longest_card(promises[..promises.size - 1], id)
  if last is :solo_card(terms) and terms.person == id {
    max(earlier, terms.frames)
  } else {
    earlier
  }
}

// The largest size that the plan gives to any name, card or promise.
pub spec fn largest_type(plan: Plan) -> Int {
  opaque

  claim plan.style.name_size <= result and plan.style.card_size <= result
  claim every section in plan.sections { (section.name_size else 0) <= result }
  claim every promise in plan.promises {
    if promise is :min_size(terms) { terms.size <= result }
  }

  of_sections = plan.sections.map(section => section.name_size else 1).max() else 1
  promised = plan.promises
      .map(promise => if promise is :min_size(terms) { terms.size } else { 1 })
      .max()
    else 1
  max(max(plan.style.name_size, plan.style.card_size), max(of_sections, promised))
}
