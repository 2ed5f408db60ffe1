// For claims only: which notices the credits have to show, and where.

import ./listing { lines_for }
import ./notice { Notice, NoticeCard }
import ./order { is_each_once }
import ./plan { Plan }
import ./schedule { Content, Line, Schedule, Still, Titled, UntimedLine }

// A section's heading, a block or a logo, with its height.
pub spec data Landmark { content: Content, size: Int }

// The plan's opening and closing cards are the only stills, as listed and at their full lengths.
// For some order of the sections, the roll's landmarks are exactly those that the plan asks for.
pub spec fn shows_notices(timed: Schedule, plan: Plan) -> Bool {
  has_names = plan.sections.map(section => lines_for(timed.contents(), section.name) > 0)
  are_stills_of(timed.opening, opening_cards(plan.notices))
    and are_stills_of(timed.closing, closing_cards(plan.notices))
    and any order: List<Size> {
      is_each_once(order, plan.sections.size)
        and landmarks_of(timed.roll)
          == landmarks_for(plan, order, has_names) + blocks_after(plan.notices, none)
    }
}

// A section that has names brings its heading and its logos, and any section its blocks.
pub spec fn landmarks_for(plan: Plan, order: [Size], has_names: [Bool]) -> [Landmark] {
  at = order.last() else return []
  name = plan.sections.get(at)?.name else return []
  heading = Landmark { content: :section(Titled { title: name }), size: plan.style.section_size }
  landmarks_for(plan, order[..order.size - 1], has_names)
    + (if has_names.get(at) == true { [heading] + logos_for(plan.notices, name) } else { [] })
    + blocks_after(plan.notices, name)
}

pub spec fn logos_for(notices: [Notice], section: Str) -> [Landmark] {
  notices.filter_map(notice => if notice is :logo(logo) and logo.section == section {
    Landmark { content: :logo(Titled { title: logo.title }), size: logo.height }
  } else {
    none
  })
}

pub spec fn blocks_after(notices: [Notice], section: Text?) -> [Landmark] {
  notices.filter_map(notice => if notice is :block(block) and block.after == section {
    Landmark { content: :block(Titled { title: block.title }), size: block.height }
  } else {
    none
  })
}

pub spec fn landmarks_of(roll: [Line]) -> [Landmark] {
  roll.filter_map(line => as_landmark(line.content, line.size))
}

pub spec fn landmarks_in(lines: [UntimedLine]) -> [Landmark] {
  lines.filter_map(line => as_landmark(line.content, line.size))
}

spec fn as_landmark(content: Content, size: Int) -> Landmark? {
  if content is :role(_) | :names(_) { none } else { Landmark { content, size } }
}

// The titles of the plan's logos that aren't in the roll, as listed.
pub spec fn missing_logos(notices: [Notice], timed: Schedule) -> [Text] {
  notices.filter_map(notice => if notice is :logo(logo) and not shows_logo(timed.roll, logo.title) {
    logo.title
  } else {
    none
  })
}

pub spec fn shows_logo(roll: [Line], title: Str) -> Bool {
  any line in roll { line.content is :logo(logo) and logo.title == title }
}

pub spec fn opening_cards(notices: [Notice]) -> [NoticeCard] {
  notices.filter_map(notice => if notice is :opening_card(card) { card } else { none })
}

pub spec fn closing_cards(notices: [Notice]) -> [NoticeCard] {
  notices.filter_map(notice => if notice is :closing_card(card) { card } else { none })
}

pub spec fn are_stills_of(stills: [Still], cards: [NoticeCard]) -> Bool {
  stills.size == cards.size and every at, still in stills {
    still.title == cards[at].title and still.end - still.start == cards[at].frames
  }
}
