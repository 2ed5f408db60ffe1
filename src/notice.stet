// What the credits hold besides names, such as a dedication or a studio's closing card.

import json { Json }
import ./plan { Label, Plan }
import ./timing { Count, Positive }

pub data NoticeCard { title: Label, frames: Positive = 72 }

// `after` is a section's name. Without it, the block is at the roll's very end.
pub data Block { title: Label, height: Positive, after: Label? = none }

pub data Logo { title: Label, height: Positive, section: Label }

pub type Notice =
  | opening_card(NoticeCard)  // a still before the solo cards
  | closing_card(NoticeCard)  // a still once the roll has left the screen
  | block(Block)              // in the roll, even if nobody has a seat
  | logo(Logo)                // under its section's names, if the roll has any

pub Notice is Json { tag = :member("kind") }

pub fn Notice.title(self) -> Str {
  match self {
    :opening_card(card) | :closing_card(card) => card.title
    :block(block) => block.title
    :logo(logo) => logo.title
  }
}

// The name of the section that it goes with.
pub fn Notice.section(self) -> Str? {
  match self {
    :opening_card(_) | :closing_card(_) => none
    :block(block) => if block.after is some(name) { name } else { none }
    :logo(logo) => logo.section
  }
}

// The rest is for claims only: what the notices take, by the words of README.md.

pub spec fn still_frames(notices: [Notice]) -> Int {
  notices.sum(notice => if notice is :opening_card(card) | :closing_card(card) {
    card.frames
  } else {
    0
  })
}

pub spec fn block_height(notices: [Notice], gap: Int) -> Int {
  notices.sum(notice => if notice is :block(block) { gap + block.height } else { 0 })
}

pub spec fn logo_height(notices: [Notice], gap: Count, section: Str) -> Int {
  claim result >= 0

  notices.sum(notice => if notice is :logo(logo) and logo.section == section {
    gap + logo.height
  } else {
    0
  })
}

// Whether the cards and blocks alone fit in so many frames, at the reading limit.
pub spec fn notices_fit_in(plan: Plan, frames: Int) -> Bool {
  left = frames - still_frames(plan.notices)
  height = block_height(plan.notices, plan.style.notice_gap)
  left >= 0
    and (height == 0 or height + plan.timing.screen_height <= left * plan.timing.top_speed())
}
