// What the credits hold besides names, such as a dedication or a studio's closing card.

import json { Json }
import ./plan { Label }
import ./timing { Positive }

pub data NoticeCard { title: Label, frames: Positive = 72 }

// `after` is a section's name. Without it, the block is at the roll's very end.
pub data Block { title: Label, height: Positive, after: Label? = none }

pub data Logo { title: Label, height: Positive, section: Label }

pub type Notice =
  | opening_card(NoticeCard)  // a still before the solo cards
  | closing_card(NoticeCard)  // a still once the roll has left the screen
  | block(Block)              // in the roll, whoever else is
  | logo(Logo)                // under its section's names, if the roll has any

pub Notice is Json { tag = :member("kind") }

pub fn Notice.title(self) -> Str {
  match self {
    :opening_card(card) | :closing_card(card) => card.title
    :block(block) => block.title
    :logo(logo) => logo.title
  }
}

// The name of the section that it goes with.
pub fn Notice.section(self) -> Str? {
  match self {
    :opening_card(_) | :closing_card(_) => none
    :block(block) => if block.after is some(name) { name } else { none }
    :logo(logo) => logo.section
  }
}
