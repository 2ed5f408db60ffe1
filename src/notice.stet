// What the credits hold besides names, such as a dedication or a studio's closing card.

import json { Json }
import ./plan { Label }
import ./timing { Positive }

pub data NoticeCard { title: Label, frames: Positive = 72 }

pub type Notice =
  | opening_card(NoticeCard)  // a still before the solo cards
  | closing_card(NoticeCard)  // a still once the roll has left the screen

pub Notice is Json { tag = :member("kind") }

pub fn Notice.title(self) -> Str {
  match self {
    :opening_card(card) | :closing_card(card) => card.title
  }
}
