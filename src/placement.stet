// The plan's notices, sorted by where they go, with the time that they take.

import ./notice { NoticeCard }
import ./plan { Plan }

// Each list is in the plan's order.
pub data Placement {
  opening: List<NoticeCard> = [],
  closing: List<NoticeCard> = [],
  still_frames: Size = 0,  // of all the opening and closing cards
}

pub fn Placement.new(plan: Plan) -> Placement {
  var placed = Placement {}
  for notice in plan.notices {
    match notice {
      :opening_card(card) => {
        placed.opening.push(card)
        placed.still_frames += card.frames
      }
      :closing_card(card) => {
        placed.closing.push(card)
        placed.still_frames += card.frames
      }
    }
  }

  placed
}
