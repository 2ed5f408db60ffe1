// The plan's notices, sorted by where they go, with the time that they take.

import ./notice { NoticeCard }
import ./plan { Plan }
import ./schedule { Heading, UntimedLine }
import ./timing { Timing }

// Each list is in the plan's order.
pub data Placement {
  opening: List<NoticeCard> = [],
  closing: List<NoticeCard> = [],
  logos: List<List<UntimedLine>>,   // for each section
  blocks: List<List<UntimedLine>>,  // for each section, those after it
  last_blocks: List<UntimedLine> = [],
  still_frames: Size = 0,    // of all the opening and closing cards
  logo_heights: List<Size>,  // for each section, with their gaps
  block_height: Size = 0,    // of all the blocks, with their gaps
}

// `sections` has the position of each section that a notice names.
pub fn Placement.new(plan: Plan, sections: Map<Text, Size>) -> Placement {
  gap = plan.style.notice_gap
  var placed = Placement {
    logos: List.filled(plan.sections.size, List<UntimedLine>()),
    blocks: List.filled(plan.sections.size, List<UntimedLine>()),
    logo_heights: List.filled(plan.sections.size, Size(0)),
  }

  for notice in plan.notices {
    match notice {
      :opening_card(card) => {
        placed.opening.push(card)
        placed.still_frames += card.frames
      }
      :closing_card(card) => {
        placed.closing.push(card)
        placed.still_frames += card.frames
      }
      :block(block) => {
        line = UntimedLine {
          content: :block(Heading { title: block.title }),
          gap,
          size: block.height,
        }

        if block.after is some(name) {
          placed.blocks[sections[name]].push(line)
        } else {
          placed.last_blocks.push(line)
        }

        placed.block_height += gap + block.height
      }
      :logo(logo) => {
        line = UntimedLine { content: :logo(Heading { title: logo.title }), gap, size: logo.height }
        placed.logos[sections[logo.section]].push(line)
        placed.logo_heights[sections[logo.section]] += gap + logo.height
      }
    }
  }

  placed
}

// The frames that the cards and blocks take by themselves, at the reading limit.
pub fn Placement.least_frames(self, timing: Timing) -> Int {
  if @block_height == 0 { return @still_frames }
  @still_frames + timing.frames_to_clear(@block_height, timing.top_speed())
}
