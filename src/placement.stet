// The plan's notices, sorted by where they go, with the time that they take.

import ./landmarks { blocks_after, closing_cards, landmarks_in, logos_for, opening_cards }
import ./notice { Notice, NoticeCard, block_height, logo_height, still_frames }
import ./plan { Plan }
import ./schedule { Titled, UntimedLine, height_of }
import ./timing { Timing }

// Each list is in the plan's order.
pub data Placement {
  opening: List<NoticeCard> = [],
  closing: List<NoticeCard> = [],
  logos: List<List<UntimedLine>>,   // for each section
  blocks: List<List<UntimedLine>>,  // for each section, those after it
  last_blocks: List<UntimedLine> = [],
  still_frames: Size = 0,    // of all the opening and closing cards
  logo_heights: List<Size>,  // for each section, with their gaps
  block_height: Size = 0,    // of all the blocks, with their gaps
}

// It has just these notices, and its totals are theirs.
pub spec fn Placement.is_of(self, notices: [Notice], plan: Plan) -> Bool {
  gap = plan.style.notice_gap
  @logos.size == plan.sections.size
    and @blocks.size == plan.sections.size
    and @logo_heights.size == plan.sections.size
    and @still_frames == still_frames(notices)
    and @still_frames == @opening.sum(card => card.frames) + @closing.sum(card => card.frames)
    and @block_height == block_height(notices, gap)
    and @block_height == @blocks.sum(lines => height_of(lines)) + height_of(@last_blocks)
    and @opening == opening_cards(notices)
    and @closing == closing_cards(notices)
    and are_notices(@last_blocks)
    and landmarks_in(@last_blocks) == blocks_after(notices, none)
    and every at, section in plan.sections {
      are_notices(@logos[at])
        and are_notices(@blocks[at])
        and landmarks_in(@logos[at]) == logos_for(notices, section.name)
        and landmarks_in(@blocks[at]) == blocks_after(notices, section.name)
        and @logo_heights[at] == logo_height(notices, gap, section.name)
        and @logo_heights[at] == height_of(@logos[at])
    }
}

pub spec fn are_notices(lines: [UntimedLine]) -> Bool {
  every line in lines { line.content is :block(_) | :logo(_) }
}

// `sections` has the position of each section that a notice names.
pub fn Placement.new(plan: Plan, sections: Map<Text, Size>) -> Placement {
  proved require every at, section in plan.sections { sections.get(section.name) == at }
  proved require every name, at in sections {
    at < plan.sections.size and plan.sections[at].name == name
  }

  claim result.is_of(plan.notices, plan)

  gap = plan.style.notice_gap
  var placed = Placement {
    logos: List.filled(plan.sections.size, List<UntimedLine>()),
    blocks: List.filled(plan.sections.size, List<UntimedLine>()),
    logo_heights: List.filled(plan.sections.size, Size(0)),
  }

  for at, notice in plan.notices {
    invariant placed.is_of(plan.notices[..at], plan)

    match notice {
      :opening_card(card) => {
        placed.opening.push(card)
        placed.still_frames += card.frames
      }
      :closing_card(card) => {
        placed.closing.push(card)
        placed.still_frames += card.frames
      }
      :block(block) => {
        line = UntimedLine {
          content: :block(Titled { title: block.title }),
          gap,
          size: block.height,
        }

        if block.after is some(name) {
          placed.blocks[sections[name]].push(line)
        } else {
          placed.last_blocks.push(line)
        }

        placed.block_height += gap + block.height
      }
      :logo(logo) => {
        line = UntimedLine { content: :logo(Titled { title: logo.title }), gap, size: logo.height }
        placed.logos[sections[logo.section]].push(line)
        placed.logo_heights[sections[logo.section]] += gap + logo.height
      }
    }
  }

  placed
}

// The frames that the cards and blocks take by themselves, at the reading limit.
pub fn Placement.least_frames(self, timing: Timing) -> Int {
  if @block_height == 0 { return @still_frames }
  @still_frames + timing.frames_to_clear(@block_height, timing.top_speed())
}
