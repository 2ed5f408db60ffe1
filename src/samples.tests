// Small productions for tests, with round numbers: the screen is 100 pixels tall, the roll moves
// one pixel a frame, and every line and heading is 10 pixels tall. So a roll of n lines and
// headings takes 100 + 10 n frames.

import ./credits { Credits, allocate }
import ./notice { Block, Logo, Notice, NoticeCard }
import ./plan { Label, Person, Plan, Section, Style }
import ./promise { Holder, MinLines, MinSize, Pair, Promise, SoloCard }
import ./timing { Count, Positive, Timing }

pub const style = Style {
  name_size: 8,
  name_gap: 2,
  role_size: 6,
  role_gap: 4,
  section_size: 9,
  section_gap: 1,
  card_size: 18,
  notice_gap: 3,
}

pub fn plan_of(frames: Count, take sections: List<Section>) -> Plan {
  Plan { timing: Timing { frames, max_pixels_per_second: 24, screen_height: 100 }, style, sections }
}

pub fn person(
  take id: Label,
  take section: Label,
  weeks: Count = 1,
  take role: Label = "Artist",
) -> Person {
  Person { name: "Name of {id}", id, section, role, weeks }
}

pub fn credit(take id: Label) -> Promise { :credit(Holder { person: id }) }
pub fn own_line(take id: Label) -> Promise { :own_line(Holder { person: id }) }

pub fn card(take id: Label, frames: Positive = 50) -> Promise {
  :solo_card(SoloCard { person: id, frames })
}

pub fn min_size(take id: Label, size: Positive) -> Promise {
  :min_size(MinSize { person: id, size })
}

pub fn as_large_as(take id: Label, take other: Label) -> Promise {
  :as_large_as(Pair { person: id, other })
}

pub fn before(take id: Label, take other: Label) -> Promise { :before(Pair { person: id, other }) }
pub fn first(take id: Label) -> Promise { :first_in_section(Holder { person: id }) }

pub fn min_lines(take section: Label, lines: Positive) -> Promise {
  :min_lines(MinLines { section, lines })
}

pub fn opening(take title: Label, frames: Positive) -> Notice {
  :opening_card(NoticeCard { title, frames })
}

pub fn closing(take title: Label, frames: Positive) -> Notice {
  :closing_card(NoticeCard { title, frames })
}

// `pixels` includes the gap above it.
pub fn block(take title: Label, pixels: Positive, take after: Label? = none) -> Notice {
  :block(Block { title, height: pixels - style.notice_gap, after })
}

pub fn logo(take title: Label, pixels: Positive, take section: Label) -> Notice {
  :logo(Logo { title, height: pixels - style.notice_gap, section })
}

pub fn in_default_style(
  frames: Count,
  take sections: List<Section>,
  take promises: List<Promise>,
  people: [Person],
) -> Credits {
  timing = Timing { frames, max_pixels_per_second: 96 }
  allocate(Plan { timing, sections, promises }, people)
}

// Art has four people in two columns, and Fx has two people and one line. Weeks fall from a to y.
pub fn art_and_fx(frames: Count, take promises: List<Promise>) -> Credits {
  sections = [Section { name: "Art", columns: [2] }, Section { name: "Fx", allowance: 1 }]
  allocate(Plan { ..plan_of(frames, sections), promises, policy: :most_weeks }, [
    person("a", "Art", 9),
    person("b", "Art", 8),
    person("c", "Art", 7),
    person("d", "Art", 6),
    person("x", "Fx", 2),
    person("y", "Fx", 1),
  ])
}

// The lead has the most weeks, but shares a role with nobody.
pub fn with_two_roles(frames: Count, take promises: List<Promise>) -> Credits {
  allocate(Plan { ..plan_of(frames, [Section { name: "Fx", columns: [2] }]), promises }, [
    person("l", "Fx", 9, "Lead"),
    person("x", "Fx", 3),
    person("y", "Fx", 2),
    person("z", "Fx", 1),
  ])
}
