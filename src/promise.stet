// The kinds of contractual promise, and what it means to keep each one. A promise is judged by the
// finished list alone, and shares no code with the steps that secure it.

import json { Json }
import ./listing { lines_for }
import ./plan { Label, Person }
import ./schedule { Schedule }
import ./timing { Positive }

// A `person` is an id.
pub data Holder { person: Label }
pub data SoloCard { person: Label, frames: Positive = 72 }
pub data MinSize { person: Label, size: Positive }
pub data MinLines { section: Label, lines: Positive }
pub data Pair { person: Label, other: Label } where person != other, "needs two different people"

pub type Promise =
  | credit(Holder)            // appears somewhere
  | solo_card(SoloCard)       // is alone on a card for at least so many frames
  | own_line(Holder)          // shares a line with nobody
  | min_size(MinSize)         // has type of at least so many pixels
  | as_large_as(Pair)         // has type no smaller than the other's
  | before(Pair)              // is read before the other
  | first_in_section(Holder)  // has a card, or the first name under their section's heading
  | min_lines(MinLines)       // a section has so many lines of names, or else nobody left out

pub Promise is Json { tag = :member("kind") }

// The ids of the people who have to be in the credits, beginning with the promise's holder. A
// comparison means nothing unless both people are there.
pub fn Promise.people(self) -> List<Str> {
  match self {
    :credit(terms) | :own_line(terms) | :first_in_section(terms) => [terms.person]
    :solo_card(terms) => [terms.person]
    :min_size(terms) => [terms.person]
    :as_large_as(terms) | :before(terms) => [terms.person, terms.other]
    :min_lines(_) => []
  }
}

// The two places where a promise can name someone. Only a comparison has an `other`.
pub type Party = person | other

// The id of that party, if the promise has one.
pub fn Promise.id_of(self, party: Party) -> Str? {
  match party {
    :person => @people().first()
    :other => if self is :as_large_as(terms) | :before(terms) { terms.other } else { none }
  }
}

// Whether a promise can give this person a line alone. Type above the section's size takes one too.
pub spec fn Promise.may_give_line_alone(self, id: Str) -> Bool {
  match self {
    :own_line(terms) => terms.person == id
    :min_size(terms) => terms.person == id
    :as_large_as(terms) => terms.person == id
    else => false
  }
}

pub Promise is Shown {
  fn text(self) -> Text {
    match self {
      :credit(terms) => "a credit for {terms.person}"
      :solo_card(terms) => "a solo card of {terms.frames} frames for {terms.person}"
      :own_line(terms) => "a line alone for {terms.person}"
      :min_size(terms) => "type of at least {terms.size} pixels for {terms.person}"
      :as_large_as(terms) => "type for {terms.person} as large as for {terms.other}"
      :before(terms) => "{terms.person} before {terms.other}"
      :first_in_section(terms) => "{terms.person} first in their section"
      :min_lines(terms) => "{terms.lines.with_noun("line", "lines")} for {terms.section}"
    }
  }
}

// What each promise means, in the words of README.md. `is_kept` is proved to agree with it.
pub spec fn Promise.is_honored(self, timed: Schedule, people: [Person]) -> Bool {
  names = timed.reading()
  match self {
    :credit(terms) => timed.shows(terms.person)
    :solo_card(terms) => is_on_card(timed, terms.person, terms.frames)
    :own_line(terms) => is_on_card(timed, terms.person, 1) or is_on_line_alone(timed, terms.person)
    :min_size(terms) => any name in names { name.id == terms.person and name.size >= terms.size }
    :as_large_as(terms) => any name in names {
      name.id == terms.person
        and any other in names { other.id == terms.other and name.size >= other.size }
    }
    :before(terms) => any at, name in names {
      name.id == terms.other and any ahead in 0..at { names[ahead].id == terms.person }
    }
    :first_in_section(terms) => any at, name in names {
      name.id == terms.person
        and every ahead in timed.cards.size..at { names[ahead].section != name.section }
    }
    :min_lines(terms) => lines_for(timed.contents(), terms.section) >= terms.lines
      or every person in people { person.section != terms.section or timed.shows(person.id) }
  }
}

spec fn is_on_card(timed: Schedule, id: Str, frames: Int) -> Bool {
  any card in timed.cards { card.name.id == id and card.end - card.start >= frames }
}

spec fn is_on_line_alone(timed: Schedule, id: Str) -> Bool {
  any line in timed.roll {
    line.content is :names(row)
      and row.columns == 1
      and row.names.size == 1
      and row.names[0].id == id
  }
}

pub fn Promise.is_kept(self, timed: Schedule, people: [Person]) -> Bool {
  claim if result { @is_honored(timed, people) }
  claim if timed.shows_nobody_twice() and @is_honored(timed, people) { result }

  match self {
    :credit(terms) => position(timed, terms.person) is not none
    :solo_card(terms) => card_frames(timed, terms.person) >= terms.frames
    :own_line(terms) => card_frames(timed, terms.person) > 0 or has_line_alone(timed, terms.person)
    :min_size(terms) => type_size(timed, terms.person) is some(size) and size >= terms.size
    :as_large_as(terms) => type_size(timed, terms.person) is some(size)
      and type_size(timed, terms.other) is some(other)
      and size >= other
    :before(terms) => position(timed, terms.person) is some(at)
      and position(timed, terms.other) is some(other)
      and at < other
    :first_in_section(terms) => is_first_in_section(timed, terms.person)
    :min_lines(terms) => line_count(timed, terms.section) >= terms.lines
      or shows_everyone(timed, people, terms.section)
  }
}

// How many names the audience sees before this one.
fn position(timed: Schedule, id: Str) -> Size? { timed.names().find_where(name => name.id == id) }

fn is_first_in_section(timed: Schedule, id: Str) -> Bool {
  names = timed.names()
  at = names.find_where(name => name.id == id) else return false
  at < timed.cards.size
    or names[timed.cards.size..at].all(name => name.section != names[at].section)
}

fn type_size(timed: Schedule, id: Str) -> Int? {
  timed.names().first_where(name => name.id == id)?.size
}

fn card_frames(timed: Schedule, id: Str) -> Int {
  card = timed.cards.first_where(each => each.name.id == id) else return 0
  card.end - card.start
}

// The last name of a role may be alone in one of several columns, which doesn't count.
fn has_line_alone(timed: Schedule, id: Str) -> Bool {
  timed.roll.any(line => {
    line.content is :names(row) and row.columns == 1 and row.names is [name] and name.id == id
  })
}

fn line_count(timed: Schedule, section: Str) -> Int {
  timed.roll.count(line => {
    line.content is :names(row) and row.names.any(name => name.section == section)
  })
}

fn shows_everyone(timed: Schedule, people: [Person], section: Str) -> Bool {
  shown = timed.shown_ids()
  people.all(person => person.section != section or shown.has(person.id))
}
