// Short accounts of a result, for tests to compare with what they expect.

import ./credits { Credits }
import ./obstacle { Obstacle }
import ./schedule { Content }

// A roll in brief, such as "ART / Artist: / a b / c".
pub fn outline(contents: [Content]) -> Text { contents.map(outline_of_line).join(" / ") }

fn outline_of_line(content: Content) -> Text {
  match content {
    :section(heading) => heading.title.upper_ascii()
    :role(heading) => "{heading.title}:"
    :names(row) => row.names.map(name => name.id).join(" ")
    :block(notice) => "[{notice.title}]"
    :logo(notice) => "({notice.title})"
  }
}

pub fn whole_roll(credits: Credits) -> Text {
  outline(credits.schedule.roll.map(line => line.content))
}

// The roll's names and notices, such as "a b / c / [Song]".
pub fn without_headings(credits: Credits) -> Text {
  contents = credits.schedule.roll.map(line => line.content)
  outline(contents.filter(content => content is not :section(_) | :role(_)))
}

// The roll's names alone, such as "a b / c".
pub fn name_rows(credits: Credits) -> Text {
  outline(credits.schedule.roll.map(line => line.content).filter(content => content is :names(_)))
}

// Each solo card's holder and frames.
pub fn solo_cards(credits: Credits) -> List<(Text, Int)> {
  credits.schedule.cards.map(card => (card.name.id, card.end - card.start))
}

// Each name's type, such as "a=18 b=8".
pub fn type_sizes(credits: Credits) -> Text {
  credits.schedule.names().map(name => "{name.id}={name.size}").join(" ")
}

// Each conflict's number and reason.
pub fn refused(credits: Credits) -> List<(Int, Obstacle)> {
  credits.conflicts.map(conflict => (conflict.number, conflict.reason))
}

pub fn omitted(credits: Credits) -> List<(Text, Obstacle)> {
  credits.omissions.map(omission => (omission.person.id, omission.reason))
}

// The ids of those who are left out, which has to be for want of time.
pub fn short_of_time(credits: Credits) -> Text {
  expect credits.omissions.all(omission => omission.reason is :no_room)
  credits.omissions.map(omission => omission.person.id).join(" ")
}
