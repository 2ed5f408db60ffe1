// What the coordinator supplies: a plan, which is read from JSON, and people, who are read from
// CSV.

import csv
import json { Json }
import unicode
import ./csv_repair { repair_csv }
import ./notice { Notice }
import ./promise { Promise }
import ./timing { Count, Positive, Timing }

pub type Label = Text where is_label(it), "can't be blank, or contain a control character"

// A line break or an escape in a name would corrupt the list that's printed.
fn is_label(text: Str) -> Bool {
  not unicode.trim(text).is_empty() and not text.has_controls() and not text.chars.any(is_unseen)
}

// Spaces of no width, separators of lines, and marks that reorder text. The joiners, U+200C and
// U+200D, are allowed because some names are spelled with them.
fn is_unseen(char: Char) -> Bool {
  Int(char) is 0x200b | 0x2028..=0x202e | 0x2060 | 0x2066..=0x2069 | 0xfeff
}

// One credit. Someone who's credited for two roles is two of these, with different ids.
pub data Person { id: Label, name: Label, section: Label, role: Label, weeks: Count }

pub Person is csv.Csv

// Heights in pixels. A size is the height of the type, and a gap is the space above it.
pub data Style {
  name_size: Positive = 24,
  name_gap: Count = 10,
  role_size: Positive = 20,
  role_gap: Count = 24,
  section_size: Positive = 32,
  section_gap: Count = 64,
  card_size: Positive = 48,
  notice_gap: Count = 64,
}

// With the gap above it.
pub fn Style.role_heading_height(self) -> Size { @role_gap + @role_size }

// The height of a line of names in type of this size, with both of its headings.
pub spec fn Style.headed_line(self, size: Int) -> Int {
  @section_gap + @section_size + @role_gap + @role_size + @name_gap + size
}

pub type Layouts = List<Positive> where it.size > 0, "needs at least one column count"

// A department or an outside studio.
pub data Section {
  name: Label,
  columns: Layouts = [1],       // the permitted numbers of columns, in any order
  allowance: Count? = none,     // the most lines of names that it may have
  name_size: Positive? = none,  // in place of the style's
}

// Who gets the lines that no promise needs.
pub type Policy =
  | proportional  // sections share them by their total weeks, and each seats its longest-serving
  | most_weeks    // the longest-serving people in the whole production

pub data Plan {
  timing: Timing,
  style: Style = Style {},
  policy: Policy = :proportional,
  sections: List<Section>,       // in running order
  promises: List<Promise> = [],  // the most binding first
  notices: List<Notice> = [],
}

pub Plan is Json

// An unknown field is refused, since a misspelled allowance would otherwise be ignored.
pub fn read_plan(source: [u8]) -> Plan {
  var plan = json.decode_strict<Plan>(source)
  for edit section in plan.sections { compose(edit section.name) }
  for edit promise in plan.promises {
    if edit promise is :min_lines(terms) { compose(edit terms.section) }
  }

  for edit notice in plan.notices {
    match edit notice {
      :opening_card(_) | :closing_card(_) => {}
      :block(block) => if edit block.after is some(section) { compose(edit section) }
      :logo(logo) => compose(edit logo.section)
    }
  }

  plan
}

pub fn read_people(source: Str) -> List<Person> {
  var people = csv.decode<Person>(repair_csv(source), ',', csv.RecordOptions { trim_cells: true })
  for edit person in people {
    compose(edit person.section)
    compose(edit person.role)
  }

  people
}

// An accent can be typed in two ways, which mustn't make two sections or roles of one.
fn compose(edit label: Label) {
  // allow(slow-guard): composing reads the whole label anyway
  label = unicode.nfc(label)
}
