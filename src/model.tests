// A slow, plain account of how names are set in lines, written from the rules and for plans in the
// samples' style. The order and size of the names come from lineup.tests, and not from the library.

import ./lineup { Lineup, has_line_alone }
import ./obstacle { Obstacle }
import ./plan { Person, Plan, Section }
import ./schedule { Name }

// `names` has everyone without a card, in order. All of the plan's promises are to be kept.
pub data Model { plan: Plan, cards: List<(Name, Int)>, sections: List<Text>, names: List<Name> }

// Fails if no order or no size keeps the promises.
pub fn Model.new(take plan: Plan, people: [Person]) -> Model {
  Lineup { cards, sections, names } = Lineup.new(plan, people)
  Model { plan, cards, sections, names }
}

// The lines of a section in which the `credited` ids have seats. Each line takes the next name, and
// then the first ones after it that may stand beside it.
pub fn Model.rows(self, section: Section, credited: Set<Text>, columns: Int) -> List<List<Name>> {
  var rest = @names.filter(name => name.section == section.name and credited.has(name.id))
  var rows = List<List<Name>>()
  while not rest.is_empty() {
    var row: List<Name> = [rest.remove(0)]
    while row.size < columns and not has_line_alone(@plan, row[0]) {
      next = rest.find_where(name => {
        name.role == row[0].role
          and not has_line_alone(@plan, name)
          and not rest.any(other => @is_promised_ahead(other, name))
      }) else break

      row.push(rest.remove(next))
    }

    rows.push(row)
  }

  rows
}

fn Model.is_promised_ahead(self, a: Name, b: Name) -> Bool {
  @plan.promises.any(
    promise => promise is :before(terms) and terms.person == a.id and terms.other == b.id
  )
}

// The lines of a section at its tightest, with every space filled.
pub fn Model.filled_lines(self, section: Section, credited: Set<Text>) -> Int {
  @rows(section, credited, section.columns.max() else 1).size
}

pub data Extent { lines: Int, height: Int }

// The lines of names and the pixels that a section takes at its tightest, with its logos. Filling
// spaces doesn't take it below the lines that it's owed.
pub fn Model.extent(self, section: Section, credited: Set<Text>) -> Extent {
  columns = section.columns.max() else 1
  rows = @rows(section, credited, columns)
  unfilled = @names
    .filter(name => name.section == section.name and credited.has(name.id))
    .chunks_by(name => (name.role, if has_line_alone(@plan, name) { name.id } else { "" }))
    .sum(names => names.size.ceil_div(columns))
  lines = max(rows.size, min(unfilled, @lines_owed(section, credited)))

  // The section's heading serves for any names directly under it whose role has the same name.
  var titles: List<Text> = [section.name]
  titles.append(rows.map(row => row[0].role))
  titles.dedup()
  headings = if rows.is_empty() { 0 } else { titles.size }
  held_height = (lines - rows.size) * ((section.name_size else 8) + 2)
  logos = if rows.is_empty() { 0 } else { @logos(section.name).sum(logo => logo.1 + 3) }
  Extent { lines, height: 10 * headings + rows.sum(row => row[0].size + 2) + held_height + logos }
}

// The title and the height of each.
pub fn Model.logos(self, section: Str) -> List<(Text, Int)> {
  @plan.notices.filter_map(notice => {
    :logo(logo) = notice else return none
    if logo.section == section { (logo.title, logo.height) } else { none }
  })
}

// The same for the blocks after a section, or else at the roll's end.
pub fn Model.blocks(self, after: Text?) -> List<(Text, Int)> {
  @plan.notices.filter_map(notice => {
    :block(block) = notice else return none
    if block.after == after { (block.title, block.height) } else { none }
  })
}

// Why the `credited` ids don't all fit, even with every section at its tightest.
pub fn Model.obstacle(self, credited: Set<Text>) -> Obstacle? {
  var height = 0
  for section in @plan.sections {
    extent = @extent(section, credited)
    if section.allowance is some(most) and extent.lines > most { return :over_allowance }
    height += extent.height
  }

  if @has_time_for(height) { none } else { :no_room }
}

// Whether sections of this height fit beside every card and block.
pub fn Model.has_time_for(self, of_sections: Int) -> Bool {
  var roll_frames = @plan.timing.frames - @cards.sum(card => card.1), height = of_sections
  for notice in @plan.notices {
    match notice {
      :opening_card(card) | :closing_card(card) => roll_frames -= card.frames
      :block(block) => height += block.height + 3
      :logo(_) => {}
    }
  }

  roll_frames >= 0
    and (height == 0 or height + 100 <= roll_frames * (@plan.timing.max_pixels_per_second / 24))
}

// Whether any choice of people that includes the `given` ids keeps all of the promises, within the
// allowances and the time.
pub fn Model.can_keep_promises(self, given: [Text] = []) -> Bool {
  var height = 0
  for section in @plan.sections {
    heights = @casts(section, given).filter_map(credited => @height_if_allowed(section, credited))
    height += heights.min() else return false
  }

  @has_time_for(height)
}

// Everyone who's given or has a promise, with each possible number of the others from each role.
fn Model.casts(self, section: Section, given: [Text]) -> List<Set<Text>> {
  fixed = Set.of(given + @plan.promises.flat_map(promise => promise.people().map(id => "{id}")))
  others = @names.filter(name => name.section == section.name and not fixed.has(name.id))
  var casts: List<Set<Text>> = [fixed]
  for role in others.chunks_by(name => name.role) {
    casts = casts.flat_map(
      cast => List<Set<Text>>.filled_by(
        role.size + 1,
        count => cast.union(Set.of(role[..count].map(name => name.id))),
      )
    )
  }

  casts
}

fn Model.height_if_allowed(self, section: Section, credited: Set<Text>) -> Int? {
  extent = @extent(section, credited)
  if section.allowance is some(most) and extent.lines > most { return none }
  if extent.lines < @lines_owed(section, credited) { none } else { extent.height }
}

// The lines that a section was promised, unless nobody there is left out.
pub fn Model.lines_owed(self, section: Section, credited: Set<Text>) -> Int {
  if @names.all(name => name.section != section.name or credited.has(name.id)) { return 0 }
  @plan.promises
      .filter_map(promise => {
        if promise is :min_lines(terms) and terms.section == section.name {
          terms.lines
        } else {
          none
        }
      })
      .max()
    else 0
}
