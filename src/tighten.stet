// Chooses each section's columns, once it's known who has a seat. Every section starts as loose as
// it may be, and the one that saves the most is tightened, a step at a time, until the roll fits.

import ./production { Production }
import ./roll { Roll }
import ./timing { Positive }

// `height` counts each line of names as a shared one, since the rest is the same in every layout.
data Layout { columns: Positive, height: Int }

// Returns the number of columns for each section.
pub fn choose_columns(production: Production, roll: Roll) -> List<Positive> {
  var choices = List<List<Layout>>.filled_by(
    production.plan.sections.size,
    section => useful_layouts(production, roll, section),
  )

  // The roll's height is for the tightest layouts, so this loop ends by the time it reaches them.
  var height =
    roll.height + choices.sum(layouts => layouts[0].height - layouts[layouts.size - 1].height)
  while height > roll.room {
    section = choices.find_max_by(layouts => next_saving(layouts)) else panic("an empty roll fits")
    height -= next_saving(choices[section])
    _ = choices[section].remove(0)
  }

  choices.map(layouts => layouts[0].columns)
}

// The permitted layouts that keep a section within its allowance, loosest first, and without those
// that save nothing over a looser one.
fn useful_layouts(production: Production, roll: Roll, at: Size) -> List<Layout> {
  section = production.plan.sections[at]
  var layouts = List<Layout>()
  for columns in section.columns.sorted() {
    lines = roll.shown_lines(at, columns)
    if section.allowance is some(most) and lines > most { continue }
    layouts.push(Layout { columns, height: lines * roll.shared_line_height(at) })
  }

  layouts.dedup_by(layout => layout.height)
  layouts
}

fn next_saving(layouts: [Layout]) -> Int {
  if layouts.size > 1 { layouts[0].height - layouts[1].height } else { 0 }
}
