// Chooses each section's columns, once it's known who has a seat. Every section starts as loose as
// it may be, and the one that saves the most is tightened, a step at a time, until the roll fits.
// The last step may save more than was needed, so sections then get back what there's room for.

import ./order { is_there_once, sum_differs_once }
import ./roll { Layout, Roll }

// The layout is one that the section permits, and keeps it within its allowance. It has no fewer
// lines than the roll counted, since those may have been promised.
pub spec fn is_usable(roll: Roll, at: Int, layout: Layout) -> Bool {
  roll.order.production.plan.sections.get(at) is some(section)
    and roll.has_layout(at, layout)
    and section.columns.has(layout.columns)
    and layout.lines >= roll.line_counts[at]
    and if section.allowance is some(most) { layout.lines <= most }
}

// Each section has a usable layout, and the roll fits with them.
pub spec fn fits_with(roll: Roll, layouts: [Layout]) -> Bool {
  layouts.size == roll.line_counts.size
    and (every at, layout in layouts { is_usable(roll, at, layout) })
    and roll.height_in(layouts) <= roll.room
}

// Returns a layout for each section.
pub fn choose_layouts(roll: Roll) -> List<Layout> {
  proved require roll.is_settled()
  claim fits_with(roll, result) and roll.height <= roll.height_in(result)

  choices =
    List<List<Layout>>.filled_by(roll.line_counts.size, section => useful_layouts(roll, section))
  var layouts = tighten(roll, choices)
  loosen(roll, choices, edit layouts)
  layouts
}

fn tighten(roll: Roll, take choices: List<List<Layout>>) -> List<Layout> {
  proved require choices.size == roll.line_counts.size
    and every at, layouts in choices { are_useful(roll, at, layouts) }
  claim fits_with(roll, result)

  loosest = choices.map(layouts => layouts[0])
  var height = height_with(roll, loosest)

  while height > roll.room {
    invariant choices.size == roll.line_counts.size
      and every at, layouts in choices { are_useful(roll, at, layouts) }
    invariant height
      == roll.height + roll.order.sections.sum(each => loosest_excess(roll, choices, each))

    savings = List<Int>.filled_by(choices.size, at => next_saving(roll, at, choices[at]))

    // The roll's height is for the tightest layouts, so some section can still be tightened.
    prove any each in roll.order.sections { loosest_excess(roll, choices, each) > 0 }
    section = savings.find_max_by(saving => saving) else panic("an empty roll fits")
    prove choices[section].size > 1

    spec before = choices
    height -= savings[section]
    _ = choices[section].remove(0)
    proof sum_differs_once(
      roll.order.sections,
      section,
      each => loosest_excess(roll, choices, each),
      each => loosest_excess(roll, before, each),
    )
    prove roll.order.sections.count(each => each == section) == 1
  }

  chosen = choices.map(layouts => layouts[0])

  chosen
}

// Gives each section in turn the loosest of its choices that there's room for.
fn loosen(roll: Roll, choices: [List<Layout>], edit layouts: List<Layout>) {
  proved require choices.size == roll.line_counts.size
    and every at, useful in choices { are_useful(roll, at, useful) }
  proved require fits_with(roll, layouts)
  claim fits_with(roll, layouts)

  var height = height_with(roll, layouts)
  for section, useful in choices {
    invariant fits_with(roll, layouts) and height == roll.height_in(layouts)

    (lines, line_height) =
      (layouts[section].lines, roll.order.production.shared_line_height(section))
    loosest = useful.first_where(
      layout => height + (layout.lines - lines) * line_height <= roll.room
    ) else panic("the layout that it has is one of them")

    spec before = layouts
    height += (loosest.lines - lines) * line_height
    layouts[section] = loosest
    proof one_layout_changed(roll, before, layouts, section)
  }
}

proof fn one_layout_changed(roll: Roll, before: [Layout], after: [Layout], section: Size) {
  require before.size == roll.line_counts.size
    and after.size == before.size
    and section < before.size
  require every at in 0..before.size { at == section or after[at].lines == before[at].lines }
  claim roll.height_in(after) - roll.height_in(before)
    == (after[section].lines - before[section].lines) * roll.order.production.line_height(section)

  is_there_once(roll.order.sections, before.size, section)
  sum_differs_once(
    roll.order.sections,
    section,
    each => chosen_excess(roll, after, each),
    each => chosen_excess(roll, before, each),
  )
}

fn height_with(roll: Roll, layouts: [Layout]) -> Int {
  claim result == roll.height_in(layouts)

  var height = roll.height
  for at, section in roll.order.sections {
    invariant height
      == roll.height + roll.order.sections[..at].sum(each => chosen_excess(roll, layouts, each))

    height += (layouts[section].lines - roll.line_counts[section])
      * roll.order.production.shared_line_height(section)
  }

  height
}

spec fn chosen_excess(roll: Roll, layouts: [Layout], section: Size) -> Int {
  if layouts.get(section) is some(layout) { roll.excess(section, layout) } else { 0 }
}

spec fn loosest_excess(roll: Roll, choices: [List<Layout>], section: Size) -> Int {
  if choices.get(section)?.first() is some(layout) { roll.excess(section, layout) } else { 0 }
}

// Each layout takes fewer lines than the one before it, and the last takes those that were counted.
spec fn are_useful(roll: Roll, at: Int, layouts: [Layout]) -> Bool {
  (every layout in layouts { is_usable(roll, at, layout) })
    and (every next in 1..layouts.size { layouts[next].lines < layouts[next - 1].lines })
    and layouts.last() is some(last)
    and roll.line_counts.get(at) == last.lines
}

// The permitted layouts that keep a section within its allowance, loosest first, and without those
// that save nothing over a looser one.
fn useful_layouts(roll: Roll, at: Size) -> List<Layout> {
  claim if roll.is_settled() { are_useful(roll, at, result) }

  section = roll.order.production.plan.sections[at]
  permitted = section.columns.sorted()
  var layouts = List<Layout>()
  for done, columns in permitted {
    invariant every layout in layouts { is_usable(roll, at, layout) }
    invariant if roll.is_settled() and permitted[..done].has(roll.tightest[at]) {
      layouts.last() is some(last) and last.lines == roll.line_counts[at]
    }

    layout = roll.lay_out(at, columns)
    if layout.lines < roll.line_counts[at] { continue }
    if section.allowance is some(most) and layout.lines > most { continue }
    if layouts.last() is some(looser) and layout.lines >= looser.lines { continue }
    layouts.push(layout)
  }

  layouts
}

fn next_saving(roll: Roll, section: Size, layouts: [Layout]) -> Int {
  if layouts.size < 2 { return 0 }
  (layouts[0].lines - layouts[1].lines) * roll.order.production.shared_line_height(section)
}
