// Repairs a CSV file that people have typed and pasted into. `csv.decode` matches the columns and
// words the messages, but it takes only text, so the repaired rows are written out for it to parse.

import csv
import unicode

// Returns text to decode with `trim_cells`. Each row goes through its steps before the next is
// read, so that the first fault that they find is the first in the file.
pub fn repair_csv(source: Str) -> Text {
  trimmed = trim_outside_quotes(source)
  var rows = csv.reader(trimmed, ','), repaired = Output {}, header_cells = 0
  while rows.next() {
    if is_blank(rows.row) { continue }
    if header_cells == 0 { header_cells = rows.row.size }
    refuse_hidden_rows(rows, header_cells)
    cells = rows.row.map(cell => with_plain_spaces(cell))
    repaired.add_on_line(cells, rows.line)
  }

  repaired.text
}

// Step 1. The reader refuses a quote that isn't at the very edge of its cell, as in
// `a, "Lee, ACE"`, so the white space there has to go before it can find the cells. Line breaks
// stay, since they end rows.
fn trim_outside_quotes(source: Str) -> Text {
  // Every other part is outside the quotes, or is the empty one within a doubled quote.
  var parts = source.split('"').list()
  last = parts.size - 1
  for at in 0..=last by 2 {
    var part = parts[at]
    if at > 0 { part = unicode.split_prefix_where(part, is_padding).1 }
    if at < last { part = unicode.split_suffix_where(part, is_padding).0 }

    // Two quotes with only white space between them mustn't become a doubled one.
    if not part.is_empty() or at == 0 or at == last { parts[at] = part }
  }

  parts.join("\"")
}

fn is_padding(char: Char) -> Bool { char.is_space() and char is not '\n' | '\r' }

// Step 2. A row of white space and commas is skipped. The decoder could take it for the header, or
// refuse it for its number of cells.
fn is_blank(row: [Text]) -> Bool { row.all(cell => unicode.trim(cell).is_empty()) }

// Step 3. Two stray quotes make one cell of all that's between them, which can be someone's whole
// row. This has to come before step 4, since the line break may be at either end of the cell.
fn refuse_hidden_rows(rows: csv.Reader, header_cells: Size) {
  at = rows.row.find_where(cell => {
    (cell.has('\n') or cell.has('\r')) and cell.count(",") >= header_cells - 1
  }) else return

  fail csv.RecordError {
    column: "column {at + 1}",
    line: rows.line,
    message: "has a line break and enough commas to hide a row",
    hint: "look for a stray quote",
  }
}

// Step 4. The decoder trims only spaces and tabs, so any white space around a cell becomes spaces.
// There are as many as before, because it goes by the header's untrimmed cells both to name a
// column in a message and to find two with the same name. Trimming here would get a file refused
// that has the unused columns "note" and " note".
fn with_plain_spaces(cell: Str) -> Text {
  (before, rest) = unicode.split_prefix_where(cell, char => char.is_space())

  // A blank cell is left empty, since only then may several columns go without a name.
  if rest.is_empty() { return "" }

  (inside, after) = unicode.split_suffix_where(rest, char => char.is_space())
  " ".repeat(before.char_count()) + inside + " ".repeat(after.char_count())
}

// `line` is the one on which the text ends.
type Output { text: Text = "", line: Int = 1 }

// Step 5. The decoder's messages have to name the lines of the original file, so empty lines, which
// it skips, stand in for those that steps 2 and 4 took out.
fn Output.add_on_line(edit self, cells: [Text], line: Size) {
  var row = "\n".repeat(line - @line)
  csv.add_exact_row(edit row, cells, ',')
  @line += row.count("\n")
  @text.add(row)
}
