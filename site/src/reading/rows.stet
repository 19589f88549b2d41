// Splits pasted text into rows of cells, whether it came from a spreadsheet, a CSV file or a
// report.
import csv
import unicode
import ../rules/amount
import ../rules/period { Cadence }

// Why a table can't be used, in words for the reporter.
pub data Unreadable { reason: Text }

// `rows` begins with the headings, and every row is as long as that one. `skipped` has the titles
// and footnotes that were round the table.
pub data Rows { rows: List<List<Text>>, skipped: List<Text>, has_semicolons: Bool }

pub fn split(text: Str) -> Rows fails Unreadable {
  separator: csv.Separator = if text.has('\t') { '\t' } else { csv.guess_separator(text) }
  lines = split_at_spaces(text, separator) else split_at(text, separator)

  trimmed = lines
    .map(line => line.map(cell => Text(unicode.trim(cell))))
    .filter(cells => not filled_in(cells).all(is_rule))

  // A star further up marks the name or the year that a footnote is about.
  last_row = trimmed.find_last_where(cells => not is_note(cells) and not is_starred_note(cells))

  var rows = List<List<Text>>(), skipped = List<Text>()
  for at, cells in trimmed {
    filled = filled_in(cells)

    // A lone name further down is kept, since it's a place or a year whose figures are missing.
    is_title = rows.is_empty() and filled.size == 1 and not cells[0].is_empty()
    if is_title or is_note(cells) or at > (last_row else -1) {
      skipped.push(filled.join(" "))
    } else {
      rows.push(cells)
    }
  }

  if rows.size < 2 {
    fail Unreadable {
      reason: "A table needs a row of headings, and at least one row of figures under it.",
    }
  }

  Rows { rows: squared(rows, separator), skipped, has_semicolons: separator == ';' }
}

pub fn transposed(rows: [List<Text>]) -> List<List<Text>> {
  claim result.size == (rows.first()?.size else 0)
  claim every across, column in result {
    column.size == rows.size and every down, cell in column { rows[down].get(across) == cell }
  }

  List.filled_by(rows.first()?.size else 0, column => rows.map(row => row[column]))
}

fn split_at(text: Str, separator: csv.Separator) -> List<List<Text>> fails Unreadable {
  leniency = csv.Leniency { quotes: :allow_bare, trim_around_quotes: separator != '\t' }
  csv.rows(csv.repair(text, separator, leniency: leniency), separator) catch problem {
    fail Unreadable {
      reason: "Line {problem.line} can't be read, because {problem.kind.message()}.",
    }
  }
}

// A table that's copied from a PDF has only spaces between its cells. Nothing marks an empty cell
// there, so this is none unless every line has the same number of them.
fn split_at_spaces(text: Str, separator: csv.Separator) -> List<List<Text>>? {
  lines = text.lines().filter(line => not line.is_blank())
  if text.has('\t') or (try lines.first()).has(separator) { return none }

  // An empty cell over the first column would hide one in each of the rows.
  if lines.get(1) is some(next)
      and indent(lines[0]) >= indent(next) + next.trim().cut_text("  ").0.size {
    return none
  }

  gap = if lines.all(line => line.trim().contains("  ")) { "  " } else { " " }
  rows = lines.map(
    line => line.split_text(gap).filter(cell => not cell.is_blank()).map(cell => Text(cell))
  )
  if rows.all(row => row.size == rows[0].size) { rows } else { none }
}

fn indent(line: Str) -> Int { line.size - line.trim_start().size }

// Markdown draws a line of dashes under the headings.
fn is_rule(cell: Text) -> Bool { cell.size >= 3 and cell.bytes.all(byte => byte is '-' | ':') }

fn filled_in(cells: [Text]) -> List<Text> { cells.filter(cell => not cell.is_empty()) }

fn is_note(cells: [Text]) -> Bool {
  lower = filled_in(cells)[0].lower_ascii()
  ["source:", "sources:", "note:", "notes:"].any(start => lower.starts_with(start))
}

// As "*Provisional" and "* 2019, as above" are, and "*2019" and "*York,n/a" aren't.
fn is_starred_note(cells: [Text]) -> Bool {
  filled = filled_in(cells)
  (label, rest) = (filled[0], filled[1..])
  if not label.starts_with("*") { return false }
  if label.bytes.all(byte => byte == '*') { return true }
  is_period = Cadence.all.any(cadence => cadence.read(label) is not none)
  if is_period and (rest.is_empty() or not label.starts_with("* ")) { return false }
  rest.all(cell => cell.has(' ') and amount.read(cell) is none)
}

// Pads the short rows, and drops the columns that have nothing in them.
fn squared(rows: [List<Text>], separator: csv.Separator) -> List<List<Text>> fails Unreadable {
  width = rows[0].size

  // An empty cell too many may have been pushed there by a comma in a number. It's a spare comma
  // only if the rows are all as long as one that has no such number.
  may_be_pushed = separator == ','
    and (rows[1..].any(row => row.size != rows[1].size) or rows[1..].all(has_split_number))
  overlong = rows.find_where(
    row => row.size > width
      and (row[width..].any(cell => not cell.is_empty()) or may_be_pushed and has_split_number(row))
  )
  if overlong is some(at) {
    fail Unreadable {
      reason: "The row “{rows[at][0]}” has more cells than there are headings. If its numbers have commas in them, paste it straight from the spreadsheet.",
    }
  }

  columns = List.filled_by(width, column => rows.map(row => Text(row.get(column) else "")))
  transposed(columns.filter(column => column.any(cell => not cell.is_empty())))
}

// As in "1" and then "200".
fn has_split_number(row: [Text]) -> Bool {
  any at in 1..row.size { amount.read("{row[at - 1]},{row[at]}") is not none }
}
