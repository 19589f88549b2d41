// Works out what a pasted table means. Its periods may run down the side or along the top, it may
// have a row for each place and period, or it may have no periods at all.
import unicode
import ../rules/amount { Amount, Mark }
import ../rules/period { Cadence, Period, Span }
import ../rules/sheet { Cell, Series, Sheet, Units }
import ../words/layout
import ./population
import ./rows { Unreadable }
import ./split_dates

// `notes` tell the reporter about everything that was guessed, rounded or left out.
pub data Pasted { sheet: Sheet, notes: List<Text> }

// A table that's been turned so that it has a column for each series, under a row of their names.
data Upright {
  cadence: Cadence,
  rows: List<List<Text>>,
  measure: Text = "",
  skipped: List<Text> = [],
}

pub fn read(text: Str) -> Pasted fails Unreadable {
  found = rows.split(text)
  if found.rows[0].size < 2 {
    refuse("A table needs a column of years or names, and a column of figures.")
  }

  var table = upright(found.rows)
  if table.cadence is :yearly | :split_year and has_split_dates(table) {
    refuse(split_dates.advice)
  }

  figures = table.rows[1..].flat_map(row => row[1..].list())
  mark = decimal_mark(figures, found.has_semicolons)
  var sheet = fill_sheet(edit table, mark)
  sheet.left_out = found.skipped + table.skipped
  sheet.has_decimal_commas = mark == :comma

  var notes = layout.paste_notes(sheet)
  if figures.any(figure => amount.is_rounded(figure, mark)) {
    notes.push("Rounded some figures to four decimal places.")
  }

  Pasted { sheet, notes }
}

fn refuse(reason: Str) -> never fails Unreadable { fail Unreadable { reason } }

// Its months may be series, or be in a column that tells apart the rows for each year.
fn has_split_dates(table: Upright) -> Bool {
  (corner, names) = (table.rows[0][0], table.rows[0][1..])
  split_dates.are_parts_of_years(names, corner)
    or names.any(name => split_dates.is_heading(name))
      and has_a_repeat(table.rows.map(row => row[0]))
}

fn upright(table: List<List<Text>>) -> Upright fails Unreadable {
  columns = rows.transposed(table)
  if columns.size > 2 and is_named(table[0][0], ["rank", "id", "code", "#"]) {
    rest = upright(rows.transposed(columns[1..]))
    return Upright { ..rest, skipped: [table[0][0]].list() + rest.skipped }
  }

  if cadence_of(table[0][..1]) is not none { refuse(no_headings) }
  if unstack(columns) is some(wide) { return wide }

  if cadence_of(columns[0][1..]) is some(cadence) {
    return Upright {
      cadence,
      rows: table,
      measure: if columns.size == 2 { table[0][1] } else { "" },
    }
  }

  if cadence_of(table[0][1..]) is some(cadence) { return Upright { cadence, rows: columns } }
  undated(columns)
}

const no_headings = "The first row should be headings that say what each column is."

// The cadence at which the most labels can be read, if any can.
fn cadence_of(labels: [Text]) -> Cadence? {
  best = try Cadence.all.min_by(cadence => -labels.count(label => cadence.read(label) is not none))
  if labels.any(label => best.read(label) is not none) { best } else { none }
}

// Spreads out a table whose three columns are a name, a period and a figure.
fn unstack(columns: [List<Text>]) -> Upright? fails Unreadable {
  [_, _, figures] = columns else return none
  labels_at = if cadence_of(columns[0][1..]) is none { 1 } else { 0 }
  labels = columns[labels_at]
  names = columns[1 - labels_at]
  cadence = try cadence_of(labels[1..])

  // Figures can look like years, and can tie. So a repeat among those counts only under a heading
  // such as Year.
  are_dates = cadence != :yearly or is_named(labels[0], date_headings)
  has_repeats = has_a_repeat(columns[0]) or are_dates and has_a_repeat(labels)
  are_periods = labels[1..].all(label => cadence.read(label) is not none)
  are_names = names[1..].all(name => not name.is_empty() and amount.read(name) is none)
  if not (has_repeats and are_periods and are_names) or cadence_of(labels[..1]) is not none {
    return none
  }

  var headings = List<Text>(), by_label = Map<Text, Map<Text, Text>>()
  for at in 1..figures.size {
    if not headings.has(names[at]) { headings.push(names[at]) }
    edit row = by_label.get_or_insert(labels[at], Map())
    if row.has(names[at]) { refuse("“{names[at]}” has two figures for {labels[at]}.") }
    row[names[at]] = figures[at]
  }

  var table = [[columns[0][0]].list() + headings].list()
  for label, row in by_label {
    table.push([label].list() + headings.map(name => Text(row.get(name) else "")))
  }

  Upright { cadence, rows: table, measure: figures[0] }
}

const date_headings: List<Str> = [
  "year", "yr", "calendar year", "financial year", "fiscal year", "date", "period", "time",
]

fn has_a_repeat(column: [Text]) -> Bool { Set.of(column).size < column.size }

// Takes the first column of figures, and the populations if they're beside it.
fn undated(columns: [List<Text>]) -> Upright fails Unreadable {
  numeric = columns[1..].filter(
    column => has_figures(column) and not is_named(column[0], ["year", "rank", "id", "code"])
  )
  figures = numeric.first_where(column => not population.is_heading(column[0]))
    else numeric.first()
    else refuse(no_figures)
  if amount.read(figures[0]) is not none { refuse(no_headings) }

  has_years = columns[1..].any(
    column => is_named(column[0], date_headings) and cadence_of(column[1..]) is not none
  )
  if has_years and split_dates.are_parts_of_years(columns[0][1..], columns[0][0]) {
    refuse(split_dates.advice)
  }

  var table = [columns[0], [Text("")].list() + figures[1..].list()].list(), skipped = List<Text>()
  figures_at = columns[1..].find(figures)
  for at, column in columns[1..] {
    if at == figures_at { continue }
    if population.is_heading(column[0]) { table.push(column) } else { skipped.push(column[0]) }
  }

  Upright { cadence: :undated, rows: table, measure: figures[0], skipped }
}

const no_figures = "There are no numbers in this table."

fn has_figures(column: [Text]) -> Bool {
  column[1..].any(cell => Mark.all.any(mark => amount.read(cell, mark: mark) is not none))
}

spec fn is_from(
  series: Map<Text, Series>,
  grid: [List<Text>],
  cadence: Cadence,
  mark: Mark,
) -> Bool {
  every name, one in series {
    every period, cell in one.cells {
      if cell is :number(number) { has_number(grid, cadence, mark, name, period, number) }
    }
  }
}

// The table has this very number under that name, in a row for that period.
spec fn has_number(
  grid: [List<Text>],
  cadence: Cadence,
  mark: Mark,
  name: Text,
  period: Int,
  number: Amount,
) -> Bool {
  grid.size > 0 and any row in grid[1..] {
    row.first() is some(label) and period_of(cadence, label) == period and any at in 1..row.size {
      grid[0].get(at) == name and amount.read(row[at], mark: mark) == number
    }
  }
}

fn fill_sheet(edit table: Upright, mark: Mark) -> Sheet fails Unreadable {
  // No figure is made up, or taken from another cell. So a blank, a note and a skipped period are
  // all missing.
  claim if succeeds {
    is_from(result.series, old table.rows, old table.cadence, mark)
  }

  // A period is covered even if it has no figures, so a record can't start after it.
  claim if succeeds {
    every row in old table.rows[1..] {
      if row.first() is some(label) and period_of(old table.cadence, label) is some(period) {
        result.covered.has(period)
      }
    }
  }

  names = table.rows[0][1..].list()
  dated = table.rows[1..].filter_map(row => period_of(table.cadence, row[0]))
  var series = empty_series(names), periods = List<Period>(), has_populations = false
  for done, row in table.rows[1..] {
    invariant is_from(series, table.rows, table.cadence, mark)
    invariant every earlier in table.rows[1..][..done] {
      if earlier.first() is some(label) and period_of(table.cadence, label) is some(period) {
        periods.has(period)
      }
    }

    if period_of(table.cadence, row[0]) is some(period) {
      if periods.has(period) {
        refuse("{table.cadence.label(period)} is in the table twice.")
      }

      periods.push(period)
      for at, name in names {
        invariant is_from(series, table.rows, table.cadence, mark)

        series[name].cells[period] = Cell(row[at + 1], mark: mark)
      }
    } else if not has_populations and population.scale_of(row[0]) is some(scale) {
      has_populations = true
      for at, name in names {
        invariant is_from(series, table.rows, table.cadence, mark)

        series[name].population = population.read(row[at + 1], scale, mark)
      }
    } else if row[0].is_empty() {
      refuse("One set of figures has no {table.cadence.noun}. Give it one, or take it out.")
    } else if may_be_a_period(row[0], table.cadence, dated) {
      // To leave this out could hide the very figure that beats a record.
      refuse(
        "“{row[0]}” doesn't read as a {table.cadence.noun} like the others. Write it as they are, or take it out."
      )
    } else {
      table.skipped.push(row[0])
    }
  }

  covered = Span {
    first: periods.min() else refuse(no_figures),
    last: periods.max() else refuse(no_figures),
  }

  marked = marked_as_percentages(table)
  table.skipped.extend(keep_to_one_kind(edit series, marked))
  units = guess_units(table, not marked.is_empty())
  filled = Sheet {
    cadence: table.cadence,
    series,
    covered,
    stated: covered,
    units,
    pasted_units: units,
  }

  if not series.any((_, one) => one.has_figures()) { refuse(no_figures) }

  if not filled.fits() {
    refuse(
      "That's too much for one chart. The limit is {period.max_periods.with_commas()} periods and {sheet.max_cells.with_commas()} figures."
    )
  }

  filled
}

fn period_of(cadence: Cadence, label: Str) -> Period? {
  if cadence == :undated and label.is_empty() { 0 } else { cadence.read(label) }
}

// As "Q1 2019 (est)", "Est. 2019" and "Dec-19" may. "Change since 2019" isn't, if 2019 is among the
// periods that have rows of their own.
fn may_be_a_period(label: Str, cadence: Cadence, dated: [Period]) -> Bool {
  if population.is_heading(label) { return false }
  if label[0].is_digit() or not periods_starting(label, cadence).is_empty() { return true }

  // The number in "Rate per 10,000" is of people.
  (lead, _) = label.lower_ascii().cut_text("per ")
  has_year = lead.bytes
    .chunks_by(byte => byte.is_digit())
    .any(
      run => run[0].is_digit()
        and (run.size == 2 or Cadence.yearly.read(run.utf8_lossy()) is not none)
    )
  has_year and not any at in 1..label.size {
    label[at - 1] is ' ' | '(' and periods_starting(label[at..], cadence).any(it => dated.has(it))
  }
}

// The periods that the start of this text can be read as.
fn periods_starting(text: Str, cadence: Cadence) -> List<Period> {
  List
    .filled_by(min(text.size, "September, 2024".size), last => text.first_bytes(last + 1))
    .filter_map(start => cadence.read(start))
}

fn empty_series(names: [Text]) -> Map<Text, Series> fails Unreadable {
  var series = Map<Text, Series>()
  for name in names {
    if name.is_empty() { refuse("One set of figures has no name. Give it a heading.") }
    if series.has(name) { refuse("“{name}” is in the table twice.") }
    is_summary = is_named(population.plain(name), [
      "total", "grand total", "all", "overall", "average", "national average", "population",
    ])
    series[name] = Series { is_ranked: not is_summary }
  }

  series
}

fn is_named(label: Str, names: [Str]) -> Bool {
  names.any(name => label.equals_no_case_ascii(name))
}

// "1,234" could be either, so the figures that can only be read one way decide.
fn decimal_mark(figures: [Text], has_semicolons: Bool) -> Mark {
  needs_point = figures.any(figure => reads_only_with(figure, :point, :comma))
  needs_comma = figures.any(figure => reads_only_with(figure, :comma, :point))
  is_in_doubt = figures.any(figure => amount.read(figure) != amount.read(figure, mark: :comma))
  if not needs_point and (needs_comma or has_semicolons and is_in_doubt) { :comma } else { :point }
}

fn reads_only_with(figure: Str, mark: Mark, other: Mark) -> Bool {
  amount.read(figure, mark: mark) is not none and amount.read(figure, mark: other) is none
}

fn Upright.dated_rows(self) -> List<List<Text>> {
  @rows[1..].filter(row => period_of(@cadence, row[0]) is not none)
}

// The names of the series that have a "%" of their own, or are under one that covers them all.
fn marked_as_percentages(table: Upright) -> Set<Text> {
  (headings, dated) = (table.rows[0], table.dated_rows())
  marks_all = says_percent(headings[0]) or says_percent(table.measure)
  var marked = Set<Text>()
  for at in 1..headings.size {
    if marks_all or says_percent(headings[at]) or dated.any(row => row[at].has('%')) {
      marked.add(headings[at])
    }
  }

  marked
}

// As "% change" and "Jobless (%)" do, and "Top 10%" doesn't.
fn says_percent(heading: Str) -> Bool {
  pieces = heading.split('%').list()
  pieces[..pieces.size - 1].any(before => unicode.trim(before).bytes.last() is not some('0'..='9'))
}

// Refuses a table that has other figures beside its percentages. A series of populations is no
// reason to, so that's taken out, and its name is returned.
fn keep_to_one_kind(edit series: Map<Text, Series>, marked: Set<Text>) -> List<Text>
    fails Unreadable {
  // No series with figures is left to become percentages by another's mark.
  claim if succeeds and not marked.is_empty() {
    every name, one in series { marked.has(name) or not one.has_figures() }
  }

  claim every name, one in series { (old series).get(name) == one }

  example = marked.keys().first() else return []
  others = series.keys().filter(name => not marked.has(name) and series[name].has_figures())
  if others.first_where(name => not population.is_heading(name)) is some(other) {
    refuse(
      "“{example}” is marked as percentages, and “{other}” isn't. Take one kind out, or mark them all with a %."
    )
  }

  series.retain((name, _) => not others.has(name))
  others
}

fn guess_units(table: Upright, is_percentages: Bool) -> Units {
  if is_percentages {
    return Units { measure: table.measure, label: "%", kind: :percentage }
  }

  figures = table.dated_rows().flat_map(row => row[1..].list())
  currency = amount.currencies.first_where(symbol => figures.any(figure => figure.contains(symbol)))
  Units { measure: table.measure, label: currency else "" }
}
