// The rows that a verdict rests on, laid out as a table.
import fields
import ../rules/amount
import ../rules/change
import ../rules/contest
import ../rules/evidence { Entry, Reading }
import ../rules/sheet { Sheet }
import ../rules/statement { Check }
import ./figures { Style, capitalized, period_of }

pub data Exhibit { headings: List<Text>, rows: List<Row> }

// `name` tells it from the other rows. Its first cell has that, and then any stand-in's mark.
pub data Row { name: Text, cells: List<Text>, is_subject: Bool }

pub Row is fields.Fields

// The entry has a row, which begins with its period or its name, and then its figures in full.
// A stand-in's row also says which period it comes from.
pub spec fn Exhibit.shows(self, entry: Entry, check: Check, sheet: Sheet) -> Bool {
  any row in @rows { is_row_of(row, entry, check, sheet) }
}

spec fn is_row_of(row: Row, entry: Entry, check: Check, sheet: Sheet) -> Bool {
  spot = entry.figure.spot
  label = if check is :record(_, _, _) | :streak(_, _) | :crossing(_, _, _)
      or check is :level(_, _) and sheet.is_dated() and entry.base is none {
    period_of(spot, sheet)
  } else {
    spot.series()
  }

  mark = if entry.figure.stands_for is none { "" } else { " ({period_of(spot, sheet)} figure)" }
  row.cells.get(0) == "{label}{mark}" and match entry.base {
    none => is_written(row.cells.get(1), entry.figure, sheet)
    some(base) if base.spot is :population(_) => is_written(row.cells.get(1), entry.figure, sheet)
      and is_written(row.cells.get(2), base, sheet)
    some(base) => is_written(row.cells.get(1), base, sheet)
      and is_written(row.cells.get(2), entry.figure, sheet)
  }
}

spec fn is_written(cell: Text?, reading: Reading, sheet: Sheet) -> Bool {
  number = reading.amount else return cell == "missing"
  if reading.spot is :population(_) { return cell == amount.write(number) }
  cell == figures.with_symbol(amount.write(number, min_decimals: sheet.decimals()), sheet.units)
}

// `entries` begins with the one that the claim is about, and all have the same kind of base.
pub fn lay_out(check: Check, entries: [Entry], style: Style, sheet: Sheet) -> Exhibit {
  claim if style.units == sheet.units and style.decimals == sheet.decimals() {
    every entry in entries { result.shows(entry, check, sheet) }
  }

  subject = entries[0]
  ordered = if is_by_period(check, subject, sheet) {
    entries.sorted_by(period_number)
  } else {
    ranked(check, entries, style)
  }

  Exhibit {
    headings: [
      if is_by_period(check, subject, sheet) {
        capitalized(sheet.cadence.noun)
      } else {
        Text("Name")
      },
    ].list() + headings(check, subject, style, sheet),
    rows: ordered.map(entry => row_of(entry, subject, check, style, sheet)),
  }
}

fn is_by_period(check: Check, entry: Entry, sheet: Sheet) -> Bool {
  check is :record(_, _, _) | :streak(_, _) | :crossing(_, _, _)
    or check is :level(_, _) and sheet.is_dated() and entry.base is none
}

fn row_of(entry: Entry, subject: Entry, check: Check, style: Style, sheet: Sheet) -> Row {
  claim if style.units == sheet.units and style.decimals == sheet.decimals() {
    is_row_of(result, entry, check, sheet)
  }

  spot = entry.figure.spot
  name = if is_by_period(check, entry, sheet) { period_of(spot, sheet) } else { spot.series() }
  Row {
    name,
    cells: ["{name}{figures.mark(entry.figure, sheet)}"].list() + cells(entry, style),
    is_subject: entry == subject and check is not :streak(_, _),
  }
}

fn period_number(entry: Entry) -> Int {
  if entry.figure.spot is :figure(_, period) { period } else { 0 }
}

// The leader comes first, and whatever can't be ranked comes last.
pub fn ranked(check: Check, entries: [Entry], style: Style) -> List<Entry> {
  claim every entry in entries { result.has(entry) }

  contest.in_order(entries, check.direction(), style.magnitudes)
    + entries.filter(entry => contest.ratio(entry) is none)
}

fn headings(check: Check, subject: Entry, style: Style, sheet: Sheet) -> List<Text> {
  period = period_of(subject.figure.spot, sheet)
  base = subject.base else return [
    if is_by_period(check, subject, sheet) { subject.figure.spot.series() } else { period },
  ]
  if base.spot is :population(_) {
    return [period, "Population", capitalized(style.per_people())]
  }

  var found: List<Text> = if check is :streak(_, _) {
    ["{capitalized(sheet.cadence.noun)} before", subject.figure.spot.series()]
  } else {
    [period_of(base.spot, sheet), period]
  }

  if style.units.kind == :percentage { found.push("Points") }
  found.push("Change")
  found
}

fn cells(entry: Entry, style: Style) -> List<Text> {
  figure = style.reading(entry.figure)
  base = entry.base else return [figure]
  if base.spot is :population(_) { return [figure, style.reading(base), style.result(entry)] }

  var found: List<Text> = [style.reading(base), figure]
  if style.units.kind == :percentage { found.push(signed_points(entry, style) else "–") }
  found.push(style.result(entry))
  found
}

fn signed_points(entry: Entry, style: Style) -> Text? {
  rise = try change.moved(entry, :up)
  "{if rise > 0 { "+" } else { "" }}{amount.write_ratio(rise, amount.one, style.decimals)}"
}
