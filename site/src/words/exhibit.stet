// The rows that a verdict rests on, laid out as a table.
import fields
import ../rules/amount
import ../rules/change
import ../rules/contest
import ../rules/evidence { Entry }
import ../rules/sheet { Sheet }
import ../rules/statement { Check }
import ./figures { Style, capitalized, period_of }

pub data Exhibit { headings: List<Text>, rows: List<Row> }

pub data Row { cells: List<Text>, is_subject: Bool }

pub Row is fields.Fields

// `entries` begins with the one that the claim is about, and all have the same kind of base.
pub fn lay_out(check: Check, entries: [Entry], style: Style, sheet: Sheet) -> Exhibit {
  is_by_period = check is :record(_, _, _) | :streak(_, _)
  subject = entries[0]
  ordered = if is_by_period { entries.sorted_by(period_number) } else { ranked(check, entries) }
  Exhibit {
    headings: [if is_by_period { capitalized(sheet.cadence.noun) } else { Text("Name") }].list()
      + headings(check, subject, style, sheet),
    rows: ordered.map(entry => {
      spot = entry.figure.spot
      label = if is_by_period { period_of(spot, sheet) } else { spot.series() }
      Row {
        cells: [label].list() + cells(entry, style),
        is_subject: entry == subject and check is not :streak(_, _),
      }
    }),
  }
}

fn period_number(entry: Entry) -> Int {
  if entry.figure.spot is :figure(_, period) { period } else { 0 }
}

// The leader comes first, and whatever can't be ranked comes last.
pub fn ranked(check: Check, entries: [Entry]) -> List<Entry> {
  contest.in_order(entries, check.direction())
    + entries.filter(entry => contest.score(entry) is none)
}

fn headings(check: Check, subject: Entry, style: Style, sheet: Sheet) -> List<Text> {
  period = period_of(subject.figure.spot, sheet)
  base = subject.base
    else return [if check is :record(_, _, _) { subject.figure.spot.series() } else { period }]
  if base.spot is :population(_) {
    return [period, "Population", capitalized(style.per_people())]
  }

  var found: List<Text> = if check is :streak(_, _) {
    ["{capitalized(sheet.cadence.noun)} before", subject.figure.spot.series()]
  } else {
    [period_of(base.spot, sheet), period]
  }

  if style.units.kind == :percentage { found.push("Points") }
  found.push("Change")
  found
}

fn cells(entry: Entry, style: Style) -> List<Text> {
  figure = style.reading(entry.figure)
  base = entry.base else return [figure]
  if base.spot is :population(_) { return [figure, style.reading(base), style.result(entry)] }

  var found: List<Text> = [style.reading(base), figure]
  if style.units.kind == :percentage { found.push(signed_points(entry, style) else "–") }
  found.push(style.result(entry))
  found
}

fn signed_points(entry: Entry, style: Style) -> Text? {
  rise = try change.moved(entry, :up)
  "{if rise > 0 { "+" } else { "" }}{amount.write_ratio(rise, amount.one, style.decimals)}"
}
