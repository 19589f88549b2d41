// What's worth knowing about a claim that's true. A caution never changes a verdict.
import ../rules/change
import ../rules/contest
import ../rules/evidence { Entry, gather, level, rivals }
import ../rules/judge { judge }
import ../rules/quoting
import ../rules/rewording
import ../rules/sheet { Sheet }
import ../rules/statement {
  Basis, Direction, Hedge, Interval, Lead, Multiple, Quote, Reach, Stated, Statement,
}
import ../rules/period { Period, Span }
import ./figures { Style, listed }
import ./reasons
import ./sentence

// Below this, a handful of cases makes a large percentage.
const small_count = 20

pub fn for_confirmed(statement: Statement, style: Style, sheet: Sheet) -> List<Text> {
  (name, subject) = (statement.series, gather(statement, sheet).subject)
  found: List<Text?> = match statement.check {
    :change(interval, direction, stated) => [
      if stated is some(size) { stretched(subject, direction, size, style) } else { none },
      if stated?.scale == :percent { relative_change(subject, style) } else { none },
      gap_between(name, interval, sheet),
      flattering_start(name, interval, direction, style, sheet),
      small_base(subject, style),
    ]
    :multiple(interval, hedge, multiple) => [
      understated(subject, hedge, multiple),
      gap_between(name, interval, sheet),
      flattering_start(name, interval, multiple.direction, style, sheet),
      small_base(subject, style),
    ]
    :streak(_, _) | :crossing(_, _, _) => []
    :record(at, reach, lead) => [
      start_of_records(reach, sheet),
      beaten_since(statement, at, lead, style, sheet),
    ]
    :fastest(_, lead) => [
      larger_move(statement, lead.direction, style, sheet),
      small_base(subject, style),
      left_out(name, sheet),
    ]
    :rank(at, basis, lead) => [per_person(name, at, basis, lead, sheet), left_out(name, sheet)]
    :level(at, quote) => [stretched_figure(subject, at, quote, style, sheet)]
  }

  found.filter_map(caution => caution)
}

fn stretched(subject: Entry, direction: Direction, size: Stated, style: Style) -> Text? {
  if not change.is_stretched(subject, direction, size, style.units) { return none }
  real = if size.scale == :percent { style.percent(subject) } else { style.distance(subject) }
  "This holds only by rounding. The change is {try real}{style.worth(subject, size.magnitude)}."
}

fn stretched_figure(subject: Entry, at: Int, quote: Quote, style: Style, sheet: Sheet) -> Text? {
  if not quoting.is_stretched(subject, quote, sheet.units) { return none }
  "This holds only by rounding. The figure{sentence.when(at, sheet)} is {style.quoted(subject, quote)}."
}

fn relative_change(subject: Entry, style: Style) -> Text? {
  if style.units.kind != :percentage { return none }
  "This is a percent of a percentage, which readers may take for points. The change is {try style.distance(subject)}."
}

fn gap_between(name: Str, interval: Interval, sheet: Sheet) -> Text? {
  gaps = sheet.gaps(name, Span { first: interval.from, last: interval.to })
  if gaps.is_empty() { return none }
  "There's no figure for {listed(gaps.map(period => sheet.cadence.label(period)))}, so the line has a gap."
}

// To measure from a dip in the middle of the table makes a rise look larger than the trend.
fn flattering_start(
  name: Str,
  interval: Interval,
  direction: Direction,
  style: Style,
  sheet: Sheet,
) -> Text? {
  known = sheet.covered.periods().filter(period => sheet.amount(:figure(name, period)) is not none)
  start = level(sheet, name, interval.from)
  is_extreme = known.all(
    period => period == interval.from
      or contest.place(level(sheet, name, period), start, direction, style.magnitudes) == :ahead
  )
  if not is_extreme or known.first() == interval.from { return none }
  "{sheet.cadence.label(interval.from)} is the {direction.opposite().extreme} {sheet.cadence.noun} in the table, so starting there flatters the {direction.noun}."
}

fn small_base(subject: Entry, style: Style) -> Text? {
  start = try (try subject.base).amount
  is_count = style.units.kind == :total
    and style.decimals == 0
    and not figures.is_currency(style.units.label)
  if not is_count or start <= 0 or start >= small_count { return none }
  "It starts from only {style.figure(start)}, so a few more or fewer would change the percentage a lot."
}

fn understated(subject: Entry, hedge: Hedge, multiple: Multiple) -> Text? {
  if hedge != :plain or change.decide_multiple(subject, :about, multiple) == :confirmed {
    return none
  }

  (nearer_hedge, nearer) = try rewording.nearest_multiple(subject)
  "This understates it. “{figures.capitalized("{nearer_hedge.words}{nearer.name}")}” is nearer."
}

fn start_of_records(reach: Reach, sheet: Sheet) -> Text? {
  if reach != :ever { return none }
  "The table begins in {sheet.cadence.label(sheet.extent().first)}. It's only a record if the source has nothing earlier."
}

fn beaten_since(statement: Statement, at: Period, lead: Lead, style: Style, sheet: Sheet) -> Text? {
  later = sheet.covered.periods()
    .filter(period => period > at)
    .map(period => level(sheet, statement.series, period))
  ours = level(sheet, statement.series, at)
  first = try later.first_where(
    entry => contest.place(entry, ours, lead.direction, style.magnitudes) == :ahead
  )
  "It has since been beaten by {reasons.standing(statement.check, first, style, sheet)}."
}

fn larger_move(statement: Statement, direction: Direction, style: Style, sheet: Sheet) -> Text? {
  evidence = gather(statement, sheet)
  largest = try evidence.others.max_by(entry => change.moved(entry, direction) else 0)
  if (try change.moved(largest, direction)) <= (try change.moved(evidence.subject, direction)) {
    return none
  }

  "That's in proportion. {largest.figure.spot.series()} had the largest {direction.noun}, at {try style.distance(largest)} against {try style.distance(evidence.subject)}."
}

fn per_person(name: Str, at: Period, basis: Basis, lead: Lead, sheet: Sheet) -> Text? {
  if basis == :per_person or not sheet.has_totals(name) { return none }
  statement = Statement { series: name, check: :rank(at, :per_person, lead) }
  match judge(statement, sheet) {
    :confirmed => none
    :rejected(objection) => {
      style = figures.style_for(statement.check, objection.entries(), sheet)
      "The ranking is different per person. {reasons.for_rejected(statement.check, objection, style, sheet)}"
    }
    :unconfirmed(_, _) =>
      "Without every population, this may only say which place is the largest or the smallest."
  }
}

fn left_out(name: Str, sheet: Sheet) -> Text? {
  ranked = rivals(sheet, name)
  unranked = sheet.series.keys().filter(other => other != name and not ranked.has(other))
  if unranked.is_empty() { none } else { "The ranking leaves out {listed(unranked)}." }
}
