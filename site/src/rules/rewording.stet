// Finds what the numbers would let a reporter say in place of a claim that fails.
import ./amount { Amount, one }
import ./change
import ./contest
import ./evidence { Entry, gather, growth, level }
import ./heading
import ./judge { judge }
import ./period { Period }
import ./quoting
import ./sheet { Sheet }
import ./statement {
  Basis, Check, Direction, Hedge, Interval, Lead, Length, Multiple, Number, Quote, Stated,
  Statement,
}

// The guesses can be loose, since each is judged like any other claim.
pub fn suggest(statement: Statement, sheet: Sheet) -> List<Statement> {
  claim every suggestion in result { judge(suggestion, sheet) == :confirmed }

  rest = statement.rest()
  is_right = judge(rest, sheet) == :confirmed
  wordings = if is_right { [rest].list() } else { guesses(rest, sheet) }
  Set.of(wordings.map(guess => with_figures(guess, statement, sheet)))
    .keys()
    .filter(guess => judge(guess, sheet) == :confirmed)
}

// Gives a guess the figures that were typed, each put right for its own series and periods.
fn with_figures(guess: Statement, typed: Statement, sheet: Sheet) -> Statement {
  if guess.check is :level(_, _) { return guess }
  Statement {
    ..guess,
    first: kept_or_corrected(typed.first, guess.series, guess.check.start(), sheet),
    last: kept_or_corrected(typed.last, guess.series, guess.check.end(), sheet),
  }
}

fn kept_or_corrected(typed: Quote?, name: Str, period: Period?, sheet: Sheet) -> Quote? {
  (quote, at) = (try typed, try period)
  if holds(quote, name, at, sheet) { return quote }
  right = try corrected(quote, name, at, sheet)
  if holds(right, name, at, sheet) { right } else { none }
}

fn holds(quote: Quote, name: Str, at: Period, sheet: Sheet) -> Bool {
  judge(Statement { series: name, check: :level(at, quote) }, sheet) == :confirmed
}

fn guesses(statement: Statement, sheet: Sheet) -> List<Statement> {
  name = statement.series
  match statement.check {
    :change(interval, _, _) | :multiple(interval, _, _) => true_changes(name, interval, sheet)
    :streak(interval, direction) =>
      longest_streak(name, interval, direction, sheet) + true_changes(name, interval, sheet)
    :record(at, reach, lead) => {
      flipped = Statement {
        series: name,
        check: :record(at, reach, Lead { ..lead, is_joint: not lead.is_joint }),
      }

      [flipped].list() + longest_record(name, at, lead.direction, sheet)
    }
    :fastest(interval, lead) => {
      first = leader(statement, sheet)
      [first, name].flat_map(series => both_leads(lead)
        .map(either => Statement { series, check: :fastest(interval, either) }))
    }
    :rank(at, basis, lead) => {
      bases: List<Basis> = if gather(statement, sheet).subject.base is none {
        [basis]
      } else {
        [:in_total, :per_person]
      }

      bases.flat_map(each_basis => {
        first = leader(Statement { series: name, check: :rank(at, each_basis, lead) }, sheet)
        both_leads(lead)
          .map(either => Statement { series: first, check: :rank(at, each_basis, either) })
      })
    }
    :level(at, quote) => true_level(quote, name, at, sheet)
    :crossing(at, _, line) => true_level(Quote { number: line }, name, at, sheet)
  }
}

fn true_level(quote: Quote, name: Str, at: Period, sheet: Sheet) -> List<Statement> {
  right = corrected(quote, name, at, sheet) else return []
  [Statement { series: name, check: :level(at, right) }]
}

// The right figure, put as the typed one was. It gets more decimal places if it would otherwise
// need a caution, and all that it has if it's written out in full.
fn corrected(quote: Quote, name: Str, at: Period, sheet: Sheet) -> Quote? {
  entry = gather(Statement { series: name, check: :level(at, quote) }, sheet).subject
  (top, bottom) = try quoting.real_figure(entry, quote, sheet.units)
  typed = max(amount.decimals(quote.number.amount), quote.number.min_decimals)
  is_exact = quote.number.magnitude == :ones and entry.base is none
  exact = if is_exact { amount.decimals(try entry.figure.amount) } else { 0 }
  for places in max(typed, exact)..=amount.places {
    rounded = amount.read(amount.write_ratio(top, bottom * one, places)) else continue
    number = Number.checked(rounded, places, quote.number.magnitude) else continue
    right = Quote { ..quote, number, bound: :hedged(:plain) }
    if not quoting.is_stretched(entry, right, sheet.units) { return right }
  }

  // It's too small to show in millions, or for so few people.
  Quote { number: Number { amount: try entry.figure.amount } }
}

fn both_leads(lead: Lead) -> List<Lead> {
  [Lead { ..lead, is_joint: false }, Lead { ..lead, is_joint: true }]
}

// The series that comes first in the statement's ranking. Its own series wins a tie.
fn leader(statement: Statement, sheet: Sheet) -> Text {
  ordered = contest.in_order(
    gather(statement, sheet).entries(),
    statement.check.direction(),
    heading.magnitudes(sheet.units),
  )
  (ordered.first() else return statement.series).figure.spot.series()
}

fn true_changes(name: Str, interval: Interval, sheet: Sheet) -> List<Statement> {
  entry = growth(sheet, name, interval.from, interval.to)
  direction: Direction = if (change.moved(entry, :up) else return []) > 0 { :up } else { :down }
  var checks = List<Check>()
  if nearest_multiple(entry) is some((hedge, multiple)) {
    checks.push(:multiple(interval, hedge, multiple))
  }

  if true_size(entry, direction, sheet) is some(size) {
    checks.push(:change(interval, direction, size))
  }

  checks.map(check => Statement { series: name, check })
}

// The largest multiple that the change comes near to, if there's one.
pub fn nearest_multiple(entry: Entry) -> (Hedge, Multiple)? {
  for multiple in [Multiple.quadrupled, :tripled, :doubled, :halved] {
    for hedge in [Hedge.nearly, :more_than, :plain] {
      if change.decide_multiple(entry, hedge, multiple) == :confirmed { return (hedge, multiple) }
    }
  }

  none
}

// Percentages change by points. Other figures change by a whole percent, where that means anything.
fn true_size(entry: Entry, direction: Direction, sheet: Sheet) -> Stated? {
  distance = try change.moved(entry, direction)
  if distance <= 0 { return none }
  if sheet.units.kind == :percentage {
    return Stated { hedge: :plain, amount: try amount.from_units(distance), scale: :points }
  }

  if whole_percent(entry, distance) is some(percent) and percent > 0 {
    return Stated { hedge: :plain, amount: percent, scale: :percent }
  }

  Stated { hedge: :plain, amount: try amount.from_units(distance), scale: :units }
}

fn whole_percent(entry: Entry, distance: Int) -> Amount? {
  start = (try contest.ratio(entry)).bottom
  amount.from_units(try Int.of((try (i128(distance) * 100).div_round(start, :half_up)) * one))
}

fn longest_streak(
  name: Str,
  interval: Interval,
  direction: Direction,
  sheet: Sheet,
) -> List<Statement> {
  var from = interval.to
  while from > interval.from
      and (change.moved(growth(sheet, name, from - 1, from), direction) else 0) > 0 {
    from -= 1
  }

  if interval.to - from < 2 { return [] }
  [Statement { series: name, check: :streak(Interval { from, to: interval.to }, direction) }]
}

// To beat just the period before isn't worth calling a high.
fn longest_record(name: Str, at: Period, direction: Direction, sheet: Sheet) -> List<Statement> {
  (ours, magnitudes) = (level(sheet, name, at), heading.magnitudes(sheet.units))
  var length = 1
  while contest.place(level(sheet, name, at - length), ours, direction, magnitudes) == :behind {
    length += 1
  }

  if length < 3 { return [] }
  [
    Statement {
      series: name,
      check: :record(at, :last(Length.of(length) else return []), Lead { direction }),
    },
  ]
}
