// What a verdict on a quoted figure or a line crossed can be trusted to mean. Each rule is stated
// from the table's own figures, and shares no arithmetic with the code. All of it is proved.
import ./change_promises { worth }
import ./contest
import ./evidence { gather, per_person }
import ./heading { Rate }
import ./judge { judge }
import ./period { Period }
import ./quoting
import ./ranking_promises { are_totals }
import ./sheet { Sheet }
import ./statement { Check, Direction, Magnitude, Number, Quote, Statement }
import ./tolerance
import ./verdict { Verdict }

spec fn alone(sheet: Sheet, name: Text, at: Period, quote: Quote) -> Verdict {
  judge(Statement { series: name, check: :level(at, quote) }, sheet)
}

// A claim checks out exactly when the rest does without its figures, and each figure does alone,
// for its own period. It's rejected exactly when any of those is.
pub proof fn every_part_counts(sheet: Sheet, statement: Statement) {
  spec name = statement.series
  spec rest = judge(Statement { series: name, check: statement.check }, sheet)
  spec from = periods_of(statement.check).0
  spec to = periods_of(statement.check).1
  spec first = if statement.first is some(quote) {
    alone(sheet, name, from, quote)
  } else {
    :confirmed
  }

  spec last = if statement.last is some(quote) { alone(sheet, name, to, quote) } else { :confirmed }
  claim (judge(statement, sheet) == :confirmed)
    == (rest == :confirmed and first == :confirmed and last == :confirmed)
  claim (judge(statement, sheet) is :rejected(_))
    == (rest is :rejected(_) or first is :rejected(_) or last is :rejected(_))
}

spec fn periods_of(check: Check) -> (Period, Period) {
  match check {
    :change(span, _, _) | :multiple(span, _, _) | :streak(span, _) | :fastest(span, _) =>
      (span.from, span.to)
    :crossing(at, _, _) => (max(at - 1, 0), at)
    :record(at, _, _) | :rank(at, _, _) | :level(at, _) => (at, at)
  }
}

// A series, and what the table says that it's counted in.
spec data Column { name: Text, counted_in: Magnitude }

// The real figure is top / bottom of the number's own unit, in ten-thousandths.
spec data Real { top: Int, bottom: Int }

// Beside a round number it's converted, and otherwise it's as the table has it.
spec fn in_table(sheet: Sheet, column: Column, at: Int, number: Number) -> Real? {
  figure = (try sheet.amount(:figure(column.name, at))).units
  if number.magnitude == :ones { return Real { top: figure, bottom: 1 } }
  Real { top: figure * worth(column.counted_in), bottom: worth(number.magnitude) }
}

spec fn among_people(sheet: Sheet, column: Column, at: Int, number: Number, people: Int) -> Real? {
  figure = (try sheet.amount(:figure(column.name, at))).units * worth(column.counted_in)
  population = (try sheet.amount(:population(column.name))).units
  if population <= 0 { return none }
  Real { top: figure * people * 10_000, bottom: population * worth(number.magnitude) }
}

// What a 1 is worth in a number's last decimal place, which may be a zero that was typed.
spec fn precision(number: Number) -> Int {
  (units, typed) = (number.amount.units, number.min_decimals)
  if units % 10 != 0 or typed == 4 { return 1 }
  if units % 100 != 0 or typed == 3 { return 10 }
  if units % 1000 != 0 or typed == 2 { return 100 }
  if units % 10_000 != 0 or typed == 1 { 1000 } else { 10_000 }
}

// Whether the real figure may be quoted so. A half rounds away from zero.
spec fn is_fair(real: Real, quote: Quote) -> Bool {
  (top, said) = (real.top, quote.number.amount.units * real.bottom)
  step = precision(quote.number) * real.bottom
  rounds_to_it = if top >= 0 {
    2 * said - step <= 2 * top < 2 * said + step
  } else {
    2 * said - step < 2 * top <= 2 * said + step
  }

  match quote.bound {
    :hedged(:plain) => rounds_to_it
    :hedged(:about) => rounds_to_it or 10 * (top - said).abs() <= said
    :hedged(:nearly) => 0 < 10 * (said - top) <= said
    :hedged(:at_least) => top >= said
    :hedged(:more_than) => top > said
    :under => top < said
  }
}

// A figure is confirmed exactly when it's fair, and is otherwise rejected, unless it's missing.
pub proof fn a_figure_is_judged_as_quoted(sheet: Sheet, name: Text, at: Period, quote: Quote) {
  require quote.per is none

  spec column = Column { name, counted_in: heading.magnitude(sheet.units, name) }
  spec known = in_table(sheet, column, at, quote.number)
  claim (alone(sheet, name, at, quote) == :confirmed)
    == (known is some(real) and is_fair(real, quote))
  claim (alone(sheet, name, at, quote) is :unconfirmed(_, _)) == (known is none)
}

// So is a rate. Totals are divided by the series' population, and figures that are already that
// rate are taken as they are. Any others leave it unconfirmed.
pub proof fn a_rate_is_judged_as_quoted(
  sheet: Sheet,
  name: Text,
  at: Period,
  quote: Quote,
  people: Int,
) {
  require quote.per == people

  spec column = Column { name, counted_in: heading.magnitude(sheet.units, name) }
  spec own_rate = heading.rate_of_series(sheet.units, name)
  spec known = as_a_rate(sheet, column, at, quote.number, people, own_rate)
  spec statement = Statement { series: name, check: :level(at, quote) }
  spec verdict = judge(statement, sheet)
  claim (verdict == :confirmed) == (known is some(real) and is_fair(real, quote))
  claim (verdict is :unconfirmed(_, _)) == (known is none)

  spec entry = gather(statement, sheet).subject
  if known is some(real) and quoting.real_figure(entry, quote, sheet.units) is some((top, bottom)) {
    prove top == real.top and bottom == real.bottom
    to_fit_is_fair(top, bottom, quote)
  }
}

// The score that a series is ranked by per person is the very rate that it could be quoted at.
pub proof fn a_ranked_rate_is_the_quoted_one(
  sheet: Sheet,
  name: Text,
  at: Period,
  number: Number,
  people: Int,
) {
  require are_totals(sheet, name)

  spec column = Column { name, counted_in: heading.magnitude(sheet.units, name) }
  spec quoted = among_people(sheet, column, at, number, people)
  claim match contest.score(per_person(sheet, name, at), heading.magnitudes(sheet.units)) {
    some(score) => quoted == Real {
      top: score.top_in_full() * people * 10_000,
      bottom: score.bottom * worth(number.magnitude),
    }
    none => quoted is none
  }
}

proof fn to_fit_is_fair(top: i128, bottom: i128, quote: Quote) {
  require bottom > 0
  claim if tolerance.of_figure(quote).fits(top, bottom) returns fits {
    fits == is_fair(Real { top, bottom }, quote)
  }
}

spec fn as_a_rate(
  sheet: Sheet,
  column: Column,
  at: Int,
  number: Number,
  people: Int,
  own_rate: Rate?,
) -> Real? {
  match own_rate {
    some(own) => if own.count == people and own.noun != :other {
      in_table(sheet, column, at, number)
    } else {
      none
    }
    none => if are_totals(sheet, column.name) {
      among_people(sheet, column, at, number, people)
    } else {
      none
    }
  }
}

// However it rounds, a figure that's printed has the real one's sign, and isn't over twice as
// large.
pub proof fn no_figure_is_blown_up(sheet: Sheet, name: Text, at: Period, quote: Quote) {
  require quote.per is none and quote.bound is :hedged(:plain | :about | :nearly)

  spec column = Column { name, counted_in: heading.magnitude(sheet.units, name) }
  spec said = quote.number.amount.units
  claim if alone(sheet, name, at, quote) == :confirmed {
    in_table(sheet, column, at, quote.number) is some(real)
      and (if said > 0 { said * real.bottom <= 2 * real.top })
      and (if said < 0 { said * real.bottom >= 2 * real.top })
  }

  a_figure_is_judged_as_quoted(sheet, name, at, quote)
}

// A confirmed figure is called stretched, which gets it a caution, exactly when it isn't a bound
// and the real one is over a tenth of it away.
pub proof fn a_stretched_figure_is_noticed(sheet: Sheet, name: Text, at: Period, quote: Quote) {
  require quote.per is none

  spec column = Column { name, counted_in: heading.magnitude(sheet.units, name) }
  spec entry = gather(Statement { series: name, check: :level(at, quote) }, sheet).subject
  claim if alone(sheet, name, at, quote) == :confirmed {
    in_table(sheet, column, at, quote.number) is some(real)
      and quoting.is_stretched(entry, quote, sheet.units)
        == (quote.bound is :hedged(:plain | :about | :nearly) and is_far(real, quote.number))
  }
}

spec fn is_far(real: Real, number: Number) -> Bool {
  said = number.amount.units * real.bottom
  10 * (real.top - said).abs() > said.abs()
}

// This is none if the figure is missing.
spec fn is_beyond(
  sheet: Sheet,
  column: Column,
  at: Int,
  direction: Direction,
  line: Number,
) -> Bool? {
  real = try in_table(sheet, column, at, line)
  mark = line.amount.units * real.bottom
  if direction == :up { real.top > mark } else { real.top < mark }
}

// A line is crossed exactly when the figure is beyond it and the one before isn't. Either of those
// is enough to reject it.
pub proof fn a_line_is_crossed_then(
  sheet: Sheet,
  name: Text,
  at: Period,
  direction: Direction,
  line: Number,
) {
  spec column = Column { name, counted_in: heading.magnitude(sheet.units, name) }
  spec verdict = judge(Statement { series: name, check: :crossing(at, direction, line) }, sheet)
  spec now = is_beyond(sheet, column, at, direction, line)
  spec before = is_beyond(sheet, column, at - 1, direction, line)
  claim (verdict == :confirmed) == (now == true and before == false)
  claim (verdict is :rejected(_)) == (now == false or before == true)
}
