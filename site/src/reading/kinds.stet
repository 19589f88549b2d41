// Picks the kind of claim that a phrase makes, and the periods that it's about.
import ../rules/period { Period }
import ../rules/sheet { Sheet }
import ../rules/statement { Basis, Check, Direction, Interval, Lead, Length, Multiple }
import ./mention
import ./phrase { Phrase }
import ./quotes
import ./sizing
import ./terms { falling, high, is_one_of, low, rising }
import ./unclear { Unclear, unclear }
import ./untested

// The kinds are tried in order, since a word such as "rose" is in most of them.
pub fn check_of(said: Phrase, sheet: Sheet) -> Check fails Unclear {
  claim if succeeds and result is :change(_, _, some(stated)) {
    any part in said.parts { sizing.gives(part, stated) }
  }

  claim if succeeds { quotes.has_its_own(result, said.mentions) }
  claim if succeeds and result is :change(_, _, none) { said.counted_sizes().is_empty() }

  movement = direction_of(said, rising, falling)
  if said.mentions.any(figure => figure.role is :line(_)) { return crossing_of(said, sheet) }

  if said.has_any(terms.fastest) {
    return :fastest(interval_of(said, sheet), lead_of(said, movement else :up))
  }

  if multiple_of(said, sheet) is some((multiple, at)) {
    untested.refuse_beside_a_multiple(said)
    return :multiple(interval_of(said, sheet), sizing.hedge_of(said, at), multiple)
  }

  if direction_of(said, high, low) is some(end) {
    untested.refuse_beside_an_extreme(said)
    return record_or_rank(said, lead_of(said, end), sheet)
  }

  // "A record number" is a high, and "fell to a record 3%" is a low.
  is_to_a_record = said.has_pair("to", "record", within: 3)
    and said.mentions.any(figure => figure.lead == "record")
  if movement is none and said.has_any("record") or is_to_a_record {
    return record_or_rank(said, lead_of(said, movement else :up), sheet)
  }

  if movement is none and not said.mentions.is_empty() { return level_of(said, sheet) }
  direction = movement else unclear(
    "Try a word such as doubled, rose, fell, fastest, highest or record, or a figure, as in “had 2,020”."
  )
  if said.has_any(terms.streak) { return :streak(interval_of(said, sheet), direction) }

  if said.has_any("times twice fold record") {
    unclear("Try doubled, tripled, quadrupled, halved or a percentage.")
  }

  if said.is_lasting and said.sizes().is_empty() {
    return :streak(interval_of(said, sheet), direction)
  }

  :change(interval_of(said, sheet), direction, sizing.size_of(said, sheet))
}

fn level_of(said: Phrase, sheet: Sheet) -> Check fails Unclear {
  [only] = said.mentions[..] else unclear(untested.two_claims)
  if only.lead is "to" | "from"
      or not said.sizes().is_empty()
      or said.has_any("{terms.streak} times twice") {
    unclear(mention.no_such_form)
  }

  :level(one_period(said, sheet), only.quote)
}

fn crossing_of(said: Phrase, sheet: Sheet) -> Check fails Unclear {
  need_dates(sheet)
  [line] =
    said.mentions.filter(figure => figure.role is :line(_))[..] else unclear(untested.two_claims)
  direction: Direction = if line.role == :line(:up) { :up } else { :down }
  untested.refuse_beside_a_line(said, direction)

  // "By 2022" would allow any year until then.
  if said.is_by_then {
    unclear("Say which {sheet.cadence.noun} it crossed the line in.")
  }

  :crossing(one_period(said, sheet), direction, line.quote.number)
}

// "Last year" says when, and any other stretch of time would make the figure a sum or an average.
fn one_period(said: Phrase, sheet: Sheet) -> Period fails Unclear {
  is_last = said.length == 1 and said.has_any("last")
  if said.from is not none or said.length is not none and not is_last {
    unclear("A figure is for one {sheet.cadence.noun}. Say which, or leave the date out.")
  }

  said.to else sheet.stated.last
}

fn direction_of(said: Phrase, up: Str, down: Str) -> Direction? fails Unclear {
  match (said.has_any(up), said.has_any(down)) {
    (true, true) => unclear(untested.two_claims)
    (true, false) => :up
    (false, true) => :down
    (false, false) => none
  }
}

fn lead_of(said: Phrase, direction: Direction) -> Lead {
  Lead { direction, is_joint: said.has_any(terms.joint) }
}

// A multiple, and where it's said.
fn multiple_of(said: Phrase, sheet: Sheet) -> (Multiple, Int)? fails Unclear {
  for multiple in Multiple.all {
    if not said.has_any(terms.multiple(multiple)) { continue }
    return (multiple, try said.typed.find_where(word => is_one_of(word, terms.multiple(multiple))))
  }

  if said.has_any(rising) or not said.counted_sizes().is_empty() { return none }
  (half, at) = try said.sizes().first_where(((quantity, _)) => quantity.form == :half)
  sizing.need_unit_beside(half, said, sheet)
  (:halved, at)
}

fn record_or_rank(said: Phrase, lead: Lead, sheet: Sheet) -> Check fails Unclear {
  at = said.to else sheet.stated.last

  // "Since 2019" leaves 2019 out, and "between 2019 and 2022" doesn't.
  reach_said = said.length else said.from.map(from => at - from + if said.is_range { 1 } else { 0 })

  // "The most last year" says when, and not how far back to look.
  length = if reach_said == 1 and said.has_any("last") { none } else { reach_said }
  is_record = length is not none
    or said.has_any(terms.record)
    or said.reaches_an_end()
    or sheet.series.size == 1
  if not is_record {
    untested.refuse_beside_a_ranking(said)
    return :rank(at, basis_of(said, sheet), lead)
  }

  need_dates(sheet)
  periods = length else return :record(at, :ever, lead)
  untested.refuse_beside_a_bounded_record(said, at - periods, sheet)
  reach = Length.of(periods) else unclear(
    "A high or a low has to cover from 2 to {period.max_periods.with_commas()} {sheet.cadence.noun}s."
  )
  :record(at, :last(reach), lead)
}

fn basis_of(said: Phrase, sheet: Sheet) -> Basis {
  if not sheet.has_totals(said.series) { return :unsaid }
  if said.has_any("per rate") { return :per_person }
  if said.has_any(terms.in_total) { :in_total } else { :unsaid }
}

// With no dates of its own, a claim covers the period that the reporter gave.
fn interval_of(said: Phrase, sheet: Sheet) -> Interval fails Unclear {
  need_dates(sheet)
  to = said.to else sheet.stated.last
  usual_start = if said.to is none or said.is_by_then { sheet.stated.first } else { to - 1 }
  start = said.from else said.length.map(length => to - length) else usual_start
  if Period.of(start) is some(from) and 0 < to - from <= period.max_periods {
    return Interval { from, to }
  }

  unclear("A change needs an earlier {sheet.cadence.noun} and a later one.")
}

fn need_dates(sheet: Sheet) fails Unclear {
  if not sheet.is_dated() {
    unclear("This table has no dates, so only a ranking can be checked.")
  }
}
