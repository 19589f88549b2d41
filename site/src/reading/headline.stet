// Reads a claim as a reporter would type it. The page shows how it was read before it's added, and
// keeps only that reading. The reporter may file their own wording, so the words that are missed
// here are named.
import ../rules/judge { judge }
import ../rules/period { Period }
import ../rules/sheet { Sheet }
import ../rules/statement {
  Basis, Check, Direction, Hedge, Interval, Lead, Length, Multiple, Quote, Stated, Statement,
}
import ../words/sentence
import ./mention
import ./own_wording
import ./parse
import ./phrase { Mention, Part, Phrase, Role }
import ./quotes
import ./size
import ./sizing
import ./terms { extremes, falling, high, is_one_of, low, movements, rising }
import ./unchecked
import ./unclear { Unclear, unclear }
import ./untested
import ./years

// `unchecked` are the words that played no part in the statement.
pub data Heard { statement: Statement, unchecked: List<Text> }

pub fn read(text: Str, sheet: Sheet) -> Heard fails Unclear {
  // Unless it's in the page's own wording, the size that's tested is one that was typed, and isn't
  // on a scale that its words rule out.
  claim if succeeds and result.statement.check is :change(_, _, some(stated)) {
    own_wording.read(text.trim(), sheet) == result.statement
      or parse.phrase_of(text, sheet) returns said and any part in said.parts {
        sizing.gives(part, stated) and size.may_be_on(said.with_units(part, sheet), stated.scale)
      }
  }

  // Each number that's picked out as a figure is tested as one, in its own place. None that's
  // picked out as a size is left over in a claim that has no size.
  claim if succeeds {
    own_wording.read(text.trim(), sheet) == result.statement
      or parse.phrase_of(text, sheet) returns said
        and (every figure in said.mentions { quotes.carries(result.statement, figure) })
        and (said.counted_sizes().is_empty() or result.statement.check is :change(_, _, some(_)))
  }

  // With no date, a rise or a fall to a figure gets only a verdict that it would get whether the
  // whole period was meant or just its last step.
  claim if succeeds
      and result.statement.check is :change(_, _, _)
      and (result.statement.first is not none or result.statement.last is not none) {
    own_wording.read(text.trim(), sheet) == result.statement
      or parse.phrase_of(text, sheet) returns said
        and (said.from is not none
          or said.to is not none
          or said.length is not none
          or holds_either_way(result.statement, sheet))
  }

  if own_wording.read(text.trim(), sheet) is some(statement) {
    return Heard { statement, unchecked: [] }
  }

  said = parse.phrase_of(text, sheet)
  untested.refuse(said, sheet)
  if said.has_any("slowest slower faster")
      or said.has_any("second third fourth fifth 2nd 3rd") and said.has_any("{extremes} fastest")
      or untested.has_a_later_place(said) {
    unclear("Only first and last places can be checked.")
  }

  if said.has_any("since")
      and said.from is none
      and said.length is none
      and not said.has_any("records") {
    unclear("Say since when, with a date that's written as the table's are.")
  }

  years.need_one_for_each_end(said, sheet)
  check = check_of(said, sheet) catch problem {
    years.need_no_likely_figure(said, sheet)
    fail problem
  }

  if is_per_person(said) and check is not :rank(_, _, _) { unclear(mention.no_rate_here) }

  if not said.counted_sizes().is_empty() and check is not :change(_, _, _) {
    unclear(mention.no_such_form)
  }

  statement = quotes.attach(check, said, sheet)
  years.need_all_used(said, check, sheet)
  named = unchecked.words(said, check, sheet)
  sizing.need_known_unit(said, named, sheet)
  if said.from is none and said.to is none and said.length is none {
    need_one_verdict(statement, sheet)
  }

  Heard { statement, unchecked: named }
}

spec fn holds_either_way(statement: Statement, sheet: Sheet) -> Bool {
  (given, last) = (judge(statement, sheet), sheet.stated.last)
  statement.check is :change(span, direction, stated)
    and (span.from, span.to) == (sheet.stated.first, last)
    and every from in [span.from, last - 1] {
      meant = judge(
        Statement { ..statement, check: :change(Interval { from, to: last }, direction, stated) },
        sheet,
      )
      (meant == :confirmed) == (given == :confirmed)
        and (meant is :rejected(_)) == (given is :rejected(_))
    }
}

fn check_of(said: Phrase, sheet: Sheet) -> Check fails Unclear {
  claim if succeeds and result is :change(_, _, some(stated)) {
    any part in said.parts { sizing.gives(part, stated) }
  }

  claim if succeeds { quotes.has_its_own(result, said.mentions) }
  claim if succeeds and result is :change(_, _, none) { said.counted_sizes().is_empty() }

  movement = direction_of(said, rising, falling)
  if said.mentions.any(figure => figure.role is :line(_)) {
    return crossing_of(said, movement, sheet)
  }

  if said.has_any(terms.fastest) {
    return :fastest(interval_of(said, sheet), lead_of(said, movement else :up))
  }

  if multiple_of(said, sheet) is some((multiple, at)) {
    if said.words.any(word => is_one_of(word, terms.leading) and not said.describes_table(word)) {
      unclear(untested.two_claims)
    }

    return :multiple(interval_of(said, sheet), sizing.hedge_of(said, at), multiple)
  }

  if direction_of(said, high, low) is some(end) {
    if said.has_any(terms.change_nouns) or movement is not none and said.has_any("most least") {
      unclear(untested.compare_changes)
    }

    return record_or_rank(said, lead_of(said, end), sheet)
  }

  // "A record number" is a high, and "fell to a record 3%" is a low.
  is_to_a_record = said.has_pair("to", "record", within: 3)
    and said.mentions.any(figure => figure.lead == "record")
  if movement is none and said.has_any("record") or is_to_a_record {
    return record_or_rank(said, lead_of(said, movement else :up), sheet)
  }

  if movement is none and not said.mentions.is_empty() { return level_of(said, sheet) }
  direction = movement else unclear(
    "Try a word such as doubled, rose, fell, fastest, highest or record, or a figure, as in “had 2,020”."
  )
  if said.has_any(terms.streak) { return :streak(interval_of(said, sheet), direction) }

  if said.has_any("times twice fold record") {
    unclear("Try doubled, tripled, quadrupled, halved or a percentage.")
  }

  if said.is_lasting and said.sizes().is_empty() {
    return :streak(interval_of(said, sheet), direction)
  }

  :change(interval_of(said, sheet), direction, sizing.size_of(said, sheet))
}

fn level_of(said: Phrase, sheet: Sheet) -> Check fails Unclear {
  [only] = said.mentions[..] else unclear(untested.two_claims)
  if only.lead is "to" | "from"
      or not said.sizes().is_empty()
      or said.has_any("{terms.streak} times twice") {
    unclear(mention.no_such_form)
  }

  :level(one_period(said, sheet), only.quote)
}

fn crossing_of(said: Phrase, movement: Direction?, sheet: Sheet) -> Check fails Unclear {
  need_dates(sheet)
  [line] =
    said.mentions.filter(figure => figure.role is :line(_))[..] else unclear(untested.two_claims)
  direction: Direction = if line.role == :line(:up) { :up } else { :down }
  keywords = "{extremes} {terms.fastest} {terms.streak} {terms.multiples} record times twice"
  if movement == direction.opposite() or not said.sizes().is_empty() or said.has_any(keywords) {
    unclear(untested.two_claims)
  }

  // "By 2022" would allow any year until then.
  if said.is_by_then {
    unclear("Say which {sheet.cadence.noun} it crossed the line in.")
  }

  :crossing(one_period(said, sheet), direction, line.quote.number)
}

// "Last year" says when, and any other stretch of time would make the figure a sum or an average.
fn one_period(said: Phrase, sheet: Sheet) -> Period fails Unclear {
  is_last = said.length == 1 and said.has_any("last")
  if said.from is not none or said.length is not none and not is_last {
    unclear("A figure is for one {sheet.cadence.noun}. Say which, or leave the date out.")
  }

  said.to else sheet.stated.last
}

fn direction_of(said: Phrase, up: Str, down: Str) -> Direction? fails Unclear {
  match (said.has_any(up), said.has_any(down)) {
    (true, true) => unclear(untested.two_claims)
    (true, false) => :up
    (false, true) => :down
    (false, false) => none
  }
}

fn lead_of(said: Phrase, direction: Direction) -> Lead {
  Lead { direction, is_joint: said.has_any(terms.joint) }
}

// A multiple, and where it's said.
fn multiple_of(said: Phrase, sheet: Sheet) -> (Multiple, Int)? fails Unclear {
  for multiple in Multiple.all {
    if not said.has_any(terms.multiple(multiple)) { continue }
    return (multiple, try said.typed.find_where(word => is_one_of(word, terms.multiple(multiple))))
  }

  if said.has_any(rising) or not said.counted_sizes().is_empty() { return none }
  (half, at) = try said.sizes().first_where(((quantity, _)) => quantity.form == :half)
  sizing.need_unit_beside(half, said, sheet)
  (:halved, at)
}

fn record_or_rank(said: Phrase, lead: Lead, sheet: Sheet) -> Check fails Unclear {
  at = said.to else sheet.stated.last

  // "Since 2019" leaves 2019 out, and "between 2019 and 2022" doesn't.
  reach_said = said.length else said.from.map(from => at - from + if said.is_range { 1 } else { 0 })

  // "The most last year" says when, and not how far back to look.
  length = if reach_said == 1 and said.has_any("last") { none } else { reach_said }
  is_record = length is not none
    or said.has_any(terms.record)
    or said.reaches_an_end()
    or sheet.series.size == 1
  has_a_change = said.words.any(terms.may_be_a_change)
  if not is_record {
    if has_a_change { unclear(untested.two_claims) }
    return :rank(at, basis_of(said, sheet), lead)
  }

  need_dates(sheet)
  periods = length else return :record(at, :ever, lead)

  // In "highest in 2024, up on 2022", the earlier date is the rise's, and doesn't make a record.
  is_dated_by_a_change = has_a_change and not says_how_far_back(said)
  if is_dated_by_a_change and sheet.series.size > 1 { unclear(untested.two_claims) }

  is_cut_short = at - periods >= sheet.extent().first
  if is_for_all_time(said) or is_cut_short and (is_beside_a_change(said) or is_dated_by_a_change) {
    unclear(
      "A record is tested against everything earlier. Leave out how far back, or say just that, as in “highest in five years”."
    )
  }

  reach = Length.of(periods) else unclear(
    "A high or a low has to cover from 2 to {period.max_periods.with_commas()} {sheet.cadence.noun}s."
  )
  :record(at, :last(reach), lead)
}

// Whether the date that it looks back to goes with the high or the low, as in "highest since 2022",
// "a five-year high" and "rose from 2019 to its highest". "Top since 2022" is still a ranking.
fn says_how_far_back(said: Phrase) -> Bool {
  // The date of these is checked as any record's is.
  if said.has_any("record") or said.reaches_an_end() { return true }
  end = said.typed.find_where(word => is_one_of(word, extremes)) else return false
  date = said.parts.last_where(part => part.meaning is :length(_))
    else said.parts.last_where(part => part.meaning is :from(_))
    else return false
  is_own = said.word(end - 1) is "its" | "their"
  if not is_own and said.word(end) is "top" | "tops" | "leads" | "bottom" { return false }
  if date.start > end {
    return not said.typed[end..date.start].any(terms.may_be_a_change)
  }

  date.meaning is :length(_) and date.end == end and not said.pauses.has(end)
    or is_own and said.word(end - 2) == "to"
}

// "A record high" is, and "a five-year record" isn't.
fn is_for_all_time(said: Phrase) -> Bool {
  is_bounded =
    said.parts.any(part => part.meaning is :length(_) and said.word(part.end) == "record")
  said.has_any("records ever never-been")
    or said.has_pair("all", "time")
    or said.has_any("record") and not is_bounded
}

// In "a new high, up on 2020", the date is where the rise starts, and not where the record does.
fn is_beside_a_change(said: Phrase) -> Bool {
  said.reaches_an_end()
    and said.has_any("{movements} from")
    and not said.has_pair("year quarter month decade", "high low")
}

fn basis_of(said: Phrase, sheet: Sheet) -> Basis {
  if not sheet.has_totals(said.series) { return :unsaid }
  if is_per_person(said) or said.has_any("rate") { return :per_person }
  if said.has_any(terms.in_total) { :in_total } else { :unsaid }
}

fn is_per_person(said: Phrase) -> Bool { said.has_any("per") }

// With no dates of its own, a claim covers the period that the reporter gave.
fn interval_of(said: Phrase, sheet: Sheet) -> Interval fails Unclear {
  need_dates(sheet)
  to = said.to else sheet.stated.last
  usual_start = if said.to is none or said.is_by_then { sheet.stated.first } else { to - 1 }
  start = said.from else said.length.map(length => to - length) else usual_start
  if Period.of(start) is some(from) and 0 < to - from <= period.max_periods {
    return Interval { from, to }
  }

  unclear("A change needs an earlier {sheet.cadence.noun} and a later one.")
}

// With no date, "falls to 2.6%" usually means the last step, but may mean the whole period.
fn need_one_verdict(whole: Statement, sheet: Sheet) fails Unclear {
  :change(span, direction, stated) = whole.check else return
  if whole.first is none and whole.last is none { return }
  step = Statement {
    ..whole,
    check: :change(Interval { from: span.to - 1, to: span.to }, direction, stated),
  }

  match (judge(whole, sheet), judge(step, sheet)) {
    (:confirmed, :confirmed)
      | (:rejected(_), :rejected(_))
      | (:unconfirmed(_, _), :unconfirmed(_, _)) => {}
    else => unclear(
      "With no date, that could mean the whole period or its last {sheet.cadence.noun}, and they get different verdicts. Say “{sentence.write(whole, sheet)}” or “{sentence.write(step, sheet)}”."
    )
  }
}

fn need_dates(sheet: Sheet) fails Unclear {
  if not sheet.is_dated() {
    unclear("This table has no dates, so only a ranking can be checked.")
  }
}
