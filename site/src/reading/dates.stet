// Reads the dates and the stretches of time in a typed claim.
import ../rules/period { Cadence, Span }
import ../rules/sheet { Sheet }
import ./phrase { Meaning, Part, Phrase }
import ./size
import ./terms { is_one_of }
import ./unclear { Unclear, unclear }

const date_leads =
  "in since from between and to on during for of until through throughout before after"

// As in "by the end of 2022" and "by mid-2022".
const parts_of_a_date = "the of year start beginning middle end early mid late"

// Each `take_` function reads from the word at `at`, and returns how many words it used.
pub fn take_period(edit said: Phrase, at: Int, sheet: Sheet) -> Int? fails Unclear {
  (span, count) = try (written_date(said, at, sheet)
    else this_period(said, at, sheet)
    else bare_month(said, at, sheet))
  before = said.before(at)
  if span.first < span.last { note_time(edit said, :from(span.first), at, count) }

  // Nothing comes after the period's end, so "up from 790 in 2024" says when it rose.
  is_the_end = said.mentions.last() is some(figure)
    and figure.role == :first
    and figure.at >= at - 1
    and span.last == sheet.stated.last
    and said.to is none
    and not said.typed[at + count..].any(word => has_digit(word))
  if span.first == span.last and is_baseline(said, at, at + count) and not is_the_end {
    note_time(edit said, :from(span.first), at, count)
  } else if said.to is not none and span.first == span.last and said.is_in_a_name(at) {
    // "In 2024, at 2015 prices" still ends in 2024.
    said.parts.push(Part { meaning: :to(span.last), start: at, end: at + count })
  } else {
    said.is_range =
      span.first < span.last or said.from is not none and before is "and" | "to" | "until"
    said.is_by_then = said.before_any(said.hedge_before(at).1, parts_of_a_date) == "by"
    note_time(edit said, :to(span.last), at, count)
  }

  count
}

// Whether a date is where a change starts, as in "since 2019", "than in 2019" or "its 2019 level".
fn is_baseline(said: Phrase, start: Int, end: Int) -> Bool {
  lead = said.typed[..start].last_where(
    word => not is_one_of(word, "in it was they were its their the at-least")
  )
  said.before(start) is "between" | "on"
    or lead is some("since" | "from" | "than" | "what")
    or said.before(start) is "its" | "their"
      and said.word(end) is "level" | "levels" | "figure" | "total"
}

// These three return the date at `at`, and how many words it has.
fn written_date(said: Phrase, at: Int, sheet: Sheet) -> (Span, Int)? {
  before = said.before(at)
  is_figure = size.number(said.word(at)) is not none
    and (said.word(at).has('.') or size.unit_at(said.typed[at + 1..]) is not none)
  if is_figure and not is_one_of(before, date_leads) { return none }

  for count in [2, 1] {
    // As in "November of 2023".
    end = if count == 2 and said.word(at + 1) == "of" { at + 3 } else { at + count }
    words = (said.typed.slice(at, end) else continue).filter(word => word != "of")
    if words.size < count { continue }
    span = sheet.cadence.read_span(words.join(" ")) else continue

    // "rose by 2000" is a size, unless the table has that year.
    if (said.lead(at) == "by" or before == "than") and not sheet.extent().has(span.last) {
      return none
    }

    return (span, end - at)
  }

  none
}

fn this_period(said: Phrase, at: Int, sheet: Sheet) -> (Span, Int)? fails Unclear {
  (unit, noun) = (said.word(at + 1), sheet.cadence.noun)

  // Elsewhere, "last year" is a stretch of time.
  is_latest = said.word(at) == "this" or said.word(at) == "last" and said.before(at) == "by"
  if not is_latest or unit is not "year" | "quarter" | "month" or not sheet.is_dated() {
    return none
  }

  if unit != noun {
    unclear("This table goes by {noun}s, so say “this {noun}” or give the date.")
  }

  (Span { first: sheet.stated.last, last: sheet.stated.last }, 2)
}

fn bare_month(said: Phrase, at: Int, sheet: Sheet) -> (Span, Int)? fails Unclear {
  if sheet.cadence != :monthly { return none }
  month = try period.month_named(said.word(at))

  // In "prices may have risen", it's a verb.
  is_verb = said.word(at) == "may"
    and not is_one_of(said.before(at), "{date_leads} by than last")
    and is_one_of(said.word(at + 1), "have be well soon still yet rise fall grow drop climb double")
  if is_verb { return none }

  // What comes next may be its year, as in "Nov 23" or "November last year".
  next = if said.word(at + 1) == "of" { at + 2 } else { at + 1 }
  is_size = size.read(said.typed[min(next, said.typed.size)..], "")?.quantity?.form == :with_unit
  if has_digit(said.word(next)) and not is_size
      or said.word(next) is "last" | "next" and said.word(next + 1) == "year" {
    ask_for_date(sheet.cadence)
  }

  latest = sheet.stated.latest(month) else unclear(
    "There's no {period.month_names[month]} in {sheet.cadence.span_label(sheet.stated.first, sheet.stated.last)}. Give one of those months, or add the year."
  )
  (Span { first: latest, last: latest }, 1)
}

pub fn ask_for_date(cadence: Cadence) -> never fails Unclear {
  unclear("Write dates as the table does, such as “{cadence.label(2020 * cadence.per_year)}”.")
}

// Refuses "since the pandemic". "Since records began" needs no date.
pub fn need_a_date_after_since(said: Phrase) fails Unclear {
  if said.has_any("since")
      and said.from is none
      and said.length is none
      and not said.has_any("records") {
    unclear("Say since when, with a date that's written as the table's are.")
  }
}

fn has_digit(word: Str) -> Bool { word.bytes.any(byte => byte.is_digit()) }

const time_leads = "in for within after during last past"

// Whether these words count time, as in "5 years", "a third straight rise" or "in three quarters".
pub fn is_time(said: Phrase, start: Int, end: Int, cadence: Cadence) -> Bool {
  next = said.word(end)
  if is_time_noun(next) or next is "straight" | "consecutive" | "successive" | "time" {
    return true
  }

  months = unit_of(said.word(end - 1)) else return false
  is_one_of(next, "running ago earlier high low")
    or said.typed[end..].first_items(3).join(" ") == "in a row"
    or is_one_of(said.lead(start), time_leads) and next != "of"
    // "up over three quarters" is a size if the table can't count in quarters.
    or said.word(start - 1) == "over"
      and said.lead(start) != "by"
      and said.word(start) != "a"
      and months * cadence.per_year >= 12
}

// As in "in half a decade".
pub fn is_share_of_time(said: Phrase, start: Int, end: Int) -> Bool {
  link = if said.word(end) == "of" { end + 1 } else { end }
  said.word(link) == "a"
    and is_time_noun(said.word(link + 1))
    and (is_one_of(said.lead(start), time_leads)
      or said.word(start - 1) == "over" and said.lead(start) != "by")
}

pub fn count_whole(cadence: Cadence) -> never fails Unclear {
  unclear("This table goes by {cadence.noun}s, so count in those.")
}

// Reads "ten years", "18 months", "fifth straight year", "decade" or "last year".
pub fn take_length(edit said: Phrase, at: Int, cadence: Cadence) -> Int? fails Unclear {
  words = said.typed[at..].first_items(5).list()
  (count, used) = match words[..] {
    ["decade", ..] if said.before(at) != "this" => (1, 1)
    ["a" | "last" | "past", "year" | "month" | "decade", ..] | ["last" | "past", "quarter", ..] =>
      (1, 2)
    ["year-on-year" | "quarter-on-quarter", ..] => (1, 1)
    [number, "straight" | "consecutive", _, ..] => (try count_of(number), 3)
    [number, _, ..] => (try count_of(number), 2)
    else => return none
  }

  months = count * try unit_of(words[used - 1].cut('-').0)
  said.need_start_of_number(at)
  if said.lead(at) == "by" and used > 1 and words[0] is not "last" | "past" {
    unclear("To give a size in {words[used - 1]}, fill those in as the table's units.")
  }

  if said.clause_before(said.hedge_before(at).1).last() is some("to" | "from")
      and words[used - 1].ends_with("s")
      and said.word(at + used) is not "high" | "low" | "ago" | "earlier" | "before" {
    unclear("To give a figure in {words[used - 1]}, fill those in as the table's units.")
  }

  after = words[used..].join(" ")
  if months * cadence.per_year % 12 != 0 or after.starts_with("and a half") { count_whole(cadence) }

  // "The third quarter" and "two years ago" are dates, unlike "a third year running" and "up on two
  // years ago".
  looks_back = said.word(at + used) is "ago" | "earlier"
  is_streak = used == 3 or after.starts_with("running") or after.starts_with("in a row")
  if size.ordinal(words[0]) is not none and not is_streak
      or said.word(at + used) == "ago"
        and not said.typed[..at].any(word => word is "since" | "from" | "on" | "than" | "what") {
    ask_for_date(cadence)
  }

  note_time(
    edit said,
    :length(months * cadence.per_year / 12),
    at,
    if looks_back { used + 1 } else { used },
  )
  said.is_lasting = said.before_any(said.hedge_before(at).1, "the past last over at-least") == "for"
  said.words.extend(words[..used].filter(word => word is "last" | "straight" | "consecutive"))
  used
}

// A date or a length replaces an earlier one of its kind. Its part takes in a lead such as "over",
// though not that of "in over a decade", which says more than is tested.
fn note_time(edit said: Phrase, meaning: Meaning, at: Int, count: Int) {
  match meaning {
    :from(period) => said.from = period
    :to(period) => said.to = period
    :length(length) => said.length = length
    else => {}
  }

  has_lead = said.before(at) is "last" | "past"
    or said.before(at) == "over" and said.before(at - 1) is not "in" | "for"
  said.parts.push(Part { meaning, start: if has_lead { at - 1 } else { at }, end: at + count })
}

// As in "since 2019-20", "during 2024" or "15 November", where the table's dates aren't like that.
pub fn looks_like_date(said: Phrase, at: Int, cadence: Cadence) -> Bool {
  (word, before) = (said.word(at), said.before(at))
  has_digit(word)
    and (before is "since" | "in" | "between"
      or Cadence.yearly.read(word) is not none
        and before is not "to" | "from" | "of"
        and is_one_of(before, date_leads)
      or cadence == :monthly and period.month_named(said.word(at + 1)) is not none)
}

pub fn is_time_noun(word: Str) -> Bool {
  unit_of(word) is not none or is_one_of(word, "day days week weeks century centuries")
}

// How many months one of these is.
pub fn unit_of(word: Str) -> Int? {
  match word.trim_suffix("s") {
    "month" => 1
    "quarter" => 3
    "year" => 12
    "decade" => 120
    else => none
  }
}

fn count_of(word: Str) -> Int? { size.whole_number(word) else size.ordinal(word) }
