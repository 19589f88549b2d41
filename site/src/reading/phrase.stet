// Picks the names, dates and numbers out of a typed claim.
import text_search
import ../rules/period { Cadence, Period, Span }
import ../rules/sheet { Sheet }
import ../rules/statement { Hedge }
import ../words/figures { listed }
import ./size { Quantity }
import ./terms { is_one_of }

// Why a claim can't be read, in words for the reporter.
pub data Unclear { reason: Text }

pub fn unclear(reason: Str) -> never fails Unclear { fail Unclear { reason } }

// `people` is the number in "per 1,000 people", and `unread` is a fraction such as "a sixth".
pub type Meaning = from(Period) | to(Period) | length(Int) | size(Quantity) | people | unread

// Some words that were read as a date, a stretch of time or a size.
pub data Part { meaning: Meaning, start: Int, end: Int }

pub data Phrase {
  series: Text,
  // The words of the series' name, the measure and the units.
  table_words: List<Text>,
  // Every word but for the name and the measure, and the parts that were found among them.
  typed: List<Text>,
  parts: List<Part> = [],
  from: Period? = none,
  to: Period? = none,
  // They were given together, as in "between 2019 and 2022".
  is_range: Bool = false,
  // A stretch of time, such as "ten years", in the table's periods.
  length: Int? = none,
  // The words that are left.
  words: List<Text> = [],
}

// `choices` are separated by spaces.
pub fn Phrase.has_any(self, choices: Str) -> Bool { choices.words().any(word => @words.has(word)) }

// Whether one of `firsts` is followed, within that many words, by one of `seconds`.
pub fn Phrase.has_pair(self, firsts: Str, seconds: Str, within: Size = 1) -> Bool {
  for at, word in @typed {
    following = @typed[at + 1..].first_items(within)
    if is_one_of(word, firsts) and following.any(next => is_one_of(next, seconds)) { return true }
  }

  false
}

pub fn Phrase.describes_table(self, word: Str) -> Bool {
  @table_words.any(known => size.is_same(word, known))
}

// Each size, and where it starts.
pub fn Phrase.sizes(self) -> List<(Quantity, Int)> {
  @parts.filter_map(part => if part.meaning is :size(quantity) {
    (quantity, part.start)
  } else {
    none
  })
}

// This is empty past either end.
pub fn Phrase.word(self, at: Int) -> Str { @typed.get(at) else "" }

// The hedge that ends just before this word, and where it starts.
pub fn Phrase.hedge_before(self, at: Int) -> (Hedge, Int) {
  if @word(at - 2) == "more" and @word(at - 1) == "than" { return (:more_than, at - 2) }
  hedge = Hedge.all.first_where(hedge => is_one_of(@word(at - 1), terms.hedge(hedge)))
  (hedge else return (:plain, at), at - 1)
}

// The word before this one and its hedge, as "by" is in "by nearly half".
pub fn Phrase.lead(self, at: Int) -> Str { @word(@hedge_before(at).1 - 1) }

// Other ways of saying what's understood below. A hyphen makes one word of several.
const rephrasings: List<(Text, Text)> = [
  ("compared with", "from"),
  ("compared to", "from"),
  ("over the", "in the"),
  ("at least", "at-least"),
  ("year on year", "year-on-year"),
  ("year over year", "year-on-year"),
  ("quarter on quarter", "quarter-on-quarter"),
  ("quarter over quarter", "quarter-on-quarter"),
  ("never been higher", "never-been high"),
  ("never been lower", "never-been low"),
]

pub fn read(text: Str, sheet: Sheet) -> Phrase fails Unclear {
  var rest = spaced(text)
  series = take_series(edit rest, sheet)

  // A measure such as "falls in hospital", or a unit such as "cases per month", has words that
  // would be taken for the claim.
  if not sheet.units.measure.is_blank() { take_name(edit rest, sheet.units.measure, sheet) }
  if sheet.units.kind != :percentage and sheet.units.label.trim().has(' ') {
    take_name(edit rest, sheet.units.label, sheet)
  }

  for (usual, plain) in rephrasings { rest = rest.replace(" {usual} ", " {plain} ") }
  var phrase = Phrase {
    series,
    table_words: words_of(spaced("{series} {sheet.units.measure} {sheet.units.label}")),
    typed: words_of(rest),
  }

  var at = 0
  while at < phrase.typed.size {
    at += phrase.take_period(at, sheet)
      else phrase.take_size(at, sheet)
      else phrase.take_length(at, sheet.cadence)
      else phrase.take_word(at, sheet.cadence)
  }

  phrase
}

fn words_of(text: Str) -> List<Text> { text.words().map(word => Text(word)) }

// Folds the text, and leaves one space round each word, so that whole words can be searched for.
fn spaced(text: Str) -> Text {
  var plain = text_search.fold(text)
    .replace("’", "'")
    .replace("'s ", " ")
    .replace("per cent", "percent")
    .replace("per-cent", "percent")
    .replace("%", " % ")
  for (sign, fraction) in [("½", "1/2"), ("⅓", "1/3"), ("⅔", "2/3"), ("¼", "1/4"), ("¾", "3/4")] {
    plain = plain.replace(sign, " {fraction}")
  }

  for mark in [", ", ". ", ":", ";", "!", "?", "(", ")", "\"", "“", "”"] {
    plain = "{plain} ".replace(mark, " ")
  }

  // A hyphen stays in a date such as 2019-20.
  words = words_of(plain.words().map(size.unglued).join(" ")).flat_map(word => {
    if not word.bytes.any(byte => byte is 'a'..='z') { return [word] }
    words_of(word.replace("-", " "))
  })

  " {words.join(" ")} "
}

// The longest names go first, so that "New York" isn't taken for "York".
fn take_series(edit rest: Text, sheet: Sheet) -> Text fails Unclear {
  var named = List<Text>()
  for name in sheet.series.keys().sorted_by(name => -name.size) {
    if take_name(edit rest, name, sheet) { named.push(name) }
  }

  // "York has the most in total" isn't about the column called Total.
  if named.size > 1 and named.count(name => sheet.series[name].is_ranked) == 1 {
    for name in named {
      if not sheet.series[name].is_ranked { rest.add(spaced(name)) }
    }

    named.retain(name => sheet.series[name].is_ranked)
  }

  if named.size > 1 {
    unclear("That names {listed(named)}. Make a claim about one of them.")
  }

  if sheet.series.size == 1 { return sheet.series.keys()[0] }
  named.first() else unclear("Say who it's about. The table has {listed(sheet.series.keys())}.")
}

// Takes a name out of the text, if it's there. A column called Percent isn't meant in "up 2
// percent".
fn take_name(edit rest: Text, name: Str, sheet: Sheet) -> ignorable Bool {
  (head, some(tail)) = rest.cut_text(spaced(name)) else return false
  words = words_of(spaced(name))
  if size.unit_at(words) is some(unit)
      and unit.used == words.size
      and (unit.scale == :percent or sheet.units.kind == :percentage)
      and head.cut_last(' ').1 is some(last)
      and (last == "a" or size.number(last) is not none) {
    return false
  }

  rest = "{head} {tail}"
  true
}

fn Phrase.before(self, at: Int) -> Text {
  @typed[..at].last_where(word => word != "at-least") else ""
}

const date_leads =
  "in since from between and to on during for of until through throughout before after"

// Each `take_` method reads from the word at `at`, and returns how many words it used.
fn Phrase.take_period(edit self, at: Int, sheet: Sheet) -> Int? fails Unclear {
  (span, count) =
    try (@written_date(at, sheet) else @this_period(at, sheet) else @bare_month(at, sheet))
  before = @before(at)
  if span.first < span.last { @note_time(:from(span.first), at, count) }
  if span.first == span.last and @is_baseline(at, at + count) {
    @note_time(:from(span.first), at, count)
  } else {
    @is_range = span.first < span.last or @from is not none and before is "and" | "to" | "until"
    @note_time(:to(span.last), at, count)
  }

  count
}

// Whether a date is where a change starts, as in "since 2019", "than in 2019" or "its 2019 level".
fn Phrase.is_baseline(self, start: Int, end: Int) -> Bool {
  lead = @typed[..start].last_where(
    word => not is_one_of(word, "in it was they were its their the at-least")
  )
  @before(start) is "between" | "on"
    or lead is some("since" | "from" | "than" | "what")
    or @before(start) is "its" | "their" and @word(end) is "level" | "levels" | "figure" | "total"
}

// These three return the date at `at`, and how many words it has.
fn Phrase.written_date(self, at: Int, sheet: Sheet) -> (Span, Int)? {
  before = @before(at)
  is_figure = size.number(@word(at)) is not none
    and (@word(at).has('.') or size.unit_at(@typed[at + 1..]) is not none)
  if is_figure and not is_one_of(before, date_leads) { return none }

  for count in [2, 1] {
    // As in "November of 2023".
    end = if count == 2 and @word(at + 1) == "of" { at + 3 } else { at + count }
    words = (@typed.slice(at, end) else continue).filter(word => word != "of")
    if words.size < count { continue }
    span = sheet.cadence.read_span(words.join(" ")) else continue

    // "rose by 2000" is a size, unless the table has that year.
    if (@lead(at) == "by" or before == "than") and not sheet.extent().has(span.last) { return none }
    return (span, end - at)
  }

  none
}

fn Phrase.this_period(self, at: Int, sheet: Sheet) -> (Span, Int)? fails Unclear {
  (unit, noun) = (@word(at + 1), sheet.cadence.noun)
  if @word(at) != "this" or unit is not "year" | "quarter" | "month" or not sheet.is_dated() {
    return none
  }

  if unit != noun {
    unclear("This table goes by {noun}s, so say “this {noun}” or give the date.")
  }

  (Span { first: sheet.stated.last, last: sheet.stated.last }, 2)
}

fn Phrase.bare_month(self, at: Int, sheet: Sheet) -> (Span, Int)? fails Unclear {
  if sheet.cadence != :monthly { return none }
  month = try period.month_named(@word(at))

  // In "prices may have risen", it's a verb.
  is_verb = @word(at) == "may"
    and not is_one_of(@before(at), "{date_leads} by than last")
    and is_one_of(@word(at + 1), "have be well soon still yet rise fall grow drop climb double")
  if is_verb { return none }

  // What comes next may be its year, as in "Nov 23" or "November last year".
  next = if @word(at + 1) == "of" { at + 2 } else { at + 1 }
  is_size = size.read(@typed[min(next, @typed.size)..], "")?.quantity?.form == :with_unit
  if has_digit(@word(next)) and not is_size
      or @word(next) is "last" | "next" and @word(next + 1) == "year" {
    ask_for_date(sheet.cadence)
  }

  latest = sheet.stated.latest(month) else unclear(
    "There's no {period.month_names[month]} in {sheet.cadence.span_label(sheet.stated.first, sheet.stated.last)}. Give one of those months, or add the year."
  )
  (Span { first: latest, last: latest }, 1)
}

fn ask_for_date(cadence: Cadence) -> never fails Unclear {
  unclear("Write dates as the table does, such as “{cadence.label(2020 * cadence.per_year)}”.")
}

fn has_digit(word: Str) -> Bool { word.bytes.any(byte => byte.is_digit()) }

// The page doesn't read these, so a number that's joined to one isn't the whole of it.
const large_numbers =
  "thirty forty fifty sixty seventy eighty ninety hundred dozen trillion bn mn k"

fn Phrase.take_size(edit self, at: Int, sheet: Sheet) -> Int? fails Unclear {
  if @before(at) == "per" { return none }
  label = Text(spaced(sheet.units.label).trim())
  is_own_unit = sheet.units.kind != :percentage and size.unit_at([label])?.scale != :percent
  found = try size.read(@typed[at..], if is_own_unit { label } else { "" })
  (form, end) = (found.quantity?.form, at + found.used)
  if @is_time(at, end, sheet.cadence)
      and (form != :with_unit or unit_of(@word(end - 1)) is not none) {
    return none
  }

  if form is :half | :fraction and @is_share_of_time(at, end) { count_whole(sheet.cadence) }

  // Without an "a", these are fractions in "up by third" but not in "the final quarter".
  if form == :half and @before(at) is "first" | "second" | "last" | "latter" | "the" { return none }
  if form is none | :fraction
      and found.used == 1
      and not @word(at).has('/')
      and @lead(at) is not "by" | "up" | "down" {
    return none
  }

  if form == :bare and @looks_like_date(at, sheet.cadence) { return none }
  if @is_end_of_number(at) or is_one_of(@word(end), large_numbers) { unclear(write_in_figures) }
  meaning: Meaning = match found.quantity {
    // A percentage's own units are points, and that's how the page words them.
    some(quantity) if quantity.scale == :units and sheet.units.kind == :percentage =>
      :size(Quantity { ..quantity, scale: :points })
    some(quantity) => :size(quantity)
    none => :unread
  }

  @parts.push(Part { meaning, start: at, end })

  // These are places in "a third highest".
  @words.extend(@typed[at..end].filter(word => size.ordinal(word) is not none))
  found.used
}

const write_in_figures = "Write the number out in figures, such as 35 or 2,000."

// As "five" is in "thirty-five" and "a hundred and five".
fn Phrase.is_end_of_number(self, at: Int) -> Bool {
  before = @word(if @word(at - 1) == "and" { at - 2 } else { at - 1 })
  size.number(@word(at)) is not none and (before == "twenty" or is_one_of(before, large_numbers))
}

const time_leads = "in for within after during last past"

// Whether these words count time, as in "5 years", "a third straight rise" or "in three quarters".
fn Phrase.is_time(self, start: Int, end: Int, cadence: Cadence) -> Bool {
  next = @word(end)
  if is_time_noun(next) or next is "straight" | "consecutive" | "successive" | "time" {
    return true
  }

  months = unit_of(@word(end - 1)) else return false
  is_one_of(next, "running ago earlier high low")
    or @typed[end..].first_items(3).join(" ") == "in a row"
    or is_one_of(@lead(start), time_leads) and next != "of"
    // "up over three quarters" is a size if the table can't count in quarters.
    or @word(start - 1) == "over"
      and @lead(start) != "by"
      and @word(start) != "a"
      and months * cadence.per_year >= 12
}

// As in "in half a decade".
fn Phrase.is_share_of_time(self, start: Int, end: Int) -> Bool {
  link = if @word(end) == "of" { end + 1 } else { end }
  @word(link) == "a"
    and is_time_noun(@word(link + 1))
    and (is_one_of(@lead(start), time_leads) or @word(start - 1) == "over" and @lead(start) != "by")
}

fn count_whole(cadence: Cadence) -> never fails Unclear {
  unclear("This table goes by {cadence.noun}s, so count in those.")
}

// Reads "ten years", "18 months", "fifth straight year", "decade" or "last year".
fn Phrase.take_length(edit self, at: Int, cadence: Cadence) -> Int? fails Unclear {
  words = @typed[at..].first_items(5).list()
  (count, used) = match words[..] {
    ["decade", ..] if @before(at) != "this" => (1, 1)
    ["a" | "last" | "past", "year" | "month" | "decade", ..] | ["last" | "past", "quarter", ..] =>
      (1, 2)
    ["year-on-year" | "quarter-on-quarter", ..] => (1, 1)
    [number, "straight" | "consecutive", _, ..] => (try count_of(number), 3)
    [number, _, ..] => (try count_of(number), 2)
    else => return none
  }

  months = count * try unit_of(words[used - 1].cut('-').0)
  if @is_end_of_number(at) { unclear(write_in_figures) }
  if @lead(at) == "by" and used > 1 and words[0] is not "last" | "past" {
    unclear("To give a size in {words[used - 1]}, fill those in as the table's units.")
  }

  after = words[used..].join(" ")
  if months * cadence.per_year % 12 != 0 or after.starts_with("and a half") { count_whole(cadence) }

  // "The third quarter" and "two years ago" are dates, unlike "a third year running" and "up on two
  // years ago".
  looks_back = @word(at + used) is "ago" | "earlier"
  is_streak = used == 3 or after.starts_with("running") or after.starts_with("in a row")
  if size.ordinal(words[0]) is not none and not is_streak
      or @word(at + used) == "ago"
        and not @typed[..at].any(word => word is "since" | "from" | "on" | "than" | "what") {
    ask_for_date(cadence)
  }

  @note_time(:length(months * cadence.per_year / 12), at, if looks_back { used + 1 } else { used })
  @words.extend(words[..used].filter(word => word is "last" | "straight" | "consecutive"))
  used
}

// A date or a length replaces an earlier one of its kind. Its part takes in a lead such as "over",
// though not that of "in over a decade", which says more than is tested.
fn Phrase.note_time(edit self, meaning: Meaning, at: Int, count: Int) {
  match meaning {
    :from(period) => @from = period
    :to(period) => @to = period
    :length(length) => @length = length
    else => {}
  }

  has_lead =
    @before(at) is "last" | "past" or @before(at) == "over" and @before(at - 1) is not "in" | "for"
  @parts.push(Part { meaning, start: if has_lead { at - 1 } else { at }, end: at + count })
}

fn Phrase.take_word(edit self, at: Int, cadence: Cadence) -> Int fails Unclear {
  if @looks_like_date(at, cadence) { ask_for_date(cadence) }
  if size.number(@word(at)) is not none {
    // Any other number that's left counts time, as in "3 weeks" or "2.5 years".
    if @before(at) != "per" { count_whole(cadence) }
    @parts.push(Part { meaning: :people, start: at, end: at + 1 })
  }

  @words.push(@typed[at])
  1
}

// As in "since 2019-20", "during 2024" or "15 November", where the table's dates aren't like that.
fn Phrase.looks_like_date(self, at: Int, cadence: Cadence) -> Bool {
  (word, before) = (@word(at), @before(at))
  has_digit(word)
    and (before is "since" | "in" | "between"
      or Cadence.yearly.read(word) is not none
        and before is not "to" | "from" | "of"
        and is_one_of(before, date_leads)
      or cadence == :monthly and period.month_named(@word(at + 1)) is not none)
}

pub fn is_time_noun(word: Str) -> Bool {
  unit_of(word) is not none or is_one_of(word, "day days week weeks century centuries")
}

// How many months one of these is.
fn unit_of(word: Str) -> Int? {
  match word.trim_suffix("s") {
    "month" => 1
    "quarter" => 3
    "year" => 12
    "decade" => 120
    else => none
  }
}

fn count_of(word: Str) -> Int? { size.whole_number(word) else size.ordinal(word) }
