// Picks the names, dates and numbers out of a typed claim.
import text_search
import ../rules/amount { Amount }
import ../rules/period { Cadence, Period }
import ../rules/sheet { Sheet }
import ../rules/statement { Hedge }
import ../words/figures { listed }
import ./terms

// Why a claim can't be read, in words for the reporter.
pub data Unclear { reason: Text }

pub fn unclear(reason: Str) -> never fails Unclear { fail Unclear { reason } }

// `people` is the number in "per 1,000 people".
pub type Meaning = from(Period) | to(Period) | length(Int) | number | people

// Some words that were read as a date, a stretch of time or a number.
pub data Part { meaning: Meaning, start: Int, end: Int }

pub data Phrase {
  series: Text,
  // The words of the series' name, the measure and the units.
  table_words: List<Text>,
  // Every word but for the name and the measure, and the parts that were found among them.
  typed: List<Text>,
  parts: List<Part> = [],
  from: Period? = none,
  to: Period? = none,
  // A stretch of time, such as "ten years", in the table's periods.
  length: Int? = none,
  hedge: Hedge = :plain,
  numbers: List<Amount> = [],
  // A number comes after "to" or "from", so it isn't the size of a change.
  names_a_level: Bool = false,
  // The words that are left.
  words: List<Text> = [],
}

// `choices` are separated by spaces.
pub fn Phrase.has_any(self, choices: Str) -> Bool { choices.words().any(word => @words.has(word)) }

pub fn Phrase.describes_table(self, word: Str) -> Bool {
  @table_words.any(known => known.trim_suffix("s") == word.trim_suffix("s"))
}

// Other ways of saying what's understood below.
const rephrasings: List<(Text, Text)> = [
  ("compared with", "from"), ("compared to", "from"), ("over the", "in the"),
  ("at least", "at-least"), ("never been higher", "record high"),
  ("never been lower", "record low"),
]

pub fn read(text: Str, sheet: Sheet) -> Phrase fails Unclear {
  var rest = spaced(text)
  series = take_series(edit rest, sheet)

  // A measure such as "falls in hospital", or a unit such as "cases per month", has words that
  // would be taken for the claim.
  if not sheet.units.measure.is_blank() {
    rest = rest.replace_first(spaced(sheet.units.measure), " ")
  }

  if sheet.units.kind != :percentage and sheet.units.label.trim().has(' ') {
    rest = rest.replace_first(spaced(sheet.units.label), " ")
  }

  for (usual, plain) in rephrasings { rest = rest.replace(" {usual} ", " {plain} ") }
  var phrase = Phrase {
    series,
    table_words: words_of(spaced("{series} {sheet.units.measure} {sheet.units.label}")),
    typed: words_of(rest),
    hedge: hedge_of(rest),
  }

  var at = 0
  while at < phrase.typed.size {
    at += phrase.take_period(at, sheet)
      else phrase.take_length(at, sheet.cadence)
      else phrase.take_word(at, sheet.cadence)
  }

  phrase
}

fn words_of(text: Str) -> List<Text> { text.words().map(word => Text(word)) }

// Folds the text, and leaves one space round each word, so that whole words can be searched for.
fn spaced(text: Str) -> Text {
  var plain = text_search.fold(text)
    .replace("’", "'")
    .replace("'s ", " ")
    .replace("per cent", "percent")
    .replace("%", " % ")
  for mark in [", ", ". ", ":", ";", "!", "?", "(", ")", "\"", "“", "”"] {
    plain = "{plain} ".replace(mark, " ")
  }

  // A hyphen stays in a date such as 2019-20.
  words = plain.words().map(word => if word.bytes.any(byte => byte is 'a'..='z') {
    word.replace("-", " ")
  } else {
    Text(word)
  })

  " {words.join(" ")} "
}

// The longest names go first, so that "New York" isn't taken for "York".
fn take_series(edit rest: Text, sheet: Sheet) -> Text fails Unclear {
  var named = List<Text>()
  for name in sheet.series.keys().sorted_by(name => -name.size) {
    if not rest.contains(spaced(name)) { continue }
    named.push(name)
    rest = rest.replace_first(spaced(name), " ")
  }

  // "York has the most in total" isn't about the column called Total.
  if named.size > 1 and named.count(name => sheet.series[name].is_ranked) == 1 {
    for name in named {
      if not sheet.series[name].is_ranked { rest.add(spaced(name)) }
    }

    named.retain(name => sheet.series[name].is_ranked)
  }

  if named.size > 1 {
    unclear("That names {listed(named)}. Make a claim about one of them.")
  }

  if sheet.series.size == 1 { return sheet.series.keys()[0] }
  named.first() else unclear("Say who it's about. The table has {listed(sheet.series.keys())}.")
}

fn hedge_of(rest: Str) -> Hedge {
  // "over five years" is a stretch of time, and "over 5%" is a size.
  words = rest.words().list()
  is_over = words.find("over") is some(at)
    and not words[at + 1..min(at + 3, words.size)].any(word => unit_of(word) is not none)
  if rest.contains(" more than ") or is_over { return :more_than }
  [Hedge.at_least, :nearly, :about].first_where(
    hedge => terms.hedge(hedge).words().any(word => words.has(word))
  ) else :plain
}

fn Phrase.before(self, at: Int) -> Text {
  @typed[..at].last_where(word => word != "at-least") else ""
}

// Each `take_` method reads from the word at `at`, and returns how many words it used.
fn Phrase.take_period(edit self, at: Int, sheet: Sheet) -> Int? {
  before = @before(at)
  for count in [2, 1] {
    span =
      sheet.cadence.read_span((@typed.slice(at, at + count) else continue).join(" ")) else continue

    // "rose by 2000" is a size, unless the table has that year.
    if before is "by" | "than" and not sheet.extent().has(span.last) { return none }
    if span.first < span.last { @note_time(:from(span.first), at, count) }
    if span.first == span.last and before is "since" | "from" | "between" | "on" | "than" {
      @note_time(:from(span.first), at, count)
    } else {
      @note_time(:to(span.last), at, count)
    }

    return count
  }

  none
}

// Reads "ten years", "18 months", "fifth straight year", "decade" or "last year".
fn Phrase.take_length(edit self, at: Int, cadence: Cadence) -> Int? fails Unclear {
  words = @typed[at..].first_items(4).list()
  (count, used) = match words[..] {
    ["decade", ..] => (1, 1)
    ["a" | "last" | "past", "year" | "month" | "decade", ..] | ["last" | "past", "quarter", ..] =>
      (1, 2)
    ["year", "on" | "over", "year", ..] => (1, 3)
    [number, "straight" | "consecutive", _, ..] => (try count_of(number), 3)
    [number, _, ..] => (try count_of(number), 2)
    else => return none
  }

  months = count * try unit_of(words[used - 1])
  if months * cadence.per_year % 12 != 0 {
    unclear("This table goes by {cadence.noun}s, so count in those.")
  }

  looks_back =
    words.get(used) is some("ago" | "earlier") and @before(at) is "since" | "from" | "on" | "than"
  @note_time(:length(months * cadence.per_year / 12), at, if looks_back { used + 1 } else { used })
  @words.extend(words[..used].filter(word => word is "last" | "straight" | "consecutive"))
  used
}

// A date or a length replaces an earlier one of its kind. Its part takes in a lead such as "over",
// though not that of "in over a decade", which says more than is tested.
fn Phrase.note_time(edit self, meaning: Meaning, at: Int, count: Int) {
  match meaning {
    :from(period) => @from = period
    :to(period) => @to = period
    :length(length) => @length = length
    else => {}
  }

  has_lead =
    @before(at) is "last" | "past" or @before(at) == "over" and @before(at - 1) is not "in" | "for"
  @parts.push(Part { meaning, start: if has_lead { at - 1 } else { at }, end: at + count })
}

fn Phrase.take_word(edit self, at: Int, cadence: Cadence) -> Int fails Unclear {
  (word, before) = (copy @typed[at], @before(at))
  if before is "since" | "in" | "between" and word.bytes.any(byte => byte.is_digit()) {
    unclear("Write dates as the table does, such as “{cadence.label(2020 * cadence.per_year)}”.")
  }

  number = amount.read(word) else small_number(word)
  if number is not none {
    @parts.push(Part {
      meaning: if before == "per" { :people } else { :number },
      start: at,
      end: at + 1,
    })
  }

  if number is none or before == "per" {
    @words.push(word)
    return 1
  }

  scale = match @typed.get(at + 1) else "" {
    "thousand" => 1000
    "million" => 1_000_000
    "billion" => 1_000_000_000
    else => 1
  }

  units = number?.units.checked_mul(scale) else unclear("That number is too large.")
  @numbers.push(amount.from_units(units) else unclear("That number is too large."))
  if before is "to" | "from" | "at" { @names_a_level = true }
  1
}

// How many months one of these is.
fn unit_of(word: Str) -> Int? {
  match word.trim_suffix("s") {
    "month" => 1
    "quarter" => 3
    "year" => 12
    "decade" => 120
    else => none
  }
}

const cardinals = "zero one two three four five six seven eight nine ten eleven twelve thirteen fourteen fifteen sixteen seventeen eighteen nineteen twenty"

const ordinals =
  "zeroth first second third fourth fifth sixth seventh eighth ninth tenth eleventh twelfth"

fn small_number(word: Str) -> Amount? {
  amount.from_units((try cardinals.words().list().find(word)) * amount.one)
}

fn count_of(word: Str) -> Int? {
  digits = word.trim_end_chars(ascii_set("stndrh"))
  if 1 <= digits.size <= 4 and digits.parse_digits(10) is some(count) { return count }
  cardinals.words().list().find(word) else ordinals.words().list().find(word)
}
