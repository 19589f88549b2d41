// Picks the names, dates and numbers out of a typed claim.
import text_search
import ../rules/amount { Amount }
import ../rules/period { Cadence, Period }
import ../rules/sheet { Sheet }
import ../rules/statement { Hedge }
import ../words/figures { listed }

// Why a claim can't be read, in words for the reporter.
pub data Unclear { reason: Text }

pub fn unclear(reason: Str) -> never fails Unclear { fail Unclear { reason } }

pub data Phrase {
  series: Text,
  from: Period? = none,
  to: Period? = none,
  // A stretch of time, such as "ten years", in the table's periods.
  length: Int? = none,
  hedge: Hedge = :plain,
  numbers: List<Amount> = [],
  // A number comes after "to" or "from", so it isn't the size of a change.
  names_a_level: Bool = false,
  // The words that are left.
  words: List<Text> = [],
}

// `choices` are separated by spaces.
pub fn Phrase.has_any(self, choices: Str) -> Bool { choices.words().any(word => @words.has(word)) }

// Other ways of saying what's understood below.
const rephrasings: List<(Text, Text)> = [
  ("compared with", "from"), ("compared to", "from"), ("year on year", "in a year"),
  ("year over year", "in a year"), ("over the", "in the"), ("over a decade", "in a decade"),
  ("never been higher", "record high"), ("never been lower", "record low"),
]

pub fn read(text: Str, sheet: Sheet) -> Phrase fails Unclear {
  var rest = spaced(text)
  var phrase = Phrase { series: take_series(edit rest, sheet) }

  // A measure such as "falls in hospital", or a unit such as "cases per month", has words that
  // would be taken for the claim.
  if not sheet.units.measure.is_blank() {
    rest = rest.replace_first(spaced(sheet.units.measure), " ")
  }

  if sheet.units.kind != :percentage and sheet.units.label.trim().has(' ') {
    rest = rest.replace_first(spaced(sheet.units.label), " ")
  }

  for (usual, plain) in rephrasings { rest = rest.replace(" {usual} ", " {plain} ") }
  phrase.hedge = take_hedge(edit rest)

  words = rest.words().map(word => Text(word))
  var at = 0
  while at < words.size {
    before = if at > 0 { words[at - 1] } else { "" }
    at += phrase.take_period(before, words[at..], sheet)
      else phrase.take_length(words[at..], sheet.cadence)
      else phrase.take_word(before, words[at..], sheet.cadence)
  }

  phrase
}

// Folds the text, and leaves one space round each word, so that whole words can be searched for.
fn spaced(text: Str) -> Text {
  var plain = text_search.fold(text)
    .replace("’", "'")
    .replace("'s ", " ")
    .replace("per cent", "percent")
    .replace("%", " % ")
  for mark in [", ", ". ", ":", ";", "!", "?", "(", ")", "\"", "“", "”"] {
    plain = "{plain} ".replace(mark, " ")
  }

  // A hyphen stays in a date such as 2019-20.
  words = plain.words().map(word => if word.bytes.any(byte => byte is 'a'..='z') {
    word.replace("-", " ")
  } else {
    Text(word)
  })

  " {words.join(" ")} "
}

// The longest names go first, so that "New York" isn't taken for "York".
fn take_series(edit rest: Text, sheet: Sheet) -> Text fails Unclear {
  var named = List<Text>()
  for name in sheet.series.keys().sorted_by(name => -name.size) {
    if not rest.contains(spaced(name)) { continue }
    named.push(name)
    rest = rest.replace_first(spaced(name), " ")
  }

  // "York has the most in total" isn't about the column called Total.
  if named.size > 1 and named.count(name => sheet.series[name].is_ranked) == 1 {
    for name in named {
      if not sheet.series[name].is_ranked { rest.add(spaced(name)) }
    }

    named.retain(name => sheet.series[name].is_ranked)
  }

  if named.size > 1 {
    unclear("That names {listed(named)}. Make a claim about one of them.")
  }

  if sheet.series.size == 1 { return sheet.series.keys()[0] }
  named.first() else unclear("Say who it's about. The table has {listed(sheet.series.keys())}.")
}

fn take_hedge(edit rest: Text) -> Hedge {
  // "over five years" is a stretch of time, and "over 5%" is a size.
  words = rest.words().list()
  is_over = words.find("over") is some(at)
    and not words[at + 1..min(at + 3, words.size)].any(word => unit_of(word) is not none)
  hedge: Hedge = if rest.contains(" more than ") or is_over {
    :more_than
  } else if rest.contains(" at least ") {
    :at_least
  } else if words.any(word => word is "nearly" | "almost") {
    :nearly
  } else if words.any(word => word is "about" | "roughly" | "around" | "approximately") {
    :about
  } else {
    :plain
  }

  rest = rest.replace(" at least ", " ")
  hedge
}

// Each `take_` method reads from the start of `words`, and returns how many of them it used.
fn Phrase.take_period(edit self, before: Str, words: [Text], sheet: Sheet) -> Int? {
  for count in [2, 1] {
    if count > words.size { continue }
    span = sheet.cadence.read_span(words[..count].join(" ")) else continue

    // "rose by 2000" is a size, unless the table has that year.
    if before is "by" | "than" and not sheet.extent().has(span.last) { return none }
    if span.first < span.last { @from = span.first }
    if span.first == span.last and before is "since" | "from" | "between" | "on" | "than" {
      @from = span.first
    } else {
      @to = span.last
    }

    return count
  }

  none
}

// Reads "ten years", "18 months", "fifth straight year", "decade" or "last year".
fn Phrase.take_length(edit self, words: [Text], cadence: Cadence) -> Int? fails Unclear {
  (count, used) = match words {
    ["decade", ..] => (1, 1)
    ["a" | "last" | "past", "year" | "month", ..] | ["last" | "past", "quarter", ..] => (1, 2)
    [number, "straight" | "consecutive", _, ..] => (try count_of(number), 3)
    [number, _, ..] => (try count_of(number), 2)
    else => return none
  }

  months = count * try unit_of(words[used - 1])
  if months * cadence.per_year % 12 != 0 {
    unclear("This table goes by {cadence.noun}s, so count in those.")
  }

  @length = months * cadence.per_year / 12
  if used == 3 { @words.push(words[1]) }
  if words[0] == "last" { @words.push(words[0]) }
  used
}

fn Phrase.take_word(edit self, before: Str, words: [Text], cadence: Cadence) -> Int fails Unclear {
  word = words[0]
  if before is "since" | "in" | "between" and word.bytes.any(byte => byte.is_digit()) {
    unclear("Write dates as the table does, such as “{cadence.label(2020 * cadence.per_year)}”.")
  }

  // In "per 1,000 people", the number isn't part of the claim.
  number = amount.read(word) else small_number(word)
  if number is none or before == "per" {
    @words.push(word)
    return 1
  }

  scale = match words.get(1) else "" {
    "thousand" => 1000
    "million" => 1_000_000
    "billion" => 1_000_000_000
    else => 1
  }

  units = number?.units.checked_mul(scale) else unclear("That number is too large.")
  @numbers.push(amount.from_units(units) else unclear("That number is too large."))
  if before is "to" | "from" | "at" { @names_a_level = true }
  1
}

// How many months one of these is.
fn unit_of(word: Str) -> Int? {
  match word.trim_suffix("s") {
    "month" => 1
    "quarter" => 3
    "year" => 12
    "decade" => 120
    else => none
  }
}

const cardinals = "zero one two three four five six seven eight nine ten eleven twelve thirteen fourteen fifteen sixteen seventeen eighteen nineteen twenty"

const ordinals =
  "zeroth first second third fourth fifth sixth seventh eighth ninth tenth eleventh twelfth"

fn small_number(word: Str) -> Amount? {
  amount.from_units((try cardinals.words().list().find(word)) * amount.one)
}

fn count_of(word: Str) -> Int? {
  digits = word.trim_end_chars(ascii_set("stndrh"))
  if 1 <= digits.size <= 4 and digits.parse_digits(10) is some(count) { return count }
  cardinals.words().list().find(word) else ordinals.words().list().find(word)
}
