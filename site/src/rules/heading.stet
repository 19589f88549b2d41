// What a table's units and headings say about its figures: first what they're counted in, and then
// whether they're already a rate. The ways of splitting a heading into words come last.
import ./amount
import ./sheet { Units }
import ./statement { Magnitude }

pub table magnitude_named(word: Str) -> Magnitude? {
  "thousand" or "thousands" or "k"       => :thousand
  "million" or "millions" or "m" or "mn" => :million
  "billion" or "billions" or "bn"        => :billion
  else                                   => none
}

// What a 1 in this series stands for. The units come first, since the reporter can correct those.
pub fn magnitude(units: Units, series: Str) -> Magnitude {
  claim never panics
  claim terminates

  magnitudes(units).of(series)
}

// What the units say of every series, and what holds for one whose name says nothing. A ranking
// reads these once, since it may have thousands of series.
pub data Magnitudes { of_all: Magnitude?, usual: Magnitude }

pub fn magnitudes(units: Units) -> Magnitudes {
  claim never panics
  claim terminates

  Magnitudes {
    of_all: if units.kind == :percentage {
      :ones
    } else {
      find_magnitude(units.label, is_label: true)?.magnitude
    },
    usual: find_magnitude(units.measure)?.magnitude else :ones,
  }
}

pub fn Magnitudes.of(self, series: Str) -> Magnitude {
  claim never panics
  claim terminates

  @of_all else find_magnitude(series)?.magnitude else @usual
}

// The units of a round number, which are "£" for "£m", and "cars" for "thousands of cars".
pub fn without_magnitude(label: Str) -> Text {
  at = find_magnitude(label, is_label: true)?.at else return label
  var words = words_and_brackets(label)
  words[at] = words[at].trim_suffix(without_symbol(words[at])).trim_suffix("'").trim_suffix("’")
  if words.get(at - 1) == "in" { words[at - 1] = "" }
  if words.get(at + 1) == "of" { words[at + 1] = "" }
  words.filter(word => word is not "" | "(" | ")").join(" ")
}

// `at` is its place among the text's `words_and_brackets`.
data MagnitudeWord { magnitude: Magnitude, at: Size }

// The first word that says what the figures are counted in. It isn't one in "per million", "over £1
// million", "Vitamin K" or "Thousand Oaks".
fn find_magnitude(text: Str, is_label: Bool = false) -> MagnitudeWord? {
  // This is asked of every name in a ranking, and few have such a word at all.
  if letter_and_digit_runs(text).all(word => counted_in(word) is none) { return none }
  words = words_and_brackets(text)
  for at, word in words {
    bare = without_symbol(word)
    lower = bare.lower_ascii()
    before = (words.get(at - 1) else "").lower_ascii()
    is_counted = before is "per" | "a" | "one" or before.bytes.last() is some('0'..='9')
    is_set_apart = is_label or bare != word or words[..at].has("(")
    is_in_a_name = lower.size <= 3
      or not lower.ends_with("s") and words.get(at + 1)?.bytes.first() is some('A'..='Z')
    if counted_in(lower) is some(magnitude)
        and not is_counted
        and (is_set_apart or not is_in_a_name) {
      return MagnitudeWord { magnitude, at }
    }
  }

  none
}

fn counted_in(word: Str) -> Magnitude? {
  if word is "000" | "000s" { :thousand } else { magnitude_named(word) }
}

const symbols: List<Text> = amount.currencies + ["'", "’"]

// Takes the currency off "£m", and the apostrophe off "'000".
fn without_symbol(word: Str) -> Str {
  var rest = word
  for symbol in symbols { rest = rest.cut_last_text(symbol).1 else rest }

  rest
}

// "Per 1,000 births" has a `count` of 1000. `used` counts the words after "per", but not a noun
// other than one for people.
pub data Rate { count: Int, noun: Noun, used: Int }

pub type Noun = people | unsaid | other

// The rate that a series' figures already are, as in "thefts per 100,000 people".
pub fn rate_of_series(units: Units, series: Str) -> Rate? {
  claim never panics
  claim terminates

  rate_in_text(units.label) else rate_in_text(series) else rate_in_text(units.measure)
}

// The first rate that it spells out.
fn rate_in_text(text: Str) -> Rate? {
  lower = text.lower_ascii()
  if not lower.contains("per") { return none }
  words = words_and_brackets(lower)
  for at, word in words {
    if word == "per" and rate_after_per(words[at + 1..]) is some(found) { return found }
  }

  none
}

// Reads what follows "per", such as "head", "100,000 people", "100k" or "million".
pub fn rate_after_per(words: [Text]) -> Rate? {
  first = try words.first()
  if is_one_person(first) {
    return Rate { count: 1, noun: :people, used: 1 + people_words(words[1..]) }
  }

  digits = first.trim_end_chars(ascii_set_where(byte => byte is 'a'..='z'))
  is_apart = digits == first and magnitude_named(words.get(1) else "") is not none
  unit = if is_apart { words[1][..] } else { first.trim_prefix(digits) }
  number = if digits.is_empty() { amount.one } else { (try amount.read(digits)).units }
  times = if unit.is_empty() { 1 } else { (try magnitude_named(unit)).times }
  units = try number.checked_mul(times)
  if units <= 0 or units % amount.one != 0 { return none }

  rest = words[if is_apart { 2 } else { 1 }..]
  named = people_words(rest)
  noun: Noun = if named > 0 {
    :people
  } else if (rest.first() else ")") is "(" | ")" {
    :unsaid
  } else {
    :other
  }

  Rate { count: units / amount.one, noun, used: words.size - rest.size + named }
}

fn people_words(words: [Text]) -> Int {
  match words {
    ["people" | "persons" | "residents" | "inhabitants" | "population" | "pop", ..] => 1
    ["of", "population", ..] => 2
    ["of", "the", "population", ..] => 3
    else => 0
  }
}

fn is_one_person(word: Str) -> Bool {
  word is "person" | "head" | "capita" | "resident" | "inhabitant"
}

// Whether this text says that the figures are a rate of any kind. "Theft rate" does, though it
// gives no Rate, since it doesn't say for how many.
pub fn is_called_a_rate(text: Str) -> Bool {
  claim never panics
  claim terminates

  if rate_in_text(text) is not none { return true }
  lower = text.lower_ascii()

  // This is asked of every name in a ranking, and few have either.
  if not lower.contains("rate") and not lower.contains("per") { return false }
  words = letter_and_digit_runs(text).filter(word => not is_a_count(word))
  any at, word in words {
    word is "rate" | "rates"
      or word == "per"
        and (people_words(words[at + 1..]) > 0 or is_one_person(words.get(at + 1) else ""))
  }
}

// Without these, "per ten thousand people" is "per people".
fn is_a_count(word: Str) -> Bool {
  word is "every" | "one" | "five" | "ten" | "fifty" | "hundred"
    or word.parse_digits(10) is not none
    or magnitude_named(word) is not none
}

// For noticing a word however it's set off. "Sales (£1.5M)" is "sales", "1", "5" and "m".
pub fn letter_and_digit_runs(text: Str) -> List<Text> {
  var words = List<Text>(), word = "", was_digit = false
  for byte in "{text.lower_ascii()} ".bytes {
    is_kept = byte is '0'..='9' | 'a'..='z'
    if not word.is_empty() and (not is_kept or byte.is_digit() != was_digit) {
      words.push(replace(edit word, ""))
    }

    if is_kept { word.push(byte) }
    was_digit = byte.is_digit()
  }

  words
}

// For reading words as they're written. "Sales (£1.5M)" is "Sales", "(", "£1.5M" and ")".
fn words_and_brackets(text: Str) -> List<Text> {
  var spaced = Text(text)
  for mark in [", ", ";", ":"] { spaced = spaced.replace(mark, " ") }
  for mark in ["(", "["] { spaced = spaced.replace(mark, " ( ") }
  for mark in [")", "]"] { spaced = spaced.replace(mark, " ) ") }
  spaced.words().map(word => Text(word))
}
