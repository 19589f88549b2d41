// What a table's units and headings say about its figures.
import ./amount
import ./sheet { Units }
import ./statement { Magnitude }

pub table magnitude_named(word: Str) -> Magnitude? {
  "thousand" or "thousands" or "k"       => :thousand
  "million" or "millions" or "m" or "mn" => :million
  "billion" or "billions" or "bn"        => :billion
  else                                   => none
}

// What a 1 in this series stands for. The units come first, since the reporter can correct those.
pub fn magnitude(units: Units, series: Str) -> Magnitude {
  claim never panics
  claim terminates

  magnitudes(units).of(series)
}

// What the units say of every series, and what holds for one whose name says nothing. A ranking
// reads these once, since it may have thousands of series.
pub data Magnitudes { of_all: Magnitude?, usual: Magnitude }

pub fn magnitudes(units: Units) -> Magnitudes {
  claim never panics
  claim terminates

  Magnitudes {
    of_all: if units.kind == :percentage { :ones } else { mention(units.label, is_label: true)?.0 },
    usual: mention(units.measure)?.0 else :ones,
  }
}

pub fn Magnitudes.of(self, series: Str) -> Magnitude {
  claim never panics
  claim terminates

  @of_all else mention(series)?.0 else @usual
}

// The units of a round number, which are "£" for "£m", and "cars" for "thousands of cars".
pub fn without_magnitude(label: Str) -> Text {
  (_, at) = mention(label, is_label: true) else return label
  var words = words_of(label)
  words[at] = words[at].trim_suffix(without_symbol(words[at])).trim_suffix("'").trim_suffix("’")
  if words.get(at - 1) == "in" { words[at - 1] = "" }
  if words.get(at + 1) == "of" { words[at + 1] = "" }
  words.filter(word => word is not "" | "(" | ")").join(" ")
}

// "Per 1,000 births" has a `count` of 1000. `used` counts the words after "per", but not a noun
// other than one for people.
pub data Rate { count: Int, noun: Noun, used: Int }

pub type Noun = people | unsaid | other

// The rate that the table's own figures already are, as in "thefts per 100,000 people".
pub fn rate(units: Units, series: Str) -> Rate? {
  claim never panics
  claim terminates

  rate_said(units.label) else rate_said(series) else rate_said(units.measure)
}

// Whether this text says that the figures are a rate, even if it doesn't say for how many.
pub fn says_rate(text: Str) -> Bool {
  claim never panics
  claim terminates

  if rate_said(text) is not none { return true }
  lower = text.lower_ascii()

  // This is asked of every name in a ranking, and few have either.
  if not lower.contains("rate") and not lower.contains("per") { return false }
  words = bare_words(text).filter(word => not is_a_count(word))
  any at, word in words {
    word is "rate" | "rates"
      or word == "per"
        and (people_words(words[at + 1..]) > 0 or is_one_person(words.get(at + 1) else ""))
  }
}

// Without these, "per ten thousand people" is "per people".
fn is_a_count(word: Str) -> Bool {
  word is "every" | "one" | "five" | "ten" | "fifty" | "hundred"
    or word.parse_digits(10) is not none
    or magnitude_named(word) is not none
}

fn rate_said(text: Str) -> Rate? {
  lower = text.lower_ascii()
  if not lower.contains("per") { return none }
  words = words_of(lower)
  for at, word in words {
    if word == "per" and rate_of(words[at + 1..]) is some(found) { return found }
  }

  none
}

fn is_one_person(word: Str) -> Bool {
  word is "person" | "head" | "capita" | "resident" | "inhabitant"
}

// Reads what follows "per", such as "head", "100,000 people", "100k" or "million".
pub fn rate_of(words: [Text]) -> Rate? {
  first = try words.first()
  if is_one_person(first) {
    return Rate { count: 1, noun: :people, used: 1 + people_words(words[1..]) }
  }

  digits = first.trim_end_chars(ascii_set_where(byte => byte is 'a'..='z'))
  is_apart = digits == first and magnitude_named(words.get(1) else "") is not none
  unit = if is_apart { words[1][..] } else { first.trim_prefix(digits) }
  number = if digits.is_empty() { amount.one } else { (try amount.read(digits)).units }
  times = if unit.is_empty() { 1 } else { (try magnitude_named(unit)).times }
  units = try number.checked_mul(times)
  if units <= 0 or units % amount.one != 0 { return none }

  rest = words[if is_apart { 2 } else { 1 }..]
  named = people_words(rest)
  noun: Noun = if named > 0 {
    :people
  } else if (rest.first() else ")") is "(" | ")" {
    :unsaid
  } else {
    :other
  }

  Rate { count: units / amount.one, noun, used: words.size - rest.size + named }
}

fn people_words(words: [Text]) -> Int {
  match words {
    ["people" | "persons" | "residents" | "inhabitants" | "population" | "pop", ..] => 1
    ["of", "population", ..] => 2
    ["of", "the", "population", ..] => 3
    else => 0
  }
}

// Its runs of letters and of digits, in lower case. A dash, a symbol or a mark only parts them.
pub fn bare_words(text: Str) -> List<Text> {
  var words = List<Text>(), word = "", was_digit = false
  for byte in "{text.lower_ascii()} ".bytes {
    is_kept = byte is '0'..='9' | 'a'..='z'
    if not word.is_empty() and (not is_kept or byte.is_digit() != was_digit) {
      words.push(replace(edit word, ""))
    }

    if is_kept { word.push(byte) }
    was_digit = byte.is_digit()
  }

  words
}

// A bracket is a word by itself.
fn words_of(text: Str) -> List<Text> {
  var spaced = Text(text)
  for mark in [", ", ";", ":"] { spaced = spaced.replace(mark, " ") }
  for mark in ["(", "["] { spaced = spaced.replace(mark, " ( ") }
  for mark in [")", "]"] { spaced = spaced.replace(mark, " ) ") }
  spaced.words().map(word => Text(word))
}

// The first word that says what the figures are counted in, and where it is. It isn't one in "per
// million", "over £1 million", "Vitamin K" or "Thousand Oaks".
fn mention(text: Str, is_label: Bool = false) -> (Magnitude, Size)? {
  // This is asked of every name in a ranking, and few have such a word at all.
  if bare_words(text).all(word => counted_in(word) is none) { return none }
  words = words_of(text)
  for at, word in words {
    bare = without_symbol(word)
    lower = bare.lower_ascii()
    before = (words.get(at - 1) else "").lower_ascii()
    is_counted = before is "per" | "a" | "one" or before.bytes.last() is some('0'..='9')
    is_set_apart = is_label or bare != word or words[..at].has("(")
    is_in_a_name = lower.size <= 3
      or not lower.ends_with("s") and words.get(at + 1)?.bytes.first() is some('A'..='Z')
    if counted_in(lower) is some(magnitude)
        and not is_counted
        and (is_set_apart or not is_in_a_name) {
      return (magnitude, at)
    }
  }

  none
}

fn counted_in(word: Str) -> Magnitude? {
  if word is "000" | "000s" { :thousand } else { magnitude_named(word) }
}

// Takes the currency off "£m", and the apostrophe off "'000".
fn without_symbol(word: Str) -> Str {
  var rest = word
  for symbol in ["$", "£", "€", "¥", "₹", "'", "’"] {
    rest = rest.cut_last_text(symbol).1 else rest
  }

  rest
}
