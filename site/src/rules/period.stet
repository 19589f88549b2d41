// The years, quarters or months that a table's figures are for.
import json { Json }

// The most that one chart covers, which is a century of months.
pub const max_periods = 1200

// How often a table has a figure. A split year is one such as 2023/24, and an undated table has
// just one figure for each name.
pub table Cadence | per_year: Int | noun: Str {
  yearly          | 1             | "year"
  split_year      | 1             | "year"
  quarterly       | 4             | "quarter"
  monthly         | 12            | "month"
  undated         | 1             | "period"
}

// Periods are counted from the year 0, so that the next one is always one more, and a period that
// a table skips can't go unnoticed. An undated table's only period is 0.
pub type Period = Int where 0 <= it < 2200 * 12

// Both ends are included.
pub data Span { first: Period, last: Period } where first <= last

pub Span is Json

pub fn Span.size(self) -> Int { @last - @first + 1 }

pub fn Span.has(self, period: Int) -> Bool { @first <= period <= @last }

pub fn Span.union(self, other: Span) -> Span {
  Span { first: min(@first, other.first), last: max(@last, other.last) }
}

pub fn Span.periods(self) -> List<Int> { List.filled_by(@size(), offset => @first + offset) }

// The last period in a span of months that's this month of its year, counted from 0.
pub fn Span.latest(self, month: Int) -> Period? {
  require 0 <= month < 12
  claim if result is some(found) { @has(found) and found % 12 == month }
  claim every period in @first..=@last {
    if period % 12 == month { result is some(found) and period <= found }
  }

  latest = @last - (@last - month).floor_mod(12)
  if latest >= @first { latest } else { none }
}

pub const month_names: List<Text> = [
  "January", "February", "March", "April", "May", "June", "July", "August", "September", "October",
  "November", "December",
]

pub fn Cadence.label(self, period: Int) -> Text {
  (year, part) = (period.floor_div(@per_year), period.floor_mod(@per_year))
  match self {
    :yearly => "{year}"
    :split_year => "{year}/{(year + 1).floor_mod(100).zero_pad(2)}"
    :quarterly => "Q{part + 1} {year}"
    :monthly => "{month_names[part].first_bytes(3)} {year}"
    :undated => "Figure"
  }
}

pub fn Cadence.span_label(self, first: Int, last: Int) -> Text {
  if first == last { @label(first) } else { "{@label(first)} to {@label(last)}" }
}

// Reads a label such as "2024", "2023/24", "Q1 2024", "March 2024" or "2024-03". Some can be read
// at two cadences, as "2011-12" can, so the caller says which one it's trying.
pub fn Cadence.read(self, text: Str) -> Period? {
  words = split_label(text)
  (year, part) = match (self, words[..]) {
    (:yearly, [year] | ["fy", year]) => (try read_year(year), 0)
    (:split_year, [year, next] | ["fy", year, next]) => (try read_split_year(year, next), 0)
    (:quarterly, ["q", quarter, year] | [year, "q", quarter]) =>
      (try read_year(year), try read_part(quarter, 4))
    (:monthly, [year, month, "01"]) => (try read_year(year), try read_month(month))
    (:monthly, [first, second]) => if read_year(first) is some(year) {
      (year, try read_month(second))
    } else {
      (try read_year(second), try read_month(first))
    }
    else => return none
  }

  Period.of(year * @per_year + part)
}

// Reads "2015 to 2024", "2015–2024" or a single period.
pub fn Cadence.read_span(self, text: Str) -> Span? {
  if @read(text) is some(only) { return Span { first: only, last: only } }

  // A label may have a dash of its own, so each dash is tried as the middle.
  parts =
    text.replace(" to ", "-").replace("–", "-").replace("—", "-").split('-').map(part => Text(part))
  for middle in 1..parts.size {
    first = @read(parts[..middle].join("-")) else continue
    last = @read(parts[middle..].join("-")) else continue
    if first <= last { return Span { first, last } }
  }

  none
}

// Splits a label into its runs of letters and of digits, in lower case.
fn split_label(text: Str) -> List<Text> {
  var spaced = "", was_digit = false
  for char in text.lower_ascii().chars {
    if char.is_digit() != was_digit { spaced.push(' ') }
    spaced.push_char(if char is '-' | '–' | '/' | '.' | ',' | '*' | '\u{a0}' { ' ' } else { char })
    was_digit = char.is_digit()
  }

  spaced.words().map(word => Text(word))
}

fn read_year(text: Str) -> Int? {
  year = try text.parse_digits(10)
  if text.size == 4 and 1600 <= year < 2200 { year } else { none }
}

fn read_split_year(first: Str, second: Str) -> Int? {
  year = try read_year(first)
  if second == "{year + 1}" or second == ((year + 1) % 100).zero_pad(2) { year } else { none }
}

// Reads a number from 1 to `count`, and returns it counted from 0.
fn read_part(text: Str, count: Int) -> Int? {
  number = try text.parse_digits(10)
  if 1 <= number <= count { number - 1 } else { none }
}

fn read_month(text: Str) -> Int? { read_part(text, 12) else month_named(text) }

// Reads "nov" or "november", and counts from 0.
pub fn month_named(text: Str) -> Int? {
  if text.size < 3 { return none }
  month_names.find_where(name => name.lower_ascii().starts_with(text))
}
