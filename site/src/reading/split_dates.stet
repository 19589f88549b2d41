// Notices a table that has its years apart from its quarters or months. Each of those would be a
// series of its own, so a record in one would be tested without the others.
import ../rules/heading
import ../rules/period { month_named }
import ./size
import ./terms { is_one_of }

pub const advice = "This table has its years apart from its quarters or months. Write each date in one cell, as “Q4 2024” or “Dec 2024”."

// Whether most of these series, and at least two, are named for quarters or months. `corner` is the
// heading over their names.
pub fn are_parts_of_years(names: [Text], corner: Str) -> Bool {
  var by_other_words = Map<Text, Int>()
  for name in names {
    by_other_words.get_or_insert(beside_its_part(name, corner) else continue, 0) += 1
  }

  // "Jan sales" and "Feb sales" are months, and "Cape May" and "Brian May" aren't.
  parts = by_other_words.map((others, count) => if others == "" or count > 1 { count } else { 0 })
  parts.sum() >= 2 and 2 * parts.sum() > names.size
}

pub fn is_heading(text: Str) -> Bool { text.lower_ascii() is "quarter" | "qtr" | "month" }

// The other words of a name that has a quarter or a month in it, but for any in brackets.
fn beside_its_part(name: Str, corner: Str) -> Text? {
  words = heading.letter_and_digit_runs(name.cut('(').0.cut('[').0)
  number = words.filter_map(number_of).first() else 0
  is_part = words.any(word => month_named(word) is not none)
    or 1 <= number <= 4 and words.any(word => is_one_of(word, "q qtr quarter"))
    or 1 <= number <= 12 and (words.has("month") or is_heading(corner))
  if not is_part { return none }
  words
    .filter(
      word => month_named(word) is none
        and number_of(word) is none
        and not is_one_of(word, "q qtr quarter month to st nd rd th")
    )
    .join(" ")
}

fn number_of(word: Str) -> Int? { word.parse_digits(10) else size.ordinal(word) }
