// Recognizes the row or column that has populations in it.
import ../rules/amount { Mark }
import ../rules/sheet { Cell }

const separators = ascii_set(" .,()'-/")

// How many people a 1 under this heading stands for. It's none for any other heading, such as
// "Population density".
pub fn scale_of(heading: Str) -> Int? {
  lower = plain(heading)
  words = lower.split_in(separators).filter(word => not word.is_empty())
  if try words.first() is not "population" | "pop" | "residents" | "inhabitants" { return none }

  var scale = 1
  for word in words[1..] {
    match word {
      "thousand" | "thousands" | "000" | "000s" => scale = 1000
      "million" | "millions" | "m" => scale = 1_000_000
      "in" | "total" | "mid" | "est" | "estimate" | "census" => {}
      else => if word.to_int() is none { return none }
    }
  }

  scale
}

// A heading in lower case, with "Total population" and the like shortened to "population".
pub fn plain(heading: Str) -> Text {
  lower = heading.lower_ascii()
  (kinds, some(rest)) = lower.cut_text("population") else return lower
  is_plain = kinds.words().all(word => word is "total" | "resident" | "estimated")
  if is_plain { "population{rest}" } else { lower }
}

pub fn is_heading(heading: Str) -> Bool { scale_of(heading) is not none }

pub fn read(text: Str, scale: Int, mark: Mark) -> Cell {
  people = amount.read(text, mark: mark)?.units.checked_mul(scale) else return :other(text)
  :number(amount.from_units(people) else return :other(text))
}
