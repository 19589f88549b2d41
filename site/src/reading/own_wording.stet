// Recognizes a claim that's typed in the page's own wording. Keywords can't, since a name or a unit
// may be one too, as in "Low hit a record high". So each claim that the text could be is written
// out, and compared with it.
import ../rules/amount { Amount, Places }
import ../rules/period { Cadence, Period }
import ../rules/sheet { Sheet }
import ../rules/statement {
  Basis, Check, Direction, Hedge, Interval, Lead, Length, Magnitude, Multiple, Scale, Stated,
  Statement,
}
import ../words/sentence

pub fn read(text: Str, sheet: Sheet) -> Statement? {
  claim if result is some(statement) { sentence.write(statement, sheet) == text }

  checks = guesses(text.words().map(word => Text(word)), sheet)
  sheet.series.keys()
    .filter(name => sheet.series.size == 1 or text.contains(name))
    .flat_map(series => checks.map(check => Statement { series, check }))
    .first_where(statement => sentence.write(statement, sheet) == text)
}

// A sentence ends with its dates, and a size or a reach is one of the numbers in it.
fn guesses(words: [Text], sheet: Sheet) -> List<Check> {
  width = sheet.cadence.label(sheet.stated.last).words().list().size
  at = if sheet.is_dated() {
    last_date(words, width, sheet.cadence) else return []
  } else {
    sheet.stated.last
  }

  numbers = numbers_in(words)
  from = last_date(words.first_items(max(words.size - width - 1, 0)), width, sheet.cadence)

  var checks = List<Check>()
  for direction in Direction.all {
    for is_joint in [false, true] {
      lead = Lead { direction, is_joint }
      checks.extend(Basis.all.map(basis => Check.rank(at, basis, lead)))
      if not sheet.is_dated() { continue }
      checks.push(:record(at, :ever, lead))
      for number in numbers {
        count = number.amount.units / amount.one
        for periods in [count, count * sheet.cadence.per_year] {
          checks.push(:record(at, :last(Length.of(periods) else continue), lead))
        }
      }
    }

    if from is some(start) and start < at {
      checks.extend(changes(Interval { from: start, to: at }, direction, numbers))
    }
  }

  checks
}

// Each number, with the zeros that it was written with. A word such as "million" after it may be
// its own, or may be the table's units.
fn numbers_in(words: [Text]) -> List<Number> {
  var found = Set<Number>()
  for at, word in words {
    digits = word.cut('-').0
    number = amount.read(digits) else continue
    min_decimals = amount.padding(number, amount.places_in(digits)) else continue
    found.add(Number { amount: number, min_decimals })
    magnitude = Magnitude.from_name(words.get(at + 1) else "") else continue
    found.add(Number { amount: number, min_decimals, magnitude })
  }

  found.keys()
}

data Number { amount: Amount, min_decimals: Places, magnitude: Magnitude = :ones }

fn last_date(words: [Text], width: Size, cadence: Cadence) -> Period? {
  cadence.read(words.last_items(width).join(" "))
}

fn changes(interval: Interval, direction: Direction, numbers: [Number]) -> List<Check> {
  var checks: List<Check> = [:change(interval, direction, none), :streak(interval, direction)]
  for is_joint in [false, true] {
    checks.push(:fastest(interval, Lead { direction, is_joint }))
  }

  for hedge in Hedge.all {
    for multiple in Multiple.all {
      if multiple.direction == direction { checks.push(:multiple(interval, hedge, multiple)) }
    }

    for number in numbers {
      if number.amount <= 0 { continue }
      for scale in Scale.all {
        if scale == :percent and number.magnitude != :ones { continue }
        checks.push(:change(interval, direction, Stated {
          hedge,
          amount: number.amount,
          scale,
          min_decimals: number.min_decimals,
          magnitude: number.magnitude,
        }))
      }
    }
  }

  checks
}
