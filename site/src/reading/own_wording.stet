// Recognizes a claim that's typed in the page's own wording. Keywords can't, since a name or a unit
// may be one too, as in "Low hit a record high". So each claim that the text could be is written
// out, and compared with it.
import ../rules/amount
import ../rules/heading
import ../rules/period { Cadence, Period }
import ../rules/sheet { Sheet }
import ../rules/statement {
  Basis, Bound, Check, Direction, Hedge, Interval, Lead, Length, Magnitude, Multiple, Number,
  People, Quote, Scale, Stated, Statement,
}
import ../words/sentence

pub fn read(text: Str, sheet: Sheet) -> Statement? {
  claim if result is some(statement) { sentence.write(statement, sheet) == text }

  words = text.words().map(word => Text(word.trim_suffix(",")))
  numbers = numbers_in(words)
  quotes = quotes_of(numbers, words).filter(quote => {
    written = sentence.quoted(quote, sheet.units)
    ["from", "to", "of", "with", "at", "reached"].any(lead => text.contains(" {lead} {written}"))
  })

  (checks, ends) = (guesses(words, numbers, quotes, sheet), ends_in(text, quotes, sheet))
  sheet.series.keys()
    .filter(name => sheet.series.size == 1 or text.contains(name))
    .flat_map(
      series => ends.flat_map(
        ((first, last)) => checks.filter_map(check => Statement.checked(series, check, first, last))
      )
    )
    .first_where(statement => sentence.write(statement, sheet) == text)
}

// The figures that it may quote for its first period and its last.
fn ends_in(text: Str, quotes: [Quote], sheet: Sheet) -> List<(Quote?, Quote?)> {
  var choices: List<Quote?> = [none]
  for quote in quotes { choices.push(quote) }
  var found = List<(Quote?, Quote?)>()
  for first in choices {
    if not text.contains(sentence.from_and_to(first, none, sheet.units)) { continue }
    for last in choices {
      if first is none or text.contains(sentence.from_and_to(first, last, sheet.units)) {
        found.push((first, last))
      }
    }
  }

  found
}

// A sentence ends with its dates, and a size or a reach is one of the numbers in it.
fn guesses(words: [Text], numbers: [Number], quotes: [Quote], sheet: Sheet) -> List<Check> {
  width = sheet.cadence.label(sheet.stated.last).words().list().size
  at = if sheet.is_dated() {
    last_date(words, width, sheet.cadence) else return []
  } else {
    sheet.stated.last
  }

  from = last_date(words.first_items(max(words.size - width - 1, 0)), width, sheet.cadence)

  var checks = quotes.map(quote => Check.level(at, quote))
  for direction in Direction.all {
    for is_joint in [false, true] {
      lead = Lead { direction, is_joint }
      checks.extend(Basis.all.map(basis => Check.rank(at, basis, lead)))
      if not sheet.is_dated() { continue }
      checks.push(:record(at, :ever, lead))
      for number in numbers {
        count = number.amount.units / amount.one
        for periods in [count, count * sheet.cadence.per_year] {
          checks.push(:record(at, :last(Length.of(periods) else continue), lead))
        }
      }
    }

    if sheet.is_dated() {
      checks.extend(numbers.map(line => Check.crossing(at, direction, line)))
    }

    if from is some(start) and start < at {
      checks.extend(changes(Interval { from: start, to: at }, direction, numbers))
    }
  }

  checks
}

// Each number, with the zeros that it was written with. A word such as "million" after it may be
// its own, or may be the table's units.
fn numbers_in(words: [Text]) -> List<Number> {
  var found = Set<Number>()
  for at, word in words {
    digits = if word.starts_with("-") { word[..] } else { word.cut('-').0 }
    number = amount.read(digits) else continue
    next = (words.get(at + 1) else "").trim_suffix("%")
    for magnitude in [Magnitude.ones, Magnitude.from_name(next) else :ones] {
      found.add(Number.checked(number, amount.places_in(digits), magnitude) else continue)
    }
  }

  found.keys()
}

// Each figure that could be written with one of these numbers.
fn quotes_of(numbers: [Number], words: [Text]) -> List<Quote> {
  bounds = Hedge.all.map(hedge => Bound.hedged(hedge)).list() + [Bound.under]
  var rates: List<People?> = [none]
  for at, word in words {
    if word == "per" {
      rates.push(People.of(heading.rate_after_per(words[at + 1..])?.count else continue))
    }
  }

  Set.of(rates)
    .keys()
    .flat_map(
      per => numbers.flat_map(
        number => bounds.filter_map(bound => Quote.checked(number, bound, per))
      )
    )
}

fn last_date(words: [Text], width: Size, cadence: Cadence) -> Period? {
  cadence.read(words.last_items(width).join(" "))
}

fn changes(interval: Interval, direction: Direction, numbers: [Number]) -> List<Check> {
  var checks: List<Check> = [:change(interval, direction, none), :streak(interval, direction)]
  for is_joint in [false, true] {
    checks.push(:fastest(interval, Lead { direction, is_joint }))
  }

  for hedge in Hedge.all {
    for multiple in Multiple.all {
      if multiple.direction == direction { checks.push(:multiple(interval, hedge, multiple)) }
    }

    for number in numbers {
      if number.amount <= 0 { continue }
      for scale in Scale.all {
        if scale == :percent and number.magnitude != :ones { continue }
        checks.push(:change(interval, direction, Stated {
          hedge,
          amount: number.amount,
          scale,
          min_decimals: number.min_decimals,
          magnitude: number.magnitude,
        }))
      }
    }
  }

  checks
}
