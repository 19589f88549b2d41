// Puts a statement into words. A claim has no other wording, so what the desk reads is always just
// what was checked.
import ../rules/amount
import ../rules/heading
import ../rules/period { Cadence }
import ../rules/sheet { Sheet, Units }
import ../rules/statement {
  Basis, Interval, Lead, Magnitude, Number, Quote, Reach, Stated, Statement,
}
import ./figures { capitalized }

pub fn write(statement: Statement, sheet: Sheet) -> Text {
  (name, cadence) = (statement.series, sheet.cadence)
  subject = subject_of(name, sheet)
  ends = from_and_to(statement.first, statement.last, sheet.units)
  aside = if ends.is_empty() { "" } else { ",{ends}," }
  match statement.check {
    :change(interval, direction, stated) => {
      size = if stated is some(given) { " {size_of(given, sheet.units)}" } else { "" }
      "{subject} {direction.verb}{size}{ends} {between(interval, cadence)}"
    }
    :multiple(interval, hedge, multiple) =>
      "{subject} {hedge.words}{multiple.name}{ends} {between(interval, cadence)}"
    :streak(interval, direction) =>
      "{subject} {direction.verb} every {cadence.noun}{aside} {between(interval, cadence)}"
    :record(at, reach, lead) => {
      verb = if lead.is_joint { "matched" } else { "hit" }
      "{subject} {verb} {kind_of_record(reach, cadence)} {lead.direction.end}{clause("of", statement.last, sheet.units)} in {cadence.label(at)}"
    }
    :fastest(interval, lead) =>
      "{fastest(name, lead, sheet.units.measure.trim())}{aside} {between(interval, cadence)}"
    :rank(at, basis, lead) => {
      place = "{joint(lead)}{lead.direction.extreme}{ranked_for(basis, sheet.units.measure.trim())}"
      if statement.last is none { return "{name} ranked {place}{when(at, sheet)}" }
      date = if sheet.is_dated() { ",{when(at, sheet)}" } else { "" }
      "{name} ranked {place},{clause("with", statement.last, sheet.units)}{date}"
    }
    :crossing(at, direction, line) => "{subject} {direction.verb} {direction.side} {figure(line, sheet.units)}{aside}{when(at, sheet)}"
    :level(at, quote) => {
      verb = if quote.bound == :hedged(:at_least) { "reached" } else { "stood at" }
      "{subject} {verb} {quoted(quote, sheet.units)}{when(at, sheet)}"
    }
  }
}

pub fn from_and_to(first: Quote?, last: Quote?, units: Units) -> Text {
  clause("from", first, units) + clause("to", last, units)
}

fn clause(lead: Str, quote: Quote?, units: Units) -> Text {
  " {lead} {quoted(quote else return "", units)}"
}

pub fn when(at: Int, sheet: Sheet) -> Text {
  if sheet.is_dated() { " in {sheet.cadence.label(at)}" } else { "" }
}

pub fn quoted(quote: Quote, units: Units) -> Text {
  bound = if quote.bound is :hedged(hedge) { hedge.words } else { "less than " }
  people = quote.per else return "{bound}{figure(quote.number, units)}"

  // A rate isn't in the table's thousands or millions, so it takes only their currency.
  symbol = heading.without_magnitude(units.label)
  label = if figures.is_currency(symbol) { symbol } else { "" }
  "{bound}{figure(quote.number, Units { ..units, label })} {figures.per(people)}"
}

pub fn figure(number: Number, units: Units) -> Text {
  digits = amount.write(number.amount, min_decimals: number.min_decimals)
  if units.kind == :percentage { return "{digits}{figures.in_words(number.magnitude)}%" }
  in_units(digits, number.magnitude, units)
}

fn subject_of(name: Str, sheet: Sheet) -> Text {
  measure = sheet.units.measure.trim()
  if measure.is_empty() { return name }
  if sheet.series.size == 1 and measure.equals_no_case_ascii(name) {
    capitalized(measure)
  } else {
    "{capitalized(measure)} in {name}"
  }
}

fn size_of(stated: Stated, units: Units) -> Text {
  claim if stated.scale == :percent { result.ends_with("%") }
  claim if stated.scale == :points {
    result.ends_with(" percentage point") or result.ends_with(" percentage points")
  }

  (hedge, number) =
    (stated.hedge.words, amount.write(stated.amount, min_decimals: stated.min_decimals))
  if stated.scale == :percent { return "{hedge}{number}%" }
  if stated.scale == :points or units.kind == :percentage {
    return "{hedge}{figures.points(number + figures.in_words(stated.magnitude))}"
  }

  "by {hedge}{in_units(number, stated.magnitude, units)}"
}

// A round number takes the place of the units' own thousands or millions.
fn in_units(digits: Str, magnitude: Magnitude, units: Units) -> Text {
  label = if magnitude == :ones { units.label } else { heading.without_magnitude(units.label) }
  number = "{digits}{figures.in_words(magnitude)}"
  if figures.is_currency(label) {
    figures.with_symbol(number, Units { label })
  } else if label.lower_ascii() is "%" | "percent" | "per cent" | "pct" | "pc" {
    // From 4 to 6 isn't "2 percent", whatever the figures are in.
    number
  } else {
    "{number} {label}".trim()
  }
}

fn between(interval: Interval, cadence: Cadence) -> Text {
  "between {cadence.label(interval.from)} and {cadence.label(interval.to)}"
}

fn kind_of_record(reach: Reach, cadence: Cadence) -> Text {
  :last(length) = reach else return "a record"
  (count, noun) = if length % cadence.per_year == 0 and length > cadence.per_year {
    (length / cadence.per_year, "year")
  } else {
    (length, cadence.noun)
  }

  article = if count is 11 | 18 or "{count}".starts_with("8") { "an" } else { "a" }
  "{article} {count}-{noun}"
}

fn fastest(name: Str, lead: Lead, measure: Str) -> Text {
  verb = "{if lead.direction == :up { "grew" } else { "fell" }} {joint(lead)}fastest"
  if measure.is_empty() { "{name} {verb}" } else { "{capitalized(measure)} {verb} in {name}" }
}

fn ranked_for(basis: Basis, measure: Str) -> Text {
  what = if measure.is_empty() { "" } else { " for {measure}" }
  match basis {
    :unsaid => what
    :in_total => if measure.is_empty() { " in total" } else { " for total {measure}" }
    :per_person => "{what} per person"
  }
}

fn joint(lead: Lead) -> Str {
  if lead.is_joint { "joint " } else { "" }
}
