import ../rules/amount { Amount }
import ../rules/helpers { between, sheet_of }
import ../rules/sheet { Kind, Series, Sheet, Units }
import ../rules/statement {
  Basis, Check, Hedge, Lead, Multiple, Number, Quote, Scale, Stated, Statement,
}
import ../words/sentence
import ./headline { Heard }
import ./samples

// Each of these is, or has, a word that means something in a claim.
const awkward: List<Text> = [
  "",
  "A",
  "High",
  "Low",
  "Total",
  "Down",
  "May",
  "%",
  "percent",
  "points",
  "percentage points",
  "years",
  "million",
  "falls",
  "Low falls",
  "2020",
  "18-24",
  "Under 5s",
  "half",
  "in",
  "St. Mary's",
  "£",
  "between 2019 and 2020",
  "per person",
  "Not known",
  "total",
  "growth",
  "Wage growth (%)",
]

// A name is one of those, or any text at all.
data Name { pick: u8, text: Text }

fn Name.chosen(self) -> Text {
  (awkward.get(Int(@pick) % (awkward.size + 3)) else @text).trim()
}

data Names { series: Name, rival: Name, measure: Name, label: Name, kind: Kind }

data Choices { hedge: Hedge, multiple: Multiple, basis: Basis, scale: Scale, lead: Lead, size: u32 }

// Under the units "million", 2 million is worded as 2 is, and is read as that. So is 2 per person
// under "per person".
fn as_read(quote: Quote, sheet: Sheet) -> Quote {
  if sheet.units.kind == :percentage { return quote }
  is_own = quote.per is none and sheet.units.label == quote.number.magnitude.name
  Quote {
    ..quote,
    number: if is_own { Number { ..quote.number, magnitude: :ones } } else { quote.number },
    per: if quote.per == 1 and sheet.units.label == "per person" { none } else { quote.per },
  }
}

test "every sentence that the page writes is read as its claim, in any table" (
  names: Names,
  choices: Choices,
  quote: Quote,
  first: Quote?,
  last: Quote?,
) {
  name = names.series.chosen()
  if name.is_empty() { return }
  periods = each(
    "2015,1 | 2024,2",
    "2015/16,1 | 2024/25,2",
    "Q1 2015,1 | Q3 2024,2",
    "Jan 2015,1 | May 2024,2",
    "York,1",
  )
  sheet = Sheet {
    ..sheet_of("Period,Count | {periods}"),
    series: Map.of([names.rival.chosen(), name].filter(one => one != ""), one => (one, Series {})),
    units: Units { measure: names.measure.chosen(), label: names.label.chosen(), kind: names.kind },
  }

  (at, direction) = (sheet.covered.last, choices.lead.direction)
  var checks: List<Check> = [
    :rank(at, choices.basis, choices.lead),
    :level(at, as_read(quote, sheet)),
  ]
  if sheet.is_dated() {
    span = between(sheet.covered.first + 1, at - 1)

    // A percentage's own units are points.
    scale: Scale = if choices.scale == :units and names.kind == :percentage {
      :points
    } else {
      choices.scale
    }

    checks.extend([
      :change(span, direction, Stated {
        hedge: choices.hedge,
        amount: Amount.units(Int(choices.size) + 1),
        scale,
      }),
      :change(span, direction, none),
      :multiple(span, choices.hedge, choices.multiple),
      :streak(span, direction),
      :record(at, :ever, choices.lead),
      :record(at - 1, :last(Int(choices.size) % 1199 + 2), choices.lead),
      :fastest(span, choices.lead),
      :crossing(at, direction, as_read(Quote { ..quote, per: none }, sheet).number),
    ])
  }

  for check in checks {
    (from, to) = (first.map(it => as_read(it, sheet)), last.map(it => as_read(it, sheet)))
    ends: List<(Quote?, Quote?)> = [(none, none), (none, to), (from, to)]
    for (start, end) in ends {
      statement = Statement.checked(name, check, start, end) else continue
      expect headline.read(sentence.write(statement, sheet), sheet)
        == Heard { statement, unchecked: [] }
    }
  }
}

test "a percent isn't taken for the table's own units, where those are called percent" {
  label = each("%", "percent", "Per cent")
  sheet = Sheet { ..sheet_of(samples.jobless), units: Units { label, kind: :average } }
  expect headline.read(
    "Unemployment rose by 2 {label} between 2023 and 2024",
    sheet,
  ).statement.check.stated()?.scale == :percent
}
