import ../rules/amount { Amount }
import ../rules/helpers { between, sheet_of }
import ../rules/sheet { Units }
import ../rules/statement { Basis, Check, Hedge, Lead, Multiple, Scale, Stated }
import ../words/sentence
import ./hearing { read_as, reply_in }
import ./samples

const cities = "Year,York,New York,Total | 2010,1,2,3 | 2024,4,5,9"

test "changes" {
  expect read_as(cities, "Thefts in York have DOUBLED since 2019.")
    == "York doubled between 2019 and 2024"
  expect read_as(cities, "New York’s thefts almost trebled in a decade")
    == "New York nearly tripled between 2014 and 2024"
  expect read_as(cities, "york fell by more than half, 2015-2020")
    == "York more than halved between 2015 and 2020"
  expect read_as(cities, "York up over 12.5 per cent in 2020")
    == "York rose more than 12.5% between 2019 and 2020"
  expect read_as(cities, "York up 12% over five years") == "York rose 12% between 2019 and 2024"
  expect read_as(cities, "York down two points from 2012 to 2014")
    == "York fell 2 percentage points between 2012 and 2014"
  expect read_as(cities, "York rose by at least 1.5 million")
    == "York rose by at least 1.5 million between 2010 and 2024"
  expect read_as(cities, "York rose by 2000 last year")
    == "York rose by 2,000 between 2023 and 2024"
  expect read_as(cities, "York rose by about a third")
    == "York rose roughly 33% between 2010 and 2024"
}

test "a change on the year before" {
  text = each(
    "York up 9% year-on-year",
    "York soars 9% compared with 2023",
    "York rose 9% in 2024 compared to 2023",
    "York up 9% since last year",
  )
  expect read_as(cities, text) == "York rose 9% between 2023 and 2024"
}

test "streaks" {
  text = each(
    "York rose for the fifth straight year",
    "York has risen every year since 2019",
    "York up 5 years in a row",
  )
  expect read_as(cities, text) == "York rose every year between 2019 and 2024"
}

test "records" {
  text = each(
    "York highest in ten years",
    "York at a 10-year high",
    "York is highest since 2014",
    "York: most in a decade",
  )
  expect read_as(cities, text) == "York hit a 10-year high in 2024"
  expect read_as(cities, each("York at an all-time low in 2020", "York lowest on record in 2020"))
    == "York hit a record low in 2020"
  ever = each(
    "York sees record numbers",
    "York has never been higher",
    "York highest since records began",
  )
  expect read_as(cities, ever) == "York hit a record high in 2024"
  expect read_as(cities, "York matched its record high") == "York matched a record high in 2024"
}

test "rankings" {
  expect read_as(cities, "York is the fastest-growing city")
    == "York grew fastest between 2010 and 2024"
  expect read_as(cities, "York fell joint fastest since 2020")
    == "York fell joint fastest between 2020 and 2024"
  expect read_as(cities, "York had the most last year") == "York ranked highest in 2024"
  expect read_as(cities, "New York has the most") == "New York ranked highest in 2024"
  expect read_as(cities, "York had the most in total in 2019")
    == "York ranked highest in total in 2019"
  expect read_as(cities, each("York has fewest per 1,000 people", "York has the lowest rate"))
    == "York ranked lowest per person in 2024"
}

test "figures" {
  expect read_as(cities, "York rose from 4 to 6") == "York rose from 4 to 6 between 2010 and 2024"
  expect read_as(cities, "York hit a record high of 90") == "York hit a record high of 90 in 2024"
}

test "months are counted in months, and a lone series needn't be named" {
  table = "Month,Rain | Jan 2020,1 | Mar 2024,2"
  expect read_as(table, "highest in two years") == "Rain hit a 2-year high in Mar 2024"
  expect read_as(table, "doubled since June 2021") == "Rain doubled between Jun 2021 and Mar 2024"
  expect reply_in(sheet_of(table), "doubled since 2021")
    == "Write dates as the table does, such as “Jan 2020”."
}

test "what can't be checked is refused, and isn't read as something that can" {
  text = each(
    "Thefts doubled",
    "York is lovely",
    "York hasn't doubled",
    "York rose faster than New York",
    "York is second highest",
    "York rose to 6%",
    "York doubled per person",
    "York had the biggest rise",
    "York rose 0%",
    "York rose less than 5%",
    "York doubled between 2020 and 2015",
    "York rose and fell",
    "York rose five times",
    "York rose 30-fold",
    "York doubled since the pandemic",
    "York highest in 1 year",
    "York rose in 7 months",
  )
  expect read(text, sheet_of(cities)) fails Unclear { .. }
}

test "no run of words panics" (picks: List<u8>) {
  words = "York doubled rose fell highest record over since in by per to 2019 2015-2020 9999 0 99999999999999 billion % years straight decade a".words()
    .list()
  expect reply_in(sheet_of(cities), picks.map(pick => words[Int(pick) % words.size]).join(" "))
    != ""
}

test "no run of sizes and dates panics, and what's read from one reads back" (picks: List<u8>) {
  words = "York rose fell halved high fastest by a an of and in on over than this last first year years quarter quarters half thirds two 0 5 3/4 0/0 99999999999999 billion pp bps % Nov may 2024 ago per".words()
    .list()
  sheet = sheet_of(each(samples.thefts, samples.prices))
  text = "York rose {picks.first_items(6).map(pick => words[Int(pick) % words.size]).join(" ")}"
  statement = read(text, sheet).statement catch _ { return }
  expect read(sentence.write(statement, sheet), sheet) == Heard { statement, unchecked: [] }
}

data Choices { hedge: Hedge, multiple: Multiple, basis: Basis, scale: Scale, lead: Lead, size: u16 }

// A claim is reworded by editing its sentence.
test "every sentence that the page writes reads back as the same claim" (choices: Choices) {
  periods = each("2015 | 2024", "2015/16 | 2024/25", "Q1 2015 | Q3 2024", "Jan 2015 | May 2024")
  table = "Period,York,New York | {periods.replace(" | ", ",1,2 | ")},3,4"
  sheet = Sheet {
    ..sheet_of(table),
    units: Units { measure: "falls at home", label: "cases per month" },
  }

  (at, direction) = (sheet.covered.last, choices.lead.direction)
  span = between(sheet.covered.first + 1, at - 1)
  stated = Stated {
    hedge: choices.hedge,
    amount: Amount.units((Int(choices.size) + 1) * 2500),
    scale: choices.scale,
  }

  checks: List<Check> = [
    :change(span, direction, stated),
    :change(span, direction, none),
    :multiple(span, choices.hedge, choices.multiple),
    :streak(span, direction),
    :record(at, :ever, choices.lead),
    :record(at - 1, :last(Int(choices.size) % 40 + 2), choices.lead),
    :fastest(span, choices.lead),
    :rank(at - 1, choices.basis, choices.lead),
  ]

  for check in checks {
    statement = Statement { series: "New York", check }
    wording = sentence.write(statement, sheet)

    // With a full stop, it's read by its keywords.
    for text in [wording, "{wording}."] {
      expect read(text, sheet) == Heard { statement, unchecked: [] }
    }
  }
}

test "a heading that ends in 's names its series" {
  expect read_as("Year,Men's,Women's | 2023,1,2 | 2024,3,4", "Men's rose")
    == "Men's rose between 2023 and 2024"
}

test "a heading that's typed in full names its series, wherever it is in a claim" {
  headings = [
    "St John", "St John's", "St. Mary’s", "Men's (%)", "Sales (real)", "Sales real", "A&E", "Köln",
  ]
  sheet = sheet_of("Year,{headings.join(",")} | 2023{",1%".repeat(8)} | 2024{",2%".repeat(8)}")
  name = each(headings)
  text = each("# rose", "It rose in #", "In #, it rose", "Up again: #.").replace("#", name)
  expect read(text, sheet).statement.series == name
}
