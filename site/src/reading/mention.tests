import ../rules/helpers { sheet_of }
import ../rules/sheet { Kind, Units }
import ../words/finding
import ./headline { Heard }
import ./samples { drawn, jobless_dip, passengers, passengers_in_thousands, prices, two_towns }

// How a claim is read, its verdict and the words that are named, or none if it's refused. Its
// wording has to read back as the same claim.
fn judged_in(sheet: Sheet, text: Str) -> Text? {
  Heard { statement, unchecked } = headline.read(text, sheet) catch _ { return none }
  found = finding.find(statement, sheet)
  expect headline.read(found.sentence, sheet) == Heard { statement, unchecked: [] }
  (["{found.sentence}: {found.label}"].list() + unchecked).join(" | ")
}

fn york(text: Str) -> Text? {
  (try judged_in(sheet_of(two_towns), "York {text}")).trim_prefix("York ")
}

fn judged(table: Str, text: Str) -> Text? { judged_in(sheet_of(table), text) }

test york {
  "had 861"                       => "stood at 861 in 2024: Checks out"
  "had 860"                       => "stood at 860 in 2024: Wrong figure"
  "was 790 in 2023"               => "stood at 790 in 2023: Checks out"
  "stands at 861.0 this year"     => "stood at 861.0 in 2024: Checks out"
  "hit 861 last year, police say" => "stood at 861 in 2024: Checks out | police say"
  "had nearly 900"                => "stood at nearly 900 in 2024: Checks out"
  "almost hit 900"                => "stood at nearly 900 in 2024: Checks out"
  "had about 800"                 => "stood at roughly 800 in 2024: Checks out"
  "had 800 at least"              => "reached at least 800 in 2024: Checks out"
  "had more than 800 in 2020"     => "stood at more than 800 in 2020: Checks out"
  "topped 700"                    => "stood at more than 700 in 2024: Checks out"
  "tops 861"                      => "stood at more than 861 in 2024: Wrong figure"
  "had fewer than 861"            => "stood at less than 861 in 2024: Wrong figure"
  "was just under 0.9k"           => "stood at less than 0.9 thousand in 2024: Checks out | just"
  "had zero"                      => "stood at 0 in 2024: Wrong figure"
  "was minus 5"                   => "stood at -5 in 2024: Wrong figure"
  "was -£1.5m"                    => "stood at -1.5 million in 2024: Wrong figure"
  "had 2,020"                     => "stood at 2,020 in 2024: Wrong figure"
  "had 861 in 2018"               => "stood at 861 in 2018: Missing figures"
}

test "every kind of claim can carry a figure, and its dates are read as they would be without it" {
  for (text, expected) in [
    ("rose 9% to 861 in 2024", "rose 9% to 861 between 2023 and 2024: Checks out"),
    ("rose 9% to 816 in 2024", "rose 9% to 816 between 2023 and 2024: Wrong figure"),
    ("rose 12% to 861 in 2024", "rose 12% to 861 between 2023 and 2024: Not so"),
    ("rose to nearly 900", "rose to nearly 900 between 2019 and 2024: Checks out"),
    ("is up to 861", "rose to 861 between 2019 and 2024: Checks out"),
    (
      "fell by 260 to under 700 in 2021",
      "fell by 260 to less than 700 between 2020 and 2021: Checks out",
    ),
    ("had 861, up 9% on 2023", "rose 9% to 861 between 2023 and 2024: Checks out"),
    ("hit 861, 71 higher than in 2023", "rose by 71 to 861 between 2023 and 2024: Checks out"),
    (
      "rose from 790 in 2023 to 861 in 2024",
      "rose from 790 to 861 between 2023 and 2024: Checks out",
    ),
    ("rose from 780 to 861 in 2024", "rose from 780 to 861 between 2023 and 2024: Wrong figure"),
    ("rose to 861 from 720 in 2022", "rose from 720 to 861 between 2022 and 2024: Checks out"),
    ("rose to 861 from 790 in 2024", "rose from 790 to 861 between 2023 and 2024: Checks out"),
    ("rose from 790 a year ago", "rose from 790 between 2023 and 2024: Checks out"),
    ("doubled to 861", "doubled to 861 between 2019 and 2024: Checks out"),
    (
      "has risen for three years to 861",
      "rose every year, to 861, between 2021 and 2024: Checks out",
    ),
    (
      "grew fastest, from 420 to 861",
      "grew fastest, from 420 to 861, between 2019 and 2024: Checks out",
    ),
    ("hit a record 861", "hit a record high of 861 in 2024: Not so"),
    ("rose to a record 900 in 2020", "hit a record high of 900 in 2020: Checks out"),
    ("in 2020 had 900, a high", "hit a record high of 900 in 2020: Checks out"),
    ("hit a three-year high of 861", "hit a 3-year high of 861 in 2024: Checks out"),
    ("has the most, with 861", "ranked highest, with 861, in 2024: Checks out"),
    ("has the most, with a total of 860", "ranked highest, with 860, in 2024: Wrong figure"),
  ] {
    expect york(text) == expected
  }
}

test "a figure within a claim is refused if it's for no period, or could be something else" {
  for text in [
    "slumped to 861",
    "rose to 861%",
    "rose by up to 71",
    "rose close to 900",
    "grew at 71",
    "rose by a record 71",
    "rose 9% to a record 861",
    "doubled to a record high of 861",
    "rose to 790 and to 861",
    "hit a record 861, up from 790",
    "had 420 in 2019 and doubled by 2024",
    "grew fastest, by 441",
    "rose to 861 a year",
    "rose to 861 thefts a year",
    "rose to 861 for the first time",
  ] {
    expect (text, york(text)) == (text, none)
  }
}

test "a figure alone that fits no form is refused" {
  for text in [
    "had 861%",
    "had 861 precent",
    "had 861 points",
    "had 2020",
    "had nearly 0",
    "was roughly -5",
    "had at most 900",
    "had up to 900",
    "was above 800",
    "had 861 since 2019",
    "had 861 in five years",
    "had 861 between 2019 and 2024",
    "had 861 a day",
    "had 861 every year",
    "had 861 more",
    "had a 861 slump",
    "had 861 of them",
    "had a third",
    "had 700 to 900",
    "topped nearly 800",
    "had 790 in 2023 and hit 861",
    "had 861.00001",
    "had 99999999999999 billion",
  ] {
    expect (text, york(text)) == (text, none)
  }
}

test judged {
  jobless_dip, "Unemployment rose 1.6 points to 6% in 2024"              => "Unemployment rose 1.6 percentage points to 6% between 2023 and 2024: Checks out"
  jobless_dip, "Unemployment rose to 6% in 2024"                         => "Unemployment rose to 6% between 2023 and 2024: Checks out"
  jobless_dip, "Unemployment hit 6%, the highest since 2020"             => "Unemployment hit a 4-year high of 6% in 2024: Checks out"
  jobless_dip, "Unemployment rose 6% in 2024"                            => "Unemployment rose 6% between 2023 and 2024: Not so"
  jobless_dip, "Unemployment rose 1.6% to 6% in 2024"                    => "Unemployment rose 1.6% to 6% between 2023 and 2024: Percent or points"
  jobless_dip, "Unemployment fell to a record 3.9% in 2022"              => "Unemployment hit a record low of 3.9% in 2022: Checks out"
  passengers, "Passengers rose 1.5m to 5.5m in 2023"                     => "Passengers rose by 1.5 million to 5.5 million between 2022 and 2023: Checks out"
  passengers_in_thousands, "Passengers rose 1.5m to 5.5m in 2023"        => "Passengers (thousands) rose by 1.5 million to 5.5 million between 2022 and 2023: Checks out"
  prices, "Rose from 2.3% in October to 2.6% in November"                => "Inflation rose from 2.3% to 2.6% between Oct 2024 and Nov 2024: Checks out"
  prices, "Rose from 2023 to 2024"                                       => none
  "Year,York,Hull | 2023,4%,5% | 2024,6%,5%", "York grew fastest, at 6%" => none
  jobless_dip, "Unemployment was 5% in 2021"                             => "Unemployment stood at 5% in 2021: Checks out"
  jobless_dip, "Unemployment was 5.0% in 2021"                           => "Unemployment stood at 5.0% in 2021: Wrong figure"
  jobless_dip, "Unemployment hit 6"                                      => "Unemployment stood at 6% in 2024: Checks out"
  jobless_dip, "Unemployment was 6 points"                               => none
  jobless_dip, "Unemployment was 6% of all"                              => none
  passengers, "Passengers hit 6.1 million"                               => "Passengers stood at 6.1 million in 2024: Checks out"
  passengers, "Passengers hit 6.10 million"                              => "Passengers stood at 6.10 million in 2024: Wrong figure"
  passengers, "Passengers hit 6,100,000"                                 => "Passengers stood at 6,100,000 in 2024: Wrong figure"
  passengers_in_thousands, "Passengers hit 6.1 million"                  => "Passengers (thousands) stood at 6.1 million in 2024: Checks out"
  passengers_in_thousands, "Passengers hit 6,140"                        => "Passengers (thousands) stood at 6,140 in 2024: Checks out"
  "City,Balance | York,-£30 | Hull,£4", "York was -£30"                  => "Balance in York stood at -£30: Checks out"
}

test "a figure can be followed by the table's own units" {
  (label, kind, text, worded) = each(
    ("meters", Kind.average, "6m", "6 meters"),
    ("years", Kind.average, "6 years", "6 years"),
    ("points", Kind.total, "6 points", "6 points"),
    ("% of the workforce", Kind.percentage, "6% of the workforce", "6%"),
  )
  table = Sheet { ..sheet_of("Year,Level | 2024,6"), units: Units { label, kind } }
  expect judged_in(table, "It was {text}") == "Level stood at {worded} in 2024: Checks out"
}

test "a number that could be a figure is a size only if the words round it say so" {
  for text in [
    "rose 71", "rose by 71", "rose sharply by 71", "rose a further 71", "was up 71", "was 71 up",
    "had 71 more, a rise", "saw a rise of 71", "saw a 71 rise", "is 71 higher",
    "increased a total of 71",
  ] {
    expect (text, york("{text} in 2024")?.cut_text(" | ").0)
      == (text, some("rose by 71 between 2023 and 2024: Checks out"))
  }

  for text in [
    "rose to an estimated 71", "rose, totalling 71", "rose (71)", "rose: 71", "rose on 71",
    "rose towards 71", "rose and totalled 71", "'s 71 is up", "rose to an estimated 9%",
    "had 9%, up on 2023",
  ] {
    expect (text, york("{text} in 2024")) == (text, none)
  }

  for text in ["rose, with 71", "had 71, up on 2023", "was 71, higher than in 2023"] {
    expect york("{text} in 2024") == "rose to 71 between 2023 and 2024: Wrong figure"
  }
}

test "a figure that can't be read isn't left out of the claim" {
  figure = each(
    "2tn",
    "861ish",
    "US$861",
    "c.861",
    "861+",
    "800-900",
    "1,23",
    "ninety",
    "a hundred",
    "millions",
    "a sixth",
    "3 years",
  )
  for frame in [
    "rose to #",
    "doubled to nearly #",
    "hit a record high of #",
    "has the most, with #",
  ] {
    if figure == "3 years" and not frame.contains("to") { continue }
    expect york(frame.replace("#", figure)) is none
  }
}

const clutter = "rose up fell doubled fastest record high most had was hit topped by to from at with of a the and in on than nearly under minus total estimated totalling , ( 2023 year last 9% 71 half"

test "whatever is round a number, it's tested as a figure, or as a size after a change, or refused" (
  before: List<u8>,
  after: List<u8>,
) {
  words = clutter.words().list()
  [lead, rest] = [before, after].map(
    picks => picks.first_items(5).map(pick => words[Int(pick) % words.size]).join(" ")
  )[..] else return
  statement = headline.read("York {lead} 777 {rest}", sheet_of(two_towns)).statement catch _ {
    return
  }

  is_figure = statement.parts()
    .any(part => part.check is :level(_, quote) and quote.number.amount.units.abs() == 7_770_000)
  is_size = statement.check.stated()?.amount == 777

  // "777 year" is a stretch of time, and "777 half" and "777 and a half" are other numbers.
  next = rest.words().filter(word => word is not "," | "(").join(" ")
  is_other =
    ["year", "half", "and half", "and a half", "and 71 half"].any(it => next.starts_with(it))
  expect is_figure != is_size or is_other and not is_figure
  if is_size {
    expect lead.words().list().last() is not some("to" | "from" | "at" | "hit")
  }
}

fn crossed(text: Str) -> Text? { york(text) }

test crossed {
  "passed 800 in 2024"             => "rose above 800 in 2024: Checks out"
  "climbs back above 0.8k"         => "rose above 0.8 thousand in 2024: Checks out"
  "fell below 700 in 2021"         => "fell below 700 in 2021: Checks out"
  "passed 790 last year"           => "rose above 790 in 2024: Checks out"
  "passed 790 in 2023"             => "rose above 790 in 2023: Not so"
  "passed 700 in 2024"             => "rose above 700 in 2024: Not so"
  "passed 400 in 2019"             => "rose above 400 in 2019: Missing figures"
  "passed 800, hitting 861"        => "rose above 800, to 861, in 2024: Checks out"
  "rose above 800 from 780 to 861" => "rose above 800, from 780 to 861, in 2024: Wrong figure"
  "passed 800 for the first time"  => none
  "passed 800 by 2024"             => none
  "passed 800 since 2019"          => none
  "passed nearly 800"              => none
  "passed 800, a record high"      => none
  "passed 800, up 9%"              => none
  "rose below 900"                 => none
  "fell and passed 700"            => none
  "rose, staying above 700"        => none
  "fell to below 700 in 2021"      => none
}

fn per_person(text: Str) -> Text? { york(text) }

test per_person {
  "had 410 per 100,000 people"                => "stood at 410 per 100,000 people in 2024: Checks out"
  "had 376 thefts per 100k in 2023"           => "stood at 376 per 100,000 people in 2023: Checks out | thefts"
  "had under 0.005 per head"                  => "stood at less than 0.005 per person in 2024: Checks out"
  "had 4.1k per million residents"            => "stood at 4.1 thousand per 1,000,000 people in 2024: Checks out"
  "had 861 per 100,000 people"                => "stood at 861 per 100,000 people in 2024: Wrong figure"
  "has the most per person, at 4.1 per 1,000" => "ranked highest per person, with 4.1 per 1,000 people, in 2024: Checks out"
  "has the most, at 4.1 per 1,000"            => "ranked highest, with 4.1 per 1,000 people, in 2024: Checks out"
  "had 861, the most per person"              => "ranked highest per person, with 861, in 2024: Checks out"
  "has the most per 1,000 people, with 4.1"   => none
  "has the highest rate, at 861"              => none
  "had 4.1 per 1,000 homes"                   => none
  "had 861 per month"                         => none
  "had 861, per person"                       => none
  "rose to 410 per 100,000 people"            => none
  "rose from 376 per 100,000 people"          => none
  "passed 400 per 100,000 people"             => none
  "hit a record 410 per 100,000 people"       => none
}

test "where the table's own figures are that rate, it's their unit, in any claim" {
  units = each(
    Units { label: "per 100,000 people" },
    Units { label: "thefts per 100,000", kind: :average },
    Units { measure: "Thefts (per 100k)" },
  )
  sheet = Sheet { ..sheet_of(two_towns), units }
  rate = each("per 100,000 people", "per 100,000", "per 100k residents")
  for text in ["had 861", "rose since 2019 from 420 to 861", "passed 800", "has the most, at 861"] {
    expect judged_in(sheet, "York {text} {rate}") == judged_in(sheet, "York {text}")
    expect (judged_in(sheet, "York {text}") else "").ends_with("Checks out")
  }

  expect (judged_in(sheet, "York had 4.1 per 1,000 people") else "").ends_with("Can't be checked")
}

test "a rate for something else is a unit too, but isn't one for people" {
  sheet = Sheet { ..sheet_of(two_towns), units: Units { label: "deaths per 1,000 births" } }
  expect judged_in(sheet, "York had 861 per 1,000 {each("births", "in 2024")}")
    == "York stood at 861 deaths per 1,000 births in 2024: Checks out"
  expect (judged_in(sheet, "York had 861 per 1,000 people") else "").ends_with("Can't be checked")
}

test "a figure changes nothing about how the rest of a claim is read, wherever it's put" {
  sheet = sheet_of(two_towns)
  (said, figure) = each(
    ("rose", "to 777"),
    ("rose 9%", "from 666 to about 777"),
    ("fell by 71", "to under 0.7k"),
    ("doubled", "to 777"),
    ("rose every year", "to 777"),
    ("grew fastest", "from 666 to 777"),
    ("hit a record high", "of 777"),
    ("is highest", "at 777"),
    ("has the most", "with 777"),
  )
  for date in [
    "",
    "in 2022",
    "since 2020",
    "by 2022",
    "this year",
    "last year",
    "year on year",
    "over three years",
    "in the past three years",
    "for three years",
    "in a decade",
    "between 2020 and 2023",
    "on 2021",
    "from 2020 to 2023",
    "compared with 2021",
    "on a year ago",
    "during 2022",
    "2020-2023",
  ] {
    plain = rest_of("York {said} {date}", sheet)
    for text in ["{said} {figure} {date}", "{said} {date}, {figure}", "{said} {figure}, {date}"] {
      // "Of" has to be next to its high.
      if text.contains(", of") { continue }
      expect (text, rest_of("York {text}", sheet)) == (text, plain)
    }
  }
}

fn rest_of(text: Str, sheet: Sheet) -> Heard? {
  found = headline.read(text, sheet) catch _ { return none }
  Heard { ..found, statement: found.statement.rest() }
}

test "an m is millions unless the table is in meters" {
  expect judged("Year,Smart meters | 2024,6140000", "It hit 6.1m")
    == "Smart meters stood at 6.1 million in 2024: Checks out"
  expect judged("Year,Depth (metres) | 2024,6.14", "It hit 6.1m")
    == "Depth (metres) stood at 6.1 in 2024: Checks out"
}

test "nor is one after a verb that the page doesn't know" {
  expect york("rose and totalled {each("2tn", "861ish", "ninety", "US$861")}") is none
  expect york("rose from 3 years to 861") is none
}

test "a name with a digit, or a heading's thousands, isn't taken for an unread figure" {
  expect york("rose after 5G came") == "rose between 2019 and 2024: Checks out | after 5g came"
  expect judged(passengers_in_thousands, "In thousands, passengers rose")
    == "Passengers (thousands) rose between 2022 and 2024: Checks out"
}

test "higher growth of 1.1% isn't a rise of 1.1%" {
  expect judged("Year,Growth | 2023,0.4% | 2024,1.1%", "It had higher growth of 1.1% in 2024")
    is none
  expect judged("Year,Thefts | 2023,790 | 2024,861", "It saw increased thefts of 71") is none
}

test "a number that the figures are said to be of is never a size, however they're described" (
  picks: List<u8>,
) {
  var sheet = sheet_of(jobless_dip)
  sheet.units.measure = each("unemployment", "growth")
  described = "[higher|lower|rising|falling|growing|increasing|increased|declining|decreased|dropping|shrinking]"
  text = drawn(
    "It [had|saw|saw a|hit a] [|sharply] {described} # [|rate|level|total] of [|just|nearly] [7.7|7.7%] [|in 2024|since 2021]",
    picks,
  )
  size = headline.read(text.replace("#", sheet.units.measure), sheet).statement.check
      .stated() catch _ {
    none
  }

  expect (text, size) == (text, none)
}
