import ../rules/helpers { sheet_of }
import ../rules/judge { judge }
import ./headline { Heard }
import ./hearing { heard, reply_in }
import ./samples { drawn, prices, thefts }

// A table of that cadence whose stated period is somewhere in and round its own.
fn stated_within(cadence: Cadence, start: u8, length: u8) -> Sheet {
  first = 2018 * cadence.per_year
  table = "Period,Rain | {cadence.label(first + 5)},1 | {cadence.label(first + 40)},2"
  from = first + Int(start) % 30
  Sheet { ..sheet_of(table), stated: Span { first: from, last: from + Int(length) % 30 } }
}

fn filled_with(frame: Str, date: Str, sheet: Sheet) -> Heard? {
  headline.read(frame.replace("#", date), sheet) catch _ { none }
}

const frames: List<Text> = [
  "Rain fell in #", "In #, rain was up 5%", "Rain has doubled since #", "#'s rain hit a record low",
  "Rain rose by a third on #", "Rain had halved by #", "Rain highest in 2 years in #",
]

const months =
  "January February March April May June July August September October November December"

test "a month with no year is read as the latest in the stated period" (
  start: u8,
  length: u8,
  pick: u8,
) {
  sheet = stated_within(:monthly, start, length)
  frame = frames[Int(pick) % frames.size]
  for name in months.words() {
    latest = sheet.stated.periods()
      .map(period => sheet.cadence.label(period))
      .last_where(label => label.starts_with(name.first_bytes(3)))
    expected = if latest is some(date) { filled_with(frame, date, sheet) } else { none }
    expect filled_with(frame, name, sheet) == expected
    expect filled_with(frame, name.first_bytes(3), sheet) == expected
  }
}

test "this year, quarter or month is read as the period's last date" (
  start: u8,
  length: u8,
  pick: u8,
) {
  cadence = each(Cadence.yearly, Cadence.split_year, Cadence.quarterly, Cadence.monthly)
  sheet = stated_within(cadence, start, length)
  frame = frames[Int(pick) % frames.size]
  for unit in ["year", "quarter", "month"] {
    expect filled_with(frame, "this {unit}", sheet)
      == if unit == cadence.noun {
        filled_with(frame, cadence.label(sheet.stated.last), sheet)
      } else {
        none
      }
  }
}

const quarters = "Quarter,Sales | Q1 2023,1 | Q4 2024,2"
const undated = "City,Thefts | York,5 | Hull,4"

test heard {
  prices, "Rose between sept. and november"     => "Inflation rose between Sep 2024 and Nov 2024"
  prices, "Rose in November of 2023"            => "Inflation rose between Oct 2023 and Nov 2023"
  prices, "Rose in November 0.3 points"         => "Inflation rose 0.3 percentage points between Oct 2024 and Nov 2024"
  prices, "Inflation may have fallen"           => "Inflation fell between Aug 2024 and Dec 2024 | may"
  quarters, "Rose in November"                  => "Sales rose between Q1 2023 and Q4 2024 | november"
  quarters, "Rose in the final quarter"         => "Sales rose between Q1 2023 and Q4 2024 | final quarter"
  quarters, "Rose 5% over three quarters"       => "Sales rose 5% between Q1 2024 and Q4 2024"
  quarters, "Up 5% quarter on quarter"          => "Sales rose 5% between Q3 2024 and Q4 2024"
  quarters, "Rose for a third quarter in a row" => "Sales rose every quarter between Q1 2024 and Q4 2024"
  thefts, "York rose in the first half of 2022" => "York rose between 2021 and 2022 | first half"
  thefts, "York lowest between 2019 and 2021"   => "York hit a 3-year low in 2021"
  thefts, "York lowest in 2021 since 2019"      => "York hit a 2-year low in 2021"
  undated, "York has the most this year"        => "York ranked highest for Thefts | year"
  undated, "York had the most last year"        => "York ranked highest for Thefts | last year"
}

test "a date that can't be tested as it's given is refused" {
  (table, text) = each(
    (prices, "Rose in November last year"),
    (prices, "Rose in Nov 23"),
    (prices, "Rose in Nov '23"),
    (prices, "Rose on 15 November"),
    (prices, "Rose during 2024"),
    (prices, "Rose in November this year"),
    (quarters, "Rose in the third quarter"),
    (quarters, "Rose in the 1st quarter of 2024"),
    (thefts, "York rose two years ago"),
    (thefts, "York rose in half a decade"),
    (thefts, "York rose in a year and a half"),
    (thefts, "York highest in a quarter of a century"),
    (thefts, "York highest in thirty-five years"),
    (thefts, "York rose over 3 weeks"),
  )
  expect heard(table, text) is none
}

test "a date that's compared with is where the change starts" {
  comparison =
    each("than in 2020", "than it was in 2020", "from its 2020 level", "on their 2020 levels")
  expect heard(thefts, "York is a third higher {comparison}")
    == "York rose 33% between 2020 and 2024"
}

test "a multiple of an earlier level starts from it" {
  expect heard(thefts, "York is double {each("its 2020 level", "what it was in 2020")}")
    == "York doubled between 2020 and 2024"
}

test "this decade isn't the last ten years" {
  expect heard(thefts, "York rose this decade") == "York rose between 2019 and 2024 | decade"
}

const leads: List<(Text, Bool)> = [
  ("for", true),
  ("for the past", true),
  ("for the last", true),
  ("for at least", true),
  ("for over", true),
  ("for at least the past", true),
  ("for more than", true),
  ("over", false),
  ("over the past", false),
  ("in", false),
  ("in the last", false),
]

test "a rise for some periods checks out just if each one rose, and over them just if the ends did" (
  figures: [u8; 5],
  pick: u8,
) {
  cadence = each(Cadence.yearly, Cadence.split_year, Cadence.quarterly, Cadence.monthly)
  (verb, sign) = each(("has risen", 1), ("has been falling", -1))
  rows = List.filled_by(5, at => "{cadence.label(2020 * cadence.per_year + at)},{figures[at]}")
  sheet = sheet_of("Period,Rain | {rows.join(" | ")}")
  count = 2 + Int(pick) % 3
  last = figures[4 - count..].map(figure => sign * Int(figure))
  for (lead, is_streak) in leads {
    found = headline.read("Rain {verb} {lead} {count} {cadence.noun}s", sheet)
    expect (judge(found.statement, sheet) == :confirmed)
      == if is_streak {
        every at in 0..count { last[at] < last[at + 1] }
      } else {
        last[0] < last[count]
      }
  }
}

test "with a size or a record, for says only how far back" {
  expect heard(thefts, "York is up 25% for the past three years")
    == "York rose 25% between 2021 and 2024"
  expect heard(thefts, "York rose to its highest for five years")
    == "York hit a 5-year high in 2024"
  expect heard(thefts, "York grew fastest for five years")
    == "York grew fastest between 2019 and 2024"
  expect heard(thefts, "York has risen for five years to its highest level") is none
}

test "any change by a date starts with the stated period, unless it gives a start" (
  start: u8,
  length: u8,
  pick: u8,
) {
  cadence = each(Cadence.yearly, Cadence.split_year, Cadence.quarterly, Cadence.monthly)
  sheet = stated_within(cadence, start, length)
  change = ["rose", "had doubled", "fell by 5%", "rose by a third", "grew fastest"][Int(pick) % 5]
  (first, last) = (sheet.stated.first, sheet.stated.last)
  at = max(first + Int(pick) % sheet.stated.size(), sheet.covered.first)
  date = cadence.label(at)
  for (text, from, to) in [
    ("Rain # by {date}", first, at),
    ("By {date}, rain #", first, at),
    ("Rain # by the end of {date}", first, at),
    ("Rain # by the start of {date}", first, at),
    ("Rain # by late {date}", first, at),
    ("Rain # by about {date}", first, at),
    ("Rain # by this {cadence.noun}", first, last),
    ("Rain # by last {cadence.noun}", first, last),
    ("Rain # from {cadence.label(at - 3)} by {date}", at - 3, at),
    ("Rain # in 2 {cadence.noun}s by {date}", at - 2, at),
    ("Rain # in {date}", at - 1, at),
  ] {
    between = "Rain # between {cadence.label(from)} and {cadence.label(to)}"
    expect filled_with(text, change, sheet)?.statement
      == filled_with(between, change, sheet)?.statement
  }
}

test "a change for each year by a date isn't read as the whole change" {
  expect heard(thefts, "York rose 60% annually by 2022") is none
}

fn verdict_on(text: Str, sheet: Sheet) -> Text {
  match judge(headline.read(text, sheet).statement, sheet) {
    :confirmed => "confirmed"
    :rejected(_) => "rejected"
    :unconfirmed(_, _) => "unconfirmed"
  }
}

test "with no date, a change to a figure is refused just if its two readings get different verdicts" (
  figures: [u8; 5],
  picks: List<u8>,
  start: u8,
) {
  cadence = each(Cadence.yearly, Cadence.split_year, Cadence.quarterly, Cadence.monthly)
  first = 2020 * cadence.per_year
  rows = List.filled_by(
    5,
    at => "{cadence.label(first + at)},{["1", "2", "3", ""][Int(figures[at]) % 4]},1",
  )
  stated = Span { first: first + Int(start) % 3, last: first + 3 + Int(start) / 3 % 2 }
  sheet = Sheet { ..sheet_of("Period,York,Hull | {rows.join(" | ")}"), stated }
  text = drawn(
    each(
      "York [rose|falls|is up] [|by 1|50%] [to 2|to 3|from 1|to 2 from 3|from 1 to under 3]",
      "York [hit|is at] [1|2|3], [up|down] [|100%|from 2]",
    ),
    picks,
  )
  [whole, step] = [stated.first, stated.last - 1].map(
    from => reply_in(sheet, "{text} between {cadence.label(from)} and {cadence.label(stated.last)}")
  )[..] else panic("there are two")
  found = reply_in(sheet, text)
  if verdict_on(whole, sheet) == verdict_on(step, sheet) {
    expect found == whole
  } else {
    expect found != whole and found.contains("“{whole}”") and found.contains("“{step}”")
  }

  for other in [
    "doubled to 2",
    "halved from 2",
    "rose every {cadence.noun} to 3",
    "grew fastest, to 3",
    "rose 50%",
    "fell",
  ] {
    expect reply_in(sheet, "York {other}")
      .ends_with("between {cadence.label(stated.first)} and {cadence.label(stated.last)}")
  }
}
