import ../rules/helpers { about, between, exactly, highest, sheet_of, ticked }
import ../rules/period { Span }
import ../rules/statement { Number }

fn labels(marks: [Mark]) -> List<Text> { marks.map(mark => "{mark.label}@{mark.at}") }

test "the line breaks at a missing year, and the gap is as wide as that year" {
  drawn = plot(
    about("A", :record(2024, :ever, highest)),
    sheet_of("Year,A | 2020,10 | 2021,40 | 2023,20 | 2024,30"),
  )
  expect drawn.runs == [
    [Point { x: 10, y: 75 }, Point { x: 30, y: 0 }],
    [Point { x: 70, y: 50 }, Point { x: 90, y: 25 }],
  ]
  expect drawn.gaps == [Gap { left: 40, width: 20 }]
  expect drawn.ticks.map(tick => tick.label) == ["0", "10", "20", "30", "40"]
  expect drawn.guide == Mark { at: 25, label: "2024 level" }
  expect drawn.callouts.map(callout => (callout.label, callout.is_against))
    == [("30", false), ("40", true)]
}

test "a claim that reaches back before the table shows those years as a gap" {
  drawn = plot(about("A", :record(2024, :last(4), highest)), sheet_of("Year,A | 2023,1 | 2024,2"))
  expect drawn.gaps == [Gap { left: 0, width: 50 }]
  expect labels(drawn.periods) == ["2021@12.5", "2022@37.5", "2023@62.5", "2024@87.5"]
}

test "the scale has room for what doubling would take" {
  drawn = plot(
    about("A", :multiple(between(2020, 2021), :plain, :doubled)),
    sheet_of("Year,A | 2020,£2000000 | 2021,£2500000"),
  )
  expect drawn.ticks.map(tick => tick.label) == ["£0", "£1m", "£2m", "£3m", "£4m"]
  expect drawn.guide == Mark { at: 0, label: "Double is £4,000,000" }
}

test "every point is inside the plot" (values: [Amount?; 3], is_rate: Bool) {
  var sheet = sheet_of("Year,A | 2020,1 | 2022,1")
  sheet.units.kind = if is_rate { :average } else { :total }
  for at, value in values {
    sheet.set(
      :figure("A", 2020 + at),
      if value is some(number) { :number(number) } else { :other("") },
    )
  }

  drawn =
    plot(about("A", :multiple(between(2020, 2022), :plain, each(:quadrupled, :halved))), sheet)
  expect drawn.runs.all(run => run.all(point => 0 <= point.x <= 100 and 0 <= point.y <= 100))
  expect drawn.runs.sum(run => run.size) == values.count(value => value is not none)
}

test "labels that are close together go on opposite sides of the line" {
  drawn = plot(
    about("A", :record(2024, :ever, highest)),
    sheet_of("Year,A | 2000,1 | 2023,100 | 2024,99"),
  )
  expect drawn.callouts.map(callout => (callout.label, callout.is_below))
    == [("99", true), ("100", false)]
}

test "a line that's crossed is drawn in the table's units, with the figures on each side of it" {
  line = Number { amount: 6, magnitude: :million }
  drawn = plot(
    about("A (thousands)", :crossing(2024, :up, line)),
    sheet_of("Year,A (thousands) | 2022,1000 | 2023,4000 | 2024,8000"),
  )
  expect drawn.guide == Mark { at: 25, label: "6 million" }
  expect drawn.callouts.map(callout => callout.label) == ["4,000", "8,000"]
}

test "a wrong figure is marked, as well as what contradicts the rest" {
  statement = Statement { ..about("A", :record(2024, :ever, highest)), last: exactly(31) }
  drawn = plot(statement, sheet_of("Year,A | 2022,40 | 2023,20 | 2024,30"))
  expect drawn.callouts.map(callout => (callout.label, callout.is_against))
    == [("30", true), ("40", true)]
}

test "a record's gap has no dot in it, though the box is ticked" {
  sheet = ticked("Year,A | 2019,40 | 2022,10 | 2023,20")
  drawn = plot(about("A", :record(2023, :last(4), highest)), Sheet {
    ..sheet,
    stated: Span { first: 2020, last: 2023 },
  })

  expect drawn.callouts.map(callout => (callout.label, callout.point))
    == [("20", Point { x: 87.5, y: 0 })]
  expect drawn.runs == [[Point { x: 62.5, y: 50 }, Point { x: 87.5, y: 0 }]]
  expect drawn.gaps == [Gap { left: 0, width: 50 }]
}
