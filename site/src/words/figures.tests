import ../rules/evidence { growth, per_person }
import ../rules/helpers { between, highest, sheet_of }

test "a near miss gets the decimal places that show it" {
  sheet = sheet_of("Year,A | 2020,10000 | 2021,19996")
  entry = growth(sheet, "A", 2020, 2021)
  expect style_for(:multiple(between(2020, 2021), :plain, :doubled), [entry], sheet).result(entry)
    == "+99.96%"
  expect style_for(:change(between(2020, 2021), :up, none), [entry], sheet).result(entry)
    == "+100.0%"
}

test "rates that differ are never written the same" {
  sheet = sheet_of("City,2024,Population | A,1231,100000 | B,1234,100000")
  entries = ["A", "B"].map(name => per_person(sheet, name, 2024))
  style = style_for(:rank(2024, :per_person, highest), entries, sheet)
  expect entries.map(entry => style.result(entry)) == ["12.31", "12.34"]
  expect style.per_people() == "per 1,000 people"
}

test "figures carry their symbol, and percentages change by points" {
  sheet = sheet_of("Year,A | 2020,6.5% | 2021,4%")
  entry = growth(sheet, "A", 2020, 2021)
  style = style_for(:streak(between(2020, 2021), :down), [entry], sheet)
  expect (style.figure(4), style.result(entry)) == ("4.0%", "-38.5%")
  expect style.distance(entry) == "2.5 percentage points"
  expect with_symbol("-1,200", Units { label: "£" }) == "-£1,200"
}

expect listed(["A", "B", "C"]) == "A, B and C"
expect listed(["A", "B", "C", "D"], most: 2) == "A, B and 2 more"

test "a figure that's shown reads back exactly, in any units" (figure: Amount, kind: sheet.Kind) {
  units = Units { label: each("", "£", "reports"), kind }
  for decimals in 0..=amount.places {
    style = Style {
      units,
      magnitudes: heading.magnitudes(units),
      decimals,
      ratio_decimals: 1,
      people: 1,
    }

    expect amount.read(style.figure(figure)) == figure
  }
}
