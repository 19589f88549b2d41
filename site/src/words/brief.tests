import ../rules/helpers { about, between, highest, sheet_of }
import ../rules/request { Details }
import ../rules/sheet { Sheet, Units }

test "the text has each statement with its rows, and each claim that's held back with the reason" {
  sheet = sheet_of("Year,York,Hull | 2022,40,90 | 2023,50, | 2024,80,99")
  var request = Request(Sheet { ..sheet, units: Units { measure: "thefts", label: "reports" } })
  request.details = Details {
    story: "crime",
    source: "Police",
    reporter: "Ann",
    notes: "Two columns.",
  }

  request.approve(request.add(about("York", :multiple(between(2022, 2024), :plain, :doubled))))
  request.add(about("York", :rank(2024, :in_total, highest)))
  request.add(about("Hull", :rank(2024, :in_total, highest)))
  expect draw_up(request).text() == """
    CHART REQUEST: Crime

    Reporter: Ann
    Period: 2022 to 2024
    Units: reports
    Source: Police

    Notes: Two columns.

    THE CHART SHOULD SAY

    Thefts in York doubled between 2022 and 2024
    It went from 40 in 2022 to 80 in 2024, a rise of 40, or 100%.
      Name | 2022 | 2024 | Change
      York | 40 | 80 | +100%

    THE CHART SHOULD NOT SAY

    York ranked highest for total thefts in 2024
    York (80) is beaten by Hull (99).
      Name | 2024
      Hull | 99
      York | 80

    Hull ranked highest for total thefts in 2024
    This matches the numbers, but it hasn't been approved.

    GAPS IN THE DATA
    Hull has no figure for 2023.
    """
}

test "a brief says what it still needs" {
  request = Request(sheet_of("City,Thefts | York,4"))
  expect lacking(request) == ["the units", "a source", "a period", "an approved claim"]
}
