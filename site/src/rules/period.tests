test "periods are read in their usual spellings" {
  expect Cadence.yearly.read(each("2024", " FY2024", "2024*")) == 2024
  expect Cadence.split_year.read(each("1999/00", "1999-2000", "FY 1999–00")) == 1999
  expect Cadence.quarterly.read(each("Q2 2024", "2024Q2", "2024-q2")) == 2024 * 4 + 1
  expect Cadence.monthly.read(each("Sept. 2024", "2024-09", "9/2024", "2024-09-01"))
    == 2024 * 12 + 8
}

test "other labels aren't periods" {
  cadence = each(Cadence.all)
  expect cadence.read(
    each("", "Year", "24", "1200", "2019-21x", "Q5 2024", "2024-13", "2024-03-15")
  ) is none
}

test "every label reads back" (year: u8, part: u8) {
  cadence = each(Cadence.yearly, Cadence.split_year, Cadence.quarterly, Cadence.monthly)
  period = (1900 + Int(year)) * cadence.per_year + Int(part) % cadence.per_year
  expect cadence.read(cadence.label(period)) == Period.of(period)
}

test "a span is two periods in order" {
  expect Cadence.yearly.read_span(each("2015 to 2024", "2015–2024", "2015 - 2024"))
    == Span { first: 2015, last: 2024 }
  expect Cadence.split_year.read_span("2015-16-2019-20") == Span { first: 2015, last: 2019 }
  expect Cadence.yearly.read_span(each("2024 to 2015", "lately", "2015 to")) is none
}
