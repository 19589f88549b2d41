test "tabs, commas, semicolons, bars and spaces all separate cells" {
  text = each(
    "Year\tEast Ham\n2020\t1,200\n",
    "Year,East Ham\r\n2020,\"1,200\"",
    "Year; East Ham\n\n2020; 1,200",
    "| Year | East Ham |\n|---|--:|\n| 2020 | 1,200 |",
    "Year   East Ham\n2020      1,200",
  )
  expect split(text).rows == [["Year", "East Ham"], ["2020", "1,200"]]
}

test "a title and a footnote are set aside, but a row with no figures is kept" {
  found = split("Table 4\t\t\n\tA\tB\n2020\n2021\t1\t2\nSource: the council\t\t")
  expect found.rows == [["", "A", "B"], ["2020", "", ""], ["2021", "1", "2"]]
  expect found.skipped == ["Table 4", "Source: the council"]
}

test "a comma inside a number can't push its digits into the next column unnoticed" {
  expect split("Year,A,B\n2020,1,200,7\n2021,900,8") fails Unreadable { .. }
}

test "text that isn't a table is refused" {
  expect split(each("", "hello", "Year,A", "Year,A\n2020,\"3")) fails Unreadable { .. }
}
