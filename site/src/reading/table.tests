fn figures(sheet: Sheet, name: Str) -> Text {
  sheet.extent()
    .periods()
    .map(period => {
      if sheet.amount(:figure(name, period)) is some(number) { amount.write(number) } else { "?" }
    })
    .join(" ")
}

fn refusal(text: Str) -> Text {
  _ = read(text) catch problem { return problem.reason }
  "accepted"
}

test "years down the side, along the top or stacked give the same figures, in order" {
  sheet = read(
    each(
      "Year,Leeds,York\n2022,3,n/a\n2019,1,5\n2020,2,6",
      "City,2019,2020,2022\nLeeds,1,2,3\nYork,5,6,",
      "City,Year,Thefts\nLeeds,2019,1\nLeeds,2020,2\nLeeds,2022,3\nYork,2020,6\nYork,2019,5",
    )
  ).sheet
  expect sheet.cadence == :yearly and sheet.covered == Span { first: 2019, last: 2022 }
  expect sheet.series.keys() == ["Leeds", "York"]
  expect (figures(sheet, "Leeds"), figures(sheet, "York")) == ("1 2 ? 3", "5 6 ? ?")
}

test "populations are found in a row or a column, and aren't figures" {
  sheet = read(
    each(
      "Year,Leeds,York\n2020,9,4\nPopulation,800,200",
      "City,2020,Population (2021)\nLeeds,9,800\nYork,4,200",
      "City,Residents,Thefts\nLeeds,800,9\nYork,200,4",
      "City,Thefts,Population\nLeeds,9,800\nYork,4,200",
    )
  ).sheet
  expect (figures(sheet, "York"), sheet.amount(:population("York"))) == ("4", 200)
}

test "figures that look like years are still figures" {
  sheet = read("City,Thefts,Fires\nLeeds,1990,3\nYork,2010,4").sheet
  expect sheet.cadence == :undated and figures(sheet, "York") == "2,010"
}

test "a table with no periods uses its first figures, and says what it left out" {
  pasted = read("City,Thefts,Fires\nLeeds,9,1\nYork,4,2\nTotal,13,3")
  expect pasted.sheet.units.measure == "Thefts"
  expect pasted.notes == ["Left out “Fires”."]
  expect pasted.sheet.series.values().map(series => series.is_ranked) == [true, true, false]
}

test "split years aren't taken for months" {
  expect read("Year,A\n2010-11,1\n2011-12,2\n2012-13,3").sheet.cadence == :split_year
  expect read("Month,A\n2011-11,1\n2011-12,2\n2012-01,3").sheet.cadence == :monthly
}

test "a decimal comma is noticed, and so is rounding" {
  pasted = read("Year\tA\n2020\t1.234\n2021\t2,55555")
  expect figures(pasted.sheet, "A") == "1,234 2.5556"
  expect pasted.notes.size == 2
  expect figures(read("Year\tA\n2020\t1,234\n2021\t2.5").sheet, "A") == "1,234 2.5"
}

test "percentages and money are noticed" {
  expect read("Year,Jobless\n2020,4.5%").sheet.units
    == Units { measure: "Jobless", label: "%", kind: :percentage }
  expect read("Year,A,B\n2020,£4,£5").sheet.units == Units { label: "£" }
  expect read("City,2020,2021,Change\nLeeds,4,5,25%").sheet.units.kind == :total
}

test "a table that could be misread is refused, with the reason" {
  expect refusal("Year,A\n2020,1\n2020,2") == "2020 is in the table twice."
  expect refusal("Year,A,A\n2020,1,2") == "“A” is in the table twice."
  expect refusal("City,Year,N\nYork,2020,1\nYork,2020,2") == "“York” has two figures for 2020."
  expect refusal(each("2019,1\n2020,2", "Leeds,1\nYork,2")) == no_headings
  expect refusal("Year,A\n2019 (est),9\n2020,1").starts_with("“2019 (est)” doesn't read as a year")
  expect refusal(each("Year,A\n2020,n/a", "City,Mayor\nYork,Ann")) == no_figures
  expect refusal("Month,A\nJan 1900,1\nJan 2020,2").starts_with("That's too much")
}

table Word | text: Str {
  blank    | ""
  year     | "2020"
  month    | "Mar 2021"
  name     | "Leeds"
  people   | "Population"
  number   | "4.5"
  dashes   | "---"
}

test "any table is either read or refused" (lines: List<List<Word>>) {
  text = lines.map(line => line.map(word => word.text).join(",")).join("\n")
  pasted = read(text) catch _ { return }
  expect pasted.sheet.fits()
}

test "populations in thousands or millions are turned into people" {
  heading = each("Population (000s),1500", "Pop. in millions,1.5", "Population mid-2000,1500000")
  expect read("Year,Leeds\n2020,9\n{heading}").sheet.amount(:population("Leeds")) == 1_500_000
}

test "a population's density or growth isn't a population" {
  pasted = read("City,Thefts,Population density\nLeeds,9,1400")
  expect pasted.sheet.amount(:population("Leeds")) is none
  expect pasted.notes == ["Left out “Population density”."]
}

test "a column of ranks or codes isn't taken for the names" {
  pasted = read("Rank,City,Thefts\n1,Leeds,9\n2,York,4")
  expect pasted.sheet.series.keys() == ["Leeds", "York"] and pasted.notes == ["Left out “Rank”."]
}

table Gap   | text: Str {
  blank     | ""
  space     | " "
  note      | "n/a"
  formula   | "#N/A"
  dash      | "-"
  long_dash | "—"
  rule      | "---"
  dots      | ".."
  star      | "*"
  percent   | "%"
  bound     | "<5"
}

type Entered = figure(u16) | gap(Gap)

// York's cell and Hull's, for each of five periods in a row. A period that's none is skipped.
type Drawn = [[Entered; 2]?; 5]

type Shape = down | newest_first | across | stacked

fn Entered.text(self) -> Text {
  match self {
    :figure(number) => "{number}"
    :gap(gap) => gap.text
  }
}

fn grid_of(drawn: Drawn, shape: Shape, cadence: Cadence) -> List<List<Text>> {
  var lines: List<List<Text>> = [["Date", "York", "Hull"]]
  var stacked: List<List<Text>> = [["City", "Date", "Thefts"]]
  for offset, row in drawn {
    cells = row else continue
    label = cadence.label(2020 * cadence.per_year + offset)
    lines.insert(if shape == :newest_first { 1 } else { lines.size }, [
      label,
      cells[0].text(),
      cells[1].text(),
    ])
    stacked.push(["York", label, cells[0].text()])
    stacked.push(["Hull", label, cells[1].text()])
  }

  match shape {
    :down | :newest_first => lines
    :across => List.filled_by(3, column => lines.map(line => line[column]))
    :stacked => stacked
  }
}

test "in any shape of paste, each gap is missing and each figure is in its place" (drawn: Drawn) {
  shape = each(Shape.all)
  cadence = each(Cadence.yearly, Cadence.split_year, Cadence.quarterly, Cadence.monthly)
  start = 2020 * cadence.per_year
  has_a_figure = drawn.any(row => row is some(cells) and cells.any(cell => cell is :figure(_)))
  kept = drawn.filter_map(row => row)
  is_marked = [0, 1].map(column => kept.any(cells => cells[column] == :gap(:percent)))
  is_mixed = is_marked.has(true)
    and [0, 1].any(
      column => not is_marked[column] and kept.any(cells => cells[column] is :figure(_))
    )
  for (edge, separator) in [("", "\t"), ("", ","), ("", ";"), ("|", " | ")] {
    text =
      grid_of(drawn, shape, cadence).map(line => "{edge}{line.join(separator)}{edge}").join("\n")
    if not has_a_figure {
      expect refusal(text)
        .starts_with(if drawn.any(row => row is not none) { no_figures } else { "A table needs a" })
      continue
    }

    if is_mixed {
      expect refusal(text).contains("is marked as percentages")
      continue
    }

    sheet = read(text).sheet
    expect sheet.cadence == cadence and sheet.series.keys() == ["York", "Hull"]
    for offset, row in drawn {
      if row is not none { expect sheet.covered.has(start + offset) }
      for column, name in ["York", "Hull"] {
        expect sheet.amount(:figure(name, start + offset))?.units
          == if row is some(cells) and cells[column] is :figure(number) {
            some(Int(number) * 10_000)
          } else {
            none
          }
      }
    }
  }
}

// What a source may put in front of a label, and after it.
const marks: List<(Text, Text)> = [
  ("*", ""), ("* ", ""), ("**", ""), ("†", ""), ("\u{200e}", ""), ("(", ")"), ("c.", ""),
  ("Est. ", ""), ("Year to ", ""), ("", "*"), ("", " [a]"),
]

// The lines of a table, with one of its labels marked.
fn marked(drawn: Drawn, shape: Shape, cadence: Cadence, label: Str, pick: u8) -> Text {
  (front, back) = marks[Int(pick) % marks.size]
  grid_of(drawn, shape, cadence)
    .map(line => line.map(cell => if cell == label { "{front}{cell}{back}" } else { cell }))
    .map(line => line.join(","))
    .join("\n")
}

test "however a period is marked, it's in the table or the paste is refused" (
  drawn: Drawn,
  pick: u8,
) {
  cadence = each(Cadence.yearly, Cadence.split_year, Cadence.quarterly, Cadence.monthly)
  shape = each(Shape.down, Shape.newest_first, Shape.across)
  periods = List
    .filled_by(5, at => at)
    .filter(at => drawn[at] is not none)
    .map(at => 2020 * cadence.per_year + at)
  if periods.size < 2 { return }
  for period in periods {
    pasted = read(marked(drawn, shape, cadence, cadence.label(period), pick)) catch _ { continue }
    expect pasted.sheet.series["York"].cells.keys().sorted() == periods
  }
}

test "however a name is marked, its figures are in the table" (drawn: Drawn, pick: u8) {
  shape = each(Shape.all)
  plain = read(marked(drawn, shape, :yearly, "none of them", pick)).sheet catch _ { return }
  for name in ["York", "Hull"] {
    // With nothing beside it, a starred last line can't be told from a footnote.
    is_bare = plain.series[name].cells.all((_, cell) => cell == :other(""))
    if is_bare and name == "Hull" and shape == :across { continue }
    expect read(marked(drawn, shape, :yearly, name, pick)).sheet.series.values()
      == plain.series.values()
  }
}

// If such a row were left out, a record would be confirmed on the periods after it.
test "a period with a note beside it is never left out" {
  (noted, next) =
    each(("Q1 2019 (est)", "Q2 2019"), ("Jan 2019p", "Feb 2019"), ("FY2019 [a]", "FY2020"))
  expect refusal("Date,A\n{noted},n/a\n{next},1").starts_with("“{noted}” doesn't read as")
  expect refusal("City,{noted},{next}\nA,n/a,1").starts_with("“{noted}” doesn't read as")
  expect read("Date,A\n{next},1\nChange since {next},0").notes
    == ["Left out “Change since {next}”."]
}

test "a starred year isn't a footnote" {
  pasted = read("Year,A\n*2019,n/a\n2020,1\n2021,2\n*Not counted\n* 2019, as above")
  expect figures(pasted.sheet, "A") == "? 1 2" and pasted.notes.size == 2
}

test "a blank isn't filled by the figure beside it" {
  expect refusal("Year,A,B\n2020,1,200,\n2021,900,800").starts_with("The row “2020” has more cells")
  expect refusal("      York  Hull\n2023        5\n2024  3") != "accepted"
  expect refusal("Year,A,B\n2020,1,200,\n2021,900,800,").starts_with("The row “2020” has more")
  expect figures(read("Year,A,B\n2020,1,200,\n2021,900,80,").sheet, "B") == "200 80"
  expect figures(read("   Month  Rain\nJan 2024     5").sheet, "Rain") == "5"
}

test "figures that look like years aren't taken for them under a heading of another cadence" {
  sheet = read("Date,2022/23,2024/25\nYork,1600,0\nHull,1600,0").sheet
  expect sheet.cadence == :split_year and figures(sheet, "York") == "1,600 ? 0"
}

test "a starred name isn't a footnote" {
  expect read("City,Thefts\n*York,9\nHull,4\n*Bath,n/a\n*Provisional").sheet.series.keys()
    == ["*York", "Hull", "*Bath"]
}

test "a period with something in front of it is never left out" {
  (noted, next) = each(("Est. 2019", "2020"), ("(2019)", "2020"), ("Dec-19", "Jan 2020*"))
  expect refusal("Date,A\n{noted},9\n{next},1").starts_with("“{noted}” doesn't read as")
}

test "a column that isn't a period is still left out" {
  label = each(
    "Change 2019-20",
    "% change (2019 to 2020)",
    "Rate per 10,000",
    "Area (km2)",
    "Population 2011",
  )
  expect read("City,2019,2020,Population,\"{label}\"\nYork,1,2,3,4").notes
    == ["Left out “{label}”."]
}

test "a blank isn't filled by the figure beside it when every row is too long" {
  text = each("Year,A,B\n2020,1,200,\n2021,1,900,", "Year,A,B\n2020,1,200,,\n2021,5,6,")
  expect refusal(text).starts_with("The row “2020” has more cells")
}

// Each row has a figure for A, and may have one for B.
test "a CSV with unquoted commas in its numbers is read rightly or refused" (
  drawn: [(u16, u16?); 2],
  has_spare_commas: Bool,
) {
  var text = "Year,A,B"
  for at, (first, second) in drawn {
    text.add(
      "\n{2020 + at},{Int(first).with_commas()},{second.map(it => Int(it).with_commas()) else ""}"
    )
    if has_spare_commas { text.add(",") }
  }

  sheet = read(text).sheet catch _ {
    // Before a spare comma, "1,200" may be one figure or two.
    largest = if has_spare_commas { 99 } else { 999 }
    expect drawn.any(((first, second)) => Int(max(first, second else 0)) > largest)
    return
  }

  for at, (first, second) in drawn {
    expect sheet.amount(:figure("A", 2020 + at))?.units == Int(first) * 10_000
    expect sheet.amount(:figure("B", 2020 + at))?.units == second.map(it => Int(it) * 10_000)
  }
}

test "places that tie on a figure such as 2000 aren't taken to be dated by it" {
  sheet = read("City,Thefts,Population\nLeeds,2000,800\nYork,2000,200").sheet
  expect sheet.cadence == :undated and figures(sheet, "York") == "2,000"
}

test "a table with no dates keeps its figures, however like years they are" (drawn: [u8; 3]) {
  thefts = drawn.map(pick => 1999 + Int(pick) % 3)
  names = ["Leeds", "York", "Hull"]
  lines = List.filled_by(3, at => "{names[at]},{thefts[at]},5")
  sheet = read("City,Thefts,{each("Population", "Fires")}\n{lines.join("\n")}").sheet
  expect sheet.cadence == :undated
  for at, name in names { expect figures(sheet, name) == thefts[at].with_commas() }
}

test "a stacked table of one year is still dated" {
  sheet = read("City,Year,Thefts\nLeeds,2000,9\nYork,2000,4").sheet
  expect sheet.covered == Span { first: 2000, last: 2000 } and figures(sheet, "York") == "4"
}

const counts_and_changes = "Year,Thefts,% change\n2022,440,\n2023,484,10\n2024,500,3.3"

test "counts beside percentages are refused, with the name of each" {
  (text, name) = each(
    (counts_and_changes, "% change"),
    ("Year,Thefts,Change\n2022,440,\n2023,484,10%\n2024,500,3.3%", "Change"),
  )
  expect refusal(text)
    == "“{name}” is marked as percentages, and “Thefts” isn't. Take one kind out, or mark them all with a %."
}

test "a % after a number in a heading is part of the name" {
  text = each(
    "Year,Top 10%,Bottom 50%\n2022,95000,20500\n2023,99000,21000",
    "Year,Top 10 %\n2022,95000",
    "Top 1% income,York,Hull\n2022,95000,90000",
    "City,Top 0.1%\nYork,95000",
  )
  expect read(text).sheet.units.kind == :total
}

test "a % in the corner, or over all of the figures, marks every series" {
  text = each(
    "Jobless (%),York,Hull\n2023,4.0,3.0\n2024,5.0,3.5",
    "Jobless (%),Year,Rate\nYork,2023,4.0\nHull,2023,3.0",
    "City,Year,Jobless (%)\nYork,2023,4.0\nHull,2023,3.0",
    "City,Top 10% share (%)\nYork,40\nHull,30",
  )
  expect read(text).sheet.units.kind == :percentage
}

test "populations beside percentages don't stop the paste, and don't become percentages" {
  pasted = read("Year,Jobless (%),Population\n2023,4.0,9000\n2024,5.0,9100")
  expect pasted.sheet.units.kind == :percentage and pasted.sheet.series.keys() == ["Jobless (%)"]
  expect pasted.notes == ["Left out “Population”."]

  sheet = read("City,2024,Population,Change\nYork,4%,9000,2\nHull,3%,5000,1").sheet
  expect sheet.units.kind == :percentage and sheet.amount(:population("York")) == 9000
}

// `#` stands for a name.
table Heading | text: Str           | is_marked: Bool {
  plain       | "#"                 | false
  bracketed   | "# (%)"             | true
  leading     | "% #"               | true
  numbered    | "# top 10%"         | false
  both        | "# top 10% share %" | true
}

table Cells | first: Str | second: Str | is_marked: Bool | has_figures: Bool {
  plain     | "4"        | "5"         | false           | true
  signed    | "4%"       | "5%"        | true            | true
  one_sign  | "4"        | "5 %"       | true            | true
  bound     | "<1%"      | "5"         | true            | true
  missing   | "n/a"      | "n/a"       | false           | false
}

data Column { heading: Heading, cells: Cells }

fn Column.is_marked(self) -> Bool { @heading.is_marked or @cells.is_marked }

test "in any shape of paste, a series is percentages just if it or the corner is marked" (
  corner: Heading,
  columns: [Column; 3],
) {
  if columns.all(column => not column.cells.has_figures) { return }
  names =
    List.filled_by(3, at => columns[at].heading.text.replace("#", ["York", "Hull", "Ely"][at]))
  top = corner.text.replace("#", "Jobless")

  // Neither the populations nor the changes, which are left out, have any say.
  var across = "{top},2023,2024,Population,% change", stacked = "{top},Year,Figure"
  for at, column in columns {
    across.add("\n{names[at]},{column.cells.first},{column.cells.second},9000,25%")
    stacked.add("\n{names[at]},2023,{column.cells.first}\n{names[at]},2024,{column.cells.second}")
  }

  down = rows.transposed(rows.split(across).rows).map(row => row.join(",")).join("\n")
  marked_at = columns.find_where(column => corner.is_marked or column.is_marked())
  plain_at = columns.find_where(
    column => column.cells.has_figures and not (corner.is_marked or column.is_marked())
  )
  for text in [across, down, stacked] {
    if (marked_at, plain_at) is (some(one), some(other)) {
      expect refusal(text).contains("“{names[one]}”") and refusal(text).contains("“{names[other]}”")
    } else {
      sheet = read(text).sheet
      expect sheet.series.keys() == names
      expect (sheet.units.kind == :percentage) == (marked_at is not none)
    }
  }
}

// Each has # where a population's heading goes.
const populated: List<Text> = [
  "Year,York,Hull\n2024,9,4\n#,800,200",
  "City,2023,2024,#\nYork,8,9,800\nHull,3,4,200",
  "City,#,Thefts\nYork,800,9\nHull,200,4",
  "Year,York,Hull,#\n2024,9,4,1000",
  "City,Year,Thefts\nYork,2024,9\nHull,2024,4\n#,2024,1000",
]

test "a total, resident or estimated population is read just as a population is" {
  kind = each("Total population", "RESIDENT POPULATION", "Estimated Population")
  layout = each(populated)
  for rest in ["", " (000s)", " in millions", " 2021", " density"] {
    (ours, plain) =
      (read(layout.replace("#", kind + rest)), read(layout.replace("#", "Population{rest}")))
    expect ours.sheet.series.values() == plain.sheet.series.values()
    expect ours.notes.size == plain.notes.size
  }
}
