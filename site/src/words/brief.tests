import ../rules/helpers { about, between, highest, sheet_of, ticked }
import ../rules/request { Details }
import ../rules/sheet { Sheet, Units }

test "the text has each statement with its rows, and each claim that's held back with the reason" {
  sheet = sheet_of("Year,York,Hull | 2022,40,90 | 2023,50, | 2024,80,99")
  var request = Request(Sheet { ..sheet, units: Units { measure: "thefts", label: "reports" } })
  request.details = Details {
    story: "crime",
    source: "Police",
    reporter: "Ann",
    notes: "Two columns.",
  }

  request.approve(request.add(about("York", :multiple(between(2022, 2024), :plain, :doubled))))
  request.add(about("York", :rank(2024, :in_total, highest)))
  request.add(about("Hull", :rank(2024, :in_total, highest)))
  expect draw_up(request).text() == """
    CHART REQUEST: Crime

    Reporter: Ann
    Period: 2022 to 2024
    Units: reports
    Source: Police

    Notes: Two columns.

    THE CHART SHOULD SAY

    Thefts in York doubled between 2022 and 2024
    It went from 40 in 2022 to 80 in 2024, a rise of 40, or 100%.
      Name | 2022 | 2024 | Change
      York | 40 | 80 | +100%

    THE CHART SHOULD NOT SAY

    York ranked highest for total thefts in 2024
    York (80) is beaten by Hull (99).
      Name | 2024
      Hull | 99
      York | 80

    Hull ranked highest for total thefts in 2024
    This matches the numbers, but it hasn't been approved.

    GAPS IN THE DATA
    Hull has no figure for 2023.
    """
}

test "a brief says what it still needs" {
  request = Request(sheet_of("City,Thefts | York,4"))
  expect lacking(request) == ["the units", "a source", "a period", "an approved claim"]
}

// A table, and the columns and the rows that can be added to it. Each # is a name of its own.
data Paste { rows: List<Text>, columns: List<Text>, lines: List<Text> }

const pastes: List<Paste> = [
  Paste {
    rows: ["Year,York", "2023,4%", "2024,5%"],
    columns: [],
    lines: ["#,5", "#,n/a", "#", "Source: #"],
  },
  Paste {
    rows: ["City,2023,2024", "York,4,5", "Hull,1,2"],
    columns: ["#", "# (%)"],
    lines: ["Note: #"],
  },
  Paste {
    rows: ["City,Thefts", "York,4", "Hull,1"],
    columns: ["#", "# rate"],
    lines: ["Notes: #"],
  },
]

test "every row and column that isn't in the table is named in the brief, however many there are" (
  picks: List<u8>,
  has_title: Bool,
  has_ranks: Bool,
  has_footnote: Bool,
) {
  paste = each(pastes)
  var rows = paste.rows, lines = List<Text>(), names = List<Text>()
  for at, pick in picks.first_items(12) {
    name = "Extra {Char(u8(65 + at))}"
    names.push(name)
    choice = Int(pick) % (paste.columns.size + paste.lines.size)
    if paste.columns.get(choice) is some(heading) {
      rows = [rows[0] + ",{heading.replace("#", name)}"].list() + rows[1..].map(row => "{row},7")
    } else {
      lines.push(paste.lines[choice - paste.columns.size].replace("#", name))
    }
  }

  if has_ranks and lines.is_empty() {
    rows = [["Rank,{rows[0]}"].list(), rows[1..].map(row => "1,{row}")].flat_map(it => it)
  }

  text = (rows + lines).join("\n")
  whole = "{if has_title { "Table one\n" } else { "" }}{text}{if has_footnote { "\n*Provisional" } else { "" }}"
  told = draw_up(Request(sheet_of(whole))).text()
  for name in names { expect told.contains(name) }
  for name in ["Table one", "Rank", "*Provisional"] {
    expect told.contains(name) == whole.contains(name)
  }
}

test "so is a column that repeats another, has no heading, or has populations beside percentages" {
  (text, note) = each(
    ("City,Thefts,Thefts | York,4,4", "Left out “Thefts”."),
    ("City,Thefts, | York,4,5", "Left out a column with no heading."),
    ("Year,Jobless (%),Population | 2024,4,9000", "Left out “Population”."),
  )
  expect draw_up(Request(sheet_of(text))).text().contains(note)
}

test "the text asks for a footnote on an approved claim, naming every stand-in and no other" {
  late = List.filled_by(12, at => "Town {at}")
  rows = late.map(name => "{name},1,").join(" | ")
  var request = Request(ticked("City,2023,2024 | York,8,9 | Hull,2,3 | {rows} | Total,22,"))
  id = request.add(about("York", :rank(2024, :in_total, highest)))
  request.add(about("Hull", :rank(2024, :in_total, highest)))
  request.approve(request.add(about("York", :rank(2023, :in_total, highest))))
  expect not draw_up(request).text().contains("footnote")

  request.approve(id)
  expect draw_up(request).text().lines().filter(line => line.contains("footnote"))
    == ["The chart needs a footnote: “{late.map(name => "{name}: 2023 figure").join("; ")}”."]
}
