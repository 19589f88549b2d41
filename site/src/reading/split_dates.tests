import ./table

// # is the number of a quarter or a month, ^ its place in the year, @ a month and ~ its short name.
const spellings: List<Text> = [
  "Q#", "q#", "Q0#", "Q #", "#Q", "Qtr #", "Quarter #", "^ quarter", "Q#*", "Q# (est)", "Q# sales",
  "~", "~.", "@", "@ (p)", "@ sales", "~-Jun", "@ to June", "Month #",
]

fn spelled(spelling: Str, number: Int) -> Text {
  month = ["January", "FEBRUARY", "March", "april"][number - 1]
  spelling
    .replace("#", "{number}")
    .replace("^", ["First", "2nd", "Third", "4th"][number - 1])
    .replace("~", month.first_bytes(3))
    .replace("@", month)
}

type Shape = down | across | year_first | year_second

// A table with a figure for each name in each year.
fn pasted(shape: Shape, years: [Str], names: [Text], corner: Str) -> Text {
  lines: List<Text> = match shape {
    :down => ["Year,{names.join(",")}"].list() + years.map(year => year + ",5".repeat(names.size))
    :across =>
      ["{corner},{years.join(",")}"].list() + names.map(name => name + ",5".repeat(years.size))
    :year_first =>
      ["Year,{corner},Sales"].list() + years.flat_map(year => names.map(name => "{year},{name},5"))
    :year_second =>
      ["{corner},Year,Sales"].list() + years.flat_map(year => names.map(name => "{name},{year},5"))
  }

  lines.join("\n")
}

fn is_refused(text: Str) -> Bool {
  _ = table.read(text) catch problem {
    expect problem.reason.contains("Write each date in one cell")
    return true
  }

  false
}

const other_names: List<Text> = ["Annual", "Marketing", "Cape May", "Q7", "Junction 2"]

test "in any shape, a paste is refused just if two or more series, and most, are parts of a year" {
  (shape, spelling) = (each(Shape.all), each(spellings))
  for years in [["2023", "2024"], ["2022/23", "2023/24"]] {
    for parts in 0..=4 {
      for others in max(1 - parts, 0)..=5 {
        names =
          other_names[..others].list() + List.filled_by(parts, at => spelled(spelling, at + 1))
        text = pasted(shape, years, names, "Name")
        expect (text, is_refused(text)) == (text, parts >= 2 and parts > others)
      }
    }
  }
}

test "so is one that only numbers its quarters or months, under a heading that says so" {
  shape = each(Shape.across, Shape.year_first, Shape.year_second)
  expect is_refused(pasted(shape, ["2023", "2024"], ["1", "2", "03"], each("Month", "QUARTER")))
  expect not is_refused(pasted(:across, ["2023", "2024"], ["1", "2", "03"], "Ward"))
}

test is_refused {
  "Quarter,Year,Sales\nQ4,2023,1\nQ1,2024,2"               => true
  "Quarter,Year,York,Hull\nQ1,2024,1,2\nQ2,2024,3,4"       => true
  "Year,Quarter,York,Hull\n2024,Q1,1,2\n2024,Q2,3,4"       => true
  "Year,Q1 sales,Q1 costs,Q2 sales,Q2 costs\n2024,1,2,3,4" => true
  "Year,Q1 sales,Q1 costs\n2024,1,2"                       => false
  "Year,M1,M2,M3\n2024,1,2,3"                              => false
  "Year,Theresa May,Brian May\n2024,1,2"                   => false
  "Year,Month,Peak\n2023,Jul,31\n2024,Aug,33"              => false
  "Month,Sales\nJan,2023\nFeb,2024"                        => false
  "Month,April,May\nJan 2024,1,2"                          => false
}
