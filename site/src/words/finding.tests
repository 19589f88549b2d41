import ../rules/helpers {
  about, between, exactly, highest, joint_highest, lowest, sheet_of, ticked,
}
import ../rules/statement { Check, Stated }

const york_doubled = "Year,York,Hull | 2020,40,90 | 2021,70, | 2022,60,100 | 2023,70,120 | 2024,90,135 | Population,2000,9000"

// A finding's label, its reason and then each line of its table.
fn told(text: Str, name: Str, check: Check) -> List<Text> { told_of(text, about(name, check)) }

fn told_of(text: Str, statement: Statement) -> List<Text> {
  lines_of(find(statement, sheet_of(text)))
}

fn lines_of(finding: Finding) -> List<Text> {
  var lines: List<Text> = [finding.label, finding.reason]
  for table in finding.exhibits {
    lines.push(table.headings.join("|"))
    for row in table.rows { lines.push(row.cells.join("|")) }
  }

  lines
}

test "a change gives both figures and its size" {
  expect told(york_doubled, "York", :multiple(between(2020, 2024), :plain, :doubled)) == [
    "Checks out",
    "It went from 40 in 2020 to 90 in 2024, a rise of 50, or 125%.",
    "Name|2020|2024|Change",
    "York|40|90|+125%",
  ]
  expect told(york_doubled, "York", :change(between(2021, 2023), :up, none))[..2]
    == ["Wrong direction", "It was 70 in both 2021 and 2023."]
}

test "points that are called a percent are shown both ways" {
  check =
    Check.change(between(2020, 2024), :down, Stated { hedge: :plain, amount: 2, scale: :percent })
  expect told("Year,A | 2020,6% | 2024,4%", "A", check) == [
    "Percent or points",
    "It went from 6% in 2020 to 4% in 2024, a fall of 2 percentage points, or 33.3%. The claim gives the points as a percent.",
    "Name|2020|2024|Points|Change",
    "A|6%|4%|-2|-33.3%",
  ]
}

test "a confirmed record has every year, and a rejected one just those that contradict it" {
  expect told(york_doubled, "York", :record(2024, :last(3), highest)) == [
    "Checks out",
    "2024 (90) is the highest in 3 years. Next comes 2023 (70).",
    "Year|York",
    "2022|60",
    "2023|70",
    "2024|90",
  ]
  expect told(york_doubled, "York", :record(2023, :ever, highest))
    == ["It's a tie", "2023 (70) only ties with 2021 (70).", "Year|York", "2021|70", "2023|70"]
  expect told(york_doubled, "York", :record(2023, :ever, joint_highest))[1]
    == "2023 (70) is the highest in 4 years. It's level with 2021 (70)."
}

test "missing figures are named" {
  expect told(york_doubled, "Hull", :record(2024, :last(6), highest)) == [
    "Missing figures",
    "Hull has no figure for 2019 and 2021. A record can't be confirmed across a gap.",
  ]
  expect told(york_doubled, "Hull", :streak(between(2020, 2024), :up))[1]
    == "Hull has no figure for 2021."
  expect told(york_doubled, "Bath", :rank(2024, :in_total, highest))[1]
    == "Bath is no longer in the table."
}

test "a ranking that reverses shows the populations and the rates" {
  expect told(york_doubled, "Hull", :rank(2024, :unsaid, highest)) == [
    "Reverses per person",
    "That's true of the totals, but not per person, where Hull (15.0 per 1,000 people) is beaten by York (45.0 per 1,000 people).",
    "Name|2024|Population|Per 1,000 people",
    "York|90|2,000|45.0",
    "Hull|135|9,000|15.0",
  ]
}

test "a streak has each of its steps" {
  expect told(york_doubled, "Hull", :streak(between(2022, 2024), :up)) == [
    "Checks out",
    "That's 2 rises in a row. It went from 100 in 2022 to 135 in 2024, a rise of 35, or 35%.",
    "Year|Year before|Hull|Change",
    "2023|100|120|+20%",
    "2024|120|135|+12.5%",
  ]
}

test "a ranking that holds names the runner-up" {
  expect told(york_doubled, "York", :fastest(between(2020, 2024), highest)) == [
    "Checks out",
    "York (+125%) is the fastest of 2. Next comes Hull (+50%).",
    "Name|2020|2024|Change",
    "York|40|90|+125%",
    "Hull|90|135|+50%",
  ]
}

test "a wrong figure is named, and is shown with any other that's quoted" {
  rise = about("York", :change(between(2023, 2024), :up, none))
  expect told_of(york_doubled, Statement { ..rise, first: exactly(71), last: exactly(90) }) == [
    "Wrong figure",
    "The first figure is wrong. It was 70 in 2023, which isn't 71. The rise is right. It went from 70 in 2023 to 90 in 2024, a rise of 20, or 28.6%. The figure is right.",
    "Year|York",
    "2023|70",
    "2024|90",
  ]
}

test "each part that fails is named, and has its rows" {
  streak = about("York", :streak(between(2020, 2024), :up))
  expect told_of(york_doubled, Statement { ..streak, last: exactly(99) }) == [
    "Wrong direction",
    "The streak is wrong. It went from 70 in 2021 to 60 in 2022, a fall of 10, or 14.3%. The figure is wrong. It was 90 in 2024, which isn't 99.",
    "Year|Year before|York|Change",
    "2022|70|60|-14.3%",
    "Year|York",
    "2024|90",
  ]
}

test "a wrong figure rejects a record that's unconfirmed, and a right one leaves it so" {
  record = about("Hull", :record(2024, :ever, highest))
  gap = "Hull has no figure for 2021. A record can't be confirmed across a gap."
  expect told_of(york_doubled, Statement { ..record, last: exactly(135) })
    == ["Missing figures", gap]
  expect told_of(york_doubled, Statement { ..record, last: exactly(153) }) == [
    "Wrong figure",
    "The figure is wrong. It was 135 in 2024, which isn't 153. The record is unconfirmed. {gap}",
    "Year|Hull",
    "2024|135",
  ]
}

test "a stand-in has the period that it comes from, in a reason, a row and a caution" {
  sheet = ticked(york_doubled)
  expect lines_of(find(about("York", :rank(2021, :unsaid, highest)), sheet)) == [
    "Not so",
    "York (70) is beaten by Hull (90, 2020 figure).",
    "Name|2021",
    "Hull (2020 figure)|90",
    "York|70",
  ]
  expect lines_of(find(about("York", :rank(2021, :per_person, highest)), sheet)) == [
    "Checks out",
    "York (35.0 per 1,000 people) is the highest of 2. Next comes Hull (10.0 per 1,000 people, 2020 figure).",
    "Name|2021|Population|Per 1,000 people",
    "York|70|2,000|35.0",
    "Hull (2020 figure)|90|9,000|10.0",
  ]
  expect find(about("York", :rank(2021, :in_total, lowest)), sheet).cautions == [
    "The ranking is different per person. York (35.0 per 1,000 people) is beaten by Hull (10.0 per 1,000 people, 2020 figure).",
  ]
}

test "its period is written as the table's are, and a tie with it is a tie" {
  (earlier, later) = each(("Q4 2023", "Q1 2024"), ("Dec 2023", "Feb 2024"), ("2022/23", "2023/24"))
  sheet = ticked("Period,A,B | {earlier},1,5 | {later},5,")
  expect find(about("A", :rank(sheet.stated.last, :unsaid, highest)), sheet).reason
    == "A (5) only ties with B (5, {earlier} figure)."
}

test "a record across a gap names the gap, and not the figure before it" {
  sheet = ticked("Year,A | 2020,9 | 2023,5 | 2024,10")
  expect lines_of(find(about("A", :record(2023, :last(3), highest)), sheet)) == [
    "Missing figures",
    "A has no figure for 2021 and 2022. A record can't be confirmed across a gap.",
  ]
  expect lines_of(find(about("A", :record(2024, :last(6), highest)), sheet)) == [
    "Missing figures",
    "A has no figure for 2019, 2021 and 2022. A record can't be confirmed across a gap.",
  ]
}
