// Tries every kind of claim on small generated tables, whose few values make ties and gaps common.
import ./amount
import ./helpers { about, between, sheet_of }
import ./judge { judge }
import ./request { Request }
import ./sheet { Cell, Kind, Sheet, Spot }
import ./statement { Basis, Check, Direction, Hedge, Lead, Multiple, Reach, Scale, Stated }
import ../charts/line
import ../words/brief
import ../words/finding

type Small = u8 where it <= 6

// Three series, each with the years 2021 to 2023 and then a population.
data Table { values: [Small; 12], kind: Kind, uses_latest: Bool }

data Choices { lead: Lead, hedge: Hedge, multiple: Multiple, scale: Scale, basis: Basis }

const names: List<Text> = ["A", "B", "C"]

// 0 stands for a blank and 6 for a note with a digit, which are both missing. The rest run from 0
// to 4.
fn Table.value(self, series: Int, row: Int) -> Int? {
  value = Int(@values[series * 4 + row])
  if value is 0 | 6 { none } else { value - 1 }
}

fn Table.is_note(self, series: Int, row: Int) -> Bool { row < 3 and @values[series * 4 + row] == 6 }

// What a series is ranked by in 2023. Only a rival can fall back on an earlier year, and not past
// a note.
fn Table.ranked(self, series: Int) -> Int? {
  if series == 0 or not @uses_latest { return @value(series, 2) }
  latest =
    try [2, 1, 0].first_where(row => @value(series, row) is not none or @is_note(series, row))
  @value(series, latest)
}

fn Table.sheet(self) -> Sheet {
  var sheet = sheet_of("Year,A,B,C | 2021,1,1,1 | 2023,1,1,1")
  sheet.units.kind = @kind
  sheet.uses_latest = @uses_latest
  for series, name in names {
    for row in 0..4 {
      spot: Spot = if row == 3 { :population(name) } else { :figure(name, 2021 + row) }
      missing = if @is_note(series, row) { "<5" } else { "" }
      sheet.set(spot, Cell(@value(series, row).map(value => "{value}") else missing))
    }
  }

  sheet
}

fn Choices.checks(self) -> List<Check> {
  (span, direction) = (between(2021, 2023), @lead.direction)
  [
    :change(span, direction, none),
    :change(span, direction, Stated { hedge: @hedge, amount: 2, scale: @scale }),
    :multiple(span, @hedge, @multiple),
    :streak(span, direction),
    :record(2023, :ever, @lead),
    :fastest(span, @lead),
    :rank(2023, @basis, @lead),
  ]
}

// The slow, plain way to ask whether the first score leads.
fn leads(scores: [F64?], lead: Lead) -> Bool {
  known = scores
    .filter_map(score => score)
    .map(score => if lead.direction == :up { score } else { -score })
  known.size == scores.size
    and known.all(score => score <= known[0])
    and (known.count(score => score == known[0]) > 1) == lead.is_joint
}

fn divided(top: Int?, bottom: Int?) -> F64? {
  if (try bottom) > 0 { F64(try top) / F64(try bottom) } else { none }
}

fn goes(earlier: Int?, later: Int?, direction: Direction) -> Bool {
  earlier is some(from)
    and later is some(to)
    and (if direction == :up { to > from } else { to < from })
}

test "rankings, growth, records and streaks agree with a plain model" (table: Table, lead: Lead) {
  sheet = Table { ..table, kind: :total }.sheet()
  in_total = leads([0, 1, 2].map(series => divided(table.ranked(series), 1)), lead)
  per_person =
    leads([0, 1, 2].map(series => divided(table.ranked(series), table.value(series, 3))), lead)
  fastest =
    leads([0, 1, 2].map(series => divided(table.value(series, 2), table.value(series, 0))), lead)
  has_no_populations = [0, 1, 2].all(series => table.value(series, 3) is none)
  (first, second, third) = (table.value(0, 0), table.value(0, 1), table.value(0, 2))

  expect holds(:rank(2023, :in_total, lead), sheet) == in_total
  expect holds(:rank(2023, :per_person, lead), sheet) == per_person
  expect holds(:rank(2023, :unsaid, lead), sheet)
    == (in_total and (per_person or has_no_populations))
  expect holds(:fastest(between(2021, 2023), lead), sheet)
    == (fastest and goes(first, third, lead.direction))
  expect holds(:record(2023, :ever, lead), sheet)
    == leads([third, second, first].map(value => divided(value, 1)), lead)
  expect holds(:streak(between(2021, 2023), lead.direction), sheet)
    == (goes(first, second, lead.direction) and goes(second, third, lead.direction))
}

fn holds(check: Check, sheet: Sheet) -> Bool { judge(about("A", check), sheet) == :confirmed }

test "every rejection is explained with a table of its figures" (table: Table, choices: Choices) {
  sheet = table.sheet()
  for check in choices.checks() {
    found = finding.find(about("A", check), sheet)
    :rejected(objection) = found.verdict else continue
    rows = found.exhibits.flat_map(exhibit => exhibit.rows)
    expect rows.size == objection.entries().size
    for reading in objection.entries().flat_map(entry => entry.readings()) {
      figure = amount.write(reading.amount else panic("a rejection's figures are all there"))
      expect rows.any(row => row.cells.any(cell => cell.trim_suffix("%") == figure))
    }
  }
}

test "no other number could save a rejected claim" (table: Table, other: Table, choices: Choices) {
  for check in choices.checks() {
    :rejected(objection) = judge(about("A", check), table.sheet()) else continue
    var changed = Table { ..table, values: other.values }.sheet()
    for reading in objection.entries().flat_map(entry => entry.readings()) {
      changed.set(reading.spot, table.sheet().cell(reading.spot) else panic("it's in the table"))

      // A stand-in is only one while the periods after it have no figures.
      if reading.spot is :figure(name, from) and reading.stands_for is some(at) {
        for period in from + 1..=at { changed.set(:figure(name, period), Cell("")) }
      }
    }

    expect not holds(check, changed)
  }
}

test "a brief's text says just what's approved, and has the rows of each rejection" (
  table: Table,
  choices: Choices,
  ticks: [Bool; 7],
) {
  var request = Request(table.sheet())
  for at, check in choices.checks() {
    id = request.add(about("A", check))
    if ticks[at] { request.approve(id) }
  }

  text = brief.draw_up(request).text()
  (to_say, not_to_say) = text.cut_text("THE CHART SHOULD NOT SAY")
  for at, check in choices.checks() {
    found = finding.find(about("A", check), request.sheet)
    is_approved = ticks[at] and holds(check, request.sheet)
    expect to_say.contains("\n{found.sentence}\n") == is_approved
    if not is_approved and found.verdict is not :rejected(_) { continue }

    section = if is_approved { to_say } else { not_to_say else "" }
    (paragraph, _) = (section.cut_text("\n{found.sentence}\n").1 else "").cut_text("\n\n")
    rows = found.exhibits[0].rows
    expect paragraph.ends_with(rows.map(row => "\n  {row.cells.join(" | ")}").join(""))
  }
}

test "all that's said and drawn of a record is the same, ticked or not" (table: Table, lead: Lead) {
  record = about("A", :record(2023, each(Reach.ever, Reach.last(2)), lead))
  (ticked, plain) =
    (Table { ..table, uses_latest: true }.sheet(), Table { ..table, uses_latest: false }.sheet())
  expect finding.find(record, ticked) == finding.find(record, plain)
  expect line.plot(record, ticked) == line.plot(record, plain)
}
