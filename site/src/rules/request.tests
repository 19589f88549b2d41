import ../words/withdrawal
import ./helpers { about, between, exactly, highest, sheet_of, ticked }
import ./period { Span }
import ./sheet { Kind, Units }
import ./statement { Quote }

const table_text = "Year,A,B | 2021,10,5 | 2022,15,6 | 2023,18,7 | 2024,20,8 | Population,100,90"

// It has three approved claims: A doubled, B hit a two-year high, and A ranked highest.
fn approved_request() -> Request {
  var request = Request(sheet_of(table_text))
  request.approve(request.add(about("A", :multiple(between(2021, 2024), :plain, :doubled))))
  request.approve(request.add(about("B", :record(2024, :last(2), highest))))
  request.approve(request.add(about("A", :rank(2024, :unsaid, highest))))
  request
}

fn approved_ids(request: Request) -> List<Int> { request.approved().map(entry => entry.id) }

fn after_typing(spot: Spot, text: Str) -> List<Int> {
  var request = approved_request()
  request.set_cell(spot, Cell(text))
  approved_ids(request)
}

test "editing a number withdraws just the claims that depend on it, even if they still hold" {
  expect after_typing(:figure("A", 2021), "9") == [2, 3]
  expect after_typing(:figure("A", 2024), "21") == [2]
  expect after_typing(:figure("B", 2024), "9") == [1]
  expect after_typing(:figure("B", 2023), "") == [1, 3]
  expect after_typing(:population("B"), "91") == [1, 2]
  expect after_typing(:figure("A", 2022), "999") == [1, 2, 3]
  expect after_typing(:figure("A", 2024), "20.0") == [1, 2, 3]
}

test "putting the number back doesn't bring the approval back" {
  var request = approved_request()
  request.set_cell(:figure("A", 2021), Cell("9"))
  request.set_cell(:figure("A", 2021), Cell("10"))
  expect request.claims[0].approval is :withdrawn(_)
  request.approve(1)
  expect approved_ids(request) == [1, 2, 3]
}

test "a claim that doesn't hold can't be approved" {
  var request = Request(sheet_of(table_text))
  request.approve(request.add(about("B", :multiple(between(2021, 2024), :plain, :doubled))))
  request.approve(request.add(about("B", :record(2024, :last(5), highest))))
  expect request.claims.all(entry => entry.approval == :pending)
}

test "rewording withdraws an approval, and never leaves two claims the same" {
  var request = approved_request()
  request.reword(2, request.claims[1].statement)
  expect approved_ids(request) == [1, 2, 3]
  request.reword(2, request.claims[2].statement)
  expect request.claims.map(entry => entry.id) == [1, 3] and approved_ids(request) == [1, 3]
  request.reword(3, about("A", :rank(2024, :in_total, highest)))
  expect request.claims.map(entry => entry.id) == [1, 3] and approved_ids(request) == [1]
  expect request.add(request.claims[0].statement) == 1
}

test "a fresh paste keeps the approvals whose figures are the same, and the populations" {
  var request = approved_request()
  request.replace_table(sheet_of("Year,A,B | 2021,10,5 | 2023,1,6 | 2024,20,8"))
  expect approved_ids(request) == [1, 3]
  request.replace_table(sheet_of("Year,A,B,C | 2021,10,5,1 | 2024,20,8,1"))
  expect approved_ids(request) == [1]
  request.replace_table(sheet_of("Month,A | Jan 2024,1"))
  expect request.claims.is_empty()
}

test "a longer period withdraws a record, since it now needs more figures" {
  var request = Request(sheet_of(table_text))
  request.approve(request.add(about("A", :record(2024, :ever, highest))))
  expect approved_ids(request) == [1]
  request.revise(Sheet { ..request.sheet, stated: Span { first: 2020, last: 2024 } })
  expect approved_ids(request) == []
}

test "an approval that's been carried onto other figures doesn't count" {
  saved = json.encode(approved_request())
  expect approved_ids(json.decode<Request>(saved)) == [1, 2, 3]
  altered = saved.replace(`[2021,{"number":10.0000}]`, `[2021,{"number":9}]`)
  expect approved_ids(json.decode<Request>(altered)) == [2, 3]
}

test "nor does it come back when its own figures are typed in again" {
  altered =
    json.encode(approved_request()).replace(`[2021,{"number":10.0000}]`, `[2021,{"number":9}]`)
  var request = json.decode<Request>(altered)
  request.set_cell(:figure("A", 2021), Cell("10"))
  expect approved_ids(request) == [2, 3]
}

test "a fresh paste keeps the units, unless it's about something else" {
  var request = Request(sheet_of("Year,Rent | 2024,£900"))
  request.replace_table(sheet_of("Year,Rent | 2024,950"))
  expect (request.sheet.units.measure, request.sheet.units.label) == ("Rent", "£")
  request.replace_table(sheet_of("Year,Rain | 2024,12"))
  expect (request.sheet.units.measure, request.sheet.units.label) == ("Rain", "")
}

test "a population that a fresh paste leaves blank is missing, and withdraws the ranking" {
  var request = approved_request()
  request.replace_table(sheet_of(table_text.replace("100,90", "100,")))
  expect request.sheet.amount(:population("B")) is none and approved_ids(request) == [1, 2]
}

test "a fresh paste doesn't swap the units that were typed for its own symbol" {
  sheet = sheet_of("Year,Rent | 2024,£900")
  var request = Request(Sheet { ..sheet, units: Units { measure: "rent", label: "£ thousands" } })
  request.replace_table(sheet)
  expect request.sheet.units.label == "£ thousands"
}

test "a fresh paste of fires isn't called thefts" {
  var request = Request(sheet_of("City,Thefts | York,9 | Hull,4"))
  request.replace_table(sheet_of("City,Fires | York,1 | Hull,3"))
  expect request.sheet.units.measure == "Fires"
}

// Each has # for its heading, and ~ for a figure.
const layouts: List<Text> = [
  "Year,# | 2023,~ | 2024,~",
  "City,# | York,~ | Hull,~",
  "City,Year,# | York,2023,~ | York,2024,~",
]

fn headed(layout: Str, heading: Str, figure: Str) -> Sheet {
  sheet_of(layout.replace("#", heading).replace("~", figure))
}

test "what the reporter filled in outlasts a paste under the same heading, and no other" (
  measure: Text,
  label: Text,
  kind: Kind,
) {
  (layout, figure) = (each(layouts), each("4", "4%", "£4"))
  typed = Units { measure: "all {measure}", label, kind }
  var request = Request(Sheet { ..headed(layout, "Thefts", figure), units: typed })
  request.replace_table(headed(layout, "Thefts", figure.replace("4", "5")))
  expect request.sheet.units == typed

  other = headed(layout, "Fires", each("4", "4%", "£4"))
  request.replace_table(other)
  expect request.sheet.units == other.units
}

test "counts aren't percentages because the last paste's other series were" {
  var request = Request(sheet_of("Year,York,Hull | 2024,4%,3%"))
  request.replace_table(sheet_of("Year,York,Hull | 2024,5,3"))
  expect request.sheet.units.kind == :percentage
  request.replace_table(sheet_of("Year,York,Bath | 2024,400,300"))
  expect request.sheet.units == Units {}
}

test "a quoted figure's approval goes with any number that it used, even if it rounds the same" {
  rate = Quote { ..exactly(200), per: 1000 }
  var request = Request(sheet_of(table_text))
  request.approve(request.add(about("A", :level(2024, exactly(20)))))
  request.approve(request.add(about("A", :level(2024, rate))))
  request.approve(request.add(Statement {
    ..about("A", :rank(2024, :in_total, highest)),
    last: rate,
  }))

  (spot, text, kept) = each(
    (Spot.population("A"), "100.01", [1].list()),
    (Spot.population("B"), "1", [1, 2, 3].list()),
    (Spot.figure("A", 2024), "20.01", List<Int>()),
  )
  request.set_cell(spot, Cell(text))
  expect approved_ids(request) == kept
  expect request.claims.all(entry => judge(entry.statement, request.sheet) == :confirmed)
}

const ragged = "Year,A,B | 2021,10,4 | 2022,15,6 | 2023,18, | 2024,20,"

// B's 2022 figure stands in for the first claim. The other two use no stand-in.
fn with_a_stand_in() -> Request {
  var request = Request(ticked(ragged))
  request.approve(request.add(about("A", :rank(2024, :unsaid, highest))))
  request.approve(request.add(about("A", :rank(2021, :unsaid, highest))))
  request.approve(request.add(about("A", :record(2024, :ever, highest))))
  request
}

fn why_withdrawn(request: Request) -> Text {
  :withdrawn(approved) = request.claims[0].approval else return ""
  withdrawal.explain(approved, request.claims[0].statement, request.sheet)
}

test "unticking withdraws just the claims that lose a stand-in, and ticking doesn't restore them" {
  var request = with_a_stand_in()
  request.set_uses_latest(true)
  expect approved_ids(request) == [1, 2, 3]
  request.set_uses_latest(false)
  expect approved_ids(request) == [2, 3]
  expect why_withdrawn(request)
    == "It used the latest available figures, and that box was unticked."
  request.set_uses_latest(true)
  expect approved_ids(request) == [2, 3]
}

test "an approval goes if its stand-in is edited, or a blank after it is filled with any number" {
  (year, text, kept, why) = each(
    (2022, "7", [2, 3].list(), "B in 2022 changed from 6 to 7."),
    (2022, "", [2, 3].list(), "B in 2022 changed from 6 to nothing."),
    (2023, "6", [2, 3].list(), "B in 2023 changed from nothing to 6."),
    (2024, "6", [2, 3].list(), "B in 2024 changed from nothing to 6."),
    (2023, "n/a", [1, 2, 3].list(), ""),
    (2021, "5", [1, 3].list(), ""),
  )
  var request = with_a_stand_in()
  request.set_cell(:figure("B", year), Cell(text))
  expect approved_ids(request) == kept and why_withdrawn(request) == why
}

test "a fresh paste leaves the box as it was, and withdraws a claim whose stand-in has moved" {
  var request = with_a_stand_in()
  request.replace_table(sheet_of(ragged))
  expect approved_ids(request) == [1, 2, 3]
  request.replace_table(sheet_of(ragged.replace("18,", "18,6")))
  expect approved_ids(request) == [2, 3]
  request.replace_table(sheet_of("Year,Rain | 2024,12"))
  expect request.sheet.uses_latest
}

test "a link that's altered to untick the box doesn't keep an approval that needs it" {
  saved = json.encode(with_a_stand_in())
  expect approved_ids(json.decode<Request>(saved)) == [1, 2, 3]
  altered = saved.replace(`"uses_latest":true`, `"uses_latest":false`)
  expect approved_ids(json.decode<Request>(altered)) == [2, 3]
}

// All of these tables have York, and those with the same `places` have the same series.
table Paste   | text: Str                                      | measure: Str | places: Int {
  york_alone  | "Year,York | 2024,#"                           | "York"       | 1
  york_across | "City,2024 | York,#"                           | ""           | 1
  with_hull   | "Year,York,Hull | 2024,#,#"                    | ""           | 2
  thefts      | "City,Year,Thefts | Hull,2024,# | York,2024,#" | "Thefts"     | 2
  fires       | "City,Year,Fires | York,2024,# | Hull,2024,#"  | "Fires"      | 2
  with_leeds  | "Year,York,Leeds | 2024,#,#"                   | ""           | 3
}

table Symbol | text: Str {
  plain      | ""
  pound      | "£"
  dollar     | "$"
}

type Step = paste(Paste, Symbol) | type_measure(Paste) | type_label(Symbol) | reload

fn pasted(table: Paste, symbol: Symbol) -> Sheet {
  sheet_of(table.text.replace("#", "{symbol.text}4"))
}

// What's in a field. `places` says which series it was pasted for, and is none if it was typed.
data Filled { text: Text, places: Int? }

fn Filled.after(self, given: Str, places: Int, may_stay: Bool) -> Filled {
  if may_stay and (@places is none or @places == places) {
    self
  } else {
    Filled { text: given, places }
  }
}

test "through any pastes, typing and reloads, only what was typed outlasts its series" (
  first: Paste,
  steps: List<Step>,
) {
  var request = Request(pasted(first, :pound)), last_heading = first.measure, last_symbol = "£"
  var measure = Filled { text: first.measure, places: first.places }
  var label = Filled { text: "£", places: first.places }
  for step in steps {
    var sheet = request.sheet
    match step {
      :paste(table, symbol) => {
        request.replace_table(pasted(table, symbol))
        sheet = request.sheet

        // Another heading clears both fields, and another symbol clears the units.
        is_other = table.measure != "" and not ["", table.measure].has(last_heading)
        is_outdated = table.measure != ""
          and measure.places is not none
          and not ["", table.measure].has(measure.text)
        is_same_symbol = ["", last_symbol[..], label.text[..]].has(symbol.text)
        label = label.after(
          symbol.text,
          table.places,
          not is_other and is_same_symbol and (label.places is none or not is_outdated),
        )
        measure = measure.after(
          table.measure,
          table.places,
          not is_other and not is_outdated and measure.text != "",
        )
        (last_heading, last_symbol) = (table.measure, symbol.text)
      }
      :type_measure(like) => {
        sheet.type_measure(like.measure)
        measure = Filled { text: like.measure, places: none }
      }
      :type_label(symbol) => {
        sheet.type_label(symbol.text)
        label = Filled { text: symbol.text, places: none }
      }
      :reload => sheet = json.decode<Request>(json.encode(request)).sheet
    }

    request.revise(sheet)
    expect (request.sheet.units.measure, request.sheet.units.label) == (measure.text, label.text)
  }
}

test "in a request that didn't record typing, what differs from its paste was typed" {
  var sheet = sheet_of("Year,York | 2024,£4")
  sheet.units.measure = "rent"
  var request = json.decode<Request>(json.encode(Request(sheet)))
  expect not json.encode(request).contains("typed_")
  request.replace_table(sheet_of("Year,York,Hull | 2024,4,5"))
  expect request.sheet.units == Units { measure: "rent" }
}
