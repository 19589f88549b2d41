// "Use latest available figures", from the tick box to what the desk is sent.
import test_tabs { BrowserTab, css, open_tab }
import ../helpers { add_claim, enter, expect_right, figures, grid, rejection, stamp, start_with }

with test_tabs

const box = "Use latest available figures"

const countries = """
  Year,Spain,Italy,Greece,Malta
  2021,14.9%,9.5%,14.7%,3.8%
  2022,13.0%,8.1%,12.5%,3.5%
  2023,12.2%,7.7%,11.1%,n/a
  2024,11.4%,6.5%,,n/a
  """

const hull_is_late = "Year,York,Hull\n2022,700,600\n2023,790,640\n2024,861,\nPopulation,200000,100000"

const latest = "Spain ranked highest in 2024"
const footnote = "The chart needs a footnote: “Greece: 2023 figure; Malta: 2022 figure”."

fn ticked(table: Str) -> BrowserTab {
  tab = start_with(table)
  tab.click(box)
  tab
}

// The verdict on `latest`, as it's shown inside `part`.
fn expect_marked(tab: BrowserTab, part: Str) {
  expect tab.texts(css("{part} .stamp")) == ["Checks out"]
  expect tab.is_visible(
    "Spain (11.4%) is the highest of 4. Next comes Greece (11.1%, 2023 figure)."
  )
  rows: List<Text> = [
    "Spain|11.4%",
    "Greece (2023 figure)|11.1%",
    "Italy|6.5%",
    "Malta (2022 figure)|3.5%",
  ]
  expect figures(tab, part, 2) == rows
  expect tab.texts(css("{part} .bar span")).chunks(2).map(cells => cells.join("|")) == rows
  expect tab.texts(css("{part} .footnote")) == [footnote]
}

test "the box is only for a table with dates, starts unticked, and is saved" {
  expect start_with("City,Thefts\nYork,80\nHull,").count(box) == 0
  tab = start_with(hull_is_late)
  expect not tab.is_checked(box)
  tab.click(box)
  tab.reload()
  expect tab.is_checked(box)
}

test "a ranking checks out with stand-ins, which are marked all the way to the desk" {
  set_time_limit(120s)
  tab = start_with(countries)
  enter(tab, "Source", "Eurostat")
  add_claim(tab, "Spain was highest in 2024")
  expect tab.texts(css(".claim .stamp")) == ["Missing figures"]
  tab.click(box)
  expect_marked(tab, ".claim")
  expect grid(tab).last() == "2024|11.4|6.5||n/a"

  tab.click("Approve: {latest}")
  tab.click("Brief for the desk")
  expect_marked(tab, ".statement")
  tab.click("Copy as text")
  expect (tab.copied() else "").contains("\n{footnote}\n")
  expect (tab.copied() else "").contains("\n  Greece (2023 figure) | 11.1%\n")

  tab.click("Copy a link for the desk")
  (_, fragment) = (tab.copied() else "").cut('#')
  desk = open_tab("/#{fragment else ""}", browser: "desk")
  expect_marked(desk, ".statement")
  desk.set_printing(true)
  expect desk.is_visible(footnote)
  desk.set_printing(false)
  desk.click("Edit a copy")
  expect desk.is_checked(box) and desk.is_checked("Approve: {latest}")
}

test "a stand-in can reject a ranking, but isn't the figure that one is about" {
  set_time_limit(120s)
  tab = ticked(countries)
  expect stamp(tab, "Malta was lowest in 2024") == "Missing figures"
  expect tab.is_visible("Malta has no figure for 2024.")
  expect rejection(tab, "Italy was lowest in 2024")
    == ["Not so", "Malta (2022 figure)|3.5%", "Italy|6.5%"]
  expect tab.attribute(css("input.against"), "aria-label") == "Malta in 2022"
}

test "changes and quoted figures use no stand-ins" {
  set_time_limit(120s)
  tab = ticked(countries)
  for text in [
    "Greece fell in 2024", "Greece fell every year", "Greece was 11.1% in 2024",
    "Greece halved", "Greece fell below 11% in 2024", "Italy fell fastest",
  ] {
    expect (text, stamp(tab, text)) == (text, "Missing figures")
  }

  expect_right(tab, ["Spain was highest in 2024, at 11.4%"])
}

test "a stand-in is divided by its population, which has none of its own" {
  set_time_limit(120s)
  tab = ticked(hull_is_late)
  expect_right(tab, ["York had the most in total in 2024"])
  expect rejection(tab, "York had the most per person in 2024", width: 4)
    == ["Not so", "Hull (2023 figure)|640|100,000|6.4", "York|861|200,000|4.3"]
  enter(tab, "The population of Hull", "")
  expect tab.texts(css(".claim .stamp")) == ["Missing figures"]
  expect tab.is_visible("The table has no population for Hull.")
}

test "a later figure never stands in" {
  tab = ticked("Year,York,Hull\n2023,790,\n2024,861,\n2025,870,500")
  expect stamp(tab, "York had the most in 2024") == "Missing figures"
}

test "a record isn't confirmed across a gap, though the box is ticked" {
  tab = ticked("Year,York\n2021,700\n2022,\n2023,790\n2024,861")
  for text in ["York hit a record high", "York was highest in four years", "York was highest"] {
    expect (text, stamp(tab, text)) == (text, "Missing figures")
  }
}

test "unticking the box withdraws only the claim that needed a footnote" {
  set_time_limit(120s)
  earlier = "Spain ranked highest in 2022"
  tab = ticked(countries)
  for text in ["Spain was highest in 2024", "Spain was highest in 2022"] { add_claim(tab, text) }
  for text in [latest, earlier] { tab.click("Approve: {text}") }
  tab.click("Brief for the desk")
  expect tab.texts(css(".statement h2, .footnote")) == [latest, footnote, earlier]

  tab.click("Check the claims")
  tab.click(box)
  expect tab.texts(css("#claim-1 .stamp")) == ["Missing figures"]
  expect tab.count(css("#claim-1 .withdrawn")) == 1 and tab.is_checked("Approve: {earlier}")
  tab.click("Brief for the desk")
  expect tab.texts(css(".statement h2, .footnote")) == [earlier]
}

test "a stand-in doesn't reject a record, or get a row in its rejection" {
  set_time_limit(120s)
  tab = ticked("Year,York\n2019,600\n2020,950\n2021,\n2022,700\n2023,790\n2024,861")
  expect stamp(tab, "York was highest since 2020") == "Missing figures"
  expect tab.is_visible("York has no figure for 2021. A record can't be confirmed across a gap.")
  expect rejection(tab, "York hit a record high") == ["Not so", "2020|950", "2024|861"]
  expect tab.texts(css(".callout")) == ["861", "950"]
}

const with_a_bound = "Year,York,Hull,Leeds\n2022,10,90,5\n2023,20,<5,6\n2024,30,,7"

const fewest: List<Str> = ["Leeds had the fewest in 2023", "Leeds had the fewest in 2024"]

test "no figure stands in for a note with a digit, or is carried past it, until that's typed over" {
  set_time_limit(120s)
  tab = ticked(with_a_bound)
  for text in fewest { add_claim(tab, text) }
  expect tab.texts(css(".claim .stamp")) == ["Missing figures", "Missing figures"]
  tab.reload()
  expect tab.texts(css(".claim .stamp")) == ["Missing figures", "Missing figures"]

  // A link needs a brief that's ready to send.
  for field in ["Units", "Source"] { enter(tab, field, "reports") }
  add_claim(tab, "York rose")
  tab.click("Approve: York rose between 2022 and 2024")
  tab.click("Brief for the desk")
  tab.click("Copy a link for the desk")
  desk = open_tab("/#{(tab.copied() else "").cut('#').1 else ""}", browser: "desk")
  expect desk.texts(css(".held-back .stamp")) == ["Missing figures", "Missing figures"]

  tab.click("Check the claims")
  enter(tab, "Hull in 2023", "8")
  expect tab.texts(css("#claim-2 .stamp, #claim-2 .footnote"))
    == ["Checks out", "The chart needs a footnote: “Hull: 2023 figure”."]
}

test "a note with a digit withdraws an approval, and to take it out doesn't bring that back" {
  set_time_limit(120s)
  approve = "Approve: York ranked highest in 2024"
  with_footnote: List<Text> = ["Checks out", "The chart needs a footnote: “Hull: 2022 figure”."]
  tab = ticked("Year,York,Hull\n2022,700,600\n2023,790,\n2024,861,")
  add_claim(tab, "York was highest in 2024")
  expect tab.texts(css(".claim .stamp, .claim .footnote")) == with_footnote
  tab.click(approve)
  enter(tab, "Hull in 2023", "<5")
  expect tab.texts(css(".claim .stamp, .claim .footnote")) == ["Missing figures"]
  expect tab.count(css(".withdrawn")) == 1
  enter(tab, "Hull in 2023", "")
  expect tab.texts(css(".claim .stamp, .claim .footnote")) == with_footnote
  expect not tab.is_checked(approve)
}

test "a note with no digit is carried across" {
  set_time_limit(120s)
  tab = ticked(with_a_bound.replace("<5", "n/a"))
  for text in fewest {
    add_claim(tab, text)
    expect tab.texts(css(".claim.open .stamp, .claim.open .footnote"))
      == ["Checks out", "The chart needs a footnote: “Hull: 2022 figure”."]
  }
}
