import test_tabs { BrowserTab, css, open_tab }
import ../helpers { add_claim, enter, figures, replace_with, start_with, towns_with_gaps }
import ../reading/samples

with test_tabs

const doubled = "York doubled between 2020 and 2024"
const record = "Hull hit a 3-year high in 2024"

fn ready_request() -> BrowserTab {
  tab = start_with(towns_with_gaps)
  enter(tab, "Units", "reports")
  enter(tab, "Source", "Police")
  for text in [doubled, record, "York grew fastest since 2023", "York has the most"] {
    add_claim(tab, text)
  }

  for text in [doubled, record] { tab.click("Approve: {text}") }
  tab
}

test "the brief has the approved claims with their rows, and the rest apart" {
  tab = ready_request()
  tab.click("Brief for the desk")
  expect tab.is_visible("2 of 4 claims approved")
  expect tab.texts(css(".paper dd")) == ["2018 to 2024", "reports", "Police"]
  expect tab.texts(css(".statement h2")) == [doubled, record]
  expect figures(tab, ".headline", 4) == ["York|40|90|+125%"]
  expect figures(tab, ".statement:not(.headline)", 2) == ["2022|100", "2023|120", "2024|135"]
  expect tab.texts(css(".headline .callout")) == ["40", "90"]
  expect tab.texts(css(".refused h3"))
    == ["York grew fastest between 2023 and 2024", "York ranked highest in 2024"]
  expect figures(tab, ".refused", 2) == ["Hull|135", "York|90"]
  expect tab.texts(css(".headline .source")) == ["Source: Police"]
  expect tab.texts(css(".gaps p"))
    == ["York has no figure for 2019. Hull has no figure for 2019 and 2021."]
  tab.click("Copy as text")
  expect (tab.copied() else "").contains("THE CHART SHOULD SAY\n\n{doubled}")
}

test "another approved claim can be the headline, until it loses its approval" {
  tab = ready_request()
  tab.click("More for: {record}")
  tab.click("Make it the headline")
  tab.click("Brief for the desk")
  expect tab.texts(css(".statement h2")) == [record, doubled]
  tab.click("Check the claims")

  // The figure is still being typed when the reporter turns to the brief.
  tab.type("Hull in 2023", "121")
  tab.click("Brief for the desk")
  expect tab.texts(css(".statement h2")) == [doubled]
}

test "a brief can't be sent until it has what the desk needs" {
  tab = start_with(towns_with_gaps)
  tab.click("Brief for the desk")
  expect tab.is_visible(
    "Before it can be sent, it needs the units, a source and an approved claim."
  )
  expect tab.is_disabled("Copy as text") and tab.is_disabled("Print")
  expect tab.is_disabled("Copy a link for the desk")
  expect tab.is_visible("No claim is approved, so there's nothing to draw yet.")
}

test "both sides of a request fit a phone" {
  tab = open_tab("/")
  tab.resize(360, 740)
  expect not tab.overflows_horizontally(css("html"))
  tab.click("Open the example: Bike theft")
  expect not tab.overflows_horizontally(css("html"))
  tab.click("Brief for the desk")
  expect not tab.overflows_horizontally(css("html"))
}

test "the desk opens a link in another browser, sees the same brief, and can edit a copy" {
  set_time_limit(120s)
  tab = ready_request()
  tab.click("Brief for the desk")
  tab.click("Copy a link for the desk")
  (_, fragment) = (tab.copied() else "").cut('#')
  desk = open_tab("/#{fragment else ""}", browser: "desk")
  expect desk.texts(css(".statement h2")) == [doubled, record]
  expect desk.texts(css(".paper")) == tab.texts(css(".paper"))
  desk.click("Edit a copy")
  expect desk.value("Source") == "Police" and desk.is_checked("Approve: {doubled}")
}

test "a damaged link says so" {
  tab = open_tab("/#brief=eyJzaGVldCI6")
  expect tab.has_text(css("main"), "This link is damaged")
}

test "the data downloads as it's been corrected, with its gaps" {
  tab = start_with(towns_with_gaps)
  enter(tab, "York in 2018", "1,030")
  tab.click("Brief for the desk")
  tab.click("Data as CSV")
  expect tab.downloads()[0].text().trim_prefix("\u{feff}").lines() == [
    "Year,York,Hull", "2018,1030,80", "2019,,", "2020,40,90", "2021,70,n/a", "2022,60,100",
    "2023,70,120", "2024,90,135", "Population,2000,9000",
  ]
}

test "the figures that contradict a claim are all in sight on a phone" {
  tab = open_tab("/")
  tab.resize(360, 740)
  tab.click("Open the example: Bike theft")
  expect not tab.overflows_horizontally(css(".claim.open .exhibit"))
}

test "a ranking that's approved in total reaches the desk with its warning" {
  tab = start_with(towns_with_gaps)
  add_claim(tab, "Hull has the most in total")
  tab.click("Approve: Hull ranked highest in total in 2024")
  tab.click("Brief for the desk")
  expect tab.texts(css(".headline .cautions li")) == [
    "The ranking is different per person. Hull (15.0 per 1,000 people) is beaten by York (45.0 per 1,000 people).",
  ]
}

test "the form, the brief, its text, its link and its print say what the latest paste left out" {
  set_time_limit(120s)
  (table, said) = ("Year,York\n2021,10\n2022,20\n2023,30", "York hit a record high in 2023")
  note = "Left out “Latest”."
  tab = start_with("{table}\nLatest,5")
  enter(tab, "Units", "reports")
  enter(tab, "Source", "Police")
  add_claim(tab, "York hit a record high")
  tab.click("Approve: {said}")
  tab.reload()
  expect tab.is_visible(note)

  tab.click("Brief for the desk")
  expect tab.is_visible(note)
  tab.click("Copy as text")
  expect (tab.copied() else "").contains(note)
  tab.click("Copy a link for the desk")
  (_, fragment) = (tab.copied() else "").cut('#')
  desk = open_tab("/#{fragment else ""}", browser: "desk")
  expect desk.is_visible(note)
  desk.set_printing(true)
  expect desk.is_visible(note)

  tab.click("Check the claims")
  replace_with(tab, table)
  expect not tab.screen().contains("Latest") and tab.is_checked("Approve: {said}")
  tab.click("Brief for the desk")
  expect not tab.screen().contains("Latest") and tab.texts(css(".statement h2")) == [said]
}

test "they say so of a column too, and if commas were read as decimal marks" {
  (table, note) = each(
    (samples.with_populations, "Left out “% change”."),
    ("Year;York\n2023;1,5\n2024;2,5", "Read commas as decimal marks, so 1,5 is one and a half."),
  )
  tab = start_with(table)
  expect tab.value("The figures are") == "total" and tab.is_visible(note)
  tab.click("Brief for the desk")
  expect tab.is_visible(note)
}

test "a size that holds only by generous rounding has the real change beside it, in the brief too" {
  said = "Unemployment rose 1 percentage point between 2022 and 2023"
  caution = "This holds only by rounding. The change is 0.5 percentage points."
  tab = start_with(samples.small_rises)
  enter(tab, "Source", "ONS")
  add_claim(tab, "Unemployment rose 14% in 2023")
  expect tab.count(css(".claim.good")) == 1 and not tab.screen().contains("rounding")
  add_claim(tab, "Unemployment rose 1 point in 2023")
  expect tab.is_visible(caution)
  tab.click("Approve: {said}")
  tab.click("Brief for the desk")
  expect tab.texts(css(".headline .cautions li")) == [caution]
  tab.click("Copy as text")
  expect (tab.copied() else "").contains("Careful: {caution}")
}
