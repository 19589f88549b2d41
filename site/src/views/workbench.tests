// Takes each way of changing the table through the page, and on to what the desk is sent.
import test_tabs { BrowserTab, css, open_tab }
import ../helpers { enter, replace_with }
import ../link
import ../reading/headline
import ../rules/helpers as rules { sheet_of }
import ../rules/sheet { Units }

with test_tabs

const cities =
  "Year,York,Hull,Bath\n2022,40,10,5\n2023,60,20,6\n2024,90,30,7\nPopulation,100,200,300"

const doubled = "York doubled between 2022 and 2024"
const record = "Hull hit a record high in 2024"
const ranked = "York ranked highest in 2024"

// A copy of a request in which all three claims are approved.
fn with_all_approved(table: Str = cities) -> BrowserTab {
  var request = Request(Sheet { ..sheet_of(table), units: Units { label: "reports" } })
  request.details.source = "Police"
  for text in [doubled, record, ranked] {
    request.approve(request.add(headline.read(text, request.sheet).statement))
  }

  tab = open_tab("/#{link.to_fragment(request)}")
  tab.click("Edit a copy")
  expect tab.is_visible("3 of 3 claims approved")
  tab
}

// Just these are still approved, on the form, in the brief, in its text and in its link.
fn expect_left(tab: BrowserTab, approved: List<Text>) {
  all: List<Text> = [doubled, record, ranked]
  expect all.filter(text => tab.count("Approve: {text}") == 1 and tab.is_checked("Approve: {text}"))
    == approved
  expect tab.count(css(".withdrawn")) == all.size - approved.size

  tab.click("Brief for the desk")
  expect tab.texts(css(".statement h2")) == approved
  expect tab.texts(css(".refused h3")) == all.filter(text => not approved.has(text))
  expect tab.is_disabled("Copy as text") == approved.is_empty()
  if approved.is_empty() { return }

  tab.click("Copy as text")
  (to_say, _) = (tab.copied() else "").cut_text("THE CHART SHOULD NOT SAY")
  expect all.filter(text => to_say.contains(text)) == approved

  tab.click("Copy a link for the desk")
  (_, fragment) = (tab.copied() else "").cut('#')
  expect open_tab("/#{fragment else ""}", browser: "desk").texts(css(".statement h2")) == approved
}

test "a figure that's typed over, emptied or made a note withdraws the claims that used it" {
  set_time_limit(120s)
  edits: List<(Text, Text, List<Text>)> = [
    ("York in 2022", "39.9999", [record, ranked]),
    ("Hull in 2023", "", [doubled, ranked]),
    ("Bath in 2024", "n/a", [doubled, record]),
    ("The population of Hull", "201", [doubled, record]),
    ("York in 2023", "61", [doubled, record, ranked]),
  ]
  (field, text, left) = each(edits)
  tab = with_all_approved()
  tab.type(field, text)
  expect_left(tab, left)
}

test "so does one that's pasted into its cell, in a table whose years run across" {
  set_time_limit(120s)
  tab = with_all_approved(
    table: "City,2022,2023,2024 | York,4,6,9 | Hull,1,2,3 | Bath,1,1,1 | Ely,1,1,1"
  )
  tab.paste("Hull in 2022", "0")
  expect_left(tab, [doubled, ranked])
}

test "a new table withdraws the claims whose figures it changes, adds to or leaves out" {
  set_time_limit(120s)
  changes: List<(Text, Text, List<Text>)> = [
    ("2024,90", "2024,91", [record]),
    ("2023,60,20,6\n", "", [doubled, ranked]),
    ("2022,", "2021,1,1,1\n2022,", [doubled, ranked]),
    (",300", ",301", [doubled, record]),
    (",300", ",", [doubled, record]),
    ("Hull", "Leeds", [doubled]),
  ]
  (from, to, left) = each(changes)
  tab = with_all_approved()
  replace_with(tab, cities.replace(from, to))
  expect_left(tab, left)
}

test "so does one that's opened from a file" {
  set_time_limit(120s)
  tab = with_all_approved()
  tab.click("Paste a new table")
  tab.add_file("new.csv", "text/csv", cities.replace("2022,40", "2022,41").bytes)
  tab.type(css("input[type=file]"), "new.csv")
  tab.click("Replace the table")
  expect_left(tab, [record, ranked])
}

test "a new table with no populations says that it keeps the old ones" {
  set_time_limit(120s)
  notice = "It has no populations, so each place keeps the one that it had."
  tab = with_all_approved()
  tab.click("Paste a new table")
  tab.type("Paste your table", cities)
  expect not tab.is_visible(notice)
  tab.type("Paste your table", cities.replace("100,200,300", ",,"))
  expect tab.is_visible(notice)
  tab.click("Replace the table")
  expect_left(tab, [doubled, record, ranked])
}

test "a longer period withdraws a record, and a new kind of figure withdraws everything" {
  set_time_limit(120s)
  edits: List<(Text, Text, List<Text>)> = [
    ("Period", "2021 to 2024", [doubled, ranked]),
    ("The figures are", "Percentages", []),
  ]
  (field, text, left) = each(edits)
  tab = with_all_approved()
  tab.type(field, text)
  expect_left(tab, left)
}

test "a rival that's taken out of the ranking withdraws it, even once it's put back" {
  set_time_limit(120s)
  tab = with_all_approved()
  for label in ["Ranking 3 of 3", "Ranking 2 of 3"] {
    tab.click(label)
    tab.click(test_tabs.role(:menuitemcheckbox, "Bath"))
    tab.reload()
  }

  expect tab.is_visible("Ranking 3 of 3")
  expect_left(tab, [doubled, record])
}

test "an edit withdraws an approval even when the browser won't save it" {
  set_time_limit(120s)
  tab = with_all_approved()
  tab.set_storage_full(true)
  enter(tab, "York in 2024", "91")
  expect_left(tab, [record])
}
