import test_tabs { css, open_tab }
import ./helpers { enter, grid, replace_with, start_with, towns_with_gaps }

with test_tabs

test "a paste is described before it's used, and a bad one can't be used" {
  tab = open_tab("/")
  expect tab.is_disabled("Start the request")
  tab.type("Paste your table", "Year,A\n2020,1\n2020,2")
  expect tab.is_visible("2020 is in the table twice.") and tab.is_disabled("Start the request")
  tab.type("Paste your table", towns_with_gaps)
  expect tab.texts(css(".reading p")) == [
    "York and Hull, by year, for 2018 to 2024.",
    "York has no figure for 2019.",
    "Hull has no figure for 2019 and 2021.",
  ]
}

test "a CSV file can be opened in place of a paste" {
  tab = open_tab("/")
  tab.add_file("towns.csv", "text/csv", towns_with_gaps.bytes)
  tab.type(css("input[type=file]"), "towns.csv")
  expect tab.is_visible("York and Hull, by year, for 2018 to 2024.")
}

test "the grid has every year, with the missing figures marked" {
  tab = start_with(towns_with_gaps)
  expect grid(tab) == [
    "2018|30|80", "2019||", "2020|40|90", "2021|70|n/a", "2022|60|100", "2023|70|120",
    "2024|90|135", "Population|2,000|9,000",
  ]
  expect tab.count(css(".numbers .missing")) == 3
}

test "a corrected figure is kept after a reload, in its own cell" {
  tab = start_with(towns_with_gaps)
  enter(tab, "Hull in 2021", "1200")
  tab.reload()
  expect grid(tab)[3] == "2021|70|1,200"
}

test "a table with more places than years has its places down the side" {
  tab = start_with("City,2023,2024\nA,1,2\nB,3,4\nC,5,6")
  enter(tab, "B in 2024", "7")
  expect grid(tab) == ["A|1|2|", "B|3|7|", "C|5|6|"]
}

test "a new table of another shape takes the old one's place" {
  tab = start_with(towns_with_gaps)
  tab.click("Paste a new table")
  tab.type("Paste your table", "Year,A\n2020,1")
  tab.click("Cancel")
  expect grid(tab).size == 8
  replace_with(tab, "Month,Rain\nJan 2024,5.5\nFeb 2024,7")
  expect grid(tab) == ["Jan 2024|5.5", "Feb 2024|7.0"]
}

test "a request is listed until it's deleted, which asks first" {
  tab = start_with("Year,Rain\n2024,5")
  address = tab.address()
  tab.click("News Chart Request")
  tab.click("Delete Rain")
  tab.click("Cancel")
  expect tab.is_visible("Rain")
  tab.click("Delete Rain")
  tab.click("Delete")
  expect not tab.is_visible("Rain")
  tab.visit(address)
  expect tab.is_visible("That request isn't saved in this browser.")
}

test "the arrow keys save a figure and move to the next" {
  tab = start_with(towns_with_gaps)
  tab.type("York in 2020", "41")
  tab.press("down")
  expect tab.is_focused("York in 2021")
  tab.reload()
  expect tab.value("York in 2020") == "41"
}

test "nothing that's clicked or typed makes the page panic" {
  set_time_limit(120s)
  tab = open_tab("/")
  tab.click("Open the example: {each("Bike theft", "Jobless rate")}")
  tab.run_random_steps(80)
}

test "a request can still be begun when the browser won't save it" {
  tab = open_tab("/")
  tab.set_storage_full(true)
  tab.click("Open the example: River flooding")
  expect tab.value("Story") == "River flooding"
}

test "a table of the largest size can be checked" {
  set_time_limit(120s)
  years = List.filled_by(50, at => "{1975 + at}").join(",")
  towns_rows = List.filled_by(
    400,
    town => "Town {town}," + List.filled_by(50, at => "{100 + town * at}").join(","),
  )
  tab = open_tab("/")
  tab.paste("Paste your table", "Place,{years}\n{towns_rows.join("\n")}")
  tab.click("Start the request")
  tab.paste("New claim", "Town 398 grew fastest")
  tab.press("enter")
  expect tab.texts(css(".claim .reason"))
    == ["Town 398 (+19,502%) is beaten by Town 399 (+19,551%)."]
}

test "the list of requests counts each one's approved claims, and leads back to it" {
  tab = open_tab("/")
  for story in ["Bike theft", "River flooding"] {
    tab.click("Open the example: {story}")
    tab.click("News Chart Request")
  }

  expect tab.texts(css(".earlier small")) == ["1 of 2 claims approved", "1 of 6 claims approved"]
  tab.click("Bike theft")
  expect tab.value("Story") == "Bike theft"
}
