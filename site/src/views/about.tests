import test_tabs { css }
import ../helpers { add_claim, enter, grid, start_with, towns_with_gaps }

with test_tabs

test "each field is saved as itself" {
  tab = start_with(towns_with_gaps)
  fields = [
    "What's measured", "Units", "Source", "Story", "Reporter", "Deadline", "Notes for the desk",
  ]
  for field in fields { tab.type(field, "my {field}") }
  tab.reload()
  for field in fields { expect tab.value(field) == "my {field}" }
}

test "a longer period adds rows for the years that the table lacks" {
  tab = start_with("Year,Rain\n2023,5\n2024,6")
  enter(tab, "Period", "2021–2024")
  expect grid(tab) == ["2021|", "2022|", "2023|5", "2024|6"]
  enter(tab, "Rain in 2022", "4")
  enter(tab, "Period", "2023 to 2024")
  expect grid(tab) == ["2022|4", "2023|5", "2024|6"]
}

test "a period that can't be read is explained, and a blank one is the whole table" {
  tab = start_with(towns_with_gaps)
  enter(tab, "Period", "recent years")
  expect tab.is_visible("That doesn't read as a period yet. For now it's 2018 to 2024.")
  expect tab.value("Period") == "recent years"
  enter(tab, "Period", "")
  expect tab.value("Period") == "2018 to 2024" and tab.count(css(".fields .danger")) == 0
}

test "a unit of percent marks the figures as percentages, which have no populations" {
  tab = start_with(towns_with_gaps)
  enter(tab, "Units", "% of adults")
  expect tab.value("The figures are") == "percentage"
  expect grid(tab).last() == "2024|90|135"
}

test "figures can be marked as percentages, which then change by points" {
  tab = start_with("Year,Jobless\n2023,4\n2024,6")
  add_claim(tab, "rose 2 points")
  expect tab.count(css(".claim.bad")) == 1
  tab.type("The figures are", "Percentages")
  expect tab.count(css(".claim.good")) == 1
}
