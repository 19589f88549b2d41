// The example in README.md, step by step. Change the two together.
import test_tabs { css }
import ../helpers { add_claim, enter, figures, reason, start_with, verdict_on }

with test_tabs

const table = """
  Year,York,Hull
  2021,420,620
  2022,720,700
  2023,790,740
  2024,861,755
  Population,210000,150000
  """

const brief = """
  CHART REQUEST: Bike thefts

  Period: 2021 to 2024
  Units: reports
  Source: Police

  THE CHART SHOULD SAY

  Bike thefts in York doubled between 2021 and 2024
  It went from 420 in 2021 to 861 in 2024, a rise of 441, or 105%.
    Name | 2021 | 2024 | Change
    York | 420 | 861 | +105%

  THE CHART SHOULD NOT SAY

  York ranked highest for bike thefts in 2024
  That's true of the totals, but not per person, where York (4.1 per 1,000 people) is beaten by Hull (5.0 per 1,000 people).
    Name | 2024 | Population | Per 1,000 people
    Hull | 755 | 150,000 | 5.0
    York | 861 | 210,000 | 4.1
  """

test "the example in the README runs as shown" {
  set_time_limit(120s)
  doubled = "Bike thefts in York doubled between 2021 and 2024"
  tab = start_with(table)
  enter(tab, "What's measured", "bike thefts")
  enter(tab, "Units", "reports")
  enter(tab, "Source", "Police")
  expect tab.value("Period") == "2021 to 2024"

  expect verdict_on(tab, "York has doubled since 2021") == "{doubled}: Checks out"
  expect reason(tab) == "It went from 420 in 2021 to 861 in 2024, a rise of 441, or 105%."
  tab.click("Add claim")
  tab.click("Approve: {doubled}")

  add_claim(tab, "York has the most")
  expect tab.texts(css(".claim.open .stamp")) == ["Reverses per person"]
  expect figures(tab, ".claim.open", 4) == ["Hull|755|150,000|5.0", "York|861|210,000|4.1"]
  expect tab.texts(css(".suggestions button")) == [
    "York ranked highest for total bike thefts in 2024",
    "Hull ranked highest for bike thefts per person in 2024",
  ]

  tab.click("Brief for the desk")
  tab.click("Copy as text")
  expect tab.copied() == brief

  tab.click("Check the claims")
  enter(tab, "York in 2024", "816")
  expect tab.texts(css(".withdrawn"))
    == ["Approval withdrawn. York in 2024 changed from 861 to 816."]
}
