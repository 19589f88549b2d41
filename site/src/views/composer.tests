// What the field does with any claim. typed/ has the tests of what each sort of claim is read as.
import test_tabs { css }
import ../helpers { start_with, verdict_on }
import ../reading/samples { jobless, thefts }

with test_tabs

test "the words that weren't checked are named beside the verdict, and the claim can be added" {
  tab = start_with(thefts)
  expect verdict_on(tab, "York has risen since 2019")
    == "York rose between 2019 and 2024: Checks out"
  expect tab.count(css(".unchecked")) == 0
  expect verdict_on(tab, "York rose sharply in 2022 after the floods")
    == "York rose between 2021 and 2022: Checks out"
  expect tab.texts(css(".heard .unchecked"))
    == ["These words weren't checked: “sharply”, “after” and “floods”."]
  tab.click("Add claim")
  expect tab.texts(css(".claim.good h3")) == ["York rose between 2021 and 2022"]
}

test "a rewording has its unchecked words named too, even when it's rejected" {
  tab = start_with(thefts)
  tab.type("New claim", "York rose")
  tab.click("Add claim")
  tab.click("More for: York rose between 2019 and 2024")
  tab.click("Reword")
  tab.type("New wording", "York fell again")
  expect tab.texts(css(".heard.bad .unchecked")) == ["This word wasn't checked: “again”."]
}

test "the page's own wording is read back, where a series has a keyword for its name" {
  tab = start_with("Year,High,Low\n2023,30,4\n2024,31,5")
  expect verdict_on(tab, "Low sees record numbers") == "Low hit a record high in 2024: Checks out"
  expect verdict_on(tab, "Low hit a record high in 2024")
    == "Low hit a record high in 2024: Checks out"
  expect tab.count(css(".unchecked")) == 0
}

test "a claim that's saved in the page's own wording is the same claim, and stays approved" {
  wording = "Unemployment rose 2 percentage points between 2023 and 2024"
  tab = start_with(jobless)
  tab.type("New claim", "Unemployment rose by 2 in 2024")
  tab.click("Add claim")
  tab.click("Approve: {wording}")
  tab.click("More for: {wording}")
  tab.click("Reword")
  tab.click("Save")
  expect tab.is_checked("Approve: {wording}")
}
