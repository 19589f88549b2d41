import test_tabs { BrowserTab, css }
import ../helpers { start_with }
import ../reading/samples { jobless, thefts }

with test_tabs

// Types a claim, and returns the reading and the verdict that it's given.
fn verdict_on(tab: BrowserTab, text: Str) -> Text {
  tab.type("New claim", text)
  tab.texts(css(".heard strong, .heard .stamp")).join(": ")
}

test "the words that weren't checked are named beside the verdict, and the claim can be added" {
  tab = start_with(thefts)
  expect verdict_on(tab, "York has risen since 2019")
    == "York rose between 2019 and 2024: Checks out"
  expect tab.count(css(".unchecked")) == 0
  expect verdict_on(tab, "York rose sharply in 2022 after the floods")
    == "York rose between 2021 and 2022: Checks out"
  expect tab.texts(css(".heard .unchecked"))
    == ["These words weren't checked: “sharply”, “after” and “floods”."]
  tab.click("Add claim")
  expect tab.texts(css(".claim.good h3")) == ["York rose between 2021 and 2022"]
}

test "a rewording has its unchecked words named too, even when it's rejected" {
  tab = start_with(thefts)
  tab.type("New claim", "York rose")
  tab.click("Add claim")
  tab.click("More for: York rose between 2019 and 2024")
  tab.click("Reword")
  tab.type("New wording", "York fell again")
  expect tab.texts(css(".heard.bad .unchecked")) == ["This word wasn't checked: “again”."]
}

fn reason(tab: BrowserTab) -> Text { tab.texts(css(".heard .reason")).join("") }

test "a size in points is tested in points" {
  tab = start_with(jobless)
  expect verdict_on(tab, "Unemployment rose by half a percentage point in 2024")
    == "Unemployment rose 0.5 percentage points between 2023 and 2024: Not so"
  expect reason(tab).starts_with("It went from 4.0% in 2023 to 6.0% in 2024")
  expect verdict_on(tab, "Unemployment rose 5pp in 2024")
    == "Unemployment rose 5 percentage points between 2023 and 2024: Not so"
  expect reason(tab).starts_with("It went from 4.0% in 2023 to 6.0% in 2024")
  expect verdict_on(tab, "Unemployment rose 2pp in 2024")
    == "Unemployment rose 2 percentage points between 2023 and 2024: Checks out"
  for size in ["half a point", "50 basis points"] {
    expect verdict_on(tab, "Unemployment rose {size} in 2023")
      == "Unemployment rose 0.5 percentage points between 2022 and 2023: Checks out"
  }

  expect verdict_on(tab, "Unemployment rose by half in 2024")
    == "Unemployment rose 50% between 2023 and 2024: Checks out"
}

test "any other fraction is tested as a percent" {
  tab = start_with(thefts)
  expect verdict_on(tab, "York rose by a tenth in 2022")
    == "York rose 10% between 2021 and 2022: Not so"
  expect reason(tab).starts_with("It went from 400 in 2021 to 480 in 2022")
  for size in ["two-thirds", "by two thirds"] {
    expect verdict_on(tab, "York up {size} since 2019")
      == "York rose 67% between 2019 and 2024: Checks out"
  }
}
