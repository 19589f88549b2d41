import test_tabs { BrowserTab, css }
import ../helpers { start_with }
import ../reading/samples { thefts }

with test_tabs

// Types a claim, and returns the reading and the verdict that it's given.
fn verdict_on(tab: BrowserTab, text: Str) -> Text {
  tab.type("New claim", text)
  tab.texts(css(".heard strong, .heard .stamp")).join(": ")
}

test "the words that weren't checked are named beside the verdict, and the claim can be added" {
  tab = start_with(thefts)
  expect verdict_on(tab, "York has risen since 2019")
    == "York rose between 2019 and 2024: Checks out"
  expect tab.count(css(".unchecked")) == 0
  expect verdict_on(tab, "York rose sharply in 2022 after the floods")
    == "York rose between 2021 and 2022: Checks out"
  expect tab.texts(css(".heard .unchecked"))
    == ["These words weren't checked: “sharply”, “after” and “floods”."]
  tab.click("Add claim")
  expect tab.texts(css(".claim.good h3")) == ["York rose between 2021 and 2022"]
}

test "a rewording has its unchecked words named too, even when it's rejected" {
  tab = start_with(thefts)
  tab.type("New claim", "York rose")
  tab.click("Add claim")
  tab.click("More for: York rose between 2019 and 2024")
  tab.click("Reword")
  tab.type("New wording", "York fell again")
  expect tab.texts(css(".heard.bad .unchecked")) == ["This word wasn't checked: “again”."]
}
