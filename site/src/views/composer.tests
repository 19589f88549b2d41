import test_tabs { BrowserTab, css }
import ../helpers { enter, refusal_of, start_with, verdict_on }
import ../reading/samples { jobless, prices, rising_thefts, small_rises, thefts, with_populations }

with test_tabs

test "the words that weren't checked are named beside the verdict, and the claim can be added" {
  tab = start_with(thefts)
  expect verdict_on(tab, "York has risen since 2019")
    == "York rose between 2019 and 2024: Checks out"
  expect tab.count(css(".unchecked")) == 0
  expect verdict_on(tab, "York rose sharply in 2022 after the floods")
    == "York rose between 2021 and 2022: Checks out"
  expect tab.texts(css(".heard .unchecked"))
    == ["These words weren't checked: “sharply”, “after” and “floods”."]
  tab.click("Add claim")
  expect tab.texts(css(".claim.good h3")) == ["York rose between 2021 and 2022"]
}

test "a rewording has its unchecked words named too, even when it's rejected" {
  tab = start_with(thefts)
  tab.type("New claim", "York rose")
  tab.click("Add claim")
  tab.click("More for: York rose between 2019 and 2024")
  tab.click("Reword")
  tab.type("New wording", "York fell again")
  expect tab.texts(css(".heard.bad .unchecked")) == ["This word wasn't checked: “again”."]
}

fn reason(tab: BrowserTab) -> Text { tab.texts(css(".heard .reason")).join("") }

test "a size in points is tested in points" {
  tab = start_with(jobless)
  expect verdict_on(tab, "Unemployment rose by half a percentage point in 2024")
    == "Unemployment rose 0.5 percentage points between 2023 and 2024: Not so"
  expect reason(tab).starts_with("It went from 4.0% in 2023 to 6.0% in 2024")
  expect verdict_on(tab, "Unemployment rose 5pp in 2024")
    == "Unemployment rose 5 percentage points between 2023 and 2024: Not so"
  expect reason(tab).starts_with("It went from 4.0% in 2023 to 6.0% in 2024")
  expect verdict_on(tab, "Unemployment rose 2pp in 2024")
    == "Unemployment rose 2 percentage points between 2023 and 2024: Checks out"
  for size in ["half a point", "50 basis points"] {
    expect verdict_on(tab, "Unemployment rose {size} in 2023")
      == "Unemployment rose 0.5 percentage points between 2022 and 2023: Checks out"
  }

  expect verdict_on(tab, "Unemployment rose by half in 2024")
    == "Unemployment rose 50% between 2023 and 2024: Checks out"
}

test "any other fraction is tested as a percent" {
  tab = start_with(thefts)
  expect verdict_on(tab, "York rose by a tenth in 2022")
    == "York rose 10% between 2021 and 2022: Not so"
  expect reason(tab).starts_with("It went from 400 in 2021 to 480 in 2022")
  for size in ["two-thirds", "by two thirds"] {
    expect verdict_on(tab, "York up {size} since 2019")
      == "York rose 67% between 2019 and 2024: Checks out"
  }
}

test "a month with no year is the latest one" {
  tab = start_with(prices)
  expect verdict_on(tab, "Inflation fell in November")
    == "Inflation fell between Oct 2024 and Nov 2024: Wrong direction"
  expect reason(tab).starts_with("It went from 2.3% in Oct 2024 to 2.6% in Nov 2024")
  expect verdict_on(tab, "Inflation rose in November")
    == "Inflation rose between Oct 2024 and Nov 2024: Checks out"
  expect verdict_on(tab, "Inflation hit a record low in September")
    == "Inflation hit a record low in Sep 2024: Checks out"
  expect refusal_of(tab, "Inflation fell in March")
    == "There's no March in Aug 2024 to Dec 2024. Give one of those months, or add the year."
  expect refusal_of(tab, "Inflation fell this year")
    == "This table goes by months, so say “this month” or give the date."
}

test "this year is the last one of the period" {
  tab = start_with(thefts)
  expect verdict_on(tab, "York rose this year")
    == "York rose between 2023 and 2024: Wrong direction"
  expect reason(tab).starts_with("It went from 520 in 2023 to 500 in 2024")
  expect verdict_on(tab, "York fell this year") == "York fell between 2023 and 2024: Checks out"
  expect verdict_on(tab, "York rose") == "York rose between 2019 and 2024: Checks out"
}

test "a kind of claim that isn't tested is refused, with what to type instead" {
  tab = start_with(thefts)
  for (text, advice) in [
    ("York peaked in 2020", "“hit a record high”"),
    ("York rose at its fastest pace since 2019", "“grew fastest”"),
    ("York rose at the fastest rate on record", "“grew fastest”"),
    ("Hull rose for the first time since 2019", "“rose”"),
    ("Hull rose 25% a year since 2019", "“rose 25%”"),
    ("York grew fastest and hit a record high", "one at a time"),
    ("York accounts for half of all thefts", "“has the most”"),
    ("Hull saw double-digit growth", "“rose at least 10%”"),
  ] {
    expect refusal_of(tab, text).contains(advice)
  }

  expect verdict_on(tab, "York grew fastest since 2019")
    == "York grew fastest between 2019 and 2024: Checks out"
  expect verdict_on(tab, "York hit a record high in 2020")
    == "York hit a record high in 2020: Checks out"
  expect verdict_on(tab, "York rose to a record high in 2023")
    == "York hit a record high in 2023: Checks out"
}

test "the page's own wording is read back, where a series has a keyword for its name" {
  tab = start_with("Year,High,Low\n2023,30,4\n2024,31,5")
  expect verdict_on(tab, "Low sees record numbers") == "Low hit a record high in 2024: Checks out"
  expect verdict_on(tab, "Low hit a record high in 2024")
    == "Low hit a record high in 2024: Checks out"
  expect tab.count(css(".unchecked")) == 0
}

test "a claim that's saved in the page's own wording is the same claim, and stays approved" {
  wording = "Unemployment rose 2 percentage points between 2023 and 2024"
  tab = start_with(jobless)
  tab.type("New claim", "Unemployment rose by 2 in 2024")
  tab.click("Add claim")
  tab.click("Approve: {wording}")
  tab.click("More for: {wording}")
  tab.click("Reword")
  tab.click("Save")
  expect tab.is_checked("Approve: {wording}")
}

test "counts and incomes are checked as totals, and percentages in points" {
  tab = start_with("Year,Thefts\n2022,440\n2023,484\n2024,500")
  expect verdict_on(tab, "Thefts rose by 16 in 2024")
    == "Thefts rose by 16 between 2023 and 2024: Checks out"
  expect reason(tab).starts_with("It went from 484 in 2023 to 500 in 2024")

  incomes = start_with("Year,Top 10%,Bottom 50%\n2022,95000,20500\n2023,99000,21000")
  expect verdict_on(incomes, "Top 10% rose by 4,000 in 2023")
    == "Top 10% rose by 4,000 between 2022 and 2023: Checks out"
  expect reason(incomes).starts_with("It went from 95,000 in 2022 to 99,000 in 2023")

  rates = start_with("Jobless (%),York,Hull\n2023,4.0,3.0\n2024,5.0,3.5")
  expect verdict_on(rates, "York rose 1 point")
    == "York rose 1 percentage point between 2023 and 2024: Checks out"
}

test "a high or a new high is a record, even where there are rivals" {
  tab = start_with(rising_thefts)
  expect verdict_on(tab, "York hit a new high in 2021") == "York hit a record high in 2021: Not so"
  expect reason(tab) == "2021 (400) is beaten by 2020 (450)." and tab.count(css(".unchecked")) == 0
  expect verdict_on(tab, "York was highest in 2021") == "York ranked highest in 2021: Checks out"
  expect verdict_on(tab, "Hull hit a high") == "Hull hit a record high in 2024: Checks out"
  enter(tab, "Hull in 2021", "")
  expect verdict_on(tab, "Hull hit a high") == "Hull hit a record high in 2024: Missing figures"
}

test "to rise for some years is a streak, and to rise over them is the whole change" {
  tab = start_with(rising_thefts)
  expect verdict_on(tab, "York has risen for five years")
    == "York rose every year between 2019 and 2024: Wrong direction"
  expect reason(tab).starts_with("It went from 450 in 2020 to 400 in 2021")
  expect verdict_on(tab, "York has risen for three years")
    == "York rose every year between 2021 and 2024: Checks out"
  expect verdict_on(tab, "York has risen over five years")
    == "York rose between 2019 and 2024: Checks out"
  expect reason(tab).starts_with("It went from 300 in 2019 to 640 in 2024")
}

test "a change by a date runs from the start of the period" {
  tab = start_with(rising_thefts)
  expect verdict_on(tab, "York had doubled by 2022")
    == "York doubled between 2019 and 2022: Checks out"
  expect verdict_on(tab, "York had fallen by 2021")
    == "York fell between 2019 and 2021: Wrong direction"
  expect reason(tab).starts_with("It went from 300 in 2019 to 400 in 2021")
  enter(tab, "Period", "2020 to 2024")
  expect verdict_on(tab, "York had fallen by 2021") == "York fell between 2020 and 2021: Checks out"
}

test "a column called Total population is ranked by" {
  tab = start_with(with_populations)
  expect verdict_on(tab, "York has the most") == "York ranked highest in 2024: Reverses per person"
  expect reason(tab)
    .ends_with("York (10.0 per 100,000 people) is beaten by Hull (40.0 per 100,000 people).")
}

test "a size that ends in a zero is tested to that place, and keeps it" {
  tab = start_with(small_rises)
  expect verdict_on(tab, "Unemployment rose 1.0 points in 2023")
    == "Unemployment rose 1.0 percentage points between 2022 and 2023: Not so"
  expect verdict_on(tab, "Unemployment rose 2.0 points in 2024")
    == "Unemployment rose 2.0 percentage points between 2023 and 2024: Not so"
  expect verdict_on(tab, "Unemployment rose 40.0% in 2024")
    == "Unemployment rose 40.0% between 2023 and 2024: Checks out"
  tab.click("Add claim")
  tab.reload()
  expect tab.texts(css(".claim.good h3")) == ["Unemployment rose 40.0% between 2023 and 2024"]
}
