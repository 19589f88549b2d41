// A claim's dates and stretches of time, as they're typed into the form.
import test_tabs { css }
import ../../helpers {
  enter, expect_right, reason, refusal_of, rejection, stamp, start_with, verdict_on, wordings_in,
}
import ../../reading/samples { inflation, like_years, prices, rising_thefts, thefts }

with test_tabs

test "a month with no year is the latest one" {
  tab = start_with(prices)
  expect verdict_on(tab, "Inflation fell in November")
    == "Inflation fell between Oct 2024 and Nov 2024: Wrong direction"
  expect reason(tab).starts_with("It went from 2.3% in Oct 2024 to 2.6% in Nov 2024")
  expect verdict_on(tab, "Inflation rose in November")
    == "Inflation rose between Oct 2024 and Nov 2024: Checks out"
  expect verdict_on(tab, "Inflation hit a record low in September")
    == "Inflation hit a record low in Sep 2024: Checks out"
  expect refusal_of(tab, "Inflation fell in March")
    == "There's no March in Aug 2024 to Dec 2024. Give one of those months, or add the year."
  expect refusal_of(tab, "Inflation fell this year")
    == "This table goes by months, so say “this month” or give the date."
}

test "this year is the last one of the period" {
  tab = start_with(thefts)
  expect verdict_on(tab, "York rose this year")
    == "York rose between 2023 and 2024: Wrong direction"
  expect reason(tab).starts_with("It went from 520 in 2023 to 500 in 2024")
  expect verdict_on(tab, "York fell this year") == "York fell between 2023 and 2024: Checks out"
  expect verdict_on(tab, "York rose") == "York rose between 2019 and 2024: Checks out"
}

test "to rise for some years is a streak, and to rise over them is the whole change" {
  tab = start_with(rising_thefts)
  expect verdict_on(tab, "York has risen for five years")
    == "York rose every year between 2019 and 2024: Wrong direction"
  expect reason(tab).starts_with("It went from 450 in 2020 to 400 in 2021")
  expect verdict_on(tab, "York has risen for three years")
    == "York rose every year between 2021 and 2024: Checks out"
  expect verdict_on(tab, "York has risen over five years")
    == "York rose between 2019 and 2024: Checks out"
  expect reason(tab).starts_with("It went from 300 in 2019 to 640 in 2024")
}

test "a change by a date runs from the start of the period" {
  tab = start_with(rising_thefts)
  expect verdict_on(tab, "York had doubled by 2022")
    == "York doubled between 2019 and 2022: Checks out"
  expect verdict_on(tab, "York had fallen by 2021")
    == "York fell between 2019 and 2021: Wrong direction"
  expect reason(tab).starts_with("It went from 300 in 2019 to 400 in 2021")
  enter(tab, "Period", "2020 to 2024")
  expect verdict_on(tab, "York had fallen by 2021") == "York fell between 2020 and 2021: Checks out"
}

test "a rise or a fall to a figure, with no date" {
  set_time_limit(120s)
  tab = start_with(inflation)
  for (text, worded) in [
    ("Inflation falls to 2.6%", "Inflation fell to 2.6%"),
    ("Inflation rises to 2.6%", "Inflation rose to 2.6%"),
    ("Inflation rose to 2.6% from 2.3%", "Inflation rose from 2.3% to 2.6%"),
  ] {
    expect wordings_in(refusal_of(tab, text))
      == ["{worded} between Aug 2024 and Nov 2024", "{worded} between Oct 2024 and Nov 2024"]
  }

  expect_right(tab, [
    "Inflation rose to 2.6% between Oct 2024 and Nov 2024",
    "Inflation fell to 2.6% between Aug 2024 and Nov 2024",
    "Inflation rose to 2.6% in November",
    "Inflation fell",
  ])
  expect stamp(tab, "Inflation fell to 2.6% between Oct 2024 and Nov 2024") == "Wrong direction"
  expect tab.has_text(css(".heard .reason"), "It went from 2.3% in Oct 2024")
  expect rejection(tab, "Inflation fell to 3.6%") == ["Wrong figure", "Nov 2024|2.6%"]
}

test "with no date, it's the stated period if the last step gets the same verdict" {
  set_time_limit(120s)
  tab = start_with(like_years)
  for text in ["York rose to 1,961", "York doubled to 1,961"] {
    expect_right(tab, [text])
    expect tab.texts(css(".heard strong")) == ["{text} between 2021 and 2024"]
  }

  expect wordings_in(refusal_of(tab, "York rose 10% to 1,961")).size == 2
  expect_right(tab, ["York rose 10% to 1,961 in 2024"])
  enter(tab, "York in 2023", "")
  expect wordings_in(refusal_of(tab, "York rose to 1,961")).size == 2
}

test "a figure that looks like a year" {
  set_time_limit(120s)
  tab = start_with(like_years)
  expect refusal_of(tab, "York rose to 1916 in 2024")
    == "“1916” reads as a year, so it can't be checked here. If it's a figure, add a comma, as in “1,916”. Otherwise take it out."
  for text in ["York rose to 1961 in 2024", "York rose from 1790 to 1961 in 2024"] {
    expect refusal_of(tab, text).contains("add a comma, as in “1,961”")
  }

  expect rejection(tab, "York rose to 1,916 in 2024") == ["Wrong figure", "2024|1,961"]
  expect_right(tab, ["York rose to 2023"])
  expect tab.texts(css(".heard strong")) == ["York rose between 2022 and 2023"]
  expect stamp(tab, "York rose by 1900 in 2024") == "Not so"
  expect tab.texts(css(".heard strong")) == ["York rose by 1,900 between 2023 and 2024"]
}
