// Which kind of claim is read from what's typed into the form, and which kinds are refused.
import test_tabs { css }
import ../../helpers { enter, expect_right, reason, refusal_of, start_with, verdict_on }
import ../../reading/samples { rising_thefts, small_last_rise, thefts }

with test_tabs

test "a high or a new high is a record, even where there are rivals" {
  tab = start_with(rising_thefts)
  expect verdict_on(tab, "York hit a new high in 2021") == "York hit a record high in 2021: Not so"
  expect reason(tab) == "2021 (400) is beaten by 2020 (450)." and tab.count(css(".unchecked")) == 0
  expect verdict_on(tab, "York was highest in 2021") == "York ranked highest in 2021: Checks out"
  expect verdict_on(tab, "Hull hit a high") == "Hull hit a record high in 2024: Checks out"
  enter(tab, "Hull in 2021", "")
  expect verdict_on(tab, "Hull hit a high") == "Hull hit a record high in 2024: Missing figures"
}

test "a rise to a high is still a record" {
  expect_right(start_with(small_last_rise), [
    "York surged to a record high",
    "York climbed to its highest since 2022",
  ])
}

test "a kind of claim that isn't tested is refused, with what to type instead" {
  tab = start_with(thefts)
  for (text, advice) in [
    ("York peaked in 2020", "“hit a record high”"),
    ("York rose at its fastest pace since 2019", "“grew fastest”"),
    ("York rose at the fastest rate on record", "“grew fastest”"),
    ("Hull rose for the first time since 2019", "“rose”"),
    ("Hull rose 25% a year since 2019", "“rose 25%”"),
    ("York grew fastest and hit a record high", "one at a time"),
    ("York accounts for half of all thefts", "“has the most”"),
    ("Hull saw double-digit growth", "“rose at least 10%”"),
  ] {
    expect refusal_of(tab, text).contains(advice)
  }

  expect verdict_on(tab, "York grew fastest since 2019")
    == "York grew fastest between 2019 and 2024: Checks out"
  expect verdict_on(tab, "York hit a record high in 2020")
    == "York hit a record high in 2020: Checks out"
  expect verdict_on(tab, "York rose to a record high in 2023")
    == "York hit a record high in 2023: Checks out"
}

test "a size of change, a ranking with a rise, and a later place don't pass as other claims" {
  tab = start_with(small_last_rise)
  for text in [
    "York saw its biggest surge on record",
    "York saw its largest climb since 2022",
    "York saw its biggest increases since 2022",
    "York had the biggest surge",
    "York was highest in 2024, up on 2022",
    "Hull was sixth highest",
    "Hull was 4th highest",
  ] {
    expect refusal_of(tab, text) != ""
  }
}

test "second place is refused even after the ranking's own word" {
  expect refusal_of(start_with(small_last_rise), "Hull was highest, in second place")
    == "Only first and last places can be checked."
}

test "a word for a rise gets a ranking refused, unless it's in what's measured" {
  text = "Hull was highest for rising damp"
  tab = start_with(small_last_rise)
  expect refusal_of(tab, text) == "That's two claims. Add them one at a time."
  enter(tab, "What's measured", "rising damp")
  expect verdict_on(tab, text) == "Hull ranked highest for rising damp in 2024: Checks out"
}
