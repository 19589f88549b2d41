// Everyday headlines that are easy to misread, as they're typed into the form.
import test_tabs { BrowserTab, css }
import ../helpers { enter, expect_right, refusal_of, rejection, stamp, start_with, verdict_on }
import ../reading/samples { inflation, like_years, two_countries, wage_growth }

with test_tabs

// The wordings that a refusal gives in quotes.
fn wordings_in(refusal: Str) -> List<Text> {
  refusal.split_text("“").list()[1..].map(rest => Text(rest.cut_text("”").0))
}

test "growth in a heading" {
  set_time_limit(120s)
  tab = start_with(
    each(wage_growth, "Year,Annual wage growth\n2021,4.0%\n2022,6.0%\n2023,7.2%\n2024,5.4%")
  )
  expect_right(tab, [
    "Wage growth was 5.4% in 2024",
    "Wage growth fell to 5.4% in 2024",
    "Wage growth hit a record 7.2% in 2023",
  ])
  expect rejection(tab, "Wage growth was 50% in 2022") == ["Wrong figure", "2022|6.0%"]
  for text in ["Wages fell in 2024", "Wages grew 5.4% in 2024"] {
    refusal = refusal_of(tab, text)
    expect refusal.starts_with("These figures are themselves growth")
    expect stamp(tab, wordings_in(refusal).last() else "") == "Checks out"
  }
}

test "growth as what's measured" {
  set_time_limit(120s)
  tab = start_with(two_countries)
  enter(tab, "What's measured", "GDP growth")
  expect_right(tab, [
    "UK growth was 1.1% in 2024",
    "UK growth fell to 0.4% in 2023",
    "France had the highest growth in 2024",
  ])
  expect rejection(tab, "UK had the highest growth in 2024") == ["Not so", "France|1.2%", "UK|1.1%"]
  for text in ["UK grew fastest in 2024", "UK GDP fell in 2023"] {
    expect refusal_of(tab, text)
      == "These figures are themselves growth, so a claim has to say “growth”. Try “GDP growth in UK stood at 1.1% in 2024”."
  }

  expect refusal_of(tab, "UK had the fastest growth in 2024").contains("“the highest growth”")
  enter(tab, "What's measured", "unemployment")
  expect_right(tab, ["UK had the fastest growth in 2024"])
}

test "in a table of growth, every starting point can be added as it is" {
  set_time_limit(120s)
  (table, measure) = each((wage_growth, ""), (two_countries, "GDP growth"))
  tab = start_with(table)
  if measure != "" { enter(tab, "What's measured", measure) }
  starters = tab.texts(css(".starters button"))
  for words in starters {
    tab.click(words)
    tab.click("Add claim")
  }

  expect tab.count(css(".claim")) == starters.size and starters.size >= 5
}

test "a rise or a fall to a figure, with no date" {
  set_time_limit(120s)
  tab = start_with(inflation)
  for (text, worded) in [
    ("Inflation falls to 2.6%", "Inflation fell to 2.6%"),
    ("Inflation rises to 2.6%", "Inflation rose to 2.6%"),
    ("Inflation rose to 2.6% from 2.3%", "Inflation rose from 2.3% to 2.6%"),
  ] {
    expect wordings_in(refusal_of(tab, text))
      == ["{worded} between Aug 2024 and Nov 2024", "{worded} between Oct 2024 and Nov 2024"]
  }

  expect_right(tab, [
    "Inflation rose to 2.6% between Oct 2024 and Nov 2024",
    "Inflation fell to 2.6% between Aug 2024 and Nov 2024",
    "Inflation rose to 2.6% in November",
    "Inflation fell",
  ])
  expect stamp(tab, "Inflation fell to 2.6% between Oct 2024 and Nov 2024") == "Wrong direction"
  expect tab.has_text(css(".heard .reason"), "It went from 2.3% in Oct 2024")
  expect rejection(tab, "Inflation fell to 3.6%") == ["Wrong figure", "Nov 2024|2.6%"]
}

test "with no date, it's the stated period if the last step gets the same verdict" {
  set_time_limit(120s)
  tab = start_with(like_years)
  for text in ["York rose to 1,961", "York doubled to 1,961"] {
    expect_right(tab, [text])
    expect tab.texts(css(".heard strong")) == ["{text} between 2021 and 2024"]
  }

  expect wordings_in(refusal_of(tab, "York rose 10% to 1,961")).size == 2
  expect_right(tab, ["York rose 10% to 1,961 in 2024"])
  enter(tab, "York in 2023", "")
  expect wordings_in(refusal_of(tab, "York rose to 1,961")).size == 2
}

test "a figure that looks like a year" {
  set_time_limit(120s)
  tab = start_with(like_years)
  expect refusal_of(tab, "York rose to 1916 in 2024")
    == "“1916” reads as a year, so it can't be checked here. If it's a figure, add a comma, as in “1,916”. Otherwise take it out."
  for text in ["York rose to 1961 in 2024", "York rose from 1790 to 1961 in 2024"] {
    expect refusal_of(tab, text).contains("add a comma, as in “1,961”")
  }

  expect rejection(tab, "York rose to 1,916 in 2024") == ["Wrong figure", "2024|1,961"]
  expect_right(tab, ["York rose to 2023"])
  expect tab.texts(css(".heard strong")) == ["York rose between 2022 and 2023"]
  expect stamp(tab, "York rose by 1900 in 2024") == "Not so"
  expect tab.texts(css(".heard strong")) == ["York rose by 1,900 between 2023 and 2024"]
}

test "a heading without its unit" {
  set_time_limit(120s)
  tab = start_with("Year,Men (%),Women (%)\n2023,5.5,3.1\n2024,6.1,3.2")
  expect_right(tab, ["Women rose in 2024", "Men hit 6.1%"])
  expect tab.texts(css(".heard strong")) == ["Men (%) stood at 6.1% in 2024"]
  expect rejection(tab, "Women hit 6.1%") == ["Wrong figure", "2024|3.2%"]

  in_thousands = start_with("Year,York (thousands),Hull (thousands)\n2023,5520,310\n2024,6140,320")
  expect_right(in_thousands, ["York hit 6.1m"])
}

test "a short name that could be two series, and a full one that wins" {
  set_time_limit(120s)
  table = "Year,Sales (cash),Sales (real)\n2023,100,100\n2024,110,104"
  expect refusal_of(start_with(table), "Sales rose 10% in 2024")
    .contains("Sales (cash) and Sales (real)")

  tab = start_with(table.replace(" (cash)", ""))
  expect_right(tab, ["Sales rose 10% in 2024"])
  expect rejection(tab, "Sales (real) rose 10% in 2024", width: 4)
    == ["Not so", "Sales (real)|100|104|+4%"]
}

const small_last_rise = "Year,York,Hull\n2022,700,930\n2023,790,940\n2024,791,950"

test "a size of change, a ranking with a rise, and a later place don't pass as other claims" {
  tab = start_with(small_last_rise)
  for text in [
    "York saw its biggest surge on record",
    "York saw its largest climb since 2022",
    "York saw its biggest increases since 2022",
    "York had the biggest surge",
    "York was highest in 2024, up on 2022",
    "Hull was sixth highest",
    "Hull was 4th highest",
  ] {
    expect refusal_of(tab, text) != ""
  }
}

test "a rise to a high is still a record" {
  expect_right(start_with(small_last_rise), [
    "York surged to a record high",
    "York climbed to its highest since 2022",
  ])
}

test "a hedge can come before the verb, of a size or of a figure" {
  tab = start_with(small_last_rise)
  expect verdict_on(tab, "York almost rose by 14%")
    == "York rose nearly 14% between 2022 and 2024: Checks out"
  expect verdict_on(tab, "York nearly hit 800") == "York stood at nearly 800 in 2024: Checks out"
}

test "second place is refused even after the ranking's own word" {
  expect refusal_of(start_with(small_last_rise), "Hull was highest, in second place")
    == "Only first and last places can be checked."
}

test "a word for a rise gets a ranking refused, unless it's in what's measured" {
  text = "Hull was highest for rising damp"
  tab = start_with(small_last_rise)
  expect refusal_of(tab, text) == "That's two claims. Add them one at a time."
  enter(tab, "What's measured", "rising damp")
  expect verdict_on(tab, text) == "Hull ranked highest for rising damp in 2024: Checks out"
}
