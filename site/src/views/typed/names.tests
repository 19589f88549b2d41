// What a claim calls a series and its figures, as it's typed into the form.
import test_tabs { css }
import ../../helpers { enter, expect_right, refusal_of, rejection, stamp, start_with, wordings_in }
import ../../reading/samples { two_countries, wage_growth }

with test_tabs

test "a heading without its unit" {
  set_time_limit(120s)
  tab = start_with("Year,Men (%),Women (%)\n2023,5.5,3.1\n2024,6.1,3.2")
  expect_right(tab, ["Women rose in 2024", "Men hit 6.1%"])
  expect tab.texts(css(".heard strong")) == ["Men (%) stood at 6.1% in 2024"]
  expect rejection(tab, "Women hit 6.1%") == ["Wrong figure", "2024|3.2%"]

  in_thousands = start_with("Year,York (thousands),Hull (thousands)\n2023,5520,310\n2024,6140,320")
  expect_right(in_thousands, ["York hit 6.1m"])
}

test "a short name that could be two series, and a full one that wins" {
  set_time_limit(120s)
  table = "Year,Sales (cash),Sales (real)\n2023,100,100\n2024,110,104"
  expect refusal_of(start_with(table), "Sales rose 10% in 2024")
    .contains("Sales (cash) and Sales (real)")

  tab = start_with(table.replace(" (cash)", ""))
  expect_right(tab, ["Sales rose 10% in 2024"])
  expect rejection(tab, "Sales (real) rose 10% in 2024", width: 4)
    == ["Not so", "Sales (real)|100|104|+4%"]
}

test "growth in a heading" {
  set_time_limit(120s)
  tab = start_with(
    each(wage_growth, "Year,Annual wage growth\n2021,4.0%\n2022,6.0%\n2023,7.2%\n2024,5.4%")
  )
  expect_right(tab, [
    "Wage growth was 5.4% in 2024",
    "Wage growth fell to 5.4% in 2024",
    "Wage growth hit a record 7.2% in 2023",
  ])
  expect rejection(tab, "Wage growth was 50% in 2022") == ["Wrong figure", "2022|6.0%"]
  for text in ["Wages fell in 2024", "Wages grew 5.4% in 2024"] {
    refusal = refusal_of(tab, text)
    expect refusal.starts_with("These figures are themselves growth")
    expect stamp(tab, wordings_in(refusal).last() else "") == "Checks out"
  }
}

test "growth as what's measured" {
  set_time_limit(120s)
  tab = start_with(two_countries)
  enter(tab, "What's measured", "GDP growth")
  expect_right(tab, [
    "UK growth was 1.1% in 2024",
    "UK growth fell to 0.4% in 2023",
    "France had the highest growth in 2024",
  ])
  expect rejection(tab, "UK had the highest growth in 2024") == ["Not so", "France|1.2%", "UK|1.1%"]
  for text in ["UK grew fastest in 2024", "UK GDP fell in 2023"] {
    expect refusal_of(tab, text)
      == "These figures are themselves growth, so a claim has to say “growth”. Try “GDP growth in UK stood at 1.1% in 2024”."
  }

  expect refusal_of(tab, "UK had the fastest growth in 2024").contains("“the highest growth”")
  enter(tab, "What's measured", "unemployment")
  expect_right(tab, ["UK had the fastest growth in 2024"])
}

test "in a table of growth, every starting point can be added as it is" {
  set_time_limit(120s)
  (table, measure) = each((wage_growth, ""), (two_countries, "GDP growth"))
  tab = start_with(table)
  if measure != "" { enter(tab, "What's measured", measure) }
  starters = tab.texts(css(".starters button"))
  for words in starters {
    tab.click(words)
    tab.click("Add claim")
  }

  expect tab.count(css(".claim")) == starters.size and starters.size >= 5
}
