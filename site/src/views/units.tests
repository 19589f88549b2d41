// Currencies, thousands and millions, from a paste or the Units field to a claim's verdict.
import test_tabs { css }
import ../helpers { add_claim, enter, figures, start_with, verdict_on }

with test_tabs

test "a pasted currency becomes the units, and a size can be typed in it" {
  set_time_limit(120s)
  sign = each("$", "£", "€", "¥", "₹")
  tab = start_with("Year,York,Hull\n2023,#790,#500\n2024,#861,#510".replace("#", sign))
  expect tab.value("Units") == sign
  expect verdict_on(tab, "York rose by {sign}71 in 2024")
    == "York rose by {sign}71 between 2023 and 2024: Checks out"
}

test "a round number is converted to the billions that the units say" {
  tab = start_with("Year,Spending\n2023,1.9\n2024,2.24")
  enter(tab, "Units", "€bn")
  expect verdict_on(tab, "Spending hit €2,240m")
    == "Spending stood at €2,240 million in 2024: Checks out"
}

test "each rate is of its own heading's thousands or millions, even a stand-in's" {
  set_time_limit(120s)
  tab = start_with(
    "Year,York (thousands),Hull (millions)\n2023,700,0.5\n2024,861,\nPopulation,2000000,1000000"
  )
  tab.click("Use latest available figures")
  add_claim(tab, "York had the fewest per person in 2024")
  expect tab.texts(css(".claim .stamp, .claim .panel .title, .claim .footnote")) == [
    "Checks out",
    "Per 1,000 people, 2024",
    "The chart needs a footnote: “Hull (millions): 2023 figure”.",
  ]
  expect figures(tab, ".claim", 4) == [
    "York (thousands)|861.0|2,000,000|430.5",
    "Hull (millions) (2023 figure)|0.5|1,000,000|500.0",
  ]
}
