// The size of a rise or a fall, as it's typed into the form.
import test_tabs { css }
import ../../helpers { reason, start_with, verdict_on }
import ../../reading/samples { jobless, small_last_rise, small_rises, thefts }

with test_tabs

test "a size in points is tested in points" {
  tab = start_with(jobless)
  expect verdict_on(tab, "Unemployment rose by half a percentage point in 2024")
    == "Unemployment rose 0.5 percentage points between 2023 and 2024: Not so"
  expect reason(tab).starts_with("It went from 4.0% in 2023 to 6.0% in 2024")
  expect verdict_on(tab, "Unemployment rose 5pp in 2024")
    == "Unemployment rose 5 percentage points between 2023 and 2024: Not so"
  expect reason(tab).starts_with("It went from 4.0% in 2023 to 6.0% in 2024")
  expect verdict_on(tab, "Unemployment rose 2pp in 2024")
    == "Unemployment rose 2 percentage points between 2023 and 2024: Checks out"
  for size in ["half a point", "50 basis points"] {
    expect verdict_on(tab, "Unemployment rose {size} in 2023")
      == "Unemployment rose 0.5 percentage points between 2022 and 2023: Checks out"
  }

  expect verdict_on(tab, "Unemployment rose by half in 2024")
    == "Unemployment rose 50% between 2023 and 2024: Checks out"
}

test "any other fraction is tested as a percent" {
  tab = start_with(thefts)
  expect verdict_on(tab, "York rose by a tenth in 2022")
    == "York rose 10% between 2021 and 2022: Not so"
  expect reason(tab).starts_with("It went from 400 in 2021 to 480 in 2022")
  for size in ["two-thirds", "by two thirds"] {
    expect verdict_on(tab, "York up {size} since 2019")
      == "York rose 67% between 2019 and 2024: Checks out"
  }
}

test "counts and incomes are checked as totals, and percentages in points" {
  tab = start_with("Year,Thefts\n2022,440\n2023,484\n2024,500")
  expect verdict_on(tab, "Thefts rose by 16 in 2024")
    == "Thefts rose by 16 between 2023 and 2024: Checks out"
  expect reason(tab).starts_with("It went from 484 in 2023 to 500 in 2024")

  incomes = start_with("Year,Top 10%,Bottom 50%\n2022,95000,20500\n2023,99000,21000")
  expect verdict_on(incomes, "Top 10% rose by 4,000 in 2023")
    == "Top 10% rose by 4,000 between 2022 and 2023: Checks out"
  expect reason(incomes).starts_with("It went from 95,000 in 2022 to 99,000 in 2023")

  rates = start_with("Jobless (%),York,Hull\n2023,4.0,3.0\n2024,5.0,3.5")
  expect verdict_on(rates, "York rose 1 point")
    == "York rose 1 percentage point between 2023 and 2024: Checks out"
}

test "a size that ends in a zero is tested to that place, and keeps it" {
  tab = start_with(small_rises)
  expect verdict_on(tab, "Unemployment rose 1.0 points in 2023")
    == "Unemployment rose 1.0 percentage points between 2022 and 2023: Not so"
  expect verdict_on(tab, "Unemployment rose 2.0 points in 2024")
    == "Unemployment rose 2.0 percentage points between 2023 and 2024: Not so"
  expect verdict_on(tab, "Unemployment rose 40.0% in 2024")
    == "Unemployment rose 40.0% between 2023 and 2024: Checks out"
  tab.click("Add claim")
  tab.reload()
  expect tab.texts(css(".claim.good h3")) == ["Unemployment rose 40.0% between 2023 and 2024"]
}

test "a hedge can come before the verb, of a size or of a figure" {
  tab = start_with(small_last_rise)
  expect verdict_on(tab, "York almost rose by 14%")
    == "York rose nearly 14% between 2022 and 2024: Checks out"
  expect verdict_on(tab, "York nearly hit 800") == "York stood at nearly 800 in 2024: Checks out"
}
