// Rankings per person, in tables whose headings say what their figures are.
import test_tabs { css }
import ../helpers { add_claim, enter, expect_right, figures, rejection, stamp, start_with }

with test_tabs

fn thefts_under(heading: Str) -> Text {
  "City,\"{heading}\",Population\nLeeds,900,800000\nYork,400,200000\nHull,600,270000"
}

test "figures that are already a rate are ranked as they stand" {
  set_time_limit(120s)
  tab = start_with(thefts_under(each("Thefts per 100,000 people", "Theft rate")))
  expect rejection(tab, "Leeds has the lowest rate")
    == ["Not so", "York|400", "Hull|600", "Leeds|900"]
  add_claim(tab, "Leeds has the highest rate")
  expect tab.texts(css(".claim.open .stamp")) == ["Checks out"]
  expect tab.is_visible("Leeds (900) is the highest of 3. Next comes Hull (600).")
  expect tab.count(css(".cautions")) == 0
}

test "a claim can name the rate that they are" {
  tab = start_with(thefts_under("Thefts per 100,000 people"))
  expect_right(tab, ["Leeds had 900 per 100,000 people"])
  add_claim(tab, "Leeds has the most thefts per 100,000 people")
  expect tab.texts(css(".claim .stamp")) == ["Checks out"] and tab.count(css(".cautions")) == 0
  expect figures(tab, ".claim", 2) == ["Leeds|900", "Hull|600", "York|400"]
}

test "they're still a rate once what's measured has been reworded" {
  tab = start_with(thefts_under("Thefts per 100,000 people"))
  enter(tab, "What's measured", "bike thefts")
  expect stamp(tab, "Leeds has the lowest rate") == "Not so"
}

test "counts are still divided, until their units say that they're a rate" {
  tab = start_with(thefts_under("Thefts"))
  add_claim(tab, "Leeds has the most in total")
  expect tab.count(css(".cautions")) == 1
  expect_right(tab, ["Leeds has the lowest rate"])
  enter(tab, "Units", "per 100,000 people")
  expect stamp(tab, "Leeds has the lowest rate") == "Not so" and tab.count(css(".cautions")) == 0
}
