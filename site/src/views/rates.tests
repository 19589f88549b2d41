// Rankings per person, in tables whose headings say what their figures are.
import test_tabs { BrowserTab, css }
import ../helpers {
  add_claim, enter, expect_right, figures, reason, rejection, stamp, start_with, verdict_on,
}
import ../reading/samples { with_populations }

with test_tabs

fn thefts_under(heading: Str) -> Text {
  "City,\"{heading}\",Population\nLeeds,900,800000\nYork,400,200000\nHull,600,270000"
}

test "figures that are already a rate are ranked as they stand" {
  set_time_limit(120s)
  tab = start_with(thefts_under(each("Thefts per 100,000 people", "Theft rate")))
  expect rejection(tab, "Leeds has the lowest rate")
    == ["Not so", "York|400", "Hull|600", "Leeds|900"]
  add_claim(tab, "Leeds has the highest rate")
  expect tab.texts(css(".claim.open .stamp")) == ["Checks out"]
  expect tab.is_visible("Leeds (900) is the highest of 3. Next comes Hull (600).")
  expect tab.count(css(".cautions")) == 0
}

test "a claim can name the rate that they are" {
  tab = start_with(thefts_under("Thefts per 100,000 people"))
  expect_right(tab, ["Leeds had 900 per 100,000 people"])
  add_claim(tab, "Leeds has the most thefts per 100,000 people")
  expect tab.texts(css(".claim .stamp")) == ["Checks out"] and tab.count(css(".cautions")) == 0
  expect figures(tab, ".claim", 2) == ["Leeds|900", "Hull|600", "York|400"]
}

test "they're still a rate once what's measured has been reworded" {
  tab = start_with(thefts_under("Thefts per 100,000 people"))
  enter(tab, "What's measured", "bike thefts")
  expect stamp(tab, "Leeds has the lowest rate") == "Not so"
}

test "counts are still divided, until their units say that they're a rate" {
  tab = start_with(thefts_under("Thefts"))
  add_claim(tab, "Leeds has the most in total")
  expect tab.count(css(".cautions")) == 1
  expect_right(tab, ["Leeds has the lowest rate"])
  enter(tab, "Units", "per 100,000 people")
  expect stamp(tab, "Leeds has the lowest rate") == "Not so" and tab.count(css(".cautions")) == 0
}

// The reason, the rows and the bars that are shown inside `part`.
fn expect_in_full(tab: BrowserTab, part: Str) {
  expect tab.texts(css("{part} .stamp")) == ["Checks out"]
  expect tab.is_visible(
    "Leeds (50.0 per 1,000 people) is the highest of 2. Next comes York (30.0 per 1,000 people)."
  )
  expect figures(tab, part, 4) == ["Leeds|40|800,000|50.0", "York|6|200,000|30.0"]
  expect tab.texts(css("{part} .panel .title, {part} .bar .value"))
    == ["Per 1,000 people", "50.0", "30.0"]
}

test "in a table of thousands, the desk is given rates of the figures in full" {
  set_time_limit(120s)
  tab = start_with("City,Jobless (thousands),Population\nLeeds,40,800000\nYork,6,200000")
  add_claim(tab, "Leeds has the most per person")
  expect_in_full(tab, ".claim")
  tab.click("Approve: Leeds ranked highest for Jobless (thousands) per person")
  tab.click("Brief for the desk")
  expect_in_full(tab, ".statement")
}

test "a column called Total population is ranked by" {
  tab = start_with(with_populations)
  expect verdict_on(tab, "York has the most") == "York ranked highest in 2024: Reverses per person"
  expect reason(tab)
    .ends_with("York (10.0 per 100,000 people) is beaten by Hull (40.0 per 100,000 people).")
}
