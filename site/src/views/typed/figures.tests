// Claims that quote figures, from the form to the brief.
import test_tabs { BrowserTab, css, open_tab }
import ../../helpers { add_claim, enter, expect_right, figures, rejection, stamp, start_with }
import ../../reading/samples { jobless_dip, passengers, passengers_in_thousands, two_towns }

with test_tabs

fn offered(tab: BrowserTab) -> List<Text> { tab.texts(css(".claim.open .suggestions button")) }

test "a figure alone" {
  set_time_limit(120s)
  tab = start_with(two_towns)
  expect_right(tab, ["York had 861", "York had nearly 900", "York topped 700"])
  expect tab.texts(css(".heard strong")) == ["York stood at more than 700 in 2024"]
  expect rejection(tab, "York had 860") == ["Wrong figure", "2024|861"]
  tab.click("York stood at 861 in 2024")
  expect tab.texts(css(".claim.good h3")) == ["York stood at 861 in 2024"]
  expect stamp(tab, "York had fewer than 861") == "Wrong figure"
  for text in ["York had 861%", "York passed 800 for the first time"] {
    expect stamp(tab, text) == "" and tab.is_disabled("Add claim")
  }
}

test "a figure within a change" {
  set_time_limit(120s)
  tab = start_with(two_towns)
  expect_right(tab, [
    "York rose 9% to 861 in 2024",
    "York rose from 790 in 2023 to 861 in 2024",
    "York doubled to 861",
  ])
  expect tab.texts(css(".heard strong")) == ["York doubled to 861 between 2019 and 2024"]
  expect rejection(tab, "York rose 9% to 816 in 2024") == ["Wrong figure", "2024|861"]
  expect offered(tab) == ["York rose 9% to 861 between 2023 and 2024"]
  expect rejection(tab, "York rose 12% to 861 in 2024", width: 4)
    == ["Not so", "York|790|861|+9.0%"]
  expect tab.has_text(css(".claim.open .reason"), "The size is wrong.")
  expect rejection(tab, "York rose from 780 to 861 in 2024")
    == ["Wrong figure", "2023|790", "2024|861"]
  expect tab.has_text(css(".claim.open .reason"), "The first figure is wrong.")
}

test "a figure within a record" {
  set_time_limit(120s)
  tab = start_with(two_towns)
  expect rejection(tab, "York hit a record 861") == ["Not so", "2020|900", "2024|861"]
  expect rejection(tab, "York had a high in 2021") == ["Not so", "2020|900", "2021|640"]
  expect_right(tab, ["Hull hit a record high of 755"])
  enter(tab, "Hull in 2021", "")
  expect stamp(tab, "Hull hit a record high of 755") == "Missing figures"
  expect rejection(tab, "Hull hit a record high of 775") == ["Wrong figure", "2024|755"]
  expect_right(tab, ["Hull had 755"])
}

test "a line crossed" {
  set_time_limit(120s)
  tab = start_with(two_towns)
  expect_right(tab, [
    "York passed 800 in 2024",
    "York fell below 700 in 2021",
    "York passed 790 in 2024",
  ])
  expect rejection(tab, "York passed 790 in 2023") == ["Not so", "2023|790"]
  expect rejection(tab, "York passed 700 in 2024") == ["Not so", "2023|790"]
  enter(tab, "York in 2023", "")
  expect stamp(tab, "York passed 800 in 2024") == "Missing figures"
  expect rejection(tab, "York passed 900 in 2024") == ["Not so", "2024|861"]
}

test "a figure per person, and its approval" {
  set_time_limit(120s)
  (rate, total) = ("York stood at 410 per 100,000 people in 2024", "York stood at 861 in 2024")
  tab = start_with(two_towns)
  expect_right(tab, [
    "York has the most per person, at 4.1 per 1,000",
    "York has the most, with 861",
  ])
  expect rejection(tab, "Hull had 410 per 100,000 people", width: 4)
    == ["Wrong figure", "Hull|755|340,000|222.1"]
  for text in ["York had 410 per 100,000 people", "York had 861"] { add_claim(tab, text) }
  for said in [rate, total] { tab.click("Approve: {said}") }
  enter(tab, "The population of York", "210,001")
  expect not tab.is_checked("Approve: {rate}") and tab.is_checked("Approve: {total}")
  expect tab.texts(css(".withdrawn"))
    == ["Approval withdrawn. The population of York changed from 210,000 to 210,001."]
}

test "figures and sizes in a table of percentages" {
  set_time_limit(120s)
  tab = start_with(jobless_dip)
  expect_right(tab, [
    "Unemployment rose 1.6 points to 6% in 2024",
    "Unemployment rose to 6% in 2024",
    "Unemployment hit 6%, the highest since 2020",
    "Unemployment was 5% in 2021",
  ])
  expect stamp(tab, "Unemployment rose 6% in 2024") == "Not so"
  expect stamp(tab, "Unemployment rose 1.6% to 6% in 2024") == "Percent or points"
  expect tab.has_text(css(".heard .reason"), "The claim gives the points as a percent.")
  expect stamp(tab, "Unemployment was 5.0% in 2021") == "Wrong figure"
}

test "round numbers" {
  set_time_limit(120s)
  for table in [passengers_in_thousands, passengers] {
    tab = start_with(table)
    expect_right(tab, ["Passengers hit 6.1 million", "Passengers rose 1.5m to 5.5m in 2023"])
    expect tab.has_text(css(".heard strong"), "rose by 1.5 million to 5.5 million")
    for text in ["Passengers hit 6.10 million", "Passengers hit 6,100,000"] {
      expect stamp(tab, text) == "Wrong figure"
    }

    if table != passengers { continue }
    add_claim(tab, "Passengers rose 1 million in 2024")
    expect tab.texts(css(".claim.good .cautions li"))
      == ["This holds only by rounding. The change is 620,000."]
  }
}

test "the brief, its text, its link and its print have each figure and its rows" {
  set_time_limit(120s)
  worded = "York rose 9% to 861 reports between 2023 and 2024"
  tab = start_with(two_towns)
  enter(tab, "Units", "reports")
  enter(tab, "Source", "Police")
  for text in ["York rose 9% to 861 in 2024", "York had 860"] { add_claim(tab, text) }
  tab.click("Approve: {worded}")
  tab.click("Brief for the desk")
  tab.click("Copy as text")
  (to_say, not_to_say) = (tab.copied() else "").cut_text("THE CHART SHOULD NOT SAY")
  expect to_say.contains(worded) and to_say.contains("York | 790 | 861")
  expect (not_to_say else "").contains("York stood at 860 reports in 2024")
  expect (not_to_say else "").contains("2024 | 861")

  tab.click("Copy a link for the desk")
  desk = open_tab("/#{(tab.copied() else "").cut('#').1 else ""}", browser: "desk")
  for (reader, is_printing) in [(tab, false), (desk, false), (desk, true)] {
    if is_printing { reader.set_printing(true) }
    expect reader.texts(css(".statement h2")) == [worded]
    expect figures(reader, ".statement", 4) == ["York|790|861|+9.0%"]
    expect reader.texts(css(".statement .callout")) == ["790", "861"]
    expect reader.texts(css(".refused h3")) == ["York stood at 860 reports in 2024"]
    expect figures(reader, ".refused", 2) == ["2024|861"]
  }

  tab.click("Check the claims")
  enter(tab, "York in 2024", "861.2")
  expect not tab.is_checked("Approve: {worded}") and tab.count(css(".claim.good .withdrawn")) == 1
}
