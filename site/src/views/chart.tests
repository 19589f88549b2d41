import test_tabs { css }
import ../helpers { add_claim, start_with }
import ../reading/samples { two_towns }

with test_tabs

test "bars are as long as their figures, in total and per person" {
  tab = start_with("City,Thefts,Population\nYork,80,8000\nHull,40,1000")
  add_claim(tab, "York has the most")
  tracks = tab.bounding_boxes(css(".track"))
  bars = tab.bounding_boxes(css(".track div"))
  expect List.filled_by(4, at => (100 * bars[at].width / tracks[at].width).round())
    == [100, 50, 100, 25]
  expect tab.texts(css(".bar .name")) == ["York", "Hull", "Hull", "York"]
}

test "dots, the guide and the gap are where the scale puts them" {
  tab = start_with("Year,Rain\n2020,10\n2022,25\n2023,20\n2024,40")
  add_claim(tab, "doubled")
  plot = tab.bounding_box(css(".plot"))
  middles = tab.bounding_boxes(css(".gap, .guide, .callout")).map(
    box => (
      (100 * (box.x + box.width / 2 - plot.x) / plot.width).round(),
      (10 * (box.y + box.height / 2 - plot.y) / plot.height).round_to(1),
    )
  )
  expect middles == [(30, 5), (50, 5), (10, 7.5), (90, 0)]
  expect tab.texts(css(".tick")) == ["0", "10", "20", "30", "40"]
  expect tab.texts(css(".period")) == ["2020", "2021", "2022", "2023", "2024"]
}

test "every kind of claim has its figures labeled" {
  set_time_limit(120s)
  tab = start_with(two_towns)
  for (text, labels) in [
    ("York had 790 in 2023", "790"),
    ("York rose every year from 640 in 2021 to 861", "640 861"),
    ("York passed 800, hitting 861", "790 861"),
    ("York had 410 per 100,000 people", "410.0"),
    ("Hull grew fastest, from 620 to 755", "+105% +21.8% 620 755"),
  ] {
    add_claim(tab, text)
    expect tab.texts(css(".callout, .bar .value")).join(" ") == labels
  }

  undated = start_with("City,Thefts\nYork,80\nHull,40")
  add_claim(undated, "Hull had 40")
  expect undated.texts(css(".bar span")) == ["Hull", "40"]
}
