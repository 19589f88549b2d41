import test_tabs { css }
import ../helpers { add_claim, start_with }

with test_tabs

test "bars are as long as their figures, in total and per person" {
  tab = start_with("City,Thefts,Population\nYork,80,8000\nHull,40,1000")
  add_claim(tab, "York has the most")
  tracks = tab.bounding_boxes(css(".track"))
  bars = tab.bounding_boxes(css(".track div"))
  expect List.filled_by(4, at => (100 * bars[at].width / tracks[at].width).round())
    == [100, 50, 100, 25]
  expect tab.texts(css(".bar .name")) == ["York", "Hull", "Hull", "York"]
}

test "dots, the guide and the gap are where the scale puts them" {
  tab = start_with("Year,Rain\n2020,10\n2022,25\n2023,20\n2024,40")
  add_claim(tab, "doubled")
  plot = tab.bounding_box(css(".plot"))
  middles = tab.bounding_boxes(css(".gap, .guide, .callout")).map(
    box => (
      (100 * (box.x + box.width / 2 - plot.x) / plot.width).round(),
      (10 * (box.y + box.height / 2 - plot.y) / plot.height).round_to(1),
    )
  )
  expect middles == [(30, 5), (50, 5), (10, 7.5), (90, 0)]
  expect tab.texts(css(".tick")) == ["0", "10", "20", "30", "40"]
  expect tab.texts(css(".period")) == ["2020", "2021", "2022", "2023", "2024"]
}
