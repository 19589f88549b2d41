import ../rules/helpers { about, between, exactly, highest, sheet_of, ticked }
import ../rules/statement { Basis, Quote }

fn described(panel: Panel) -> List<Text> {
  panel.bars.map(
    bar => "{bar.name}{bar.mark} {bar.label} {bar.role.name} {bar.left.to_fixed(0)}+{bar.width.to_fixed(0)}"
  )
}

test "a ranking that reverses is drawn both ways" {
  drawn = panels(
    about("A", :rank(2024, :unsaid, highest)),
    sheet_of("City,2024,Population | A,80,8000 | B,40,1000 | C,,5"),
  )
  expect drawn.map(panel => panel.title) == ["In total, 2024", "Per 1,000 people, 2024"]
  expect described(drawn[0]) == ["A 80 subject 0+100", "B 40 other 0+50", "C missing other 0+0"]

  full = panels(
    about("A", :rank(2024, :unsaid, highest)),
    sheet_of("City,2024,Population | A,80,8000 | B,40,1000"),
  )
  expect described(full[1]) == ["B 40.0 against 0+100", "A 10.0 subject 0+25"]
}

test "a fall is drawn to the left of zero" {
  drawn = panels(
    about("A", :fastest(between(2020, 2024), highest)),
    sheet_of("Year,A,B | 2020,10,10 | 2024,13,9"),
  )
  expect described(drawn[0]) == ["A +30% subject 25+75", "B -10% other 0+25"]
}

test "a long ranking is cut short, but keeps the claim's own bar" {
  rows = List.filled_by(12, n => "Town {n},{n + 1}").join(" | ")
  drawn = panels(about("Town 0", :rank(0, :unsaid, highest)), sheet_of("Town,Thefts | {rows}"))[0]
  expect (drawn.bars.size, drawn.unshown, drawn.bars[7].name) == (8, 4, "Town 0")
}

// Each panel's title, and the label of the claim's own bar.
fn quoting(basis: Basis, per: Int?) -> List<Text> {
  quote = Quote { ..exactly(80), per: if per is some(people) { people } else { none } }
  statement = Statement { ..about("A", :rank(2024, basis, highest)), last: quote }
  panels(statement, sheet_of("City,2024,Population | A,80,8000 | B,40,9000"))
    .map(panel => "{panel.title}: {panel.bars[0].label}")
}

test "a ranking labels the figure that it quotes, as a rate for as many people as it says" {
  expect quoting(:in_total, none) == ["In total, 2024: 80"]
  expect quoting(:per_person, none) == ["Per 1,000 people, 2024: 10.0", "In total, 2024: 80"]
  expect quoting(each(Basis.in_total, Basis.unsaid), 100_000)
    == ["In total, 2024: 80", "Per 100,000 people, 2024: 1,000.0"]
}

test "a stand-in's bar has the period that it comes from, in total and per person" {
  drawn = panels(
    about("A", :rank(2024, :unsaid, highest)),
    ticked("City,2022,2024,Population | A,1,80,8000 | B,40,,1000"),
  )
  expect described(drawn[0]) == ["A 80 subject 0+100", "B (2022 figure) 40 other 0+50"]
  expect described(drawn[1]) == ["B (2022 figure) 40.0 against 0+100", "A 10.0 subject 0+25"]
}
