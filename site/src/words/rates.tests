// What's said and drawn of rates, on small generated tables.
import ../charts/bars
import ../reading/headline
import ../rules/helpers { about, highest, sheet_of }
import ../rules/judge { judge }
import ../rules/sheet { Sheet, Units }
import ../rules/statement { Basis, Check, Lead, Magnitude, Statement }
import ./finding

type Small = u8 where it <= 9

data Place { figure: Small, people: Small }

// Each name has `heading` after it.
fn table_of(places: [Place], heading: Str, measure: Str) -> Sheet {
  names = ["Leeds", "York", "Hull"]
  lines = List.filled_by(
    places.size,
    at => "{names[at]}{heading},{places[at].figure},{Int(places[at].people) * 1000}",
  )
  sheet_of("City,{measure},Population | {lines.join(" | ")}")
}

const rankings: List<Str> = [
  "Leeds has the most", "Leeds has the lowest rate", "Leeds has the most in total",
  "Leeds is joint highest per person", "Leeds has the fewest, with 4",
]

test "wherever it's said that figures are a rate, they're ranked just as averages are" (
  places: [Place; 3],
) {
  said = each("per person", "per capita", "per 1000 people", "rate")
  sheet = each(
    table_of(places, "", "Thefts {said}"),
    table_of(places, " ({said})", "Thefts"),
    Sheet { ..table_of(places, "", "Thefts"), units: Units { label: said } },
    Sheet { ..table_of(places, "", "Thefts"), units: Units { measure: "theft {said}" } },
    Sheet { ..table_of(places, "", "Thefts {said}"), units: Units { measure: "thefts" } },
  )
  averages = Sheet { ..sheet, units: Units { ..sheet.units, kind: :average } }
  for text in rankings {
    heard = headline.read(text, sheet)
    expect heard == headline.read(text, averages)
    expect finding.find(heard.statement, sheet) == finding.find(heard.statement, averages)
    expect bars.panels(heard.statement, sheet) == bars.panels(heard.statement, averages)
  }
}

test "a rival that's a rate isn't divided, and doesn't hide a reversal among the others" {
  table = "City,Thefts,Population | Leeds,900,800000 | York,400,# | UK rate,50,60000000"
  most = about("Leeds", :rank(0, :unsaid, highest))
  expect finding.find(most, sheet_of(table.replace("#", "200000"))).label == "Reverses per person"

  sheet = sheet_of(table.replace("#", "400000"))
  expect finding.find(most, sheet).reason
    == "The figures for UK rate are already percentages or rates, so they can't be divided by a population."
  expect bars.panels(most, sheet).map(panel => panel.bars.map(bar => bar.label).join(" "))
    == ["900 400 50", "1.1 1.0"]
}

test "a quoted rate isn't worked out from figures that are called a rate" {
  sheet = sheet_of("City,Theft rate,Population | Leeds,900,900000")
  quoted = headline.read("Leeds had 1 per 1,000 people", sheet).statement
  expect finding.find(quoted, sheet).verdict == :unconfirmed(:not_totals, [])
}

data Scaled { figure: Small, people: Small, magnitude: Magnitude }

fn in_brackets(magnitude: Magnitude) -> Text {
  if magnitude == :ones { "" } else { " ({magnitude.name}s)" }
}

// Every rate that's said or drawn for a ranking.
fn rates_shown(statement: Statement, sheet: Sheet) -> List<(Text, Text)> {
  found = finding.find(statement, sheet)
  var shown = List<(Text, Text)>()
  for exhibit in found.exhibits {
    [_, _, _, per] = exhibit.headings[..] else continue
    shown.extend(exhibit.rows.map(row => (row.name, "{row.cells[3]} {per}")))
  }

  for panel in bars.panels(statement, sheet).filter(panel => panel.title.starts_with("Per ")) {
    shown.extend(panel.bars.map(bar => (bar.name, "{bar.label} {panel.title}")))
  }

  for text in [found.reason].list() + found.cautions {
    for name in sheet.series.keys() {
      rate = (text.cut_text("{name} (").1 else continue).cut(')').0
      if rate.contains(" per ") { shown.push((name, rate)) }
    }
  }

  shown
}

test "a ranking's rates are those that can be quoted, and those of the table written out in full" (
  places: [Scaled; 3],
  of_all: Magnitude,
  basis: Basis,
  lead: Lead,
) {
  var rounded = "City,Jobless{in_brackets(of_all)},Population", in_full = "City,Jobless,Population"
  for at, place in places {
    (name, people) = (["Leeds", "York", "Hull"][at], (Int(place.people) + 1) * 70_000)
    times = (if place.magnitude == :ones { of_all } else { place.magnitude }).times
    rounded.add(" | {name}{in_brackets(place.magnitude)},{place.figure},{people}")
    in_full.add(" | {name},{Int(place.figure) * times},{people}")
  }

  sheet = sheet_of(rounded)
  leeds = sheet.series.keys()[0]
  for (name, rate) in rates_shown(about(leeds, :rank(0, basis, lead)), sheet) {
    quoted = headline.read("{name} had {rate}", sheet).statement
    expect (rate, judge(quoted, sheet)) == (rate, :confirmed)
  }

  check = Check.rank(0, :per_person, lead)
  (ours, plain) = (about(leeds, check), about("Leeds", check))
  expect finding.find(ours, sheet).label == finding.find(plain, sheet_of(in_full)).label
  expect drawn(ours, sheet) == drawn(plain, sheet_of(in_full))
}

fn drawn(statement: Statement, sheet: Sheet) -> List<Text> {
  bars.panels(statement, sheet)[0].bars
    .map(bar => "{bar.name.cut(' ').0} {bar.label} {bar.role.name} {bar.width.to_fixed(3)}")
}
