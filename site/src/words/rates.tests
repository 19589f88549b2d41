// What's said and drawn of rates, on small generated tables.
import ../charts/bars
import ../reading/headline
import ../rules/helpers { about, highest, sheet_of }
import ../rules/sheet { Sheet, Units }
import ./finding

type Small = u8 where it <= 9

data Place { figure: Small, people: Small }

// Each name has `heading` after it.
fn table_of(places: [Place], heading: Str, measure: Str) -> Sheet {
  names = ["Leeds", "York", "Hull"]
  lines = List.filled_by(
    places.size,
    at => "{names[at]}{heading},{places[at].figure},{Int(places[at].people) * 1000}",
  )
  sheet_of("City,{measure},Population | {lines.join(" | ")}")
}

const rankings: List<Str> = [
  "Leeds has the most", "Leeds has the lowest rate", "Leeds has the most in total",
  "Leeds is joint highest per person", "Leeds has the fewest, with 4",
]

test "wherever it's said that figures are a rate, they're ranked just as averages are" (
  places: [Place; 3],
) {
  said = each("per person", "per capita", "per 1000 people", "rate")
  sheet = each(
    table_of(places, "", "Thefts {said}"),
    table_of(places, " ({said})", "Thefts"),
    Sheet { ..table_of(places, "", "Thefts"), units: Units { label: said } },
    Sheet { ..table_of(places, "", "Thefts"), units: Units { measure: "theft {said}" } },
    Sheet { ..table_of(places, "", "Thefts {said}"), units: Units { measure: "thefts" } },
  )
  averages = Sheet { ..sheet, units: Units { ..sheet.units, kind: :average } }
  for text in rankings {
    heard = headline.read(text, sheet)
    expect heard == headline.read(text, averages)
    expect finding.find(heard.statement, sheet) == finding.find(heard.statement, averages)
    expect bars.panels(heard.statement, sheet) == bars.panels(heard.statement, averages)
  }
}

test "a rival that's a rate isn't divided, and doesn't hide a reversal among the others" {
  table = "City,Thefts,Population | Leeds,900,800000 | York,400,# | UK rate,50,60000000"
  most = about("Leeds", :rank(0, :unsaid, highest))
  expect finding.find(most, sheet_of(table.replace("#", "200000"))).label == "Reverses per person"

  sheet = sheet_of(table.replace("#", "400000"))
  expect finding.find(most, sheet).reason
    == "The figures for UK rate are already percentages or rates, so they can't be divided by a population."
  expect bars.panels(most, sheet).map(panel => panel.bars.map(bar => bar.label).join(" "))
    == ["900 400 50", "1.1 1.0"]
}

test "a quoted rate isn't worked out from figures that are called a rate" {
  sheet = sheet_of("City,Theft rate,Population | Leeds,900,900000")
  quoted = headline.read("Leeds had 1 per 1,000 people", sheet).statement
  expect finding.find(quoted, sheet).verdict == :unconfirmed(:not_totals, [])
}
