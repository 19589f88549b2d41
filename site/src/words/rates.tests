// What's said and drawn of rates, on small generated tables.
import ../charts/bars
import ../reading/headline
import ../rules/helpers { sheet_of }
import ../rules/sheet { Sheet, Units }
import ./finding

type Small = u8 where it <= 9

data Place { figure: Small, people: Small }

// Each name has `heading` after it.
fn table_of(places: [Place], heading: Str, measure: Str) -> Sheet {
  names = ["Leeds", "York", "Hull"]
  lines = List.filled_by(
    places.size,
    at => "{names[at]}{heading},{places[at].figure},{Int(places[at].people) * 1000}",
  )
  sheet_of("City,{measure},Population | {lines.join(" | ")}")
}

const rankings: List<Str> = [
  "Leeds has the most", "Leeds has the lowest rate", "Leeds has the most in total",
  "Leeds is joint highest per person", "Leeds has the fewest, with 4",
]

test "wherever it's said that figures are a rate, they're ranked just as averages are" (
  places: [Place; 3],
) {
  said = each("per person", "per capita", "per 1000 people", "rate")
  sheet = each(
    table_of(places, "", "Thefts {said}"),
    table_of(places, " ({said})", "Thefts"),
    Sheet { ..table_of(places, "", "Thefts"), units: Units { label: said } },
    Sheet { ..table_of(places, "", "Thefts"), units: Units { measure: "theft {said}" } },
    Sheet { ..table_of(places, "", "Thefts {said}"), units: Units { measure: "thefts" } },
  )
  averages = Sheet { ..sheet, units: Units { ..sheet.units, kind: :average } }
  for text in rankings {
    heard = headline.read(text, sheet)
    expect heard == headline.read(text, averages)
    expect finding.find(heard.statement, sheet) == finding.find(heard.statement, averages)
    expect bars.panels(heard.statement, sheet) == bars.panels(heard.statement, averages)
  }
}
