// Lays a whole table out in rows and columns, for the grid that edits it and for the desk to
// download.
import csv
import fields
import ../rules/amount
import ../rules/sheet { Sheet, Spot }
import ./figures { capitalized, period_of }

pub data Layout {
  // The first heading is over the rows' labels.
  headings: List<Text>,
  lines: List<Line>,
  spots: List<List<Spot>>,
}

pub data Line { number: Int, label: Text, cells: List<Text> }

pub Line is fields.Fields

// Whichever there are more of, periods or series, run down the side. Every period has its place,
// so one that the paste skipped shows up as an empty row.
pub fn lay_out(sheet: Sheet, has_rates: Bool) -> Layout {
  by_series = sheet.series.keys().map(name => spots_of(name, sheet, has_rates))
  periods = by_series[0].map(spot => period_of(spot, sheet))
  names = sheet.series.keys()
  if names.size > sheet.extent().size() or not sheet.is_dated() {
    return fill(sheet, "Name", periods, names, by_series)
  }

  by_period = List.filled_by(periods.size, at => by_series.map(spots => spots[at]))
  fill(sheet, capitalized(sheet.cadence.noun), names, periods, by_period)
}

// A population is only of use in ranking totals, or if a claim quotes a rate.
fn spots_of(name: Str, sheet: Sheet, has_rates: Bool) -> List<Spot> {
  var spots = sheet.extent().periods().map(period => Spot.figure(name, period))
  if (sheet.series.size > 1 or has_rates) and sheet.units.kind == :total {
    spots.push(:population(name))
  }

  spots
}

fn fill(
  sheet: Sheet,
  corner: Str,
  across: [Text],
  down: [Text],
  spots: List<List<Spot>>,
) -> Layout {
  decimals = sheet.decimals()
  lines = List.filled_by(down.size, number => Line {
    number,
    label: down[number],
    cells: spots[number].map(spot => text_at(spot, sheet, decimals)),
  })

  Layout { headings: [Text(corner)].list() + across, lines, spots }
}

fn text_at(spot: Spot, sheet: Sheet, decimals: Int) -> Text {
  match sheet.cell(spot) else return "" {
    :number(number) =>
      amount.write(number, min_decimals: if spot is :population(_) { 0 } else { decimals })
    :other(text) => text
  }
}

// Figures lose their commas, so that a charting tool takes them for numbers. Excel needs the
// byte-order mark to show accents.
pub fn Layout.csv(self) -> Text {
  var writer = csv.Writer.for_people(',')
  writer.write_row(@headings)
  for line in @lines {
    figures_only =
      line.cells.map(cell => if amount.read(cell) is none { cell } else { cell.replace(",", "") })
    writer.write_row([line.label].list() + figures_only)
  }

  "\u{feff}{writer.take_text()}"
}

// Says what the paste left out, and how its commas were read.
pub fn paste_notes(sheet: Sheet) -> List<Text> {
  claim every name in sheet.left_out { name.is_empty() or result.has("Left out “{name}”.") }

  var notes = sheet.left_out.map(name => if name.is_empty() {
    "Left out a column with no heading."
  } else {
    "Left out “{name}”."
  })

  if sheet.has_decimal_commas {
    notes.push("Read commas as decimal marks, so 1,5 is one and a half.")
  }

  notes
}

// Says which figures are missing, a series at a time.
pub fn gaps(sheet: Sheet) -> List<Text> {
  sheet.series.keys().filter_map(name => {
    missing = sheet.gaps(name, sheet.extent()).map(period => sheet.cadence.label(period))
    if missing.is_empty() { return none }
    if sheet.is_dated() {
      "{name} has no figure for {figures.listed(missing)}."
    } else {
      "{name} has no figure."
    }
  })
}
