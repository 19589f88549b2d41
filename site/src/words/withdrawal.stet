// Says why an approval was withdrawn.
import ../rules/amount { Amount }
import ../rules/evidence { Evidence, Reading, gather }
import ../rules/sheet { Sheet }
import ../rules/statement { Statement }
import ./figures { capitalized, listed, name_of }

// `approved` is what the statement rested on when it was approved.
pub fn explain(approved: Evidence, statement: Statement, sheet: Sheet) -> Text {
  readings = approved.readings()
  edited = Set.of(readings + readings.flat_map(reading => blanks_after(reading, sheet)))
    .keys()
    .filter(reading => sheet.amount(reading.spot) != reading.amount)
  if not edited.is_empty() {
    changes = edited.map(
      reading => "{name_of(reading.spot, sheet)} changed from {written(reading.amount)} to {written(sheet.amount(reading.spot))}"
    )
    return "{capitalized(listed(changes, most: 2))}."
  }

  if approved.units != sheet.units { return "The units or what's measured changed." }
  if not sheet.uses_latest and approved.others.any(entry => entry.is_stand_in()) {
    return "It used the latest available figures, and that box was unticked."
  }

  if approved != gather(statement, sheet) { return "The figures that it's compared with changed." }
  "Something that it rested on was changed, and then changed back."
}

// The table's cells that a stand-in was carried across, as they were then.
fn blanks_after(reading: Reading, sheet: Sheet) -> List<Reading> {
  at = reading.stands_for else return []
  :figure(name, from) = reading.spot else return []
  (sheet.series.get(name) else return []).cells.keys()
    .filter(period => from < period <= at)
    .map(period => Reading { spot: :figure(name, period), amount: none })
}

fn written(figure: Amount?) -> Text { amount.write(figure else return "nothing") }
