// Says why an approval was withdrawn.
import ../rules/amount { Amount }
import ../rules/evidence { Evidence, gather }
import ../rules/sheet { Sheet }
import ../rules/statement { Statement }
import ./figures { capitalized, listed, name_of }

// `approved` is what the statement rested on when it was approved.
pub fn explain(approved: Evidence, statement: Statement, sheet: Sheet) -> Text {
  edited = Set.of(approved.readings())
    .keys()
    .filter(reading => sheet.amount(reading.spot) != reading.amount)
  if not edited.is_empty() {
    changes = edited.map(
      reading => "{name_of(reading.spot, sheet)} changed from {written(reading.amount)} to {written(sheet.amount(reading.spot))}"
    )
    return "{capitalized(listed(changes, most: 2))}."
  }

  if approved.units != sheet.units { return "The units or what's measured changed." }
  if approved != gather(statement, sheet) { return "The figures that it's compared with changed." }
  "Something that it rested on was changed, and then changed back."
}

fn written(figure: Amount?) -> Text { amount.write(figure else return "nothing") }
