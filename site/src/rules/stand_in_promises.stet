// What "Use latest available figures" can and can't change. All of it is proved.
import ./evidence { gather }
import ./judge { judge }
import ./sheet { Sheet }
import ./statement { Statement }

pub spec fn with_box(sheet: Sheet, is_ticked: Bool) -> Sheet {
  Sheet { ..sheet, uses_latest: is_ticked }
}

// Whether any figure that it's compared with is a stand-in, once the box is ticked.
pub spec fn needs_stand_ins(statement: Statement, sheet: Sheet) -> Bool {
  any entry in gather(statement, with_box(sheet, true)).others {
    entry.figure.stands_for is not none
  }
}

// A stand-in is only ever among the figures that a ranking is compared with, while the box is
// ticked. It's never a claim's own figure, a quoted one, a population or a change's start.
pub proof fn stand_ins_keep_their_place(statement: Statement, sheet: Sheet) {
  spec evidence = gather(statement, sheet)
  claim every entry in [some(evidence.subject), evidence.first?.entry, evidence.last?.entry] {
    entry?.figure.stands_for is none and entry?.base?.stands_for is none
  }

  claim every entry in evidence.others {
    entry.base?.stands_for is none
      and if entry.figure.stands_for is some(at) {
        sheet.uses_latest
          and statement.check is :rank(_, _, _)
          and entry.figure.spot is :figure(name, from)
          and sheet.stand_in(name, at) == from
      }
  }
}

// No figure from another period gets into a ranking without being marked as a stand-in.
pub proof fn no_figure_passes_for_another(statement: Statement, sheet: Sheet) {
  claim if statement.check is :rank(at, _, _) {
    every entry in gather(statement, sheet).others {
      entry.figure.spot is :figure(_, period) and (period == at or entry.figure.stands_for == at)
    }
  }
}

// A stand-in is never for, or carried past, a cell with a digit in it, whether that's a figure or a
// note such as "<5".
pub proof fn no_digit_is_passed_over(statement: Statement, sheet: Sheet) {
  claim every entry in gather(statement, sheet).others {
    if entry.figure.stands_for is some(at) and entry.figure.spot is :figure(name, from) {
      every period in from + 1..=min(at, sheet.covered.last) {
        if sheet.cell(:figure(name, period)) is some(cell) {
          cell is :other(note) and every byte in note.bytes { byte < '0' or byte > '9' }
        }
      }
    }
  }
}

// The box changes a claim's evidence exactly when it needs stand-ins.
pub proof fn only_a_stand_in_tells(statement: Statement, sheet: Sheet) {
  claim (gather(statement, with_box(sheet, true)) == gather(statement, with_box(sheet, false)))
    == not needs_stand_ins(statement, sheet)
}

// A record, or any other claim but a ranking, has the same verdict and rests on the same figures,
// whether or not the box is ticked.
pub proof fn the_rest_ignore_the_box(statement: Statement, sheet: Sheet) {
  require statement.check is not :rank(_, _, _)
  claim gather(statement, with_box(sheet, true)) == gather(statement, with_box(sheet, false))
  claim judge(statement, with_box(sheet, true)) == judge(statement, with_box(sheet, false))
}
