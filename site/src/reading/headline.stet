// Reads a claim as a reporter would type it. The page shows how it was read before it's added, and
// keeps only that reading. The reporter may file their own wording, so the words that are missed
// here are named.
import ../rules/judge { judge }
import ../rules/sheet { Sheet }
import ../rules/statement { Interval, Statement }
import ./dates
import ./kinds
import ./own_wording
import ./parse
import ./quotes
import ./size
import ./sizing
import ./unchecked
import ./unclear { Unclear }
import ./untested
import ./years

// `unchecked` are the words that played no part in the statement.
pub data Heard { statement: Statement, unchecked: List<Text> }

pub fn read(text: Str, sheet: Sheet) -> Heard fails Unclear {
  // Unless it's in the page's own wording, the size that's tested is one that was typed, and isn't
  // on a scale that its words rule out.
  claim if succeeds and result.statement.check is :change(_, _, some(stated)) {
    own_wording.read(text.trim(), sheet) == result.statement
      or parse.phrase_of(text, sheet) returns said and any part in said.parts {
        sizing.gives(part, stated) and size.may_be_on(said.with_units(part, sheet), stated.scale)
      }
  }

  // Each number that's picked out as a figure is tested as one, in its own place. None that's
  // picked out as a size is left over in a claim that has no size.
  claim if succeeds {
    own_wording.read(text.trim(), sheet) == result.statement
      or parse.phrase_of(text, sheet) returns said
        and (every figure in said.mentions { quotes.carries(result.statement, figure) })
        and (said.counted_sizes().is_empty() or result.statement.check is :change(_, _, some(_)))
  }

  // With no date, a rise or a fall to a figure gets only a verdict that it would get whether the
  // whole period was meant or just its last step.
  claim if succeeds
      and result.statement.check is :change(_, _, _)
      and (result.statement.first is not none or result.statement.last is not none) {
    own_wording.read(text.trim(), sheet) == result.statement
      or parse.phrase_of(text, sheet) returns said
        and (said.from is not none
          or said.to is not none
          or said.length is not none
          or holds_either_way(result.statement, sheet))
  }

  if own_wording.read(text.trim(), sheet) is some(statement) {
    return Heard { statement, unchecked: [] }
  }

  said = parse.phrase_of(text, sheet)
  untested.refuse(said, sheet)
  dates.need_a_date_after_since(said)
  years.need_one_for_each_end(said, sheet)
  check = kinds.check_of(said, sheet) catch problem {
    years.need_no_likely_figure(said, sheet)
    fail problem
  }

  untested.refuse_leftovers(said, check)
  statement = quotes.attach(check, said, sheet)
  years.need_all_used(said, check, sheet)
  named = unchecked.words(said, check, sheet)
  sizing.need_known_unit(said, named, sheet)
  untested.refuse_two_verdicts(statement, said, sheet)
  Heard { statement, unchecked: named }
}

spec fn holds_either_way(statement: Statement, sheet: Sheet) -> Bool {
  (given, last) = (judge(statement, sheet), sheet.stated.last)
  statement.check is :change(span, direction, stated)
    and (span.from, span.to) == (sheet.stated.first, last)
    and every from in [span.from, last - 1] {
      meant = judge(
        Statement { ..statement, check: :change(Interval { from, to: last }, direction, stated) },
        sheet,
      )
      (meant == :confirmed) == (given == :confirmed)
        and (meant is :rejected(_)) == (given is :rejected(_))
    }
}
