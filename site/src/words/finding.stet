// All that the page and the brief say about one claim.
import ../rules/evidence { Entry, gather }
import ../rules/judge { judge }
import ../rules/promises { the_parts_agree }
import ../rules/rewording
import ../rules/sheet { Sheet }
import ../rules/statement { Check, Quote, Statement }
import ../rules/verdict { Verdict }
import ./cautions
import ./exhibit { Exhibit }
import ./figures { Style }
import ./reasons
import ./sentence

pub data Finding {
  sentence: Text,
  verdict: Verdict,
  // The verdict in two or three words.
  label: Text,
  reason: Text,
  // The rows that support the claim or that contradict it. An unconfirmed claim has neither.
  exhibits: List<Exhibit>,
  cautions: List<Text>,
  // Each stand-in that a confirmed claim rests on, as in "Greece: 2023 figure".
  stand_ins: List<Text>,
  // True things to say in place of a claim that isn't confirmed.
  suggestions: List<Statement>,
}

// It has the statement's own wording and verdict. A rejection has a row for each figure that
// contradicts any part of it, and a confirmation for each that any part rests on. A confirmation
// also names each of its stand-ins for the footnote.
pub spec fn Finding.is_about(self, statement: Statement, sheet: Sheet) -> Bool {
  opaque

  rows = rows_needed(statement.rest(), @verdict, sheet)
  @sentence == sentence.write(statement, sheet)
    and @verdict == judge(statement, sheet)
    and (every entry in rows { has_row(@exhibits, entry, statement.check, sheet) })
    and (if @verdict == :confirmed {
      every entry in rows { is_named(@stand_ins, entry, sheet) }
    })
    and every figure in statement.figures() {
      every entry in rows_needed(figure, @verdict, sheet) {
        has_row(@exhibits, entry, figure.check, sheet) or any row in rows { row.includes(entry) }
      }
    }
}

spec fn rows_needed(part: Statement, whole: Verdict, sheet: Sheet) -> List<Entry> {
  if judge(part, sheet) is :rejected(objection) { return objection.entries() }
  if whole == :confirmed { gather(part, sheet).entries() } else { [] }
}

spec fn is_named(footnote: [Text], entry: Entry, sheet: Sheet) -> Bool {
  if entry.figure.stands_for is not none and entry.figure.spot is :figure(name, from) {
    footnote.has("{name}: {sheet.cadence.label(from)} figure")
  }
}

spec fn has_row(tables: [Exhibit], entry: Entry, check: Check, sheet: Sheet) -> Bool {
  any table in tables { table.shows(entry, check, sheet) }
}

// The rest of a claim or one of its figures, judged by itself. `entries` are those that contradict
// it, or else all that it depends on.
data Part { statement: Statement, verdict: Verdict, entries: List<Entry>, style: Style }

spec fn Part.is_of(self, statement: Statement, sheet: Sheet) -> Bool {
  @statement == statement
    and @verdict == judge(statement, sheet)
    and @entries == rows_needed(statement, :confirmed, sheet)
    and @style.suits(sheet)
}

fn part_of(statement: Statement, rate: Quote?, sheet: Sheet) -> Part {
  claim result.is_of(statement, sheet)

  verdict = judge(statement, sheet)
  entries = if verdict is :rejected(objection) {
    objection.entries()
  } else {
    gather(statement, sheet).entries()
  }

  Part {
    statement,
    verdict,
    entries,
    style: figures.style_for(statement.check, entries, sheet, rate: rate),
  }
}

pub fn find(statement: Statement, sheet: Sheet) -> Finding {
  claim result.is_about(statement, sheet)

  rest = part_of(statement.rest(), statement.rate(), sheet)
  quoted = statement.figures().map(figure => part_of(figure, statement.rate(), sheet))
  verdict = if quoted.is_empty() { rest.verdict } else { judge(statement, sheet) }
  shown: [Entry] = if verdict == :confirmed or rest.verdict is :rejected(_) {
    rest.entries
  } else {
    []
  }

  proof the_parts_agree(statement, sheet)
  Finding {
    sentence: sentence.write(statement, sheet),
    verdict,
    label: label_of(verdict),
    reason: explain(verdict, rest, quoted, sheet),
    exhibits: if verdict is :unconfirmed(_, _) { [] } else { exhibits(shown, rest, quoted, sheet) },
    cautions: if verdict == :confirmed {
      ([rest].list() + quoted).flat_map(
        part => cautions.for_confirmed(part.statement, part.style, sheet)
      )
    } else {
      []
    },
    stand_ins: if verdict == :confirmed { stand_ins(rest.entries, sheet) } else { [] },
    suggestions: if verdict == :confirmed { [] } else { rewording.suggest(statement, sheet) },
  }
}

fn stand_ins(entries: [Entry], sheet: Sheet) -> List<Text> {
  claim every entry in entries { is_named(result, entry, sheet) }

  entries.filter_map(
    entry => figures.origin(entry.figure, sheet)
      .map(origin => "{entry.figure.spot.series()}: {origin}")
  )
}

// What the chart has to say about its stand-ins, however many there are.
pub fn Finding.footnote(self) -> Text? {
  if @stand_ins.is_empty() {
    none
  } else {
    "The chart needs a footnote: “{@stand_ins.join("; ")}”."
  }
}

// The rows that are `shown` for the rest of the claim, and then those for any figures that they
// leave out.
fn exhibits(shown: [Entry], rest: Part, quoted: [Part], sheet: Sheet) -> List<Exhibit> {
  proved require rest.style.suits(sheet)
  proved require every figure in quoted {
    figure.style.suits(sheet) and figure.statement.check is :level(_, _)
  }

  claim every entry in shown { has_row(result, entry, rest.statement.check, sheet) }
  claim every figure in quoted {
    figure.verdict is :unconfirmed(_, _) or every entry in figure.entries {
      has_row(result, entry, figure.statement.check, sheet)
        or any row in shown { row.includes(entry) }
    }
  }

  var found = List<Exhibit>()
  if not shown.is_empty() {
    found.push(exhibit.lay_out(rest.statement.check, shown, rest.style, sheet))
  }

  left = quoted
    .filter(figure => figure.verdict is not :unconfirmed(_, _))
    .flat_map(figure => figure.entries)
    .filter(entry => not shown.any(row => row.includes(entry)))
  if not left.is_empty() {
    found.push(exhibit.lay_out(quoted[0].statement.check, left, quoted[0].style, sheet))
  }

  found
}

fn explain(verdict: Verdict, rest: Part, quoted: [Part], sheet: Sheet) -> Text {
  if quoted.is_empty() { return rest.reason(sheet) }
  parts = [rest].list() + quoted.list()
  told: List<Text> = match verdict {
    // A ranking's reason gives only what it's ranked by.
    :confirmed => parts
      .filter(
        part => part == rest
          or rest.statement.check is :rank(_, _, _) and part.entries[0] != rest.entries[0]
      )
      .map(part => part.reason(sheet))
    :unconfirmed(_, _) =>
      parts.filter(part => part.verdict != :confirmed)[..1].map(part => part.reason(sheet))
    :rejected(_) => parts
      .sorted_by(part => part.verdict is not :rejected(_))
      .map(part => part.outcome(rest.statement.check, sheet))
  }

  told.join(" ")
}

// Names a part of a rejected claim, and says how it fared.
fn Part.outcome(self, whole: Check, sheet: Sheet) -> Text {
  name = reasons.name_of_part(@statement.check, @verdict, whole)
  match @verdict {
    :rejected(_) => "{name} is wrong. {@reason(sheet)}"
    :unconfirmed(_, _) => "{name} is unconfirmed. {@reason(sheet)}"
    :confirmed if @statement.check is :level(_, _) => "{name} is right."
    :confirmed => "{name} is right. {@reason(sheet)}"
  }
}

fn Part.reason(self, sheet: Sheet) -> Text {
  check = @statement.check
  match @verdict {
    :confirmed => reasons.for_confirmed(check, gather(@statement, sheet), @style, sheet)
    :rejected(objection) => reasons.for_rejected(check, objection, @style, sheet)
    :unconfirmed(doubt, unusable) => reasons.for_unconfirmed(check, doubt, unusable, sheet)
  }
}

fn label_of(verdict: Verdict) -> Str {
  match verdict {
    :confirmed => "Checks out"
    :rejected(objection) => match objection.fault {
      :beaten | :wrong_size | :not_tied | :not_crossed => "Not so"
      :wrong_figure => "Wrong figure"
      :tied => "It's a tie"
      :reversed_per_person => "Reverses per person"
      :wrong_direction => "Wrong direction"
      :points_called_percent | :percent_called_points | :not_percentages => "Percent or points"
    }
    :unconfirmed(:missing, _) => "Missing figures"
    :unconfirmed(_, _) => "Can't be checked"
  }
}
