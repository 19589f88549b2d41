// All that the page and the brief say about one claim.
import ../rules/evidence { Entry, gather }
import ../rules/judge { judge }
import ../rules/rewording
import ../rules/sheet { Sheet }
import ../rules/statement { Check, Statement }
import ../rules/verdict { Verdict }
import ./cautions
import ./exhibit { Exhibit }
import ./figures
import ./reasons
import ./sentence

pub data Finding {
  sentence: Text,
  verdict: Verdict,
  // The verdict in two or three words.
  label: Text,
  reason: Text,
  // The rows that support the claim or that contradict it. An unconfirmed claim has neither.
  exhibit: Exhibit?,
  cautions: List<Text>,
  // True things to say in place of a claim that isn't confirmed.
  suggestions: List<Statement>,
}

// It has the statement's own wording and verdict. A rejection has a row for each figure that
// contradicts it, and a confirmation for each that it rests on.
pub spec fn Finding.is_about(self, statement: Statement, sheet: Sheet) -> Bool {
  opaque

  @sentence == sentence.write(statement, sheet)
    and @verdict == judge(statement, sheet)
    and match @verdict {
      :rejected(objection) => @has_rows(objection.entries(), statement.check, sheet)
      :confirmed => @has_rows(gather(statement, sheet).entries(), statement.check, sheet)
      :unconfirmed(_, _) => true
    }
}

spec fn Finding.has_rows(self, entries: [Entry], check: Check, sheet: Sheet) -> Bool {
  @exhibit is some(table) and every entry in entries { table.shows(entry, check, sheet) }
}

pub fn find(statement: Statement, sheet: Sheet) -> Finding {
  claim result.is_about(statement, sheet)

  (check, evidence, verdict) = (statement.check, gather(statement, sheet), judge(statement, sheet))
  entries = if verdict is :rejected(objection) { objection.entries() } else { evidence.entries() }
  style = figures.style_for(check, entries, sheet)
  prove style.units == sheet.units and style.decimals == sheet.decimals()
  Finding {
    sentence: sentence.write(statement, sheet),
    verdict,
    label: label_of(verdict),
    reason: match verdict {
      :confirmed => reasons.for_confirmed(check, evidence, style, sheet)
      :rejected(objection) => reasons.for_rejected(check, objection, style, sheet)
      :unconfirmed(doubt, unusable) => reasons.for_unconfirmed(check, doubt, unusable, sheet)
    },
    exhibit: if verdict is :unconfirmed(_, _) {
      none
    } else {
      exhibit.lay_out(check, entries, style, sheet)
    },
    cautions: if verdict == :confirmed {
      cautions.for_confirmed(statement, style, sheet)
    } else {
      []
    },
    suggestions: if verdict == :confirmed { [] } else { rewording.suggest(statement, sheet) },
  }
}

fn label_of(verdict: Verdict) -> Str {
  match verdict {
    :confirmed => "Checks out"
    :rejected(objection) => match objection.fault {
      :beaten | :wrong_size | :not_tied => "Not so"
      :wrong_figure => "Wrong figure"
      :tied => "It's a tie"
      :reversed_per_person => "Reverses per person"
      :wrong_direction => "Wrong direction"
      :points_called_percent | :percent_called_points | :not_percentages => "Percent or points"
    }
    :unconfirmed(:missing, _) => "Missing figures"
    :unconfirmed(_, _) => "Can't be checked"
  }
}
