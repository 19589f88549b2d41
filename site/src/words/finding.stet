// All that the page and the brief say about one claim.
import ../rules/evidence { gather }
import ../rules/judge { judge }
import ../rules/rewording
import ../rules/sheet { Sheet }
import ../rules/statement { Statement }
import ../rules/verdict { Verdict }
import ./cautions
import ./exhibit { Exhibit }
import ./figures
import ./reasons
import ./sentence

pub data Finding {
  sentence: Text,
  verdict: Verdict,
  // The verdict in two or three words.
  label: Text,
  reason: Text,
  // The rows that support the claim or that contradict it. An unconfirmed claim has neither.
  exhibit: Exhibit?,
  cautions: List<Text>,
  // True things to say in place of a claim that isn't confirmed.
  suggestions: List<Statement>,
}

pub fn find(statement: Statement, sheet: Sheet) -> Finding {
  (check, evidence, verdict) = (statement.check, gather(statement, sheet), judge(statement, sheet))
  entries = if verdict is :rejected(objection) { objection.entries() } else { evidence.entries() }
  style = figures.style_for(check, entries, sheet)
  Finding {
    sentence: sentence.write(statement, sheet),
    verdict,
    label: label_of(verdict),
    reason: match verdict {
      :confirmed => reasons.for_confirmed(check, evidence, style, sheet)
      :rejected(objection) => reasons.for_rejected(check, objection, style, sheet)
      :unconfirmed(doubt, unusable) => reasons.for_unconfirmed(check, doubt, unusable, sheet)
    },
    exhibit: if verdict is :unconfirmed(_, _) {
      none
    } else {
      exhibit.lay_out(check, entries, style, sheet)
    },
    cautions: if verdict == :confirmed {
      cautions.for_confirmed(statement, style, sheet)
    } else {
      []
    },
    suggestions: if verdict == :confirmed { [] } else { rewording.suggest(statement, sheet) },
  }
}

fn label_of(verdict: Verdict) -> Str {
  match verdict {
    :confirmed => "Checks out"
    :rejected(objection) => match objection.fault {
      :beaten | :wrong_size | :not_tied => "Not so"
      :tied => "It's a tie"
      :reversed_per_person => "Reverses per person"
      :wrong_direction => "Wrong direction"
      :points_called_percent | :percent_called_points | :not_percentages => "Percent or points"
    }
    :unconfirmed(:missing, _) => "Missing figures"
    :unconfirmed(_, _) => "Can't be checked"
  }
}
