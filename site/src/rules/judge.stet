// Tests a statement against a table.
import ./change
import ./contest
import ./evidence { Entry, Evidence, Quoted, gather }
import ./heading { magnitudes }
import ./quoting
import ./sheet { Sheet, Units }
import ./statement { Basis, Check, Lead, Statement }
import ./verdict { Verdict, reject }

pub fn judge(statement: Statement, sheet: Sheet) -> Verdict {
  evidence = gather(statement, sheet)
  weigh(statement.check, evidence)
    .along_with(weigh_figure(evidence.first, evidence.units))
    .along_with(weigh_figure(evidence.last, evidence.units))
}

// Every entry that contradicts some part of a statement.
pub fn culprits(statement: Statement, sheet: Sheet) -> List<Entry> {
  statement.parts().flat_map(part => match judge(part, sheet) {
    :rejected(objection) => objection.culprits()
    else => []
  })
}

fn weigh_figure(figure: Quoted?, units: Units) -> Verdict {
  quoted = figure else return :confirmed
  quoting.decide(quoted.entry, quoted.quote, units)
}

pub fn weigh(check: Check, evidence: Evidence) -> Verdict {
  match check {
    :change(_, direction, size) => change.decide(evidence.subject, direction, size, evidence.units)
    :multiple(_, hedge, multiple) => change.decide_multiple(evidence.subject, hedge, multiple)
    :streak(_, direction) => change.decide_streak(evidence.others + [evidence.subject], direction)
    :record(_, _, lead) =>
      contest.decide(evidence.subject, evidence.others, lead, magnitudes(evidence.units))
    :fastest(_, lead) => weigh_fastest(evidence, lead)
    :rank(_, basis, lead) => weigh_rank(evidence, basis, lead)
    :level(_, quote) => quoting.decide(evidence.subject, quote, evidence.units)
    :crossing(at, direction, line) => quoting.decide_crossing(
      evidence.others + [evidence.subject],
      at,
      direction,
      line,
      evidence.units,
    )
  }
}

// To shrink more slowly than the rest isn't to grow fastest.
fn weigh_fastest(evidence: Evidence, lead: Lead) -> Verdict {
  if change.moved(evidence.subject, lead.direction) is some(distance) and distance <= 0 {
    return reject(:wrong_direction, evidence.subject)
  }

  contest.decide(evidence.subject, evidence.others, lead, magnitudes(evidence.units))
}

fn weigh_rank(evidence: Evidence, basis: Basis, lead: Lead) -> Verdict {
  if basis == :per_person { return weigh_per_person(evidence, lead) }
  if evidence.subject.base is none {
    return contest.decide(evidence.subject, evidence.others, lead, magnitudes(evidence.units))
  }

  totals = evidence.others.map(entry => entry.without_base())
  in_total =
    contest.decide(evidence.subject.without_base(), totals, lead, magnitudes(evidence.units))
  if in_total != :confirmed { return in_total }

  match weigh_per_person(evidence, lead) {
    :rejected(objection) if objection.fault == :beaten =>
      reject(:reversed_per_person, objection.subject, others: objection.others)
    per_person => per_person
  }
}

// Figures that are already a rate have no base. A rival that's one leaves the ranking in doubt,
// unless it's beaten anyway.
fn weigh_per_person(evidence: Evidence, lead: Lead) -> Verdict {
  if evidence.subject.base is none { return :unconfirmed(:not_totals, []) }
  if evidence.others.all(entry => entry.base is not none) {
    return contest.decide(evidence.subject, evidence.others, lead, magnitudes(evidence.units))
  }

  divided = evidence.others.filter(entry => entry.base is not none)
  verdict = contest.decide(evidence.subject, divided, lead, magnitudes(evidence.units))
  if verdict is :rejected(objection) and objection.fault == :beaten { return verdict }
  :unconfirmed(:not_totals, evidence.others.filter(entry => entry.base is none))
}
