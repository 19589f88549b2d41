// Tests a statement against a table.
import ./change
import ./contest
import ./evidence { Entry, Evidence, Quoted, gather }
import ./heading { Magnitudes }
import ./quoting
import ./sheet { Sheet, Units }
import ./statement { Check, Lead, Statement }
import ./verdict { Verdict, reject }

pub fn judge(statement: Statement, sheet: Sheet) -> Verdict {
  evidence = gather(statement, sheet)
  weigh(statement.check, evidence)
    .along_with(weigh_figure(evidence.first, evidence.units))
    .along_with(weigh_figure(evidence.last, evidence.units))
}

// Every entry that contradicts some part of a statement.
pub fn culprits(statement: Statement, sheet: Sheet) -> List<Entry> {
  statement.parts().flat_map(part => match judge(part, sheet) {
    :rejected(objection) => objection.culprits()
    else => []
  })
}

fn weigh_figure(figure: Quoted?, units: Units) -> Verdict {
  quoted = figure else return :confirmed
  quoting.decide(quoted.entry, quoted.quote, units)
}

pub fn weigh(check: Check, evidence: Evidence) -> Verdict {
  match check {
    :change(_, direction, size) => change.decide(evidence.subject, direction, size, evidence.units)
    :multiple(_, hedge, multiple) => change.decide_multiple(evidence.subject, hedge, multiple)
    :streak(_, direction) => change.decide_streak(evidence.others + [evidence.subject], direction)
    :record(_, _, lead) | :fastest(_, lead) | :rank(_, _, lead) =>
      weigh_contest(check, evidence, lead)
    :level(_, quote) => quoting.decide(evidence.subject, quote, evidence.units)
    :crossing(at, direction, line) => quoting.decide_crossing(
      evidence.others + [evidence.subject],
      at,
      direction,
      line,
      evidence.units,
    )
  }
}

fn weigh_contest(check: Check, evidence: Evidence, lead: Lead) -> Verdict {
  (subject, rivals) = (evidence.subject, evidence.others)

  // To shrink more slowly than the rest isn't to grow fastest.
  if check is :fastest(_, _)
      and change.moved(subject, lead.direction) is some(distance)
      and distance <= 0 {
    return reject(:wrong_direction, subject)
  }

  magnitudes = heading.magnitudes(evidence.units)
  match check {
    :rank(_, :per_person, _) => weigh_per_person(subject, rivals, lead, magnitudes)
    :rank(_, _, _) if subject.base is not none => weigh_both_ways(subject, rivals, lead, magnitudes)
    else => contest.decide(subject, rivals, lead, magnitudes)
  }
}

// It has to lead in total, and then per person.
fn weigh_both_ways(subject: Entry, rivals: [Entry], lead: Lead, magnitudes: Magnitudes) -> Verdict {
  totals = rivals.map(entry => entry.without_base())
  in_total = contest.decide(subject.without_base(), totals, lead, magnitudes)
  if in_total != :confirmed { return in_total }

  match weigh_per_person(subject, rivals, lead, magnitudes) {
    :rejected(objection) if objection.fault == :beaten =>
      reject(:reversed_per_person, objection.subject, others: objection.others)
    per_person => per_person
  }
}

// Figures that are already a rate have no base. A rival that's one leaves the ranking in doubt,
// unless it's beaten anyway.
fn weigh_per_person(
  subject: Entry,
  rivals: [Entry],
  lead: Lead,
  magnitudes: Magnitudes,
) -> Verdict {
  if subject.base is none { return :unconfirmed(:not_totals, []) }
  if rivals.all(entry => entry.base is not none) {
    return contest.decide(subject, rivals, lead, magnitudes)
  }

  divided = rivals.filter(entry => entry.base is not none)
  verdict = contest.decide(subject, divided, lead, magnitudes)
  if verdict is :rejected(objection) and objection.fault == :beaten { return verdict }
  :unconfirmed(:not_totals, rivals.filter(entry => entry.base is none))
}
