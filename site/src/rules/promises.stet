// What a record, a rejection and a claim's evidence can be trusted to mean, stated in terms of the
// table itself. All of it is proved.
import ./amount { Amount }
import ./contest
import ./evidence { Entry, Evidence, gather, level, rivals }
import ./heading
import ./judge { judge, weigh }
import ./period { Period }
import ./ranking_promises { are_totals }
import ./sheet { Sheet, Spot }
import ./statement { Check, Direction, Lead, Reach, Statement }
import ./verdict { Verdict }

spec fn first_period(reach: Reach, at: Period, sheet: Sheet) -> Int {
  match reach {
    :ever => min(sheet.covered.first, sheet.stated.first)
    :last(length) => at - length + 1
  }
}

// Both figures are there, and ours is the higher, or the lower if that's the direction.
spec fn beats(ours: Amount?, theirs: Amount?, direction: Direction) -> Bool {
  ours is some(a) and theirs is some(b) and (if direction == :up { a > b } else { a < b })
}

proof fn a_record_reads_every_period(
  sheet: Sheet,
  name: Text,
  at: Period,
  reach: Reach,
  lead: Lead,
) {
  spec evidence = gather(Statement { series: name, check: :record(at, reach, lead) }, sheet)
  spec first = first_period(reach, at, sheet)
  claim evidence.subject == level(sheet, name, at) and evidence.others.size == max(at - first, 0)
  claim every period in first..at {
    evidence.others[period - first] == level(sheet, name, period)
  }

  claim every i in 0..evidence.others.size { evidence.others[i] == level(sheet, name, first + i) }
}

// A record, high or low, shared or not, is never confirmed across a period with missing values.
pub proof fn a_record_has_no_gaps(sheet: Sheet, name: Text, at: Period, reach: Reach, lead: Lead) {
  claim if judge(Statement { series: name, check: :record(at, reach, lead) }, sheet) == :confirmed {
    every period in first_period(reach, at, sheet)..=at {
      sheet.amount(:figure(name, period)) is not none
    }
  }

  a_record_reads_every_period(sheet, name, at, reach, lead)
}

// A record that isn't shared is confirmed exactly when it beats every earlier figure.
pub proof fn a_record_beats_the_rest(
  sheet: Sheet,
  name: Text,
  at: Period,
  reach: Reach,
  direction: Direction,
) {
  spec verdict =
    judge(Statement { series: name, check: :record(at, reach, Lead { direction }) }, sheet)
  spec first = first_period(reach, at, sheet)
  claim (verdict == :confirmed)
    == (first < at and every period in first..at {
      beats(sheet.amount(:figure(name, at)), sheet.amount(:figure(name, period)), direction)
    })

  a_record_reads_every_period(sheet, name, at, reach, Lead { direction })
}

pub spec fn is_in(sheet: Sheet, entry: Entry) -> Bool {
  sheet.amount(entry.figure.spot) == entry.figure.amount
    and (if entry.base is some(base) { sheet.amount(base.spot) == base.amount })
}

pub proof fn evidence_is_from_the_table(statement: Statement, sheet: Sheet) {
  claim is_in(sheet, gather(statement, sheet).subject)
  claim every entry in gather(statement, sheet).others { is_in(sheet, entry) }
  claim if gather(statement, sheet).first?.entry is some(entry) { is_in(sheet, entry) }
  claim if gather(statement, sheet).last?.entry is some(entry) { is_in(sheet, entry) }
}

// The numbers that a claim is about, worked out from what it says and not from its evidence.
pub spec fn depends_on(statement: Statement, sheet: Sheet, spot: Spot) -> Bool {
  is_ours = spot.series() == statement.series
  is_compared = is_ours or sheet.series.get(spot.series())?.is_ranked == true
  is_divided = statement.rate() is not none and are_totals(sheet, statement.series)
  if is_divided and spot == :population(statement.series) { return true }
  match (statement.check, spot) {
    (:change(span, _, _) | :multiple(span, _, _), :figure(_, period)) =>
      is_ours and (period == span.from or period == span.to)
    (:streak(span, _), :figure(_, period)) => is_ours and span.from <= period <= span.to
    (:record(at, reach, _), :figure(_, period)) =>
      is_ours and first_period(reach, at, sheet) <= period <= at
    (:fastest(span, _), :figure(_, period)) =>
      is_compared and (period == span.from or period == span.to)
    (:rank(at, _, _), :figure(name, period)) =>
      is_compared and (period == at or not is_ours and sheet.stand_in(name, at) == period)
    (:level(at, _), :figure(_, period)) => is_ours and period == at
    (:crossing(at, _, _), :figure(_, period)) => is_ours and at - 1 <= period <= at
    (:rank(_, basis, _), :population(name)) => is_compared
      and basis != :in_total
      and are_totals(sheet, statement.series)
      and are_totals(sheet, name)
    else => false
  }
}

// A population means nothing to figures that were pasted as a rate.
pub spec fn plays_no_part(spot: Spot, sheet: Sheet) -> Bool {
  spot is :population(_) and heading.is_called_a_rate(sheet.pasted_units.measure)
}

// The evidence leaves out none of those numbers, so it changes whenever one of them does.
pub proof fn evidence_has_every_dependency(
  statement: Statement,
  before: Sheet,
  after: Sheet,
  spot: Spot,
) {
  spec evidence = gather(statement, before)
  claim if depends_on(statement, before, spot) and evidence == gather(statement, after) {
    after.amount(spot) == before.amount(spot) or plays_no_part(spot, after)
  }

  if not depends_on(statement, before, spot) or evidence != gather(statement, after) { return }
  evidence_is_from_the_table(statement, before)
  evidence_is_from_the_table(statement, after)

  // Where it is among the others, unless it's in the subject.
  spec position: Int = match (statement.check, spot) {
    (:streak(span, _), :figure(_, period)) => period - span.from
    (:record(at, reach, _), :figure(_, period)) => period - first_period(reach, at, before)
    (:crossing(_, _, _), _) => 0
    else => rivals(before, statement.series).find(spot.series()) else -1
  }

  if evidence.others.get(position) is some(entry) {
    prove is_in(before, entry) and is_in(after, entry)
    prove entry.figure.spot.series() == spot.series()
    prove if statement.check is :rank(_, _, _) {
      rivals(after, statement.series).get(position) == spot.series()
    }
  }
}

// Every rejection has figures, none of them is missing, and each is as the table has it.
pub proof fn a_rejection_has_figures(statement: Statement, sheet: Sheet) {
  claim if judge(statement, sheet) is :rejected(objection) {
    objection.subject.is_complete()
      and is_in(sheet, objection.subject)
      and every entry in objection.others { entry.is_complete() and is_in(sheet, entry) }
  }

  evidence_is_from_the_table(statement, sheet)
}

// Those figures are the ones that contradict it, since they'd reject it with no others.
pub proof fn its_figures_are_enough(check: Check, evidence: Evidence) {
  claim if weigh(check, evidence) is :rejected(objection) {
    weigh(check, Evidence {
      units: evidence.units,
      subject: objection.subject,
      others: objection.others,
    }) is :rejected(_)
  }

  if check is :rank(_, _, lead)
      and weigh(check, evidence) returns verdict
      and verdict is :rejected(objection) {
    spec magnitudes = heading.magnitudes(evidence.units)
    prove not objection.others.is_empty()
    prove if objection.subject.base is not none {
      every rival in objection.others { rival.base is not none and evidence.others.has(rival) }
    }

    if objection.fault == :reversed_per_person {
      prove every rival in objection.others {
        contest.placing(rival, objection.subject, lead.direction, magnitudes) == :ahead
      }

      prove every rival in evidence.others {
        evidence.others.map(entry => entry.without_base()).has(rival.without_base())
      }

      prove every rival in objection.others {
        contest.placing(
          rival.without_base(),
          objection.subject.without_base(),
          lead.direction,
          magnitudes,
        ) is not none
      }
    } else {
      prove every rival in objection.others {
        contest.contradicts(rival, objection.subject, lead, magnitudes, objection.fault)
      }
    }
  }
}

// A claim that's confirmed has no part that isn't, and one that isn't rejected has no part that is.
pub proof fn the_parts_agree(statement: Statement, sheet: Sheet) {
  spec whole = judge(statement, sheet)
  claim agrees(judge(statement.rest(), sheet), whole)
  claim every figure in statement.figures() {
    figure.check is :level(_, _) and agrees(judge(figure, sheet), whole)
  }
}

spec fn agrees(part: Verdict, whole: Verdict) -> Bool {
  (whole != :confirmed or part == :confirmed)
    and (part is not :rejected(_) or whole is :rejected(_))
}
