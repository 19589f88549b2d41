// What a verdict on a ranking or on "fastest" can be trusted to mean. Each rule is stated from the
// table's own figures, and shares no arithmetic with the code. All of it is proved.
import ./amount { Amount }
import ./change_promises { worth }
import ./contest
import ./evidence { Entry, Evidence, gather, growth, latest, level, read, rivals }
import ./heading
import ./judge { judge, weigh }
import ./period { Period }
import ./sheet { Sheet, Units }
import ./statement { Basis, Check, Direction, Interval, Lead, Statement }

// What the series are ranked by.
type Measure = total(Int) | per_person(Int) | growth(Interval)

spec data Ratio { top: Int, bottom: Int }

// This is none if either is missing, or the second isn't above zero.
spec fn ratio(top: Amount?, bottom: Amount?) -> Ratio? {
  if (try bottom) > 0 { Ratio { top: (try top).units, bottom: (try bottom).units } } else { none }
}

spec fn measured(sheet: Sheet, name: Text, measure: Measure) -> Ratio? {
  match measure {
    :total(at) => Ratio { top: (try sheet.amount(:figure(name, at))).units, bottom: 1 }
    :per_person(_) if not are_totals(sheet, name) => none
    // It's of the figure in full, as a quoted rate is.
    :per_person(at) => {
      rate = try ratio(sheet.amount(:figure(name, at)), sheet.amount(:population(name)))
      Ratio { ..rate, top: rate.top * worth(heading.magnitudes(sheet.units).of(name)) }
    }
    :growth(span) =>
      ratio(sheet.amount(:figure(name, span.to)), sheet.amount(:figure(name, span.from)))
  }
}

// A rival that has a stand-in is ranked by that period's figure, except for growth.
spec fn for_rival(sheet: Sheet, rival: Text, measure: Measure) -> Measure {
  match measure {
    :total(at) => :total(sheet.stand_in(rival, at) else at)
    :per_person(at) => :per_person(sheet.stand_in(rival, at) else at)
    :growth(_) => measure
  }
}

type Outcome = wins | ties | loses | unknown

// How one series fares against another.
spec fn outcome(
  sheet: Sheet,
  name: Text,
  rival: Text,
  measure: Measure,
  direction: Direction,
) -> Outcome {
  opaque

  ours = measured(sheet, name, measure) else return :unknown
  theirs = measured(sheet, rival, for_rival(sheet, rival, measure)) else return :unknown
  margin = ours.top * theirs.bottom - theirs.top * ours.bottom
  if margin == 0 { return :ties }
  if (if direction == :up { margin > 0 } else { margin < 0 }) { :wins } else { :loses }
}

// Whether it fares that way against any other series that's ranked.
spec fn ever(
  wanted: Outcome,
  sheet: Sheet,
  name: Text,
  measure: Measure,
  direction: Direction,
) -> Bool {
  any rival, series in sheet.series {
    rival != name and series.is_ranked and outcome(sheet, name, rival, measure, direction) == wanted
  }
}

// It has a rival, every figure is known, it loses to none, and it ties just if it's said to.
spec fn leads(sheet: Sheet, name: Text, measure: Measure, lead: Lead) -> Bool {
  opaque

  ties = ever(:ties, sheet, name, measure, lead.direction)
  (ties or ever(:wins, sheet, name, measure, lead.direction))
    and not ever(:unknown, sheet, name, measure, lead.direction)
    and not ever(:loses, sheet, name, measure, lead.direction)
    and ties == lead.is_joint
}

// Its figures are set to totals, and aren't said to be a rate by their units, their name, what's
// measured or the heading that they were pasted under.
pub spec fn are_totals(sheet: Sheet, name: Text) -> Bool {
  sheet.units.kind == :total
    and not heading.is_called_a_rate(sheet.units.label)
    and not heading.is_called_a_rate(name)
    and not heading.is_called_a_rate(sheet.units.measure)
    and not heading.is_called_a_rate(sheet.pasted_units.measure)
}

// No claim of any kind has a population to divide any other figures by.
pub proof fn no_rate_is_divided(statement: Statement, sheet: Sheet) {
  spec evidence = gather(statement, sheet)
  claim is_fit_to_divide(evidence.subject, sheet)
  claim every entry in evidence.others { is_fit_to_divide(entry, sheet) }
  claim if evidence.first?.entry is some(entry) { is_fit_to_divide(entry, sheet) }
  claim if evidence.last?.entry is some(entry) { is_fit_to_divide(entry, sheet) }
}

spec fn is_fit_to_divide(entry: Entry, sheet: Sheet) -> Bool {
  if entry.base?.spot is some(:population(_)) { are_totals(sheet, entry.figure.spot.series()) }
}

// A rate is ranked just as it would be under "Rates, prices or averages".
pub proof fn a_rate_is_ranked_as_one(
  sheet: Sheet,
  name: Text,
  at: Period,
  basis: Basis,
  lead: Lead,
) {
  require sheet.units.kind == :total and not are_totals(sheet, name)

  spec statement = Statement { series: name, check: :rank(at, basis, lead) }
  spec averages = Sheet { ..sheet, units: Units { ..sheet.units, kind: :average } }
  claim judge(statement, sheet) == judge(statement, averages)

  if gather(statement, sheet) returns ours and gather(statement, averages) returns theirs {
    prove ours.others == theirs.others
  }
}

// These four cover the highest and the lowest, shared or not.
pub proof fn a_ranking_in_total(sheet: Sheet, name: Text, at: Period, lead: Lead) {
  spec statement = Statement { series: name, check: :rank(at, :in_total, lead) }
  claim (judge(statement, sheet) == :confirmed) == leads(sheet, name, :total(at), lead)

  a_contest_is_the_lead(sheet, name, :total(at), lead, gather(statement, sheet).others)
}

pub proof fn a_ranking_per_person(sheet: Sheet, name: Text, at: Period, lead: Lead) {
  spec statement = Statement { series: name, check: :rank(at, :per_person, lead) }
  claim (judge(statement, sheet) == :confirmed) == leads(sheet, name, :per_person(at), lead)

  a_contest_per_person(sheet, name, at, lead, gather(statement, sheet))
}

// One that doesn't say which has to hold per person too, once it or a rival has anything down as
// its population.
pub proof fn a_bare_ranking(sheet: Sheet, name: Text, at: Period, lead: Lead) {
  spec statement = Statement { series: name, check: :rank(at, :unsaid, lead) }
  spec has_people = are_totals(sheet, name) and any other, series in sheet.series {
    (other == name or series.is_ranked) and series.population != :other("")
  }

  claim (judge(statement, sheet) == :confirmed)
    == (leads(sheet, name, :total(at), lead)
      and if has_people { leads(sheet, name, :per_person(at), lead) })

  spec others = gather(statement, sheet).others
  prove has_people == (gather(statement, sheet).subject.base is not none)
  if has_people {
    spec totals = others.map(entry => entry.without_base())
    a_contest_is_the_lead(sheet, name, :total(at), lead, totals)
    a_contest_per_person(sheet, name, at, lead, gather(statement, sheet))
  } else {
    a_contest_is_the_lead(sheet, name, :total(at), lead, others)
  }
}

// To grow fastest, it has to grow, and to fall fastest, it has to fall.
pub proof fn the_fastest(sheet: Sheet, name: Text, interval: Interval, lead: Lead) {
  spec statement = Statement { series: name, check: :fastest(interval, lead) }
  claim (judge(statement, sheet) == :confirmed)
    == (leads(sheet, name, :growth(interval), lead)
      and sheet.amount(:figure(name, interval.from)) is some(earlier)
      and sheet.amount(:figure(name, interval.to)) is some(later)
      and if lead.direction == :up { later > earlier } else { later < earlier })

  a_contest_is_the_lead(sheet, name, :growth(interval), lead, gather(statement, sheet).others)
}

// Two ranked series are never both confirmed as first, unless it's said to be shared.
pub proof fn only_one_comes_first(sheet: Sheet, one: Text, other: Text, check: Check) {
  require one != other
  require sheet.series.get(one)?.is_ranked == true and sheet.series.get(other)?.is_ranked == true
  require check is :rank(_, _, lead) | :fastest(_, lead) and not lead.is_joint
  claim judge(Statement { series: one, check }, sheet) != :confirmed
    or judge(Statement { series: other, check }, sheet) != :confirmed

  if check is :rank(at, _, lead) {
    never_both_win(sheet, one, other, :total(at), lead.direction)
    never_both_win(sheet, one, other, :per_person(at), lead.direction)
  }

  match check {
    :rank(at, :in_total, lead) => {
      a_ranking_in_total(sheet, one, at, lead)
      a_ranking_in_total(sheet, other, at, lead)
    }
    :rank(at, :per_person, lead) => {
      a_ranking_per_person(sheet, one, at, lead)
      a_ranking_per_person(sheet, other, at, lead)
    }
    :rank(at, :unsaid, lead) => {
      a_bare_ranking(sheet, one, at, lead)
      a_bare_ranking(sheet, other, at, lead)
    }
    :fastest(span, lead) => {
      the_fastest(sheet, one, span, lead)
      the_fastest(sheet, other, span, lead)
    }
    else => {}
  }
}

proof fn never_both_win(
  sheet: Sheet,
  one: Text,
  other: Text,
  measure: Measure,
  direction: Direction,
) {
  claim outcome(sheet, one, other, measure, direction) != :wins
    or outcome(sheet, other, one, measure, direction) != :wins
}

spec fn entry_of(sheet: Sheet, name: Text, measure: Measure) -> Entry {
  match measure {
    :total(at) => level(sheet, name, at)
    :per_person(at) => if are_totals(sheet, name) {
      Entry { ..level(sheet, name, at), base: read(sheet, :population(name)) }
    } else {
      level(sheet, name, at)
    }
    :growth(span) => growth(sheet, name, span.from, span.to)
  }
}

spec fn entry_of_rival(sheet: Sheet, rival: Text, measure: Measure) -> Entry {
  own = entry_of(sheet, rival, measure)
  match measure {
    :total(at) | :per_person(at) => Entry { ..own, figure: latest(sheet, rival, at) }
    :growth(_) => own
  }
}

spec fn outcome_of(rival: Entry, subject: Entry, direction: Direction, units: Units) -> Outcome {
  match contest.placing(rival, subject, direction, heading.magnitudes(units)) {
    some(:behind) => :wins
    some(:level) => :ties
    some(:ahead) => :loses
    none => :unknown
  }
}

proof fn a_contest_is_the_lead(
  sheet: Sheet,
  name: Text,
  measure: Measure,
  lead: Lead,
  entries: [Entry],
) {
  spec names = rivals(sheet, name)

  require if measure is :per_person(_) {
    are_totals(sheet, name) and every rival in names { are_totals(sheet, rival) }
  }

  require entries.size == names.size
  require every i, rival in names { entries[i] == entry_of_rival(sheet, rival, measure) }

  claim contest.is_won(
    entry_of(sheet, name, measure),
    entries,
    lead,
    heading.magnitudes(sheet.units),
  ) == leads(sheet, name, measure, lead)

  // Each entry is placed just as its rival fares, so the same outcomes occur on both sides.
  spec subject = entry_of(sheet, name, measure)
  prove every i, rival in names {
    outcome(sheet, name, rival, measure, lead.direction)
      == outcome_of(entries[i], subject, lead.direction, sheet.units)
  } by {
    a_rival_is_placed_as_it_fares(sheet, name, rival, measure, lead.direction)
  }

  prove every rival, series in sheet.series {
    (rival != name and series.is_ranked) == names.has(rival)
  }

  prove every rival in names { sheet.series.get(rival)?.is_ranked == true and rival != name }
  prove every wanted: Outcome {
    ever(wanted, sheet, name, measure, lead.direction) == any rival in names {
      outcome(sheet, name, rival, measure, lead.direction) == wanted
    }
  }

  prove every wanted: Outcome {
    ever(wanted, sheet, name, measure, lead.direction) == any entry in entries {
      outcome_of(entry, subject, lead.direction, sheet.units) == wanted
    }
  }
}

proof fn a_rival_is_placed_as_it_fares(
  sheet: Sheet,
  name: Text,
  rival: Text,
  measure: Measure,
  direction: Direction,
) {
  require if measure is :per_person(_) { are_totals(sheet, name) and are_totals(sheet, rival) }
  claim outcome(sheet, name, rival, measure, direction) == outcome_of(
    entry_of_rival(sheet, rival, measure),
    entry_of(sheet, name, measure),
    direction,
    sheet.units,
  )
}

// No ranking per person is confirmed if it would mean dividing a rate.
proof fn a_contest_per_person(
  sheet: Sheet,
  name: Text,
  at: Period,
  lead: Lead,
  evidence: Evidence,
) {
  spec names = rivals(sheet, name)

  require evidence.units == sheet.units
    and evidence.subject == entry_of(sheet, name, :per_person(at))
  require if are_totals(sheet, name) {
    evidence.others.size == names.size and every i, rival in names {
      evidence.others[i] == entry_of_rival(sheet, rival, :per_person(at))
    }
  }

  claim (weigh(:rank(at, :per_person, lead), evidence) == :confirmed)
    == leads(sheet, name, :per_person(at), lead)

  if not are_totals(sheet, name) { return }
  if names.find_where(rival => not are_totals(sheet, rival)) is some(i) {
    prove outcome(sheet, name, names[i], :per_person(at), lead.direction) == :unknown
    prove ever(:unknown, sheet, name, :per_person(at), lead.direction)
  } else {
    a_contest_is_the_lead(sheet, name, :per_person(at), lead, evidence.others)
  }
}
