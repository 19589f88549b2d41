// Records, rankings and "fastest growing" all ask one thing: does this entry beat all of those?
import ./amount { one }
import ./evidence { Entry }
import ./statement { Direction, Lead }
import ./verdict { Fault, Verdict, doubt, reject }

// A figure divided by its base. It's kept as a fraction, so that rounding can't make or break a
// tie.
pub data Score { top: Int, bottom: Int } where bottom > 0

pub type Place = ahead | level | behind

pub fn score(entry: Entry) -> Score? {
  top = (try entry.figure.amount).units
  bottom = if entry.base is some(base) { (try base.amount).units } else { one }
  if bottom > 0 { Score { top, bottom } } else { none }
}

// Where a rival stands beside the subject, or none if either has no score.
pub fn place(rival: Entry, subject: Entry, direction: Direction) -> Place? {
  (theirs, ours) = (try score(rival), try score(subject))
  (left, right) = (i128(theirs.top) * ours.bottom, i128(ours.top) * theirs.bottom)
  if left == right { return :level }
  if (left > right) == (direction == :up) { :ahead } else { :behind }
}

// The entries that have scores, with the highest or the lowest first.
pub fn in_order(entries: [Entry], direction: Direction) -> List<Entry> {
  var scored = entries.filter(entry => score(entry) is not none)
  scored.sort_with((first, second) => place(first, second, direction) == :ahead)
  scored
}

// Each rival that a rejection shows is one that stands in the statement's way.
pub spec fn contradicts(rival: Entry, subject: Entry, lead: Lead, fault: Fault) -> Bool {
  match place(rival, subject, lead.direction) {
    some(:ahead) => fault == :beaten
    some(:level) => fault == :tied and not lead.is_joint
    some(:behind) => fault == :not_tied and lead.is_joint
    none => false
  }
}

// It has a rival, can be placed beside each one, is behind none, and ties just if it's said to.
pub spec fn is_won(subject: Entry, rivals: [Entry], lead: Lead) -> Bool {
  not rivals.is_empty()
    and (every rival in rivals {
      place(rival, subject, lead.direction) is some(:level | :behind)
    })
    and lead.is_joint == any rival in rivals { place(rival, subject, lead.direction) == :level }
}

pub fn decide(subject: Entry, rivals: [Entry], lead: Lead) -> Verdict {
  spec is_beaten = any rival in rivals { place(rival, subject, lead.direction) == :ahead }
  spec is_tied = any rival in rivals { place(rival, subject, lead.direction) == :level }
  spec is_known = not rivals.is_empty()
    and every rival in rivals { place(rival, subject, lead.direction) is not none }
  claim (result == :confirmed) == is_won(subject, rivals, lead)
  claim (result is :rejected(_))
    == (is_beaten or if lead.is_joint { is_known and not is_tied } else { is_tied })
  claim if result is :rejected(objection) {
    objection.subject == subject
      and not objection.others.is_empty()
      and every rival in objection.others {
        rivals.has(rival) and contradicts(rival, subject, lead, objection.fault)
      }
  }

  // One figure is enough to reject a statement, whatever else is missing.
  ahead = rivals.filter(rival => place(rival, subject, lead.direction) == :ahead)
  level = rivals.filter(rival => place(rival, subject, lead.direction) == :level)
  if not ahead.is_empty() { return reject(:beaten, subject, others: ahead) }
  if not level.is_empty() and not lead.is_joint { return reject(:tied, subject, others: level) }

  // To confirm one takes them all.
  unscored = rivals.filter(rival => score(rival) is none)
  if score(subject) is none { return doubt([subject].list() + unscored) }
  if not unscored.is_empty() { return doubt(unscored) }
  if rivals.is_empty() { return :unconfirmed(:no_rivals, []) }
  if level.is_empty() and lead.is_joint { return reject(:not_tied, subject, others: rivals) }
  :confirmed
}
