// Records, rankings and "fastest growing" all ask one thing: does this entry beat all of those?
import ./amount { one }
import ./evidence { Entry }
import ./heading { Magnitudes }
import ./statement { Direction, Lead, Magnitude }
import ./verdict { Fault, Verdict, doubt, reject }

// A figure divided by its base. It's kept as a fraction, so that rounding can't make or break a
// tie. A rate is of the figure in full, so its top may be in thousands, millions or billions.
pub data Score { top: Int, bottom: Int, magnitude: Magnitude = :ones } where bottom > 0

pub type Place = ahead | level | behind

// The fraction of the cells as they stand.
pub fn ratio(entry: Entry) -> Score? {
  top = (try entry.figure.amount).units
  bottom = if entry.base is some(base) { (try base.amount).units } else { one }
  if bottom > 0 { Score { top, bottom } } else { none }
}

pub fn score(entry: Entry, magnitudes: Magnitudes) -> Score? {
  cells = try ratio(entry)
  if entry.base?.spot is not some(:population(_)) { return cells }
  Score { ..cells, magnitude: magnitudes.of(entry.figure.spot.series()) }
}

pub fn Score.top_in_full(self) -> i128 { i128(@top) * @magnitude.times }

// Where a rival stands beside the subject, or none if either has no score.
pub fn place(rival: Entry, subject: Entry, direction: Direction, magnitudes: Magnitudes) -> Place? {
  claim result == placing(rival, subject, direction, magnitudes)

  (try score(rival, magnitudes)).beside(try score(subject, magnitudes), direction)
}

// The same in exact arithmetic, which for the largest rates takes more than an i128.
pub spec fn placing(
  rival: Entry,
  subject: Entry,
  direction: Direction,
  magnitudes: Magnitudes,
) -> Place? {
  opaque

  claim if result is not none { rival.is_complete() and subject.is_complete() }

  (theirs, ours) = (try ratio(rival), try ratio(subject))
  by_margin(
    theirs.top * ours.bottom * counted_in(rival, magnitudes).times
      - ours.top * theirs.bottom * counted_in(subject, magnitudes).times,
    direction,
  )
}

spec fn counted_in(entry: Entry, magnitudes: Magnitudes) -> Magnitude {
  if entry.base?.spot is some(:population(_)) {
    magnitudes.of(entry.figure.spot.series())
  } else {
    :ones
  }
}

spec fn by_margin(margin: Int, direction: Direction) -> Place {
  if margin == 0 { return :level }
  if (margin > 0) == (direction == :up) { :ahead } else { :behind }
}

fn Score.beside(self, other: Score, direction: Direction) -> Place {
  claim result == by_margin(
    @top * other.bottom * @magnitude.times - other.top * @bottom * other.magnitude.times,
    direction,
  )

  (left, right) = (i128(@top) * other.bottom, i128(other.top) * @bottom)
  lead = if @magnitude.times >= other.magnitude.times {
    compare_scaled(left, @magnitude.times / other.magnitude.times, right)
  } else {
    -compare_scaled(right, other.magnitude.times / @magnitude.times, left)
  }

  if lead == 0 { return :level }
  if (lead > 0) == (direction == :up) { :ahead } else { :behind }
}

// The sign of left * times - right. A product that doesn't fit is beyond any `right`.
fn compare_scaled(left: i128, times: Int, right: i128) -> Int {
  require times > 0
  claim (result == 0) == (left * times == right) and (result > 0) == (left * times > right)

  scaled = left.checked_mul(times) else return if left > 0 { 1 } else { -1 }
  if scaled == right { 0 } else if scaled > right { 1 } else { -1 }
}

// The entries that have scores, with the highest or the lowest first.
pub fn in_order(entries: [Entry], direction: Direction, magnitudes: Magnitudes) -> List<Entry> {
  var scored = entries.filter_map(entry => score(entry, magnitudes).map(found => (entry, found)))
  scored.sort_with((first, second) => first.1.beside(second.1, direction) == :ahead)
  scored.map(((entry, _)) => entry)
}

// Each rival that a rejection shows is one that stands in the statement's way.
pub spec fn contradicts(
  rival: Entry,
  subject: Entry,
  lead: Lead,
  magnitudes: Magnitudes,
  fault: Fault,
) -> Bool {
  match placing(rival, subject, lead.direction, magnitudes) {
    some(:ahead) => fault == :beaten
    some(:level) => fault == :tied and not lead.is_joint
    some(:behind) => fault == :not_tied and lead.is_joint
    none => false
  }
}

// It has a rival, can be placed beside each one, is behind none, and ties just if it's said to.
pub spec fn is_won(subject: Entry, rivals: [Entry], lead: Lead, magnitudes: Magnitudes) -> Bool {
  not rivals.is_empty()
    and (every rival in rivals {
      placing(rival, subject, lead.direction, magnitudes) is some(:level | :behind)
    })
    and lead.is_joint == any rival in rivals {
      placing(rival, subject, lead.direction, magnitudes) == :level
    }
}

pub fn decide(subject: Entry, rivals: [Entry], lead: Lead, magnitudes: Magnitudes) -> Verdict {
  spec is_beaten = any rival in rivals {
    placing(rival, subject, lead.direction, magnitudes) == :ahead
  }

  spec is_tied = any rival in rivals {
    placing(rival, subject, lead.direction, magnitudes) == :level
  }

  spec is_known = not rivals.is_empty() and every rival in rivals {
    placing(rival, subject, lead.direction, magnitudes) is not none
  }

  claim (result == :confirmed) == is_won(subject, rivals, lead, magnitudes)
  claim (result is :rejected(_))
    == (is_beaten or if lead.is_joint { is_known and not is_tied } else { is_tied })
  claim if result is :rejected(objection) {
    objection.subject == subject
      and subject.is_complete()
      and not objection.others.is_empty()
      and every rival in objection.others {
        rivals.has(rival) and contradicts(rival, subject, lead, magnitudes, objection.fault)
      }
  }

  // One figure is enough to reject a statement, whatever else is missing.
  ahead = rivals.filter(rival => place(rival, subject, lead.direction, magnitudes) == :ahead)
  level = rivals.filter(rival => place(rival, subject, lead.direction, magnitudes) == :level)
  if not ahead.is_empty() { return reject(:beaten, subject, others: ahead) }
  if not level.is_empty() and not lead.is_joint { return reject(:tied, subject, others: level) }

  // To confirm one takes them all.
  unscored = rivals.filter(rival => ratio(rival) is none)
  if ratio(subject) is none { return doubt([subject].list() + unscored) }
  if not unscored.is_empty() { return doubt(unscored) }
  if rivals.is_empty() { return :unconfirmed(:no_rivals, []) }
  if level.is_empty() and lead.is_joint { return reject(:not_tied, subject, others: rivals) }
  :confirmed
}
