// Whether a figure rose or fell as it's said to have. Each entry here is a figure whose base is an
// earlier one.
import ./amount { one }
import ./evidence { Entry }
import ./heading
import ./sheet { Units }
import ./statement { Direction, Hedge, Multiple, Scale, Stated }
import ./tolerance
import ./verdict { Fault, Verdict, doubt, reject }

// How far a figure moved in a direction, in an Amount's units. It's negative if it went the other
// way.
pub fn moved(entry: Entry, direction: Direction) -> Int? {
  (earlier, later) = (try (try entry.base).amount, try entry.figure.amount)
  if direction == :up { later.units - earlier.units } else { earlier.units - later.units }
}

pub fn decide(entry: Entry, direction: Direction, size: Stated?, units: Units) -> Verdict {
  distance = moved(entry, direction) else return doubt([entry])
  if distance <= 0 { return reject(:wrong_direction, entry) }
  stated = size else return :confirmed
  is_percentage = units.kind == :percentage
  if stated.scale == :points and not is_percentage { return reject(:not_percentages, entry) }
  if (is_size(entry, direction, stated, units) else return doubt([entry])) { return :confirmed }
  reject(
    if is_percentage { fault_of_percentages(entry, direction, stated, units) } else { :wrong_size },
    entry,
  )
}

pub fn decide_multiple(entry: Entry, hedge: Hedge, multiple: Multiple) -> Verdict {
  decide(entry, multiple.direction, multiple.stated(hedge), Units {})
}

pub fn decide_streak(steps: [Entry], direction: Direction) -> Verdict {
  claim (result == :confirmed)
    == every step in steps { moved(step, direction) is some(distance) and distance > 0 }
  claim (result is :rejected(_))
    == any step in steps { moved(step, direction) is some(distance) and distance <= 0 }

  breaks = steps.filter(step => moved(step, direction) is some(distance) and distance <= 0)
  if not breaks.is_empty() {
    return reject(:wrong_direction, breaks[0], others: breaks[1..])
  }

  unknown = steps.filter(step => moved(step, direction) is none)
  if unknown.is_empty() { :confirmed } else { doubt(unknown) }
}

// A wrong size that's right on the other scale is the usual mix-up.
fn fault_of_percentages(entry: Entry, direction: Direction, stated: Stated, units: Units) -> Fault {
  other: Scale = if stated.scale == :percent { :points } else { :percent }
  if is_size(entry, direction, Stated { ..stated, scale: other }, units) != true {
    return :wrong_size
  }

  if other == :points { :points_called_percent } else { :percent_called_points }
}

fn is_size(entry: Entry, direction: Direction, stated: Stated, units: Units) -> Bool? {
  (top, bottom) = try real_size(entry, direction, stated, units)
  tolerance.of_size(stated).fits(top, bottom)
}

// Whether the size holds only by rounding, and the real change is over a tenth of it away.
pub fn is_stretched(entry: Entry, direction: Direction, stated: Stated, units: Units) -> Bool {
  (top, bottom) = real_size(entry, direction, stated, units) else return false
  tolerance.of_size(stated).fits_loosely(top, bottom)
}

// The change on a size's scale and in its magnitude, as top / bottom. It's none for a percentage of
// a figure that isn't above zero.
fn real_size(entry: Entry, direction: Direction, stated: Stated, units: Units) -> (i128, Int)? {
  distance = i128(try moved(entry, direction))
  if stated.scale != :percent {
    if stated.magnitude == :ones { return (distance, 1) }
    worth = heading.magnitude(units, entry.figure.spot.series())
    return (distance * worth.times, stated.magnitude.times)
  }

  start = (try (try entry.base).amount).units
  if start > 0 { (distance * 100 * one, start) } else { none }
}
