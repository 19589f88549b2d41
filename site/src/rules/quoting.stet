// Whether a figure is what a claim says that it is.
import ./amount
import ./evidence { Entry }
import ./heading
import ./sheet { Units }
import ./statement { Direction, Number, Quote }
import ./tolerance
import ./verdict { Verdict, doubt, reject }

pub fn decide(entry: Entry, quote: Quote, units: Units) -> Verdict {
  claim never panics

  name = entry.figure.spot.series()
  if quote.per is some(people) and entry.base is none {
    is_own_rate = heading.rate_of_series(units, name) is some(own)
      and own.noun != :other
      and own.count == people
    if not is_own_rate { return :unconfirmed(:not_totals, []) }
  }

  (top, bottom) = real_figure(entry, quote, units) else return doubt([entry])
  if tolerance.of_figure(quote).fits(top, bottom) {
    :confirmed
  } else {
    reject(:wrong_figure, entry)
  }
}

// The figure for `at` has to be beyond the line, and the one before it mustn't be. Either is enough
// to reject the claim, even if the other is missing.
pub fn decide_crossing(
  entries: [Entry],
  at: Int,
  direction: Direction,
  line: Number,
  units: Units,
) -> Verdict {
  wrong = entries.filter(entry => is_on_wrong_side(entry, at, direction, line, units))
  if not wrong.is_empty() { return reject(:not_crossed, wrong[0], others: wrong[1..]) }

  unknown = entries.filter(entry => not entry.is_complete())
  if unknown.is_empty() { :confirmed } else { doubt(unknown) }
}

fn is_on_wrong_side(
  entry: Entry,
  at: Int,
  direction: Direction,
  line: Number,
  units: Units,
) -> Bool {
  beyond = Quote {
    number: line,
    bound: if direction == :up { :hedged(:more_than) } else { :under },
  }

  (top, bottom) = real_figure(entry, beyond, units) else return false
  tolerance.of_figure(beyond).fits(top, bottom)
    != (entry.figure.spot is :figure(_, period) and period == at)
}

// Whether the figure holds only by rounding, and the real one is over a tenth of it away.
pub fn is_stretched(entry: Entry, quote: Quote, units: Units) -> Bool {
  (top, bottom) = real_figure(entry, quote, units) else return false
  tolerance.of_figure(quote).fits_loosely(top, bottom)
}

// The table's figure in the quote's own terms, as top / bottom of an Amount's units. A number
// that's written out in full is in the table's units, unless it's a rate that's worked out here.
pub fn real_figure(entry: Entry, quote: Quote, units: Units) -> (i128, i128)? {
  figure = i128((try entry.figure.amount).units)
  (name, magnitude) = (entry.figure.spot.series(), quote.number.magnitude)
  in_full = figure * heading.magnitude(units, name).times
  if quote.per is some(people) and entry.base is some(base) {
    population = (try base.amount).units
    if population <= 0 { return none }
    return (in_full * people * amount.one, i128(population) * magnitude.times)
  }

  if magnitude == :ones { (figure, 1) } else { (in_full, magnitude.times) }
}
