// How far a real number may be from the one that a claim gives. Sizes and figures share these
// rules.
import ./amount { Amount, Places }
import ./statement { Bound, Quote, Stated }

// The number that's `said`, with its zeros and its hedge. Each method takes the real number as a
// fraction, top / bottom, in an Amount's units.
pub data Tolerance { said: Amount, min_decimals: Places, bound: Bound }

pub fn of_size(size: Stated) -> Tolerance {
  Tolerance { said: size.amount, min_decimals: size.min_decimals, bound: :hedged(size.hedge) }
}

pub fn of_figure(quote: Quote) -> Tolerance {
  Tolerance {
    said: quote.number.amount,
    min_decimals: quote.number.min_decimals,
    bound: quote.bound,
  }
}

// A plain number has to be right to its last decimal place, and "about" and "nearly" allow a tenth
// of it. A half rounds away from zero, as it does when the page writes a number.
pub fn Tolerance.fits(self, top: i128, bottom: i128) -> Bool {
  target = i128(@said.units) * bottom
  last_place = i128(amount.last_place(@said, @min_decimals)) * bottom
  outward = if top < 0 { target - top } else { top - target }
  rounds_to_it = -last_place <= 2 * outward < last_place
  match @bound {
    :hedged(:plain) => rounds_to_it
    :hedged(:about) => rounds_to_it or 9 * target <= 10 * top <= 11 * target
    :hedged(:nearly) => 9 * target <= 10 * top and top < target
    :hedged(:at_least) => top >= target
    :hedged(:more_than) => top > target
    :under => top < target
  }
}

// Whether it fits only by rounding, and the real number is over a tenth of it away.
pub fn Tolerance.fits_loosely(self, top: i128, bottom: i128) -> Bool {
  target = i128(@said.units) * bottom
  @bound is :hedged(:plain | :about)
    and @fits(top, bottom)
    and 10 * (top - target).abs() > target.abs()
}
