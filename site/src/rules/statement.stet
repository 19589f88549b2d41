// What a reporter can claim. The page calls these claims, but in Stet that word is taken.
import json { Json }
import ./amount { Amount, Places, decimals, padding }
import ./period { Period, max_periods }

// `first` and `last` are the figures that it quotes for its first period and its last.
pub data Statement { series: Text, check: Check, first: Quote? = none, last: Quote? = none }
  where can_carry(check, first, last)

// Only a change has a first figure, a figure alone has no other, and only a ranking has a rate.
fn can_carry(check: Check, first: Quote?, last: Quote?) -> Bool {
  (first is none or check.start() is not none and first?.per is none)
    and (last is none or check is not :level(_, _))
    and (last?.per is none or check is :rank(_, _, _))
}

pub Statement is Json

pub type Check =
  | change(Interval, Direction, Stated?)
  | multiple(Interval, Hedge, Multiple)
  | streak(Interval, Direction)
  | record(Period, Reach, Lead)
  | fastest(Interval, Lead)
  | rank(Period, Basis, Lead)
  | level(Period, Quote)
  | crossing(Period, Direction, Number)

pub data Interval { from: Period, to: Period } where from < to

pub table Direction | verb: Str | noun: Str | extreme: Str | end: Str | side: Str {
  up                | "rose"    | "rise"    | "highest"    | "high"   | "above"
  down              | "fell"    | "fall"    | "lowest"     | "low"    | "below"
}

pub table Hedge | words: Str {
  plain         | ""
  about         | "roughly "
  nearly        | "nearly "
  at_least      | "at least "
  more_than     | "more than "
}

// From 4% to 6% is 50 `percent`, and 2 `points`. `units` are the table's own.
pub type Scale = percent | points | units

// What a round number is counted in. One that's written out in full is in `ones`.
pub table Magnitude | times: Int {
  ones              | 1
  thousand          | 1000
  million           | 1_000_000
  billion           | 1_000_000_000
}

// How large a change is said to be, as in "nearly 12%". `min_decimals` keeps the zero of "2.50",
// and "1.5 million" is an amount of 1.5. A percent is never a round number.
pub data Stated {
  hedge: Hedge,
  amount: Amount,
  scale: Scale,
  min_decimals: Places = 0,
  magnitude: Magnitude = :ones,
} where amount > 0

// A number as it was typed, such as "-2.50" or "6.1 million". In full, it's still an Amount.
pub data Number { amount: Amount, min_decimals: Places = 0, magnitude: Magnitude = :ones }
  where i128(amount.units).abs() * magnitude.times < 1_000_000_000_000_000_000
    and (min_decimals == 0 or min_decimals > decimals(amount))

// A figure can be hedged as a size can, or be said to be `under` its number.
pub type Bound = hedged(Hedge) | under

// The limit lets a rate be compared exactly in an i128.
pub type People = Int where 1 <= it <= 1_000_000

// A figure that a claim quotes, as in "nearly 900". A rate is `per` so many people.
pub data Quote { number: Number, bound: Bound = :hedged(:plain), per: People? = none }
  where number.amount > 0 or bound is not :hedged(:about | :nearly)

pub table Multiple | direction: Direction | percent: Amount {
  doubled          | :up                  | 100
  tripled          | :up                  | 200
  quadrupled       | :up                  | 300
  halved           | :down                | 50
}

// A ten-year high in 2024 is `last(10)`, and is measured against 2015 to 2023.
pub type Reach = ever | last(Length)

pub type Length = Int where 2 <= it <= max_periods

// Which end of a ranking is claimed, and whether it's said to be shared.
pub data Lead { direction: Direction, is_joint: Bool = false }

// A ranking that doesn't say which it means has to hold both in total and per person.
pub type Basis = unsaid | in_total | per_person

// `places` are the decimal places that it's written with.
pub fn Number.checked(amount: Amount, places: Int, magnitude: Magnitude) -> Number? {
  if i128(amount.units).abs() * magnitude.times >= 1_000_000_000_000_000_000 { return none }
  Number { amount, min_decimals: try padding(amount, places), magnitude }
}

// "Nearly" and "roughly" allow a tenth of the figure, so it has to be above zero.
pub fn Quote.checked(number: Number, bound: Bound, per: People?) -> Quote? {
  if number.amount <= 0 and bound is :hedged(:about | :nearly) { return none }
  Quote { number, bound, per }
}

pub fn Direction.opposite(self) -> Direction {
  if self == :up { :down } else { :up }
}

// Nothing short of twice has doubled, though a rise of 99.6% may be rounded to 100%.
pub fn Multiple.stated(self, hedge: Hedge) -> Stated {
  Stated {
    hedge: if hedge == :plain { :at_least } else { hedge },
    amount: @percent,
    scale: :percent,
  }
}

// The period that a change is measured from.
pub fn Check.start(self) -> Period? {
  match self {
    :change(span, _, _) | :multiple(span, _, _) | :streak(span, _) | :fastest(span, _) => span.from
    :crossing(at, _, _) => Period.of(at - 1)
    else => none
  }
}

// The period that it's about.
pub fn Check.end(self) -> Period {
  match self {
    :change(span, _, _) | :multiple(span, _, _) | :streak(span, _) | :fastest(span, _) => span.to
    :record(at, _, _) | :rank(at, _, _) | :level(at, _) | :crossing(at, _, _) => at
  }
}

pub fn Statement.checked(series: Text, check: Check, first: Quote?, last: Quote?) -> Statement? {
  if can_carry(check, first, last) { Statement { series, check, first, last } } else { none }
}

// What it claims without its figures.
pub fn Statement.rest(self) -> Statement { Statement { ..self, first: none, last: none } }

// Each of its figures, as a claim by itself.
pub fn Statement.figures(self) -> List<Statement> {
  var found = List<Statement>()
  if @first is some(quote) and @check.start() is some(start) {
    found.push(Statement { ..@rest(), check: :level(start, quote) })
  }

  if @last is some(quote) {
    found.push(Statement { ..@rest(), check: :level(@check.end(), quote) })
  }

  found
}

// The rate that it quotes, alone or in a ranking.
pub fn Statement.rate(self) -> Quote? {
  quote = if @check is :level(_, alone) { alone } else { try @last }
  if quote.per is none { none } else { quote }
}

pub fn Statement.parts(self) -> List<Statement> { [@rest()].list() + @figures() }

pub fn Check.stated(self) -> Stated? {
  match self {
    :change(_, _, stated) => stated
    :multiple(_, hedge, multiple) => multiple.stated(hedge)
    else => none
  }
}

pub fn Check.direction(self) -> Direction {
  match self {
    :change(_, direction, _) | :streak(_, direction) | :crossing(_, direction, _) => direction
    :multiple(_, _, multiple) => multiple.direction
    :record(_, _, lead) | :fastest(_, lead) | :rank(_, _, lead) => lead.direction
    // A figure alone goes neither way, and has no others to be put in order.
    :level(_, _) => :up
  }
}
