// A typed claim once it's been picked apart, and the questions that can be asked of its words.
import ../rules/period { Period }
import ../rules/sheet { Sheet }
import ../rules/statement { Bound, Direction, Hedge, Quote }
import ./size { Quantity }
import ./terms { is_one_of }
import ./unclear { Unclear, unclear }

// `people` is the number in "per 1,000 people", and `unread` is a fraction such as "a sixth".
pub type Meaning = from(Period) | to(Period) | length(Int) | size(Quantity) | people | unread

// Some words that were read as a date, a stretch of time or a size.
pub data Part { meaning: Meaning, start: Int, end: Int }

// A figure is for a claim's first period or its last, or is a line that's crossed.
pub type Role = first | last | line(Direction)

// `lead` is the word that made it a figure, and `at` is where it was cut out.
pub data Mention { role: Role, quote: Quote, lead: Text, at: Int }

pub data Phrase {
  series: Text,
  // The words of the series' name, the measure and the units.
  table_words: List<Text>,
  // Every word but for the name, the measure and the figures, and the parts that were found among
  // them.
  typed: List<Text>,
  parts: List<Part> = [],
  mentions: List<Mention> = [],
  // The words that come after a pause, such as a comma.
  pauses: List<Int> = [],
  from: Period? = none,
  to: Period? = none,
  // They were given together, as in "between 2019 and 2022".
  is_range: Bool = false,
  // Something had happened by then, as in "by 2022".
  is_by_then: Bool = false,
  // A stretch of time, such as "ten years", in the table's periods.
  length: Int? = none,
  // It lasted that long, as in "for the past ten years".
  is_lasting: Bool = false,
  // The words that are left.
  words: List<Text> = [],
}

// `choices` are separated by spaces.
pub fn Phrase.has_any(self, choices: Str) -> Bool { choices.words().any(word => @words.has(word)) }

// Whether one of `firsts` is followed, within that many words, by one of `seconds`.
pub fn Phrase.has_pair(self, firsts: Str, seconds: Str, within: Size = 1) -> Bool {
  for at, word in @typed {
    following = @typed[at + 1..].first_items(within)
    if is_one_of(word, firsts) and following.any(next => is_one_of(next, seconds)) { return true }
  }

  false
}

// As "hit a high", "at a fresh low", "a new high" and "saw a low" do, and "has a high rate"
// doesn't.
pub fn Phrase.reaches_an_end(self) -> Bool {
  @has_pair(terms.reaching, "high low", within: 3)
    or @has_pair("new", "high low")
    or any at in 0..@typed.size { @is_an_end_that_was_had(at) }
}

fn Phrase.is_an_end_that_was_had(self, at: Int) -> Bool {
  article = if @word(at - 1) == "a" { at - 1 } else { at - 2 }
  next = @word(at + 1)
  describes_nothing = next == "" or @pauses.has(at + 1) or is_one_of(next, terms.after_a_noun)
  @word(at) is "high" | "low"
    and @word(article) is "a" | "an"
    and is_one_of(@word(article - 1), terms.having)
    and describes_nothing
}

pub fn Phrase.describes_table(self, word: Str) -> Bool {
  @table_words.any(known => size.is_same(word, known))
}

// Whether this word is beside the word that it's beside in the series' name, the measure or the
// units, as in "at 2015 prices".
pub fn Phrase.is_in_a_name(self, at: Int) -> Bool {
  any place in 0..@table_words.size {
    @table_words[place] == @word(at) and [-1, 1].any(side => {
      beside = @word(at + side)
      @table_words.get(place + side) == beside and not is_one_of(beside, terms.filler)
    })
  }
}

// Each size, and where it starts.
pub fn Phrase.sizes(self) -> List<(Quantity, Int)> {
  claim every found in result {
    any part in @parts { part.meaning == :size(found.0) }
  }

  @parts.filter_map(part => if part.meaning is :size(quantity) {
    (quantity, part.start)
  } else {
    none
  })
}

// Those that have a number or a unit, as "71" and "half a point" do, and "a third" doesn't.
pub fn Phrase.counted_sizes(self) -> List<(Quantity, Int)> {
  @sizes().filter(((quantity, _)) => quantity.form is :bare | :with_unit)
}

// This is empty past either end.
pub fn Phrase.word(self, at: Int) -> Str { @typed.get(at) else "" }

// The nearest word before this one that isn't among `skipped`.
pub fn Phrase.before_any(self, at: Int, skipped: Str) -> Text {
  @typed[..at].last_where(word => not is_one_of(word, skipped)) else ""
}

// The word before this one, as "since" is in "since at least 2019".
pub fn Phrase.before(self, at: Int) -> Text { @before_any(at, "at-least") }

// The words before this one, back to the last pause.
pub fn Phrase.clause_before(self, at: Int) -> [Text] {
  @typed[(@pauses.filter(start => start <= at).max() else 0)..at]
}

// Leaves a pause in their place. No part has been found among them, or after them.
pub fn Phrase.cut_out(edit self, from: Int, to: Int) {
  @typed.remove_range(from, to)
  @pauses = @pauses.map(at => if at >= to { at - (to - from) } else { min(at, from) }) + [from]
}

// The hedge that ends just before this word, and where it starts.
pub fn Phrase.hedge_before(self, at: Int) -> (Hedge, Int) {
  if @word(at - 2) == "more" and @word(at - 1) == "than" { return (:more_than, at - 2) }
  hedge = Hedge.all.first_where(hedge => is_one_of(@word(at - 1), terms.hedge(hedge)))
  (hedge else return (:plain, at), at - 1)
}

// The same, but it may also be "under", "less than" or "fewer than".
pub fn Phrase.bound_before(self, at: Int) -> (Bound, Int) {
  if @word(at - 1) == "under" { return (:under, at - 1) }
  if @word(at - 1) == "than" and @word(at - 2) is "less" | "fewer" { return (:under, at - 2) }

  (hedge, start) = @hedge_before(at)
  (:hedged(hedge), start)
}

// A hedge that isn't beside its number. There "over", "about" and "around" are more often other
// things.
pub fn Phrase.loose_hedge_before(self, at: Int) -> (Hedge, Int)? {
  (hedge, start) = @hedge_before(at)
  if hedge == :plain or @word(start) is "over" | "about" | "around" { return none }
  (hedge, start)
}

// The word before this one and its hedge, as "by" is in "by nearly half".
pub fn Phrase.lead(self, at: Int) -> Str { @word(@hedge_before(at).1 - 1) }

// A size's words, and any more units that come next, as in "2% (in percentage points)".
pub fn Phrase.with_units(self, part: Part, sheet: Sheet) -> [Text] {
  claim every at in part.start..=part.end {
    if @typed.get(at) is some(word) and (at < part.end or size.scale_of(word) is not none) {
      result.get(at - part.start) == word
    }
  }

  var end = part.end
  if sheet.units.kind == :percentage and @word(end) == "in" { end += 1 }
  while size.scale_of(@word(end)) is not none { end += 1 }
  @typed[part.start..end]
}

// Refuses the "five" of "thirty-five" or "a hundred and five".
pub fn Phrase.need_start_of_number(self, at: Int) fails Unclear {
  before = @word(if @word(at - 1) == "and" { at - 2 } else { at - 1 })
  if size.number(@word(at)) is not none and is_one_of(before, "twenty {size.large_numbers}") {
    unclear(size.write_in_figures)
  }
}
