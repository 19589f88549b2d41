// Picks the names, dates and sizes out of a typed claim.
import text_search
import ../rules/heading
import ../rules/period { Cadence, Period }
import ../rules/sheet { Sheet }
import ../rules/statement { Hedge, Magnitude, Scale }
import ./dates
import ./growth
import ./mention { Mention }
import ./names
import ./size { Quantity }
import ./terms { is_one_of }

// Why a claim can't be read, in words for the reporter.
pub data Unclear { reason: Text }

pub fn unclear(reason: Str) -> never fails Unclear { fail Unclear { reason } }

// `people` is the number in "per 1,000 people", and `unread` is a fraction such as "a sixth".
pub type Meaning = from(Period) | to(Period) | length(Int) | size(Quantity) | people | unread

// Some words that were read as a date, a stretch of time or a size.
pub data Part { meaning: Meaning, start: Int, end: Int }

pub data Phrase {
  series: Text,
  // The words of the series' name, the measure and the units.
  table_words: List<Text>,
  // Every word but for the name, the measure and the figures, and the parts that were found among
  // them.
  typed: List<Text>,
  parts: List<Part> = [],
  mentions: List<Mention> = [],
  // The words that come after a pause, such as a comma.
  pauses: List<Int> = [],
  from: Period? = none,
  to: Period? = none,
  // They were given together, as in "between 2019 and 2022".
  is_range: Bool = false,
  // Something had happened by then, as in "by 2022".
  is_by_then: Bool = false,
  // A stretch of time, such as "ten years", in the table's periods.
  length: Int? = none,
  // It lasted that long, as in "for the past ten years".
  is_lasting: Bool = false,
  // The words that are left.
  words: List<Text> = [],
}

// `choices` are separated by spaces.
pub fn Phrase.has_any(self, choices: Str) -> Bool { choices.words().any(word => @words.has(word)) }

// Whether one of `firsts` is followed, within that many words, by one of `seconds`.
pub fn Phrase.has_pair(self, firsts: Str, seconds: Str, within: Size = 1) -> Bool {
  for at, word in @typed {
    following = @typed[at + 1..].first_items(within)
    if is_one_of(word, firsts) and following.any(next => is_one_of(next, seconds)) { return true }
  }

  false
}

// As "hit a high", "at a fresh low", "a new high" and "saw a low" do, and "has a high rate"
// doesn't.
pub fn Phrase.reaches_an_end(self) -> Bool {
  @has_pair(terms.reaching, "high low", within: 3)
    or @has_pair("new", "high low")
    or any at in 0..@typed.size { @is_an_end_that_was_had(at) }
}

fn Phrase.is_an_end_that_was_had(self, at: Int) -> Bool {
  article = if @word(at - 1) == "a" { at - 1 } else { at - 2 }
  next = @word(at + 1)
  describes_nothing = next == "" or @pauses.has(at + 1) or is_one_of(next, terms.after_a_noun)
  @word(at) is "high" | "low"
    and @word(article) is "a" | "an"
    and is_one_of(@word(article - 1), terms.having)
    and describes_nothing
}

pub fn Phrase.describes_table(self, word: Str) -> Bool {
  @table_words.any(known => size.is_same(word, known))
}

// Each size, and where it starts.
pub fn Phrase.sizes(self) -> List<(Quantity, Int)> {
  claim every found in result {
    any part in @parts { part.meaning == :size(found.0) }
  }

  @parts.filter_map(part => if part.meaning is :size(quantity) {
    (quantity, part.start)
  } else {
    none
  })
}

// This is empty past either end.
pub fn Phrase.word(self, at: Int) -> Str { @typed.get(at) else "" }

// The words before this one, back to the last pause.
pub fn Phrase.clause_before(self, at: Int) -> [Text] {
  @typed[(@pauses.filter(start => start <= at).max() else 0)..at]
}

// Leaves a pause in their place. No part has been found among them, or after them.
pub fn Phrase.cut_out(edit self, from: Int, to: Int) {
  @typed.remove_range(from, to)
  @pauses = @pauses.map(at => if at >= to { at - (to - from) } else { min(at, from) }) + [from]
}

// The hedge that ends just before this word, and where it starts.
pub fn Phrase.hedge_before(self, at: Int) -> (Hedge, Int) {
  if @word(at - 2) == "more" and @word(at - 1) == "than" { return (:more_than, at - 2) }
  hedge = Hedge.all.first_where(hedge => is_one_of(@word(at - 1), terms.hedge(hedge)))
  (hedge else return (:plain, at), at - 1)
}

// The word before this one and its hedge, as "by" is in "by nearly half".
pub fn Phrase.lead(self, at: Int) -> Str { @word(@hedge_before(at).1 - 1) }

// Other ways of saying what's understood below. A hyphen makes one word of several.
const rephrasings: List<(Text, Text)> = [
  ("compared with", "from"),
  ("compared to", "from"),
  ("over the", "in the"),
  ("at least", "at-least"),
  ("year on year", "year-on-year"),
  ("year over year", "year-on-year"),
  ("quarter on quarter", "quarter-on-quarter"),
  ("quarter over quarter", "quarter-on-quarter"),
  ("never been higher", "never-been high"),
  ("never been lower", "never-been low"),
]

pub fn read(text: Str, sheet: Sheet) -> Phrase fails Unclear {
  claim if succeeds {
    every part in result.parts {
      if part.meaning is :size(quantity) {
        size.may_be_on(result.with_units(part, sheet), quantity.scale)
      }
    }
  }

  phrase = pick_apart(text, sheet)
  for part in phrase.parts {
    if part.meaning is :size(quantity)
        and size.is_at_odds(phrase.with_units(part, sheet), quantity.scale) {
      unclear(one_unit)
    }
  }

  phrase
}

// A size's words, and any more units that come next, as in "2% (in percentage points)".
pub fn Phrase.with_units(self, part: Part, sheet: Sheet) -> [Text] {
  claim every at in part.start..=part.end {
    if @typed.get(at) is some(word) and (at < part.end or size.scale_of(word) is not none) {
      result.get(at - part.start) == word
    }
  }

  var end = part.end
  if sheet.units.kind == :percentage and @word(end) == "in" { end += 1 }
  while size.scale_of(@word(end)) is not none { end += 1 }
  @typed[part.start..end]
}

fn pick_apart(text: Str, sheet: Sheet) -> Phrase fails Unclear {
  var rest = with_pauses(text)
  series = names.take_series(edit rest, text, sheet)

  // A measure such as "falls in hospital", or a unit such as "cases per month", has words that
  // would be taken for the claim.
  if not sheet.units.measure.is_blank() { take_name(edit rest, sheet.units.measure, sheet) }
  label = if label_magnitude(sheet) is none {
    sheet.units.label
  } else {
    heading.without_magnitude(sheet.units.label)
  }

  if sheet.units.kind != :percentage and label.trim().has(' ') {
    take_name(edit rest, label, sheet)
  }

  if growth.is_measured(series, sheet) {
    growth.need_said(text, series, sheet)
    while take_name(edit rest, "growth", sheet) {}
  }

  for (usual, plain) in rephrasings {
    for (before, after) in [(" ", " "), (" ", pause), (pause, " "), (pause, pause)] {
      rest = rest.replace("{before}{usual}{after}", "{before}{plain}{after}")
    }
  }

  var phrase = Phrase {
    series,
    table_words: words_of(spaced("{series} {sheet.units.measure} {sheet.units.label}")),
    typed: [],
  }

  for clause in rest.split_text(pause) {
    phrase.pauses.push(phrase.typed.size)
    phrase.typed.extend(words_of(clause))
  }

  var at = 0
  while at < phrase.typed.size {
    at += dates.take_period(edit phrase, at, sheet)
      else phrase.take_size(at, sheet)
      else dates.take_length(edit phrase, at, sheet.cadence)
      else phrase.take_word(at, sheet.cadence)
  }

  phrase
}

// The word that units such as "million tonnes" begin with, which a round number would be typed
// with.
fn label_magnitude(sheet: Sheet) -> Magnitude? { Magnitude.from_name(sheet.units.label.cut(' ').0) }

fn words_of(text: Str) -> List<Text> { text.words().map(word => Text(word)) }

// Folds the text, and leaves one space round each word, so that whole words can be searched for.
pub fn spaced(text: Str) -> Text { with_pauses(text).replace(pause, " ") }

// It takes the place of the space between two words that had punctuation between them. That's all
// that tells "was 861, up on 2023" from "was 71 up on 2023".
pub const pause = "\t"

fn with_pauses(text: Str) -> Text {
  var plain = text_search.fold(with_breaks(text))
    .replace("’", "'")
    .replace("per cent", "percent")
    .replace("per-cent", "percent")
    .replace("%age", " percentage")
    .replace("%", " % ")
  for (sign, fraction) in [("½", "1/2"), ("⅓", "1/3"), ("⅔", "2/3"), ("¼", "1/4"), ("¾", "3/4")] {
    plain = plain.replace(sign, " {fraction}")
  }

  plain = "{plain.replace(pause, " ")} "
  for mark in [", ", ". ", ":", ";", "!", "?", "(", ")"] {
    plain = plain.replace(mark, " {pause} ")
  }

  for mark in ["\"", "“", "”"] { plain = plain.replace(mark, " ") }
  plain = plain.replace("'s ", " ")
  " {plain.split_text(pause).map(split_words).filter(clause => clause != "").join(pause)} "
}

// A hyphen stays in a date such as 2019-20, and in "-2bn".
fn split_words(clause: Str) -> Text {
  words = words_of(clause.words().map(size.unglued).join(" ")).flat_map(word => {
    letter = word.bytes.find_where(byte => byte is 'a'..='z') else return [word]
    sign = word[..word.bytes[..letter].find_where(byte => byte.is_digit()) else 0]
    words_of(sign + word.trim_prefix(sign).replace("-", " "))
  })

  words.join(" ")
}

// Punctuation is about to be dropped, so a bar keeps "2%, points out" from becoming "2% points".
fn with_breaks(text: Str) -> Text {
  marks = [",", ".", ":", ";", "!", "?", "…", "—", "”", "\"", ")"]
  var pieces = text.lower_ascii().split_text("point").map(piece => Text(piece))
  last = pieces.pop() else ""
  pieces
      .map(piece => {
        lead = piece.trim_end()
        is_break = marks.any(mark => lead.ends_with(mark)) and not lead.ends_with("pct.")
        if is_break { "{piece} | point" } else { "{piece}point" }
      })
      .join("")
    + last
}

// Takes a name out of the text, if it's there. A column called Percent isn't meant in "up 2
// percent".
pub fn take_name(edit rest: Text, name: Str, sheet: Sheet) -> ignorable Bool fails Unclear {
  (written, plain) = (spaced(name), rest.replace(pause, " "))
  (head, some(_)) = plain.cut_text(written) else return false
  words = words_of(written)
  if size.unit_at(words) is some(unit)
      and (unit.scale == :percent or sheet.units.kind == :percentage)
      and ends_a_size(words, words_of(head)) {
    if unit.used == words.size { return false }

    // A longer name may have lent its first word, as in "up 2 percent unemployed".
    last = head.cut_last(' ').1 else ""
    if name != sheet.units.label and last != "a" and Cadence.yearly.read(last) is none {
      unclear("Put “{name}” first, so that it isn't taken for the unit of the size.")
    }
  }

  (start, end) = (head.size, head.size + written.size)
  is_at_pause = rest[start..].starts_with(pause) or rest[..end].ends_with(pause)
  rest = "{rest[..start]}{if is_at_pause { pause } else { " " }}{rest[end..]}"
  true
}

// Whether a size that starts in `before` would run on into `words`. The longest count is "two and
// three quarters full".
fn ends_a_size(words: [Text], before: [Text]) -> Bool fails Unclear {
  for count in 1..=min(before.size, 5) {
    if size.read(before.last_items(count).list() + words, "") is some(found)
        and found.used > count {
      return true
    }
  }

  false
}

// The nearest word before this one that isn't among `skipped`.
pub fn Phrase.before_any(self, at: Int, skipped: Str) -> Text {
  @typed[..at].last_where(word => not is_one_of(word, skipped)) else ""
}

// The word before this one, as "since" is in "since at least 2019".
pub fn Phrase.before(self, at: Int) -> Text { @before_any(at, "at-least") }

// The page doesn't read these, so a number that's joined to one isn't the whole of it.
pub const large_numbers = "thirty forty fifty sixty seventy eighty ninety hundred dozen trillion tn thousand million billion bn mn k"

// Returns how far to move on, which is backward if a figure and its hedge were cut out.
fn Phrase.take_size(edit self, at: Int, sheet: Sheet) -> Int? fails Unclear {
  if @before(at) == "per" { return none }
  found = try size.read(@typed[at..], @own_unit(at, sheet))
  (form, end) = (found.quantity?.form, at + found.used)
  if dates.is_time(self, at, end, sheet.cadence)
      and (form != :with_unit or dates.unit_of(@word(end - 1)) is not none) {
    return none
  }

  if form is :half | :fraction and dates.is_share_of_time(self, at, end) {
    dates.count_whole(sheet.cadence)
  }

  // Without an "a", these are fractions in "up by third" but not in "the final quarter".
  if form == :half and @before(at) is "first" | "second" | "last" | "latter" | "the" { return none }
  if form is none | :fraction
      and found.used == 1
      and not @word(at).has('/')
      and @lead(at) is not "by" | "up" | "down" {
    return none
  }

  if form == :bare and dates.looks_like_date(self, at, sheet.cadence) { return none }
  @need_start_of_number(at)
  if is_one_of(@word(end), large_numbers) { unclear(write_in_figures) }

  // In "a rise of 2% points to a slump", it may be a verb.
  if @word(end - 2) is "%" | "percent" | "pct" | "pc"
      and @word(end - 1) is "point" | "points"
      and @word(end) is "to" | "out" {
    unclear(one_unit)
  }

  if mention.take_figure(edit self, found.quantity, at, end, sheet) is some(next) {
    return next - at
  }

  meaning: Meaning = match found.quantity {
    // A percentage's own units are points, and that's how the page words them.
    some(quantity) if quantity.scale == :units and sheet.units.kind == :percentage =>
      :size(Quantity { ..quantity.in_full(), scale: :points })
    some(quantity) => :size(as_worded(quantity, sheet))
    none => :unread
  }

  @parts.push(Part { meaning, start: at, end })

  // These are places in "a third highest".
  @words.extend(@typed[at..end].filter(word => size.ordinal(word) is not none))
  found.used
}

// The table's unit, as it may follow the number at `at`. In a table of meters, "5m" isn't millions.
fn Phrase.own_unit(self, at: Int, sheet: Sheet) -> Text {
  if sheet.units.kind == :percentage { return "" }
  suffix = size.split_round(@word(at))?.1 else @word(at + 1)
  headings = "({sheet.units.label}) {@series} {sheet.units.measure}".lower_ascii()
  if suffix == "m" and ["(m)", "(meter", "(metre"].any(unit => headings.contains(unit)) {
    return "m"
  }

  label = spaced(sheet.units.label).trim()
  if size.unit_at([label])?.scale == :percent { "" } else { label }
}

// Under the units "million tonnes", 2 is worded just as 2 million is, so they're the same claim.
pub fn as_worded(quantity: Quantity, sheet: Sheet) -> Quantity {
  if label_magnitude(sheet) != quantity.magnitude { return quantity }
  Quantity { ..quantity, magnitude: :ones }
}

const one_unit = "Give the size one unit, as in “2%” or “2 percentage points”."

pub const write_in_figures = "Write the number out in figures, such as 35 or 2,000."

// Refuses the "five" of "thirty-five" or "a hundred and five".
pub fn Phrase.need_start_of_number(self, at: Int) fails Unclear {
  before = @word(if @word(at - 1) == "and" { at - 2 } else { at - 1 })
  if size.number(@word(at)) is not none and is_one_of(before, "twenty {large_numbers}") {
    unclear(write_in_figures)
  }
}

fn Phrase.take_word(edit self, at: Int, cadence: Cadence) -> Int fails Unclear {
  if dates.looks_like_date(self, at, cadence) { dates.ask_for_date(cadence) }
  if size.number(@word(at)) is not none {
    // Any other number that's left counts time, as in "3 weeks" or "2.5 years".
    if @before(at) != "per" { dates.count_whole(cadence) }
    @parts.push(Part { meaning: :people, start: at, end: at + 1 })
  }

  if @before(at) != "per" { mention.need_no_unread_figure(self, at) }
  @words.push(@typed[at])
  1
}
