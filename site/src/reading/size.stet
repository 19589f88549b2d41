// Reads how large a change is said to be. A size takes only the unit that's beside it.
import ../rules/amount { Amount, Places, one }
import ../rules/heading
import ../rules/sheet { Sheet }
import ../rules/statement { Magnitude, Scale }
import ./unclear { Unclear, unclear }

// "300" is `bare`, and "5pp" and "half a point" are `with_unit`. The rest are percents, but a fall
// by `half` is a halving.
pub type Form = bare | with_unit | fraction | half

pub data Quantity {
  amount: Amount,
  scale: Scale,
  form: Form,
  min_decimals: Places = 0,
  magnitude: Magnitude = :ones,
}

// What some words come to, and how many they are. A fraction such as "a sixth" has no quantity.
pub data Found { quantity: Quantity?, used: Int }

// top / bottom, in an Amount's units. `parts` is the denominator of a fraction that's by itself,
// and `places` are the decimal places that were typed.
data Count { top: i128, bottom: Int = 1, parts: Int? = none, places: Int = 0, used: Int }

// `per` of these make one of the scale.
pub data Unit { scale: Scale, per: Int = 1, used: Int = 1 }

// Reads from the start of `words`. `label` is the table's own unit, such as "years".
pub fn read(words: [Text], label: Str) -> Found? fails Unclear {
  (digits, suffix) = split_round(try words.first()) else return read_apart(words, label)
  found = try read_apart([digits, suffix].list() + words[1..].list(), label)
  Found { ..found, used: found.used - 1 }
}

// Splits "6.1m" or "-£2bn".
pub fn split_round(word: Str) -> (Text, Text)? {
  digits = word.trim_end_chars(letters)
  suffix = word.trim_prefix(digits)
  if heading.magnitude_named(suffix) is none or amount.read(digits) is none { return none }
  (digits, suffix)
}

fn read_apart(words: [Text], label: Str) -> Found? fails Unclear {
  var count = try (fraction_at(words) else number_at(words))
  start = past_link(words, count)
  next = words.get(start) else ""
  magnitude = if next == label and next is "m" | "thousands" | "millions" | "billions" {
    Magnitude.ones
  } else {
    heading.magnitude_named(next) else :ones
  }

  unit_start = if magnitude == :ones { start } else { start + 1 }
  is_label = words.get(unit_start) is some(word) and is_same(word, label)
  unit = if is_label { some(Unit { scale: :units }) } else { unit_at(words[unit_start..]) }
  if magnitude == :ones and unit is none { return without_unit(words[0], count) }

  Unit { scale, per, used } = (unit else Unit { scale: :units, used: 0 })
  count.used = unit_start + used
  if words[count.used..].first_items(3).join(" ") == "and a half" {
    count = Count {
      top: count.top * 2 + count.bottom * one,
      bottom: count.bottom * 2,
      places: count.places,
      used: count.used + 3,
    }
  }

  // A tenth of a basis point is a point's third place.
  places = if per == 100 and count.places > 0 { count.places + 2 } else { count.places }
  form: Form = if unit is none { :bare } else { :with_unit }
  size = to_places(rounded(count.top, count.bottom * per), places, scale, form)
  round = Quantity { ..size, magnitude }
  full = round.in_full()
  Found { quantity: if scale == :units { round } else { full }, used: count.used }
}

// Only the table's own units are counted in thousands or millions, and not percents or points.
pub fn Quantity.in_full(self) -> Quantity fails Unclear {
  if @magnitude == :ones { return self }
  Quantity {
    amount: rounded(i128(@amount.units) * @magnitude.times, 1),
    scale: @scale,
    form: @form,
  }
}

// Under the units "million tonnes", 2 is worded just as 2 million is, so they're the same claim.
pub fn as_worded(quantity: Quantity, sheet: Sheet) -> Quantity {
  if label_magnitude(sheet) != quantity.magnitude { return quantity }
  Quantity { ..quantity, magnitude: :ones }
}

// The word that units such as "million tonnes" begin with, which a round number would be typed
// with.
pub fn label_magnitude(sheet: Sheet) -> Magnitude? {
  Magnitude.from_name(sheet.units.label.cut(' ').0)
}

// To round a size with more places would test it less closely than it was typed.
fn to_places(size: Amount, places: Int, scale: Scale, form: Form) -> Quantity fails Unclear {
  min_decimals = amount.padding(size, places)
    else unclear("A number can be checked only to four decimal places.")
  Quantity { amount: size, scale, form, min_decimals }
}

fn without_unit(first: Str, count: Count) -> Found? fails Unclear {
  quantity: Quantity? = match count.parts {
    some(2 | 3 | 4 | 5 | 10) => Quantity {
      amount: rounded(i128(nearest(count.top * 100, count.bottom * one)) * one, 1),
      scale: :percent,
      form: if count.parts == 2 and count.top == one { :half } else { :fraction },
    }
    some(_) => none
    none if first is "a" | "an" => return none
    none => to_places(rounded(count.top, count.bottom), count.places, :units, :bare)
  }

  Found { quantity, used: count.used }
}

fn nearest(top: i128, bottom: Int) -> i128 {
  top.div_round(bottom, :half_up) else panic("a denominator is above zero")
}

fn rounded(top: i128, bottom: Int) -> Amount fails Unclear {
  units = Int.of(nearest(top, bottom)) else unclear("That number is too large.")
  amount.from_units(units) else unclear("That number is too large.")
}

// Skips what joins a count to its unit, as in "a quarter of a full point".
fn past_link(words: [Text], count: Count) -> Int {
  var at = count.used
  if count.parts is not none {
    if words.get(at) == "of" { at += 1 }
    if words.get(at) is some("a" | "an" | "one" | "1") { at += 1 }
  }

  if words.get(at) is some("full" | "whole") { at + 1 } else { at }
}

// Reads "2.5", "two", "two and a half", "2 1/2", or the "a" of "a point".
fn number_at(words: [Text]) -> Count? {
  first = try words.first()
  if first is "a" | "an" { return Count { top: one, used: 1 } }
  (whole, places) = (i128((try number(first)).units), amount.places_in(first))
  start = if words.get(1) == "and" { 2 } else { 1 }
  if fraction_at(words[start..]) is some(part) and (start == 2 or words[1].has('/')) {
    return Count {
      top: whole * part.bottom + part.top,
      bottom: part.bottom,
      places,
      used: start + part.used,
    }
  }

  Count { top: whole, places, used: 1 }
}

// Reads "two thirds", "a tenth", "3/4" or "half".
fn fraction_at(words: [Text]) -> Count? {
  first = try words.first()
  (above, below, used) = if first.cut('/') is (top, some(bottom)) {
    (try top.parse_digits(10), try bottom.parse_digits(10), 1)
  } else if denominator(first) is some(parts) and not first.ends_with("s") {
    (1, parts, 1)
  } else {
    many = if first is "a" | "an" { 1 } else { try whole_number(first) }
    (many, try denominator(try words.get(1)), 2)
  }

  // "2023/24" is a date, and "six quarters" is a stretch of time.
  if below > 100 or above >= below and (used == 1 or below == 4) { return none }
  Count { top: above * one, bottom: below, parts: below, used }
}

fn denominator(word: Str) -> Int? {
  match word.trim_suffix("s") {
    "half" | "halve" => if word == "halve" { none } else { 2 }
    "quarter" => 4
    "sixteenth" => 16
    "twentieth" => 20
    "hundredth" => 100
    other => if ordinal(other) is some(place) and place >= 3 { place } else { none }
  }
}

pub table scale_of(word: Str) -> Scale? {
  "%" or "percent" or "percents" or "percentage" or "pct" or "pc" or "p.c" => :percent
  "point" or "points" or "pt" or "pts" or "bp" or "bps" => :points
  "pp" or "pps" or "p.p" or "ppt" or "ppts" => :points
  else                                      => none
}

// Words that say points aren't a percent, and words that say only percent aren't points. It has its
// own lists, so that a slip in `scale_of` would be noticed.
pub spec fn may_be_on(words: [Text], scale: Scale) -> Bool {
  says_points = any word in words {
    word is "point" | "points" | "pt" | "pts" | "pp" | "pps" | "p.p" | "ppt" | "ppts" | "bp" | "bps"
  }

  says_percent = any word in words {
    word is "%" | "percent" | "percents" | "percentage" | "pct" | "pc" | "p.c"
  }

  if says_points { scale != :percent } else { not says_percent or scale != :points }
}

// Whether a unit among these words is at odds with the scale that they were read on.
pub fn is_at_odds(words: [Text], scale: Scale) -> Bool {
  claim result == not may_be_on(words, scale)

  if words.any(word => scale_of(word) == :points) { return scale == :percent }
  scale == :points and words.any(word => scale_of(word) == :percent)
}

// Reads a unit of change, such as "%", "percentage points" or "bps".
pub fn unit_at(words: [Text]) -> Unit? {
  first = try words.first()
  second = words.get(1) else ""
  has_points = scale_of(second) == :points and second is not "bp" | "bps"
  if first == "basis" and has_points { return Unit { scale: :points, per: 100, used: 2 } }
  if first is "bp" | "bps" { return Unit { scale: :points, per: 100 } }
  scale = try scale_of(first)
  if scale == :percent and has_points { Unit { scale: :points, used: 2 } } else { Unit { scale } }
}

pub fn is_nearly_a_unit(word: Str) -> Bool {
  ["percent", "percents", "percentage", "point", "points"].any(unit => is_one_slip(word, unit))
}

// Whether they differ by one letter, or by two that are swapped.
fn is_one_slip(word: [u8], meant: [u8]) -> Bool {
  var same = 0
  while word.get(same) is some(letter) and meant.get(same) == letter { same += 1 }
  (typed, rest) = (word[same..], meant[same..])
  match (typed, rest) {
    ([], [_]) | ([_], []) => true
    ([], _) | (_, []) => false
    ([a, b, ..], [c, d, ..]) if (a, b) == (d, c) and typed[2..] == rest[2..] => true
    else => typed[1..] == rest[1..] or typed[1..] == rest or typed == rest[1..]
  }
}

const letters = ascii_set_where(byte => byte is 'a'..='z')

// Puts a space in "5pp", and in "percent…".
pub fn unglued(word: Str) -> Text {
  rest = word.trim_start_chars(ascii_set("0123456789.,/+-"))
  end = rest.bytes.skip(if rest.starts_with("p.") { 2 } else { 0 }, letters)
  unit = rest[..end]
  if scale_of(unit) is none and unit != "basis" or rest.bytes.get(end) is some('0'..='9') {
    word
  } else {
    "{word.trim_suffix(rest).trim_suffix("-")} {unit} {rest[end..]}"
  }
}

// Whether two words are the same but for a plural.
pub fn is_same(word: Str, other: Str) -> Bool {
  not other.is_empty() and word.trim_suffix("s") == other.trim_suffix("s")
}

const cardinals = "zero one two three four five six seven eight nine ten eleven twelve thirteen fourteen fifteen sixteen seventeen eighteen nineteen twenty"

const ordinals =
  "zeroth first second third fourth fifth sixth seventh eighth ninth tenth eleventh twelfth"

// The page doesn't read these, so a number that's joined to one isn't the whole of it.
pub const large_numbers = "thirty forty fifty sixty seventy eighty ninety hundred dozen trillion tn thousand million billion bn mn k"

pub const write_in_figures = "Write the number out in figures, such as 35 or 2,000."

pub fn number(word: Str) -> Amount? {
  amount.read(word) else amount.from_units((try cardinals.words().list().find(word)) * one)
}

pub fn whole_number(word: Str) -> Int? {
  if word.size <= 4 and word.parse_digits(10) is some(count) { return count }
  cardinals.words().list().find(word)
}

// Reads "fifth" or "5th".
pub fn ordinal(word: Str) -> Int? {
  digits = word.trim_end_chars(ascii_set("stndrh"))
  if digits.size < word.size and 1 <= digits.size <= 4 and digits.parse_digits(10) is some(place) {
    return place
  }

  ordinals.words().list().find(word)
}
