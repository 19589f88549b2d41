// The numbers in a table. They're exact decimals, so that a tie is a tie and 1.9999 isn't 2.
import unicode

pub const places = 4

pub type Places = Int where 0 <= it <= places

// The number of an Amount's units that make 1.
pub const one = 10_000

// The limit lets two amounts be multiplied in an i128, which is how ratios are compared.
pub type Amount = Decimal(4) where -100_000_000_000_000 < it < 100_000_000_000_000

const currency_signs: List<Char> = ['$', '£', '€', '¥', '₹']

// If a paste has several, the first of these that it has becomes its units.
pub const currencies: List<Text> = currency_signs.map(sign => "{sign}")

// Whether one and a half is written 1.5 or 1,5. The other mark then separates the thousands.
pub table Mark | decimal: Ascii | thousands: Ascii {
  point        | '.'            | ','
  comma        | ','            | '.'
}

// Reads a number as a spreadsheet shows it, such as "-$1,200.50" or "4.5%", to four decimal places.
// Anything doubtful, such as "<5", "12*" or "1,23", isn't a number, since a guess could confirm a
// claim.
pub fn read(text: Str, mark: Mark = :point) -> Amount? {
  // A blank, a dash or an "n/a" is never a number, not even zero.
  claim if result is not none {
    any byte in text.bytes { '0' <= byte <= '9' }
  }

  if not text.bytes.any(byte => byte.is_digit()) { return none }
  (is_negative, digits) = without_symbols(text)
  (whole, after_mark) = digits.cut(mark.decimal)
  fraction = after_mark else ""
  if not fraction.bytes.all(byte => byte.is_digit()) { return none }

  ones = if whole.is_empty() { 0 } else { try read_whole(whole, mark) }
  one_place_more = try fraction.pad_end(places + 1, '0').first_bytes(places + 1).to_int()
  units = try (try ones.checked_mul(one)).checked_add((one_place_more + 5) / 10)
  from_units(if is_negative { -units } else { units })
}

// Whether `read` has to round this number.
pub fn is_rounded(text: Str, mark: Mark) -> Bool {
  (_, digits) = without_symbols(text)
  (_, fraction) = digits.cut(mark.decimal)
  read(text, mark) is not none and (fraction else "").trim_end_chars(ascii_set("0")).size > places
}

pub fn from_units(units: Int) -> Amount? {
  if -1_000_000_000_000_000_000 < units < 1_000_000_000_000_000_000 {
    Amount.units(units)
  } else {
    none
  }
}

// Takes off the sign, the currency and the percent sign, and says whether it was negative.
fn without_symbols(text: Str) -> (Bool, Text) {
  plain = text.replace("−", "-").replace("\u{a0}", " ").replace("\u{202f}", " ")
  trimmed = without_currency(plain.trim().trim_suffix("%"))
  unsigned = trimmed.strip_prefix("-") else trimmed.trim_prefix("+")
  (trimmed.starts_with("-"), without_currency(unsigned))
}

fn without_currency(text: Str) -> Str {
  unicode.trim_where(text, char => char == ' ' or currency_signs.has(char))
}

fn read_whole(text: Str, mark: Mark) -> Int? {
  groups = text.split(if text.has(' ') { ' ' } else { mark.thousands }).list()
  if groups.size > 1 {
    if not (1 <= groups[0].size <= 3) or groups[0].starts_with("0") { return none }
    if groups[1..].any(group => group.size != 3) { return none }
  }

  digits = groups.join("")
  if digits.bytes.all(byte => byte.is_digit()) { digits.to_int() } else { none }
}

// The fewest decimal places that write this amount exactly.
pub fn decimals(amount: Amount) -> Int {
  claim 0 <= result <= places

  units = amount.units
  if units % 10_000 == 0 { return 0 }
  if units % 1000 == 0 { return 1 }
  if units % 100 == 0 { return 2 }
  if units % 10 == 0 { 3 } else { 4 }
}

// How many decimal places a number is written with, zeros and all.
pub fn places_in(text: Str) -> Int { (without_symbols(text).1.cut('.').1 else "").size }

// The `min_decimals` that writes an amount with that many places. It's 0 if no zeros are needed, so
// that sizes which read the same are equal, and none if an amount can't have so many.
pub fn padding(amount: Amount, written: Int) -> Places? {
  if written > decimals(amount) { Places.of(written) } else { 0 }
}

// What a 1 is worth, in units, in the last decimal place that `write` gives.
pub fn last_place(amount: Amount, min_decimals: Places) -> Int {
  match max(decimals(amount), min_decimals) {
    0 => 10_000
    1 => 1000
    2 => 100
    3 => 10
    else => 1
  }
}

// Writes an amount exactly, with zeros added to make up `min_decimals`.
pub fn write(amount: Amount, min_decimals: Int = 0) -> Text {
  write_ratio(amount.units, one, max(decimals(amount), min_decimals))
}

// Writes top / bottom, rounded to that many decimal places.
pub fn write_ratio(top: i128, bottom: i128, decimal_places: Int) -> Text {
  require bottom > 0 and 0 <= decimal_places <= 8

  scale = 10.pow(decimal_places)

  // Only the remainder is scaled, since a rate's top may already fill an i128.
  part = (top.abs() % bottom * scale * 2 + bottom) / (bottom * 2)
  ones = top.abs() / bottom + part / scale
  sign = if top < 0 and (ones > 0 or part > 0) { "-" } else { "" }
  whole = "{ones}".with_commas()
  if decimal_places == 0 { return "{sign}{whole}" }
  "{sign}{whole}.{Int(part % scale).zero_pad(decimal_places)}"
}
