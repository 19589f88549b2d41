// Writes figures, changes and rates for people to read.
import unicode
import ../rules/amount { Amount, one }
import ../rules/change
import ../rules/contest { score }
import ../rules/evidence { Entry, Reading }
import ../rules/heading { Magnitudes }
import ../rules/quoting
import ../rules/sheet { Sheet, Spot, Units }
import ../rules/statement { Check, Magnitude, Quote, Stated }
import ../rules/tolerance

// How one claim's figures are written.
pub data Style {
  units: Units,
  magnitudes: Magnitudes,
  decimals: Int,
  // The decimal places of a percent change or a rate.
  ratio_decimals: Int,
  // A rate is for this many people.
  people: Int,
}

pub spec fn Style.suits(self, sheet: Sheet) -> Bool {
  @units == sheet.units and @decimals == sheet.decimals()
}

// `entries` begins with the one that the claim is about.
// `rate` is one that the claim quotes.
pub fn style_for(check: Check, entries: [Entry], sheet: Sheet, rate: Quote? = none) -> Style {
  magnitudes = heading.magnitudes(sheet.units)
  usual = Style {
    units: sheet.units,
    magnitudes,
    decimals: sheet.decimals(),
    ratio_decimals: 1,
    people: rate?.per else people_for(entries, magnitudes),
  }

  for ratio_decimals in 1..8 {
    style = Style { ..usual, ratio_decimals }
    if not style.hides_a_difference(entries)
        and not style.hides_a_miss(entries[0], check.stated())
        and not style.hides_a_rate(entries[0], rate) {
      return style
    }
  }

  Style { ..usual, ratio_decimals: 8 }
}

// The fewest people for whom the lowest rate comes to at least 1.
fn people_for(entries: [Entry], magnitudes: Magnitudes) -> Int {
  scores = entries.filter_map(entry => score(entry, magnitudes)).filter(rate => rate.top != 0)
  [1, 1000, 100_000].first_where(
    people => scores.all(rate => rate.top_in_full().abs() * people >= rate.bottom)
  ) else 1_000_000
}

// "12.3 beats 12.3" would look like a mistake.
fn Style.hides_a_difference(self, entries: [Entry]) -> Bool {
  ours = @result(entries[0])
  entries.any(
    entry => contest.place(entry, entries[0], :up, @magnitudes) is some(:ahead | :behind)
      and @result(entry) == ours
  )
}

// So would "up 100.0%, which hasn't doubled", or a caution that 0.1% is really 0.1%.
fn Style.hides_a_miss(self, entry: Entry, size: Stated?) -> Bool {
  stated = size else return false
  growth = contest.ratio(entry) else return false
  shown = amount.read(@percent(entry) else "") else return false
  exact = (i128(growth.top) - growth.bottom).abs() * 100 * one
  allowed = tolerance.of_size(stated)
  stated.scale == :percent
    and (allowed.fits(exact, growth.bottom) != allowed.fits(shown.units, 1)
      or allowed.fits_loosely(exact, growth.bottom) != allowed.fits_loosely(shown.units, 1))
}

// And "4.1, which isn't 4.10".
fn Style.hides_a_rate(self, entry: Entry, rate: Quote?) -> Bool {
  quote = rate else return false
  if entry.base is none { return false }
  (top, bottom) = quoting.real_figure(entry, quote, @units) else return false
  shown = amount.read(@result(entry)) else return false
  (number, allowed) = (quote.number, tolerance.of_figure(quote))
  number.magnitude == :ones
      and @ratio_decimals < max(amount.decimals(number.amount), number.min_decimals)
    or allowed.fits(top, bottom) != allowed.fits(shown.units, number.magnitude.times)
}

pub fn Style.figure(self, figure: Amount?) -> Text {
  with_symbol(amount.write(figure else return "missing", min_decimals: @decimals), @units)
}

pub fn Style.reading(self, reading: Reading) -> Text {
  if reading.spot is :population(_) and reading.amount is some(people) {
    amount.write(people)
  } else {
    @figure(reading.amount)
  }
}

// What an entry comes to: its figure, its change in percent or its rate for so many people.
pub fn Style.result(self, entry: Entry) -> Text {
  base = entry.base else return @figure(entry.figure.amount)
  ratio = score(entry, @magnitudes) else return "–"
  if base.spot is :population(_) {
    return with_symbol(
      amount.write_ratio(ratio.top_in_full() * @people, ratio.bottom, @ratio_decimals),
      @units,
    )
  }

  sign = if ratio.top > ratio.bottom { "+" } else if ratio.top < ratio.bottom { "-" } else { "" }
  "{sign}{@percent(entry) else "–"}"
}

// The size of a change in percent, whichever way it went.
pub fn Style.percent(self, entry: Entry) -> Text? {
  growth = try contest.ratio(entry)
  distance = (i128(growth.top) - growth.bottom).abs() * 100
  decimals = if distance % growth.bottom == 0 { 0 } else { @ratio_decimals }
  "{amount.write_ratio(distance, growth.bottom, decimals)}%"
}

// The size of a change in the table's own units, which for percentages are points.
pub fn Style.distance(self, entry: Entry) -> Text? {
  size = amount.write_ratio((try change.moved(entry, :up)).abs(), one, @decimals)
  if @units.kind == :percentage { points(size) } else { with_symbol(size, @units) }
}

// The real figure that a quoted one is tested against.
pub fn Style.quoted(self, entry: Entry, quote: Quote) -> Text {
  if entry.base is not none { return "{@result(entry)} {@per_people()}" }
  "{@result(entry)}{@worth(entry, quote.number.magnitude)}"
}

// Beside a round number, 620 in a table of thousands has to say that it's 620 thousand.
pub fn Style.worth(self, entry: Entry, beside: Magnitude) -> Text {
  if beside == :ones { return "" }
  in_words(heading.magnitude(@units, entry.figure.spot.series()))
}

// What follows a round number's digits.
pub fn in_words(magnitude: Magnitude) -> Text {
  if magnitude == :ones { "" } else { " {magnitude.name}" }
}

pub fn Style.per_people(self) -> Text { per(@people) }

pub fn per(people: Int) -> Text {
  if people == 1 { "per person" } else { "per {people.with_commas()} people" }
}

pub fn points(size: Str) -> Text {
  if size == "1" { "1 percentage point" } else { "{size} percentage points" }
}

pub fn is_currency(label: Str) -> Bool { amount.currencies.has(label) }

pub fn with_symbol(number: Str, units: Units) -> Text {
  if units.kind == :percentage { return "{number}%" }
  if not is_currency(units.label) { return number }
  if number.strip_prefix("-") is some(size) {
    "-{units.label}{size}"
  } else {
    "{units.label}{number}"
  }
}

pub fn period_of(spot: Spot, sheet: Sheet) -> Text {
  if spot is :figure(_, period) { sheet.cadence.label(period) } else { "Population" }
}

// Where a stand-in comes from, as in "2023 figure". It's none for a period's own figure.
pub fn origin(reading: Reading, sheet: Sheet) -> Text? {
  if reading.stands_for is none { none } else { "{period_of(reading.spot, sheet)} figure" }
}

// What follows a stand-in's label, as in "Greece (2023 figure)".
pub fn mark(reading: Reading, sheet: Sheet) -> Text { " ({origin(reading, sheet) else return ""})" }

// Names a cell, as in "Leeds in 2020".
pub fn name_of(spot: Spot, sheet: Sheet) -> Text {
  match spot {
    :figure(name, period) => if sheet.is_dated() {
      "{name} in {sheet.cadence.label(period)}"
    } else {
      name
    }
    :population(name) => "the population of {name}"
  }
}

// Joins names as in "A, B and C", and counts those that are too many to read.
pub fn listed(names: [Text], most: Size = 4) -> Text {
  if names.size > most + 1 {
    return "{names[..most].join(", ")} and {names.size - most} more"
  }

  if names.size < 2 { return names.join("") }
  "{names[..names.size - 1].join(", ")} and {names[names.size - 1]}"
}

pub fn capitalized(text: Str) -> Text {
  first = text.first_chars(1)
  unicode.upper(first) + text[first.size..]
}
