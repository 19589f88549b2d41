// Picks the names, dates, sizes and figures out of a typed claim.
import ../rules/heading
import ../rules/period { Cadence }
import ../rules/sheet { Sheet }
import ./dates
import ./growth
import ./mention
import ./names
import ./phrase { Meaning, Part, Phrase }
import ./punctuation { pause, spaced, with_pauses, words_of }
import ./size { Quantity }
import ./terms { is_one_of }
import ./unclear { Unclear, unclear }

// Other ways of saying what's understood below. A hyphen makes one word of several.
const rephrasings: List<(Text, Text)> = [
  ("compared with", "from"),
  ("compared to", "from"),
  ("over the", "in the"),
  ("at least", "at-least"),
  ("year on year", "year-on-year"),
  ("year over year", "year-on-year"),
  ("quarter on quarter", "quarter-on-quarter"),
  ("quarter over quarter", "quarter-on-quarter"),
  ("never been higher", "never-been high"),
  ("never been lower", "never-been low"),
]

const one_unit = "Give the size one unit, as in “2%” or “2 percentage points”."

pub fn phrase_of(text: Str, sheet: Sheet) -> Phrase fails Unclear {
  claim if succeeds {
    every part in result.parts {
      if part.meaning is :size(quantity) {
        size.may_be_on(result.with_units(part, sheet), quantity.scale)
      }
    }
  }

  said = pick_apart(text, sheet)
  for part in said.parts {
    if part.meaning is :size(quantity)
        and size.is_at_odds(said.with_units(part, sheet), quantity.scale) {
      unclear(one_unit)
    }
  }

  said
}

fn pick_apart(text: Str, sheet: Sheet) -> Phrase fails Unclear {
  var rest = with_pauses(text)
  series = names.take_series(edit rest, text, sheet)

  // A measure such as "falls in hospital", or a unit such as "cases per month", has words that
  // would be taken for the claim.
  if not sheet.units.measure.is_blank() { names.take_name(edit rest, sheet.units.measure, sheet) }
  label = if size.label_magnitude(sheet) is none {
    sheet.units.label
  } else {
    heading.without_magnitude(sheet.units.label)
  }

  if sheet.units.kind != :percentage and label.trim().has(' ') {
    names.take_name(edit rest, label, sheet)
  }

  if growth.is_measured(series, sheet) {
    growth.need_said(text, series, sheet)
    while names.take_name(edit rest, "growth", sheet) {}
  }

  for (usual, plain) in rephrasings {
    for (before, after) in [(" ", " "), (" ", pause), (pause, " "), (pause, pause)] {
      rest = rest.replace("{before}{usual}{after}", "{before}{plain}{after}")
    }
  }

  var said = Phrase {
    series,
    table_words: words_of(spaced("{series} {sheet.units.measure} {sheet.units.label}")),
    typed: [],
  }

  for clause in rest.split_text(pause) {
    said.pauses.push(said.typed.size)
    said.typed.extend(words_of(clause))
  }

  var at = 0
  while at < said.typed.size {
    at += dates.take_period(edit said, at, sheet)
      else take_size(edit said, at, sheet)
      else dates.take_length(edit said, at, sheet.cadence)
      else take_word(edit said, at, sheet.cadence)
  }

  said
}

// Returns how far to move on, which is backward if a figure and its hedge were cut out.
fn take_size(edit said: Phrase, at: Int, sheet: Sheet) -> Int? fails Unclear {
  if said.before(at) == "per" { return none }
  found = try size.read(said.typed[at..], own_unit(said, at, sheet))
  (form, end) = (found.quantity?.form, at + found.used)
  if dates.is_time(said, at, end, sheet.cadence)
      and (form != :with_unit or dates.unit_of(said.word(end - 1)) is not none) {
    return none
  }

  if form is :half | :fraction and dates.is_share_of_time(said, at, end) {
    dates.count_whole(sheet.cadence)
  }

  // Without an "a", these are fractions in "up by third" but not in "the final quarter".
  if form == :half and said.before(at) is "first" | "second" | "last" | "latter" | "the" {
    return none
  }

  if form is none | :fraction
      and found.used == 1
      and not said.word(at).has('/')
      and said.lead(at) is not "by" | "up" | "down" {
    return none
  }

  if form == :bare and dates.looks_like_date(said, at, sheet.cadence) { return none }
  said.need_start_of_number(at)
  if is_one_of(said.word(end), size.large_numbers) { unclear(size.write_in_figures) }

  // In "a rise of 2% points to a slump", it may be a verb.
  if said.word(end - 2) is "%" | "percent" | "pct" | "pc"
      and said.word(end - 1) is "point" | "points"
      and said.word(end) is "to" | "out" {
    unclear(one_unit)
  }

  if mention.take_figure(edit said, found.quantity, at, end, sheet) is some(next) {
    return next - at
  }

  meaning: Meaning = match found.quantity {
    // A percentage's own units are points, and that's how the page words them.
    some(quantity) if quantity.scale == :units and sheet.units.kind == :percentage =>
      :size(Quantity { ..quantity.in_full(), scale: :points })
    some(quantity) => :size(size.as_worded(quantity, sheet))
    none => :unread
  }

  said.parts.push(Part { meaning, start: at, end })

  // These are places in "a third highest".
  said.words.extend(said.typed[at..end].filter(word => size.ordinal(word) is not none))
  found.used
}

// The table's unit, as it may follow the number at `at`. In a table of meters, "5m" isn't millions.
fn own_unit(said: Phrase, at: Int, sheet: Sheet) -> Text {
  if sheet.units.kind == :percentage { return "" }
  suffix = size.split_round(said.word(at))?.1 else said.word(at + 1)
  headings = "({sheet.units.label}) {said.series} {sheet.units.measure}".lower_ascii()
  if suffix == "m" and ["(m)", "(meter", "(metre"].any(unit => headings.contains(unit)) {
    return "m"
  }

  label = spaced(sheet.units.label).trim()
  if size.unit_at([label])?.scale == :percent { "" } else { label }
}

fn take_word(edit said: Phrase, at: Int, cadence: Cadence) -> Int fails Unclear {
  if dates.looks_like_date(said, at, cadence) { dates.ask_for_date(cadence) }
  if size.number(said.word(at)) is not none {
    // Any other number that's left counts time, as in "3 weeks" or "2.5 years".
    if said.before(at) != "per" { dates.count_whole(cadence) }
    said.parts.push(Part { meaning: :people, start: at, end: at + 1 })
  }

  if said.before(at) != "per" { mention.need_no_unread_figure(said, at) }
  said.words.push(said.typed[at])
  1
}
