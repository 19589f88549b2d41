// Takes the table's own names out of a claim, and finds the series that it's about, by its heading
// or by a short name for it.
import ../rules/period { Cadence }
import ../rules/sheet { Sheet }
import ../words/figures { listed }
import ./dates
import ./punctuation { pause, spaced, words_of }
import ./size
import ./terms { is_one_of }
import ./unclear { Unclear, unclear }

// Only a short name can stand for several series.
data Name { text: Text, series: List<Text>, is_short: Bool = false }

// Takes the name out of `rest`, which is what's left of the typed `text`.
pub fn take_series(edit rest: Text, text: Str, sheet: Sheet) -> Text fails Unclear {
  var names = names_in(rest, text, sheet), tried = copy rest
  if take_each(edit tried, names, sheet).any(name => name.wins(sheet)) {
    names.retain(name => not name.is_short)
  }

  var named = take_each(edit rest, names, sheet)

  // "York has the most in total" isn't about the column called Total.
  if named.size > 1 and named.count(name => name.is_ranked(sheet)) == 1 {
    for name in named {
      if not name.is_ranked(sheet) { rest.add(spaced(name.text)) }
    }

    named.retain(name => name.is_ranked(sheet))
  }

  series = Set.of(named.flat_map(name => name.series)).keys()
  if series.size > 1 {
    if named.size > 1 {
      unclear("That names {listed(series)}. Make a claim about one of them.")
    }

    unclear("“{named[0].text}” is short for {listed(series)}. Give one of those in full.")
  }

  if sheet.series.size == 1 { return sheet.series.keys()[0] }
  series.first() else unclear("Say who it's about. The table has {listed(sheet.series.keys())}.")
}

// The longest go first, so that "New York" isn't taken for "York". Of two headings with the same
// words, such as "St John" and "St John's", the first is the one that was typed letter for letter.
fn names_in(rest: Str, text: Str, sheet: Sheet) -> List<Name> {
  (plain, typed) = (rest.replace(pause, " "), text.lower_ascii())
  var full = List<Name>(), short = Map<Text, Name>()
  for heading, _ in sheet.series {
    if plain.contains(spaced(heading)) { full.push(Name { text: heading, series: [heading] }) }
    for name in short_names(heading) {
      words = spaced(name)
      if words.is_blank() or not plain.contains(words) or is_in_the_measure(words, plain, sheet) {
        continue
      }

      short.get_or_insert(words, Name { text: name, series: [], is_short: true }).series
        .push(heading)
    }
  }

  (full + short.values()).sorted_by(
    name => (
      -spaced(name.text).size,
      name.is_short,
      not typed.contains(name.text.lower_ascii()),
      -name.text.size,
    )
  )
}

// "Sales (real) %" has "Sales (real)" and "Sales".
fn short_names(heading: Str) -> List<Text> {
  var found = List<Text>(), name = Text(heading)
  while without_ending(name) is some(shorter) {
    name = shorter
    found.push(name)
  }

  found
}

fn without_ending(name: Str) -> Text? {
  if name.strip_suffix("%") is some(rest) { return rest.trim().trim_suffix(",") }
  if name.bytes.last() is not some(')' | ']') { return none }
  var depth = 0
  for at, byte in reverse name.bytes {
    if byte is ')' | ']' { depth += 1 }
    if byte is '(' | '[' { depth -= 1 }
    if depth == 0 { return name[..at].trim() }
  }

  none
}

// A lone series needn't be named, so under "Homes (thousands)", "low cost homes" is left whole if
// that's what's measured, or the units.
fn is_in_the_measure(words: Str, plain: Str, sheet: Sheet) -> Bool {
  sheet.series.size == 1
    and [spaced(sheet.units.measure), spaced(sheet.units.label)].any(
      whole => whole.contains(words) and plain.contains(whole)
    )
}

// Returns the names that were there to take.
fn take_each(edit rest: Text, names: [Name], sheet: Sheet) -> List<Name> fails Unclear {
  var taken = List<Name>()
  for name in names {
    if name.is_short and is_part_of_the_claim(name.text, rest, sheet) { continue }
    if take_name(edit rest, name.text, sheet) { taken.push(name) }
  }

  taken
}

fn Name.is_ranked(self, sheet: Sheet) -> Bool { @series.any(name => sheet.series[name].is_ranked) }

// A heading that's typed in full wins over short names, unless it may be the "total" of "in total".
fn Name.wins(self, sheet: Sheet) -> Bool {
  not @is_short and (@is_ranked(sheet) or not is_one_of(@text.lower_ascii(), summaries))
}

const summaries = "{terms.in_total} all average"

// Under "Low (°C)" or "Over 65 (%)", those aren't names in "hit a record low" or "rose to over 65".
fn is_part_of_the_claim(name: Str, rest: Str, sheet: Sheet) -> Bool {
  words = spaced(name)
  before = rest.replace(pause, " ").cut_text(words).0
  words.words().all(word => is_a_claims_word(word, sheet))
    and before.words()
      .any(word => is_a_claims_word(word, sheet) and word is not "the" | "for" | "of")
}

fn is_a_claims_word(word: Str, sheet: Sheet) -> Bool {
  if word == "growth" { return sheet.units.kind != :percentage }
  keywords = [
    terms.movements,
    terms.extremes,
    terms.multiples,
    terms.figure_verbs,
    terms.fastest,
    terms.streak,
    terms.record,
    terms.joint,
    summaries,
    terms.filler,
    "over under above below less fewer more half last past",
  ]

  is_one_of(word, keywords.join(" "))
    or size.number(size.split_round(word)?.0 else word) is not none
    or dates.is_time_noun(word)
    or sheet.cadence.read_span(word) is not none
    or sheet.cadence == :monthly and period.month_named(word) is not none
}

// Takes a name out of the text, if it's there. A column called Percent isn't meant in "up 2
// percent".
pub fn take_name(edit rest: Text, name: Str, sheet: Sheet) -> ignorable Bool fails Unclear {
  (written, plain) = (spaced(name), rest.replace(pause, " "))
  (head, some(_)) = plain.cut_text(written) else return false
  words = words_of(written)
  if size.unit_at(words) is some(unit)
      and (unit.scale == :percent or sheet.units.kind == :percentage)
      and ends_a_size(words, words_of(head)) {
    if unit.used == words.size { return false }

    // A longer name may have lent its first word, as in "up 2 percent unemployed".
    last = head.cut_last(' ').1 else ""
    if name != sheet.units.label and last != "a" and Cadence.yearly.read(last) is none {
      unclear("Put “{name}” first, so that it isn't taken for the unit of the size.")
    }
  }

  (start, end) = (head.size, head.size + written.size)
  is_at_pause = rest[start..].starts_with(pause) or rest[..end].ends_with(pause)
  rest = "{rest[..start]}{if is_at_pause { pause } else { " " }}{rest[end..]}"
  true
}

// Whether a size that starts in `before` would run on into `words`. The longest count is "two and
// three quarters full".
fn ends_a_size(words: [Text], before: [Text]) -> Bool fails Unclear {
  for count in 1..=min(before.size, 5) {
    if size.read(before.last_items(count).list() + words, "") is some(found)
        and found.used > count {
      return true
    }
  }

  false
}
