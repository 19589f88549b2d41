// A figure such as 1916 reads as a year. Unless it's then one of the claim's dates, it would go
// untested, so the claim is refused.
import ../rules/period { Cadence }
import ../rules/sheet { Sheet }
import ../rules/statement { Check }
import ./phrase { Phrase }
import ./terms { is_one_of }
import ./unchecked
import ./unclear { Unclear, unclear }

pub fn need_all_used(said: Phrase, check: Check, sheet: Sheet) fails Unclear {
  if not sheet.is_dated() { return }
  for at, word in said.typed {
    if Cadence.all.all(cadence => cadence.read_span(word) is none) { continue }
    parts = said.parts.filter(part => part.start <= at < part.end)
    is_used =
      not parts.is_empty() and parts.all(part => unchecked.is_tested(part.meaning, check, sheet))
    if is_used or is_the_tables(said, at) { continue }

    // In "from 1790 in 2023 to 1,961 in 2024", the year that's left over isn't the one to mend.
    ask_for_comma(said.word(likely_figure(said, sheet) else at))
  }
}

// A claim has one start and one end. Of two, one may be a figure even if they're the same, as in
// "rose to 2024 in 2024".
pub fn need_one_for_each_end(said: Phrase, sheet: Sheet) fails Unclear {
  dates = said.parts.filter(part => not is_the_tables(said, part.end - 1))
  starts = dates.filter(part => part.meaning is :from(_))
  ends = dates.filter(part => part.meaning is :to(_))
  for part in [starts, ends].filter(rivals => rivals.size > 1).flat_map(rivals => rivals) {
    if may_be_a_figure(said, part.end - 1, sheet) { ask_for_comma(said.word(part.end - 1)) }
  }
}

// For a claim that can't be read. A figure that was taken for its date may be why, as in "hit 1961"
// and "doubled to 1961 since 2021".
pub fn need_no_likely_figure(said: Phrase, sheet: Sheet) fails Unclear {
  if likely_figure(said, sheet) is some(at) { ask_for_comma(said.word(at)) }
}

// A date that's after a verb such as "hit", or that the table doesn't have.
fn likely_figure(said: Phrase, sheet: Sheet) -> Int? {
  for part in said.parts {
    at = part.end - 1
    (:from(year) | :to(year)) = part.meaning else continue
    if not may_be_a_figure(said, at, sheet) or is_the_tables(said, at) { continue }
    if is_one_of(said.lead(at), terms.figure_verbs) or not sheet.extent().has(year) { return at }
  }

  none
}

// Under the units "2015 prices", the year in "rose to 2015" is still the reporter's.
fn is_the_tables(said: Phrase, at: Int) -> Bool {
  said.is_in_a_name(at) or said.describes_table(said.word(at)) and not could_be_quoted(said, at)
}

fn may_be_a_figure(said: Phrase, at: Int, sheet: Sheet) -> Bool {
  sheet.cadence == :yearly
    and sheet.cadence.read(said.word(at)) is not none
    and could_be_quoted(said, at)
}

fn could_be_quoted(said: Phrase, at: Int) -> Bool {
  at > 0 and not is_one_of(said.before(at), "in since between and during the its their")
}

fn ask_for_comma(word: Str) -> never fails Unclear {
  year = word.bytes
      .chunks_by(byte => byte.is_digit())
      .first_where(run => run.size == 4 and run[0].is_digit())
    else panic("a year has four digits")
  unclear(
    "“{word}” reads as a year, so it can't be checked here. If it's a figure, add a comma, as in “{year.utf8_lossy().with_commas()}”. Otherwise take it out."
  )
}
