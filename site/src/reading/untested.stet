// Refuses the kinds of claim that the page doesn't test, and that have the keywords of one it does.
// A number, a date or a name that can't be read is refused by the file that tries to read it.
import ../rules/judge { judge }
import ../rules/sheet { Sheet }
import ../rules/statement { Check, Direction, Interval, Multiple, Statement }
import ../words/sentence
import ./dates { is_time_noun }
import ./growth
import ./mention
import ./phrase { Phrase }
import ./size
import ./terms { change_nouns, extremes, is_one_of, movements, possible_change_nouns }
import ./unclear { Unclear, unclear }

pub const two_claims = "That's two claims. Add them one at a time."

const compare_changes = "To compare changes, say “grew fastest” or “fell fastest”."

// These are refused whatever kind of claim they'd be taken for. The first that applies gives the
// reason.
pub fn refuse(said: Phrase, sheet: Sheet) fails Unclear {
  noun = sheet.cadence.noun
  if is_denied(said) { unclear("Say what did happen, and not what didn't.") }
  if said.has_pair("single double triple two three", "digit digits figure figures") {
    unclear("A count of digits can't be checked. Give the size, as in “rose at least 10%”.")
  }

  if said.has_pair("records", "began started") and said.has_pair("began started", "in") {
    unclear("Leave out when records began, and make that the start of the period.")
  }

  if is_share(said) {
    unclear(
      "A share of a total can't be checked. Try “has the most”, or a change such as “rose 25%”."
    )
  }

  if is_first(said) {
    unclear("A first time can't be checked. Say “rose” or “fell”, with the {noun} that it did.")
  }

  if is_for_each_period(said, sheet) {
    unclear(
      "A change for each {noun} can't be checked. Give the whole change, as in “rose 25%”, or say “rose every {noun}”."
    )
  }

  if is_joined(said) or is_mixed(said) { unclear(two_claims) }
  if growth.is_called_fastest(said, sheet) {
    unclear(
      "These figures are themselves growth. Say “the highest growth” for the figures, or “growth rose fastest” for their change."
    )
  }

  if is_pace(said) {
    unclear(
      "A pace can't be compared with earlier ones. Give the size of the change, or say “grew fastest” to compare it with the others in the table."
    )
  }

  if any at in 0..said.typed.size { is_the_most_of_a_change(said, at) } { unclear(compare_changes) }
  if is_peak(said, sheet) {
    unclear(
      "A peak or a trough can't be checked. Say “hit a record high” or “hit a record low”, which looks only at earlier {noun}s."
    )
  }

  if has_a_later_place(said) { unclear("Only first and last places can be checked.") }
}

// The `refuse_beside_` functions are called once the claim's kind is known, since their words would
// be harmless in another kind.

// As in "has the most after doubling".
pub fn refuse_beside_a_multiple(said: Phrase) fails Unclear {
  if said.words.any(word => is_one_of(word, terms.leading) and not said.describes_table(word)) {
    unclear(two_claims)
  }
}

// As in "passed 800, up 9%" and "fell and passed 700".
pub fn refuse_beside_a_line(said: Phrase, direction: Direction) fails Unclear {
  keywords = "{extremes} {terms.fastest} {terms.streak} {terms.multiples} record times twice"
  if said.has_any(terms.movement(direction.opposite()))
      or not said.sizes().is_empty()
      or said.has_any(keywords) {
    unclear(two_claims)
  }
}

// As in "the highest growth" and "rose most".
pub fn refuse_beside_an_extreme(said: Phrase) fails Unclear {
  if said.has_any(change_nouns) or said.has_any(movements) and said.has_any("most least") {
    unclear(compare_changes)
  }
}

// As in "was highest after a surge".
pub fn refuse_beside_a_ranking(said: Phrase) fails Unclear {
  if said.words.any(terms.may_be_a_change) { unclear(two_claims) }
}

// The record would look back only to the periods after `since`, though that may be a rise's date.
pub fn refuse_beside_a_bounded_record(said: Phrase, since: Int, sheet: Sheet) fails Unclear {
  // "Highest in 2024, up on 2022" is a ranking with a rise, if there are rivals.
  is_dated_by_a_change = said.words.any(terms.may_be_a_change) and not says_how_far_back(said)
  if is_dated_by_a_change and sheet.series.size > 1 { unclear(two_claims) }

  is_cut_short = since >= sheet.extent().first
  if is_for_all_time(said) or is_cut_short and (is_beside_a_change(said) or is_dated_by_a_change) {
    unclear(
      "A record is tested against everything earlier. Leave out how far back, or say just that, as in “highest in five years”."
    )
  }
}

// A rate or a size that the check has no place for would go untested.
pub fn refuse_leftovers(said: Phrase, check: Check) fails Unclear {
  if said.has_any("per") and check is not :rank(_, _, _) { unclear(mention.no_rate_here) }
  if not said.counted_sizes().is_empty() and check is not :change(_, _, _) {
    unclear(mention.no_such_form)
  }
}

// With no date, "falls to 2.6%" usually means the last step, but may mean the whole period.
pub fn refuse_two_verdicts(whole: Statement, said: Phrase, sheet: Sheet) fails Unclear {
  if said.from is not none or said.to is not none or said.length is not none { return }
  :change(span, direction, stated) = whole.check else return
  if whole.first is none and whole.last is none { return }
  step = Statement {
    ..whole,
    check: :change(Interval { from: span.to - 1, to: span.to }, direction, stated),
  }

  match (judge(whole, sheet), judge(step, sheet)) {
    (:confirmed, :confirmed)
      | (:rejected(_), :rejected(_))
      | (:unconfirmed(_, _), :unconfirmed(_, _)) => {}
    else => unclear(
      "With no date, that could mean the whole period or its last {sheet.cadence.noun}, and they get different verdicts. Say “{sentence.write(whole, sheet)}” or “{sentence.write(step, sheet)}”."
    )
  }
}

// "Not", "doesn't" with or without its apostrophe, or "failed to".
fn is_denied(said: Phrase) -> Bool {
  verbs = "do does did has have had is are was were wo ca could would"
  said.has_any("not never no nor neither cannot")
    or said.words.any(
      word => word.ends_with("n't") or is_one_of(word.strip_suffix("nt") else "", verbs)
    )
    or said.has_pair("fail fails failed failing yet", "to")
}

// "Accounts for half of all thefts", but not "accounts for the most" or "half of what it was".
fn is_share(said: Phrase) -> Bool {
  for at, word in said.typed {
    is_verb = word is "accounts" | "account" | "accounted" | "accounting"
        and said.word(at + 1) == "for"
      or word is "makes" | "make" | "made" | "making" and said.word(at + 1) == "up"
    is_ranking =
      said.word(at + 2) == "the" and is_one_of(said.word(at + 3), "{extremes} {terms.fastest}")
    if is_verb and not is_ranking { return true }
    if word == "most" and said.word(at + 1) == "of" and said.word(at - 1) != "the" { return true }
  }

  said.parts.any(part => {
    :size(quantity) = part.meaning else return false
    has_of = said.word(part.end) == "of"
    if is_one_of(said.word(if has_of { part.end + 1 } else { part.end }), "what its their as") {
      return false
    }

    has_of and quantity.scale == :percent
      or quantity.form == :half
        and not said.has_any(movements)
        and said.lead(part.start) is not "by" | "in" | "to"
  })
}

// "For the first time", "a third time" or "its first annual fall".
fn is_first(said: Phrase) -> Bool {
  said.has_pair("first second third fourth fifth", "time")
    or said.has_pair("first", possible_change_nouns, within: 2)
}

// "25% a year" or "doubles every year", but not "25% in a year" or "an annual rise of 4% in 2022".
fn is_for_each_period(said: Phrase, sheet: Sheet) -> Bool {
  var size_ends = said.parts.filter(part => part.meaning is :size(_)).map(part => part.end)
  if said.typed.find_where(word => is_one_of(word, terms.multiples)) is some(at) {
    size_ends.push(at + 1)
  }

  if size_ends.is_empty() { return false }

  // One word can come between, as in "10 thefts a year".
  is_each = size_ends.any(
    end => [end, end + 1].any(
      at => said.word(at) == "a"
        and is_time_noun(said.word(at + 1))
        and not is_one_of(
          said.word(at - 1),
          "in over within inside after for on from since than or",
        )
        and not is_one_of(said.word(at + 2), "ago earlier later after on")
    )
  )
  if is_each
      or said.has_pair(
        "per each every",
        "annum year years quarter quarters month months",
        within: 2,
      ) {
    return true
  }

  is_one_period =
    said.from is none and said.length is none and said.to is not none and not said.is_by_then
  adjectives = "annual annualized annualised yearly quarterly monthly average"
  not is_one_period
    and (said.has_any("annually p.a")
      or said.has_pair("on", "average")
      or said.has_pair(adjectives, "{change_nouns} rate of")
      or size_ends.any(end => is_one_of(said.word(end), adjectives))
      // "Year on year since 2019".
      or said.length == sheet.cadence.per_year
        and said.from is some(from)
        and from + sheet.cadence.per_year != (said.to else sheet.stated.last))
}

// Something is claimed on each side of a word such as "and".
fn is_joined(said: Phrase) -> Bool {
  keywords = "{movements} {extremes} {terms.multiples} {terms.fastest} record"
  first = said.typed.find_where(word => is_one_of(word, keywords)) else return false
  last = said.typed.find_last_where(word => is_one_of(word, keywords)) else return false
  for at in first..last {
    is_in_part = said.parts.any(
      part => part.start < at < part.end
        or said.is_range and part.start == at + 1 and part.meaning is :to(_)
    )
    if said.word(at) is "and" | "but" | "while" | "then" and not is_in_part { return true }
  }

  false
}

// It has the keywords of two kinds of claim. A rise is part of most kinds, so that isn't one.
fn is_mixed(said: Phrase) -> Bool {
  is_record = said.has_any("highest lowest")
    or said.reaches_an_end()
    or said.has_pair("{terms.record} year quarter month", "high low")
  is_streak = said.has_any(terms.streak) and said.has_any(movements)
    or said.has_any("straight consecutive running row") and said.length is not none
    or said.is_lasting and said.has_pair(movements, "for")
  kinds = [said.has_any(terms.fastest), is_record, is_streak].list()
    + Multiple.all.map(multiple => said.has_any(terms.multiple(multiple)))
  kinds.count(is_said => is_said) > 1
}

// "Its fastest pace" or "the fastest rise since 2019", but not "the fastest rise of any city".
fn is_pace(said: Phrase) -> Bool {
  if said.has_any(movements)
      and (said.has_any("steepest sharpest strongest")
        or said.has_pair(extremes, "pace")
        or said.has_pair(movements, "at") and said.has_pair(extremes, "rate")) {
    return true
  }

  looks_back = said.has_any("since") or said.length is not none
  said.has_pair("its their", terms.fastest, within: 2)
    or said.has_any(terms.fastest)
      and (said.has_any("record records ever yet history") or said.has_pair("all", "time"))
    or said.has_pair(terms.fastest, "{possible_change_nouns} pace rate speed", within: 2)
      and looks_back
      and not said.has_any("any all among")
}

// These say how large something is, so by themselves they're of the change, if there's one.
const largest = "biggest largest smallest greatest slightest tiniest deepest weakest"

// Whether this word is said of a rise or a fall, as in "its biggest annual surge" and "the climb
// was the highest", but not "surged to its highest" or "soars, with its largest total".
fn is_the_most_of_a_change(said: Phrase, at: Int) -> Bool {
  word = said.word(at)
  if not is_one_of(word, "{extremes} {largest} worst best") { return false }
  described = described_by(said, at)
  if described.any(next => terms.may_be_a_change(next)) { return true }

  lead = said.before_any(at, "a the its their joint very")
  if not said.words.any(other => terms.may_be_a_change(other)) or is_one_of(lead, terms.reaching) {
    return false
  }

  // A figure that was cut out leaves a pause, which doesn't end the clause.
  start = said.pauses.filter(pause => pause <= at and said.mentions.all(it => it.at != pause)).max()
  is_of_a_noun = is_one_of(lead, "was is were are been {possible_change_nouns}")
    and said.typed[(start else 0)..at].any(before => is_one_of(before, possible_change_nouns))
  stands_alone =
    is_one_of(described.first() else "one", "one of ever yet so it recorded seen amount margin")
  lead == "by" or is_of_a_noun or is_one_of(word, largest) and stands_alone
}

// The words after this one, up to a pause or a word such as "in".
fn described_by(said: Phrase, at: Int) -> [Text] {
  var end = at + 1
  while end < said.typed.size
      and not said.pauses.has(end)
      and (said.word(end) == "of"
        or not is_one_of(said.word(end), "{terms.after_a_noun} to among despite")) {
    end += 1
  }

  said.typed[at + 1..end]
}

// "Sixth highest", "21st joint lowest" or "tenth for most", but not "up a tenth to a high".
fn has_a_later_place(said: Phrase) -> Bool {
  if said.has_any("slowest slower faster") { return true }

  // The commonest places count anywhere in the claim, as in "highest, in second place".
  if said.has_any("second third fourth fifth 2nd 3rd") and said.has_any("{extremes} fastest") {
    return true
  }

  for end, word in said.typed {
    if not is_one_of(word, "{extremes} {terms.fastest}") { continue }
    beside =
      said.typed[..end].find_last_where(other => not is_one_of(other, terms.joint)) else continue
    if is_a_later_place(said, beside) { return true }
    for at in end - said.clause_before(end).size..end {
      is_a_size = said.parts.any(
        part => part.start <= at < part.end and is_one_of(said.lead(part.start), "by {movements}")
      )
      if is_a_later_place(said, at) and not is_a_size { return true }
    }
  }

  false
}

fn is_a_later_place(said: Phrase, at: Int) -> Bool {
  word = said.word(at)
  if word == "next" { return not is_time_noun(said.word(at + 1)) }

  // The "twenty" of "was twenty-first" has been cut out as a figure.
  if size.ordinal(word) == 1 { return said.mentions.any(figure => figure.at == at) }
  size.ordinal(word) is not none
    or word[0].is_digit() and word.last_bytes(2) is "st" | "nd" | "rd" | "th"
    or ["teenth", "tieth", "hundredth", "thousandth"].any(ending => word.ends_with(ending))
}

// The highest of all its own figures, later ones too. "A three-year peak" is just a high.
fn is_peak(said: Phrase, sheet: Sheet) -> Bool {
  if said.has_any("peaked peaks peaking bottomed bottoms trough troughed") { return true }
  looks_back = (said.length else 0) > 1
    or said.from is not none
    or said.has_any("record records ever never-been time new yet")
  if looks_back { return false }
  if said.has_any("peak") { return true }

  // With rivals, these would be read as a ranking. With none, they're a record at the period's end.
  is_own = said.has_pair("its their", extremes) or said.has_pair(extremes, "point")
  if sheet.series.size > 1 { return is_own }
  (is_own or said.has_any("highest lowest")) and said.to is some(to) and to < sheet.stated.last
}

// Whether the date that it looks back to goes with the high or the low, as in "highest since 2022",
// "a five-year high" and "rose from 2019 to its highest". "Top since 2022" is still a ranking.
fn says_how_far_back(said: Phrase) -> Bool {
  // The date of these is checked as any record's is.
  if said.has_any("record") or said.reaches_an_end() { return true }
  end = said.typed.find_where(word => is_one_of(word, extremes)) else return false
  date = said.parts.last_where(part => part.meaning is :length(_))
    else said.parts.last_where(part => part.meaning is :from(_))
    else return false
  is_own = said.word(end - 1) is "its" | "their"
  if not is_own and said.word(end) is "top" | "tops" | "leads" | "bottom" { return false }
  if date.start > end {
    return not said.typed[end..date.start].any(terms.may_be_a_change)
  }

  date.meaning is :length(_) and date.end == end and not said.pauses.has(end)
    or is_own and said.word(end - 2) == "to"
}

// "A record high" is, and "a five-year record" isn't.
fn is_for_all_time(said: Phrase) -> Bool {
  is_bounded =
    said.parts.any(part => part.meaning is :length(_) and said.word(part.end) == "record")
  said.has_any("records ever never-been")
    or said.has_pair("all", "time")
    or said.has_any("record") and not is_bounded
}

// In "a new high, up on 2020", the date is where the rise starts, and not where the record does.
fn is_beside_a_change(said: Phrase) -> Bool {
  said.reaches_an_end()
    and said.has_any("{movements} from")
    and not said.has_pair("year quarter month decade", "high low")
}
