// Finds the words of a typed claim that played no part in its reading. It works back from the check
// that was made of them, so a date or a size that the reader drops is named, however it was lost.
import unicode
import ../rules/sheet { Sheet }
import ../rules/statement { Check, Hedge, Lead }
import ./phrase { Meaning, Phrase }
import ./terms

// Words that are next to each other are named together.
pub fn words(said: Phrase, check: Check, sheet: Sheet) -> List<Text> {
  // Elsewhere it may be part of a name, as in "New York".
  new = if check is :record(_, _, _) and said.has_pair("new", "high low") { "new" } else { "" }
  leads = if said.mentions.is_empty() { "" } else { "{terms.being} stood stands stand" }
  known = "{terms.filler} {new} {leads} {vocabulary(check, sheet)}"
  var is_named = said.typed.map(
    word => says_something(word) and not known.words().has(word) and not said.describes_table(word)
  )

  // "2019-2022" is two parts, and is named if either was dropped.
  for part in said.parts { is_named[part.start..part.end].fill(false) }
  for part in said.parts {
    if not is_tested(part.meaning, check, sheet) { is_named[part.start..part.end].fill(true) }
  }

  var runs = Set<Text>(), start = 0
  for run in is_named.chunks_by(flag => flag) {
    if run[0] {
      runs.add(said.typed[start..start + run.size].map(as_typed).join(" "))
    }

    start += run.size
  }

  runs.keys()
}

fn as_typed(word: Text) -> Text {
  if word.bytes.any(byte => byte is 'a'..='z') { word.replace("-", " ") } else { word }
}

// Punctuation doesn't.
fn says_something(word: Str) -> Bool {
  word == "%" or word.char_list().any(char => not unicode.is_punctuation_or_symbol(char))
}

// The words that would lead to this check.
fn vocabulary(check: Check, sheet: Sheet) -> Text {
  direction = check.direction()
  movement = terms.movement(direction)
  match check {
    :change(_, _, none) => movement
    :change(_, _, some(stated)) => "{movement} {hedged(stated.hedge)}"
    :multiple(_, hedge, multiple) => "{movement} {hedged(hedge)} {terms.multiple(multiple)}"
    :streak(_, _) => "{movement} {terms.streak} {sheet.cadence.noun}"
    :fastest(_, lead) => "{movement} {terms.fastest} {shared(lead)}"
    // A record that isn't shared beats the figure before it, so it's a rise or a fall too.
    :record(_, reach, lead) => {
      how_far = if reach == :ever { "{terms.record} all began" } else { "record" }
      "{terms.extreme(direction)} {how_far} {if lead.is_joint { terms.joint } else { movement }}"
    }
    :rank(_, basis, lead) => "{terms.extreme(direction)} {shared(lead)} " + match basis {
      :unsaid => ""
      :in_total => terms.in_total
      :per_person => "per rate person people head capita resident residents"
    }
    :level(_, _) => ""
    :crossing(_, _, _) => "{movement} back"
  }
}

fn hedged(hedge: Hedge) -> Text { "{hedge.words} {terms.hedge(hedge)}" }

fn shared(lead: Lead) -> Str {
  if lead.is_joint { terms.joint } else { "" }
}

pub fn is_tested(meaning: Meaning, check: Check, sheet: Sheet) -> Bool {
  (from, to) = (looks_back_to(check), check.end())
  match meaning {
    :from(period) => period == from or check is :record(_, _, _) and period - 1 == from
    :to(period) => period == to
    // "The most last year" says when, and not how far back to look.
    :length(length) => if from is some(start) {
      to - start == length
    } else {
      length == 1 and to == sheet.stated.last and sheet.is_dated()
    }
    :size(quantity) => check.stated() is some(stated)
      and (stated.amount, stated.scale) == (quantity.amount, quantity.scale)
    :people => check is :rank(_, :per_person, _)
    :unread => false
  }
}

// The earlier date that a claim of this kind can give. A line crossed has none, though it's tested
// against the period before.
fn looks_back_to(check: Check) -> Int? {
  match check {
    :record(at, :last(length), _) => at - length
    :crossing(_, _, _) => none
    else => check.start()
  }
}
