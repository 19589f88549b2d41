// What a table's units and headings say about its figures.
import ./sheet { Units }
import ./statement { Magnitude }

const separators = ascii_set(" ,;:()[]/")
const brackets = ascii_set("()[]")

pub table magnitude_named(word: Str) -> Magnitude? {
  "thousand" or "thousands" or "k"       => :thousand
  "million" or "millions" or "m" or "mn" => :million
  "billion" or "billions" or "bn"        => :billion
  else                                   => none
}

// What a 1 in this series stands for. The units come first, since the reporter can correct those.
pub fn magnitude(units: Units, series: Str) -> Magnitude {
  if units.kind == :percentage { return :ones }
  (mention(units.label, is_label: true) else mention(series) else mention(units.measure))?.magnitude
    else :ones
}

// The units of a round number, which are "£" for "£m", and "cars" for "thousands of cars".
pub fn without_magnitude(label: Str) -> Text {
  found = mention(label, is_label: true) else return label
  before = label[..found.start].split_in(brackets).join(" ")
  after = label[found.end..].split_in(brackets).join(" ")
  rest = " {before}".trim_suffix(" in ").trim_end().trim_suffix(",") + after.trim_prefix(" of")
  rest.words().list().join(" ")
}

data Mention { magnitude: Magnitude, start: Int, end: Int }

// The first word that says what the figures are counted in. It isn't one in "per million", "over
// £1 million", "Vitamin K" or "Thousand Oaks".
fn mention(text: Str, is_label: Bool = false) -> Mention? {
  words = text.split_in(separators)
  var start = 0
  for at, word in words {
    bare = without_symbol(word)
    lower = bare.lower_ascii()
    named: Magnitude? = if lower is "000" | "000s" { :thousand } else { magnitude_named(lower) }
    before = if at == 0 { Text("") } else { words[at - 1].lower_ascii() }
    is_counted = before is "per" | "a" | "one" or before.bytes.last() is some('0'..='9')
    is_set_apart = is_label or bare != word or text[..start].has('(') or text[..start].has('[')
    is_in_a_name = lower.size <= 3
      or not lower.ends_with("s") and words.get(at + 1)?.bytes.first() is some('A'..='Z')
    if named is some(magnitude) and not is_counted and (is_set_apart or not is_in_a_name) {
      symbol = word.trim_suffix(bare).trim_suffix("'").trim_suffix("’")
      return Mention { magnitude, start: start + symbol.size, end: start + word.size }
    }

    start += word.size + 1
  }

  none
}

// Takes the currency off "£m", and the apostrophe off "'000".
fn without_symbol(word: Str) -> Str {
  var rest = word
  for symbol in ["$", "£", "€", "¥", "₹", "'", "’"] {
    rest = rest.cut_last_text(symbol).1 else rest
  }

  rest
}
