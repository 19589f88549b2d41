// Cleans a typed claim or a name, so that it's just words in lower case and the pauses between
// them.
import text_search
import ./size

// It takes the place of the space between two words that had punctuation between them. That's all
// that tells "was 861, up on 2023" from "was 71 up on 2023".
pub const pause = "\t"

// Folds the text, and leaves one space round each word, so that whole words can be searched for.
pub fn spaced(text: Str) -> Text { with_pauses(text).replace(pause, " ") }

pub fn words_of(text: Str) -> List<Text> { text.words().map(word => Text(word)) }

pub fn with_pauses(text: Str) -> Text {
  var plain = text_search.fold(with_breaks(text))
    .replace("’", "'")
    .replace("per cent", "percent")
    .replace("per-cent", "percent")
    .replace("%age", " percentage")
    .replace("%", " % ")
  for (sign, fraction) in [("½", "1/2"), ("⅓", "1/3"), ("⅔", "2/3"), ("¼", "1/4"), ("¾", "3/4")] {
    plain = plain.replace(sign, " {fraction}")
  }

  plain = "{plain.replace(pause, " ")} "
  for mark in [", ", ". ", ":", ";", "!", "?", "(", ")"] {
    plain = plain.replace(mark, " {pause} ")
  }

  for mark in ["\"", "“", "”"] { plain = plain.replace(mark, " ") }
  plain = plain.replace("'s ", " ")
  " {plain.split_text(pause).map(split_words).filter(clause => clause != "").join(pause)} "
}

// A hyphen stays in a date such as 2019-20, and in "-2bn".
fn split_words(clause: Str) -> Text {
  words = words_of(clause.words().map(size.unglued).join(" ")).flat_map(word => {
    letter = word.bytes.find_where(byte => byte is 'a'..='z') else return [word]
    sign = word[..word.bytes[..letter].find_where(byte => byte.is_digit()) else 0]
    words_of(sign + word.trim_prefix(sign).replace("-", " "))
  })

  words.join(" ")
}

// Punctuation is about to be dropped, so a bar keeps "2%, points out" from becoming "2% points".
fn with_breaks(text: Str) -> Text {
  marks = [",", ".", ":", ";", "!", "?", "…", "—", "”", "\"", ")"]
  var pieces = text.lower_ascii().split_text("point").map(piece => Text(piece))
  last = pieces.pop() else ""
  pieces
      .map(piece => {
        lead = piece.trim_end()
        is_break = marks.any(mark => lead.ends_with(mark)) and not lead.ends_with("pct.")
        if is_break { "{piece} | point" } else { "{piece}point" }
      })
      .join("")
    + last
}
