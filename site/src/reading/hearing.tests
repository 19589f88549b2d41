// Ways to ask what the page makes of a typed claim. Each is none if the claim is refused, unless it
// says otherwise.
import ../rules/helpers { sheet_of }
import ../rules/sheet { Sheet }
import ../rules/statement { Statement }
import ../words/sentence
import ./headline

// The sentence after "Read as".
pub fn read_as(table: Str, text: Str) -> Text? {
  sheet = sheet_of(table)
  sentence.write(headline.read(text, sheet).statement, sheet) catch _ { none }
}

// That sentence, and then any words that are named as not checked, with bars between.
pub fn heard(table: Str, text: Str) -> Text? { heard_in(sheet_of(table), text) }

pub fn heard_in(sheet: Sheet, text: Str) -> Text? {
  describe(text, sheet) catch _ { none }
}

// The same, or else why it's refused.
pub fn reply_in(sheet: Sheet, text: Str) -> Text {
  describe(text, sheet) catch problem { problem.reason }
}

fn describe(text: Str, sheet: Sheet) -> Text {
  found = headline.read(text, sheet)
  ([sentence.write(found.statement, sheet)] + found.unchecked).join(" | ")
}

// What's tested, whatever the series is called.
pub fn tested_in(sheet: Sheet, text: Str) -> Statement? {
  Statement { ..headline.read(text, sheet).statement, series: "" } catch _ { none }
}
