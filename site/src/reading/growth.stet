// Some tables' figures are themselves growth. There "growth" is their name, and never means a rise.
import ../rules/sheet { Sheet }
import ../rules/statement { Check, Lead, Number, Quote, Statement }
import ../words/sentence
import ./phrase { Phrase }
import ./terms { is_one_of }
import ./unclear { Unclear, unclear }

pub fn is_measured(series: Str, sheet: Sheet) -> Bool {
  sheet.units.kind == :percentage and (is_said(series) or is_said(sheet.units.measure))
}

const not_letters = ascii_set_where(byte => byte is not 'a'..='z')

pub fn is_said(text: Str) -> Bool {
  text.lower_ascii().bytes.split_in(not_letters).any(word => word == "growth")
}

// "Wages fell" would be tested as a fall in their growth, so a claim has to say that it means that.
pub fn need_said(text: Str, series: Str, sheet: Sheet) fails Unclear {
  if is_said(text) { return }
  check = latest_figure(series, sheet)
    else Check.rank(sheet.stated.last, :unsaid, Lead { direction: :up })
  unclear(
    "These figures are themselves growth, so a claim has to say “growth”. Try “{sentence.write(Statement { series, check }, sheet)}”."
  )
}

fn latest_figure(series: Str, sheet: Sheet) -> Check? {
  for at in reverse sheet.stated.first..=sheet.stated.last {
    amount = sheet.amount(:figure(series, at)) else continue
    return :level(at, Quote { number: Number { amount } })
  }

  none
}

// Whether it says "the fastest growth". "Fastest" compares changes in the figures, as it does in
// "growth rose fastest" and "the fastest fall in growth", and here that isn't what's meant.
pub fn is_called_fastest(said: Phrase, sheet: Sheet) -> Bool {
  at = said.typed.find_where(word => is_one_of(word, terms.fastest)) else return false
  verb = said.clause_before(at).last_where(word => not is_one_of(word, "the {terms.joint}")) else ""
  is_measured(said.series, sheet)
    and not terms.is_a_verb_of_change(verb)
    and not is_one_of(said.word(at + 1), terms.change_nouns)
}
