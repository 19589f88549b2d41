// Reads the figures that a claim quotes. The words before a number say whether it's one, and it's
// then cut out, so that the rest of the claim is read as it would be without it.
import ../rules/heading
import ../rules/period { Cadence }
import ../rules/sheet { Sheet }
import ../rules/statement { Number, People, Quote }
import ./dates
import ./phrase { Mention, Part, Phrase, Role }
import ./size { Quantity }
import ./terms { change_nouns, falling, is_one_of, movements, rising }
import ./unclear { Unclear, unclear }

// What may come between a number and its lead, as in "to a total of just 861".
const links = "just only some now still well exactly a an new total level rate average of"

fn role_of(lead: Str) -> Role {
  match lead {
    "from" => :first
    "below" => :line(:down)
    "above" | "past" => :line(:up)
    else => if is_one_of(lead, terms.passing) { :line(:up) } else { :last }
  }
}

// Cuts out the number from `at` to `end` if it's a figure, and returns the word to go on from.
pub fn take_figure(edit said: Phrase, quantity: Quantity?, at: Int, end: Int, sheet: Sheet) -> Int?
    fails Unclear {
  is_negative = said.word(at - 1) == "minus"
  (hedged, start) = said.bound_before(if is_negative { at - 1 } else { at })
  lead_at = try lead_of(said, start)
  if said.word(start - 1) is "a" | "an" or is_before_a_change(said, end) { return none }

  // "Fell to half" is halved.
  if quantity?.form == :half { return none }
  per = take_rate(edit said, end, sheet)
  number = number_of(quantity, is_negative, per, sheet)
  lead = copy said.word(lead_at)
  need_not_a_year(said.word(at), lead, sheet)
  need_nothing_after(said, end, sheet)

  // A hedge may also come before the verb or last, as in "nearly hit 900" and "hit 900 at least".
  var bound = hedged, from = start, to = end
  role = role_of(lead)
  if is_one_of(lead, terms.topping) or role is :line(_) {
    if bound != :hedged(:plain) { unclear(no_such_form) }
    if role != :last and per is not none { unclear(no_rate_here) }
    if role == :last { bound = :hedged(:more_than) }
    from = lead_at
  } else if bound == :hedged(:plain) and said.loose_hedge_before(lead_at) is some((hedge, before)) {
    (bound, from) = (:hedged(hedge), before)
  } else if bound == :hedged(:plain)
      and said.loose_hedge_before(said.typed.size) is some((hedge, last))
      and last == end {
    (bound, to) = (:hedged(hedge), said.typed.size)
  }

  // "With a total of 861" doesn't make a ranking one in total.
  if said.word(from - 2) == "total" and said.word(from - 1) == "of" { from -= 2 }

  quote = Quote.checked(number, bound, per)
    else unclear("“Nearly” and “roughly” need a figure above zero.")
  said.words.truncate(said.words.size - (at - from))
  said.cut_out(from, to)
  said.mentions.push(Mention { role, quote, lead, at: from })
  from
}

// Cuts out a rate after the figure that ends at `end`, as in "410 thefts per 100,000 people". It's
// none if the table's own figures are that rate, since that's then their unit.
fn take_rate(edit said: Phrase, end: Int, sheet: Sheet) -> People? fails Unclear {
  var at = end
  while said.word(at) != "per" {
    is_its_noun =
      at < end + 2 and not is_one_of(said.word(at), "the a {terms.after_a_noun} {terms.extremes}")
    if said.pauses.has(at) or not is_its_noun { return none }
    at += 1
  }

  if said.pauses.has(at) { return none }
  rate = try heading.rate_after_per(said.typed[at + 1..])
  after = at + 1 + rate.used
  names_people = rate.noun == :people
  names_nothing = said.word(after) == ""
    or said.pauses.has(after)
    or is_one_of(said.word(after), terms.after_a_noun)
  is_own = heading.rate_of_series(sheet.units, said.series) is some(own)
    and own.count == rate.count
    and ((own.noun != :other) == names_people or not names_people and names_nothing)
  said.cut_out(at, after)
  if is_own { return none }
  if not names_people and not names_nothing {
    unclear("A rate can be checked only for people, as in “per 100,000 people”.")
  }

  People.of(rate.count) else unclear("A rate can be for up to a million people.")
}

pub const no_rate_here = "A figure per person can be checked only by itself or in a ranking."

pub const no_such_form =
  "That figure can't be checked as it's put. Try “had 861”, “rose to 861” or “passed 800”."

// Refuses a word such as "2tn", "US$861", "800-900" or "ninety", unless it's where only a size
// could be. To name it as unchecked would let the claim check out without its figure.
pub fn need_no_unread_figure(said: Phrase, at: Int) fails Unclear {
  word = said.word(at)
  if not is_like_a_number(word) { return }
  start = said.bound_before(at).1
  lead = lead_of_size(said, start)

  // "5G", "1990s" and the "thousands" of a heading are figures only if the words before say so.
  may_be_a_name =
    said.describes_table(word) or word.bytes.last_items(2) is ['0'..='9', 'a' | 'c'..='z']
  is_a_figure = lead_of(said, start) is not none or is_one_of(lead, level_leads)
  if is_a_figure or not may_be_a_name and not is_one_of(lead, "by {movements}") {
    unclear(size.write_in_figures)
  }
}

// "Covid19" and "5th" aren't.
fn is_like_a_number(word: Str) -> Bool {
  digit = word.bytes.find_where(byte => byte.is_digit())
    else return is_one_of(word.trim_suffix("s"), "{size.large_numbers} nothing none nil")
  word.bytes.get(digit - 1) is not some('a'..='z')
    and word.last_bytes(2) is not "st" | "nd" | "rd" | "th"
}

const level_leads = "to from at above below past hit hits hitting reached reaches reaching"

// Whether the words round a number say that it's the size of a change. One that could be a figure
// needs them to, and any other only needs them not to say that it's a level.
pub fn is_a_size(said: Phrase, part: Part, quantity: Quantity, sheet: Sheet) -> Bool {
  start = said.hedge_before(part.start).1
  lead = lead_of_size(said, start)
  if is_one_of(lead, level_leads) { return false }
  may_be_a_figure = match quantity.form {
    :bare => true
    :with_unit =>
      quantity.scale == :units or quantity.scale == :percent and sheet.units.kind == :percentage
    :fraction | :half => false
  }

  // As in "a 6% rent rise".
  is_adjective = said.word(start - 1) is "a" | "an"
    and not said.pauses.has(part.end + 1)
    and is_one_of(said.word(part.end + 1), change_nouns)
  not may_be_a_figure
    or is_one_of(lead, "by {movements}") and not describes_a_figure(said, lead, start)
    or is_before_a_change(said, part.end)
    or is_adjective
}

// As "higher" does in "a higher rate of 6%", and "increased" doesn't in "increased a total of 71".
fn describes_a_figure(said: Phrase, lead: Str, start: Int) -> Bool {
  clause = said.clause_before(start)
  between = clause[(clause.find_last_where(word => word == lead) else return false) + 1..]
  (lead is "higher" | "lower" | "increased" | "decreased" or lead.ends_with("ing"))
    and between.has("of")
    and between[0] is not "a" | "an"
}

// The word that a number hangs on, past any dates and such words as "sharply" and "a whopping".
// It's empty if the clause has none.
fn lead_of_size(said: Phrase, start: Int) -> Text {
  clause = said.clause_before(start)
  for at in reverse start - clause.size..start {
    word = said.word(at)
    is_date = said.parts.any(
      part => part.meaning is :from(_) | :to(_) | :length(_) and part.start - 1 <= at < part.end
    )
    is_adjective = said.word(at - 1) is "a" | "an" and not is_one_of(word, level_leads)
    is_aside = is_date
      or is_adjective
      or word.ends_with("ly")
      or said.describes_table(word)
      or is_one_of(word, "{links} in the was is were are another as much many like something")
    if is_one_of(word, movements) or not is_aside { return word }
  }

  ""
}

// Where the word is that makes a figure of the number at `start`, if there's one.
fn lead_of(said: Phrase, start: Int) -> Int? {
  var next = start
  while not said.pauses.has(next) and is_one_of(said.word(next - 1), links) { next -= 1 }
  (at, lead) = (next - 1, said.word(next - 1))
  is_lead = match lead {
    // "By a record 71" is a size.
    "record" | "high" | "low" =>
      not is_one_of(said.before_any(at, "a an new record all time"), "by {movements}")
    _ if said.pauses.has(next) => false
    "from" => true
    "above" | "past" => is_one_of(said.before_any(at, "back"), rising)
    "below" => is_one_of(said.before_any(at, "back"), falling)
    "to" => not is_a_hedge_with_to(said, at)
    // So are "the rise was 71" and "grew at 6%".
    else => is_one_of(lead, terms.figure_verbs)
      and not said.clause_before(at).any(word => is_one_of(word, change_nouns))
      and not (lead == "at" and terms.is_a_verb_of_change(said.clause_before(at).last() else ""))
  }

  if is_lead { at } else { none }
}

// As in "close to 900" and "by up to 70", but not "is up to 861".
fn is_a_hedge_with_to(said: Phrase, at: Int) -> Bool {
  is_one_of(
    said.word(at - 1),
    "close closer near nearer next equal equivalent due thanks amounting",
  )
    or said.word(at - 1) == "up"
      and not said.pauses.has(at - 1)
      and is_one_of(said.word(at - 2), "by at with to of hit reached {terms.having} {movements}")
}

const comparing = "higher lower more fewer less extra above below ahead behind short bigger larger smaller times fold digit digits figure figures"

// As in "a 9% rise", "6% annual growth" and "71 higher", but not "861 up 9%".
fn is_before_a_change(said: Phrase, end: Int) -> Bool {
  if said.pauses.has(end) { return false }
  next = said.word(end)
  if next is "up" | "down" {
    after = said.word(if said.word(end + 1) is "from" | "by" { end + 2 } else { end + 1 })
    return size.number(after) is none or Cadence.yearly.read(after) is not none
  }

  is_adjective = said.describes_table(next)
    or is_one_of(next, "annual yearly quarterly monthly year-on-year quarter-on-quarter overall")
  noun = said.word(if is_adjective and not said.pauses.has(end + 1) { end + 1 } else { end })
  is_one_of(next, comparing) or is_one_of(noun.trim_suffix("s"), change_nouns)
}

// A figure is in the table's own units.
fn number_of(found: Quantity?, is_negative: Bool, per: People?, sheet: Sheet) -> Number
    fails Unclear {
  quantity = found else unclear(no_such_form)
  if quantity.form == :fraction or quantity.scale == :points { unclear(no_such_form) }
  if quantity.scale == :percent and sheet.units.kind != :percentage {
    unclear("These figures aren't percentages. Give the figure as the table has it.")
  }

  Number.checked(
    if is_negative { -quantity.amount } else { quantity.amount },
    quantity.min_decimals,
    if per is none { size.as_worded(quantity, sheet).magnitude } else { quantity.magnitude },
  ) else unclear("That number is too large.")
}

// In a table of months, "from 2023" isn't a date that can be read, but nor is it a figure.
fn need_not_a_year(word: Str, lead: Str, sheet: Sheet) fails Unclear {
  year = Cadence.yearly.read(word) else return
  (extent, per_year) = (sheet.extent(), sheet.cadence.per_year)
  if lead is "from" | "to" and extent.first / per_year <= year <= extent.last / per_year + 1 {
    dates.ask_for_date(sheet.cadence)
  }
}

// Refuses what would make it another figure, as in "60% of all thefts" or "861 a day".
fn need_nothing_after(said: Phrase, end: Int, sheet: Sheet) fails Unclear {
  next = said.word(end)
  if size.scale_of(next) is not none { unclear(no_such_form) }
  if said.pauses.has(end) { return }
  is_share = next == "of" and not sheet.units.label.contains(" of ")
  article = if next == "a" or is_one_of(next, "{terms.after_a_noun} over within") {
    end
  } else {
    end + 1
  }

  is_for_each = said.word(article) == "a"
    and dates.is_time_noun(said.word(article + 1))
    and not is_one_of(said.word(article + 2), "ago earlier")
  is_misspelled = size.is_nearly_a_unit(next) and not said.describes_table(next)
  if is_share or is_for_each or is_misspelled { unclear(no_such_form) }
}
