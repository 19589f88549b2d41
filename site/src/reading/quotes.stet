// Attaches the figures that mention.stet picked out to the check that the rest of the claim makes.
import ../rules/heading
import ../rules/sheet { Sheet }
import ../rules/statement { Check, Quote, Statement }
import ./mention
import ./phrase { Mention, Phrase, Role }
import ./unclear { Unclear, unclear }

pub spec fn carries(statement: Statement, figure: Mention) -> Bool {
  match figure.role {
    :first => statement.first == figure.quote
    :last => statement.last == figure.quote
      or statement.check is :level(_, quote) and quote == figure.quote
    :line(side) => statement.check is :crossing(_, direction, line)
      and (direction, line) == (side, figure.quote.number)
  }
}

// A line, or a figure by itself, is part of the check.
pub spec fn has_its_own(check: Check, mentions: [Mention]) -> Bool {
  every figure in mentions {
    if figure.role is :line(_) or check is :level(_, _) and figure.role == :last {
      carries(Statement { series: "", check }, figure)
    }
  }
}

pub fn attach(check: Check, said: Phrase, sheet: Sheet) -> Statement fails Unclear {
  claim if succeeds {
    result.check == check
      and if has_its_own(check, said.mentions) {
        every figure in said.mentions { carries(result, figure) }
      }
  }

  for figure in said.mentions {
    // In a table of percentages, "grew fastest, at 6%" may be the growth.
    may_be_a_size =
      check is :fastest(_, _) and sheet.units.kind == :percentage and figure.lead is "at" | "with"
    if may_be_a_size { unclear(mention.no_such_form) }
    if figure.quote.per is not none and check is not :level(_, _) | :rank(_, _, _) {
      unclear(mention.no_rate_here)
    }

    // So may "the most per 1,000 people, at 4" be a rate or a total.
    may_be_a_rate = check is :rank(_, :per_person, _)
      and (figure.lead == "at" or said.parts.any(part => part.meaning == :people))
    if may_be_a_rate
        and figure.quote.per is none
        and heading.rate_of_series(sheet.units, said.series) is none {
      unclear("Put the rate beside the figure, as in “at 4.1 per 1,000 people”.")
    }

    if not is_for_its_own_date(figure, check, said) {
      unclear(
        "A figure has to be for the claim's last {sheet.cadence.noun}, or after “from” for its first."
      )
    }
  }

  (first, last) = (only_figure(said, :first), only_figure(said, :last))
  Statement.checked(said.series, check, first, if check is :level(_, _) { none } else { last })
    else unclear("Only a change has a figure that it's from.")
}

fn only_figure(said: Phrase, role: Role) -> Quote? fails Unclear {
  claim if succeeds {
    every figure in said.mentions { figure.role != role or result == figure.quote }
  }

  found = said.mentions.filter(figure => figure.role == role)
  if found.size > 1 {
    unclear("That's two figures for one date. Add them one at a time.")
  }

  found.first()?.quote
}

// "Had 420 in 2019 and doubled by 2024" has a date beside its figure that isn't the one tested.
fn is_for_its_own_date(figure: Mention, check: Check, said: Phrase) -> Bool {
  if said.word(figure.at) != "in" { return true }
  said.parts.filter(part => part.start == figure.at + 1).all(part => match part.meaning {
    :from(period) => period == check.start()
    :to(period) => period == check.end()
    else => true
  })
}
