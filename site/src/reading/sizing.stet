// Chooses the size of a change from among a claim's numbers, and gives it its hedge. size.stet has
// already read each number by itself.
import ../rules/sheet { Sheet }
import ../rules/statement { Hedge, Stated }
import ./mention
import ./phrase { Part, Phrase }
import ./size { Quantity }
import ./terms { is_one_of, movements }
import ./unclear { Unclear, unclear }

const no_upper_bound = "Say “nearly”, “roughly” or the figure itself."

pub spec fn gives(part: Part, stated: Stated) -> Bool {
  part.meaning is :size(quantity)
    and quantity.amount == stated.amount
    and quantity.min_decimals == stated.min_decimals
    and quantity.magnitude == stated.magnitude
    and quantity.scale == stated.scale
}

// It's none if the claim gives no size.
pub fn size_of(said: Phrase, sheet: Sheet) -> Stated? fails Unclear {
  counted = said.counted_sizes()
  (quantity, at) = try (counted.first() else said.sizes().first())
  if counted.size > 1 { unclear(mention.no_such_form) }
  if said.parts.any(
    part => part.start == at and not mention.is_a_size(said, part, quantity, sheet)
  ) {
    unclear("Say whether that's the change or the figure, as in “rose by 71” or “rose to 861”.")
  }

  if quantity.amount <= 0 { unclear("The size of a change has to be above zero.") }
  if not counted.is_empty() and said.has_any("less under fewer") { unclear(no_upper_bound) }
  need_unit_beside(quantity, said, sheet)
  Stated {
    hedge: hedge_of(said, at),
    amount: quantity.amount,
    scale: quantity.scale,
    min_decimals: quantity.min_decimals,
    magnitude: quantity.magnitude,
  }
}

// The hedge on the size or the multiple at `at`. One that's on anything else isn't tested.
pub fn hedge_of(said: Phrase, at: Int) -> Hedge fails Unclear {
  :hedged(beside) = said.bound_before(at).0 else unclear(no_upper_bound)
  if beside != :plain { return beside }

  // A hedge can come before the verb, as in "almost cut in half", or last, as in "20% at least".
  var verb = at
  while is_one_of(said.word(verb - 1), "by in cut {movements}") { verb -= 1 }
  (said.loose_hedge_before(verb) else said.loose_hedge_before(said.typed.size))?.0 else :plain
}

// A unit that's elsewhere in the claim may belong to the size or not, and a guess could take points
// for a percent.
pub fn need_unit_beside(quantity: Quantity, said: Phrase, sheet: Sheet) fails Unclear {
  if quantity.form == :with_unit { return }
  for word in said.words {
    unit = size.unit_at([word]) else continue
    is_in_doubt = if unit.scale == :points {
      sheet.units.kind == :percentage or not said.describes_table(word)
    } else {
      quantity.form == :bare and word != "percentage"
    }

    if is_in_doubt {
      unclear("Put the unit right after the size, as in “2 points” or “2%”.")
    }
  }
}

// An unknown word after a size may be its unit, as in "2 precent" or "half a ponit", and to read
// the size without it could take one scale for the other.
pub fn need_known_unit(said: Phrase, named: [Text], sheet: Sheet) fails Unclear {
  for part in said.parts {
    :size(quantity) = part.meaning else continue
    next = said.typed[part.end..].first_where(word => not is_one_of(word, "of a full whole"))
      else continue
    may_be_unit =
      size.is_nearly_a_unit(next) or quantity.form == :bare and sheet.units.kind == :percentage
    if may_be_unit and named.any(run => is_one_of(next, run)) {
      unclear("“{next}” isn't a unit that's known. Write the size as in “2%” or “2 points”.")
    }
  }
}
