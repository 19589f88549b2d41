// Explains a verdict in a sentence or two, with its figures.
import ../rules/change
import ../rules/contest
import ../rules/evidence { Entry, Evidence }
import ../rules/heading
import ../rules/sheet { Sheet, Spot }
import ../rules/statement { Check, Quote }
import ../rules/verdict { Doubt, Objection, Verdict }
import ./figures { Style, listed, name_of, period_of }
import ./sentence

pub fn for_confirmed(check: Check, evidence: Evidence, style: Style, sheet: Sheet) -> Text {
  (subject, count) = (evidence.subject, evidence.others.size)
  match check {
    :change(_, _, _) | :multiple(_, _, _) => movement(subject, style, sheet)
    :streak(_, direction) => {
      whole = Entry { ..subject, base: (evidence.others.first() else subject).base }
      "That's {(count + 1).with_noun(direction.noun, "{direction.noun}s")} in a row. {movement(whole, style, sheet)}"
    }
    :crossing(_, _, _) =>
      movement(Entry { ..subject, base: evidence.others[0].figure }, style, sheet)
    :level(at, quote) => "{real_figure(subject, at, quote, style, sheet)}."
    else => {
      ours = standing(check, subject, style, sheet)
      nearest = contest.in_order(evidence.others, check.direction(), style.magnitudes)[0]
      link = if contest.place(nearest, subject, :up, style.magnitudes) == :level {
        "It's level with"
      } else {
        "Next comes"
      }

      field = if check is :record(_, _, _) {
        "in {count + 1} {sheet.cadence.noun}s"
      } else {
        "of {count + 1}"
      }

      best = if check is :fastest(_, _) { "fastest" } else { check.direction().extreme }
      "{ours} is the {best} {field}. {link} {standing(check, nearest, style, sheet)}."
    }
  }
}

pub fn for_rejected(check: Check, objection: Objection, style: Style, sheet: Sheet) -> Text {
  subject = objection.subject
  ours = standing(check, subject, style, sheet)
  theirs = listed(
    contest.in_order(objection.others, check.direction(), style.magnitudes)
      .map(entry => standing(check, entry, style, sheet)),
    most: 2,
  )
  match objection.fault {
    :beaten => "{ours} is beaten by {theirs}."
    :tied => "{ours} only ties with {theirs}."
    :not_tied => "Nothing ties with {ours}. It's ahead of {theirs}."
    :reversed_per_person =>
      "That's true of the totals, but not per person, where {ours} is beaten by {theirs}."
    :wrong_direction | :wrong_size => movement(subject, style, sheet)
    :points_called_percent =>
      "{movement(subject, style, sheet)} The claim gives the points as a percent."
    :percent_called_points =>
      "{movement(subject, style, sheet)} The claim gives the percent as points."
    :not_percentages => "{movement(subject, style, sheet)} Only percentages change by points, and these figures aren't marked as percentages."
    :not_crossed => {
      :crossing(at, direction, line) = check else panic("only a crossing has a line")
      side = "{direction.side} {sentence.figure(line, style.units)}"
      objection.entries()
        .map(entry => {
          :figure(_, period) = entry.figure.spot else panic("a line is crossed by a figure")
          was = real_figure(entry, period, Quote { number: line }, style, sheet)
          if period == at {
            "{was}, which isn't {side}."
          } else {
            "{was}, which is already {side}."
          }
        })
        .join(" ")
    }
    :wrong_figure => {
      :level(at, quote) = check else panic("only a quoted figure is a wrong one")
      "{real_figure(subject, at, quote, style, sheet)}, which isn't {sentence.quoted(quote, style.units)}."
    }
  }
}

pub fn for_unconfirmed(check: Check, doubt: Doubt, entries: [Entry], sheet: Sheet) -> Text {
  match doubt {
    :missing => {
      gaps = absent(missing_spots(entries), sheet)
      if check is not :record(_, _, _) { return gaps }
      "{gaps} A record can't be confirmed across a gap."
    }
    :bad_base => {
      bases = listed(entries.filter_map(entry => entry.base).map(base => name_of(base.spot, sheet)))
      "This means dividing by {bases}, which isn't above zero."
    }
    :no_rivals => "There's nothing in the table to compare it with."
    :not_totals => {
      names = listed(entries.map(entry => entry.figure.spot.series()))
      which = if entries.is_empty() { "These figures" } else { "The figures for {names}" }
      "{which} are already percentages or rates, so they can't be divided by a population."
    }
  }
}

// What to call one part of a claim that has figures. `whole` is the rest of that claim.
pub fn name_of_part(part: Check, verdict: Verdict, whole: Check) -> Text {
  is_size = verdict is :rejected(objection) and objection.fault != :wrong_direction
  match part {
    :change(_, _, _) | :multiple(_, _, _) => if is_size {
      "The size"
    } else {
      "The {part.direction().noun}"
    }
    :streak(_, _) => "The streak"
    :crossing(_, _, _) => "The crossing"
    :record(_, _, _) => "The record"
    :fastest(_, _) | :rank(_, _, _) => "The ranking"
    :level(at, _) => if at == whole.end() { "The figure" } else { "The first figure" }
  }
}

fn missing_spots(entries: [Entry]) -> List<Spot> {
  var spots = Set<Spot>()
  for entry in entries {
    for reading in entry.readings() {
      if reading.amount is none { spots.add(reading.spot) }
    }
  }

  spots.keys()
}

fn absent(spots: [Spot], sheet: Sheet) -> Text {
  name = spots[0].series()
  if not sheet.series.has(name) { return "{name} is no longer in the table." }
  if spots.all(spot => spot is :population(_)) {
    return "The table has no population for {listed(spots.map(spot => spot.series()))}."
  }

  if sheet.is_dated() and spots.all(spot => spot is :figure(series, _) and series == name) {
    return "{name} has no figure for {listed(spots.map(spot => period_of(spot, sheet)))}."
  }

  "The table has no figure for {listed(spots.map(spot => name_of(spot, sheet)))}."
}

// An entry and its score, as in "2019 (412)", "York (+12.5%)" or "Hull (640, 2023 figure)".
pub fn standing(check: Check, entry: Entry, style: Style, sheet: Sheet) -> Text {
  spot = entry.figure.spot
  label = if check is :record(_, _, _) { period_of(spot, sheet) } else { spot.series() }
  per = if entry.base?.spot is some(:population(_)) { " {style.per_people()}" } else { "" }
  origin = if figures.origin(entry.figure, sheet) is some(words) { ", {words}" } else { "" }
  "{label} ({style.result(entry)}{per}{origin})"
}

fn real_figure(entry: Entry, at: Int, quote: Quote, style: Style, sheet: Sheet) -> Text {
  (real, when) = (style.quoted(entry, quote), sentence.when(at, sheet))
  people = entry.base else return "It was {real}{when}"
  total = "{style.reading(entry.figure)}{figures.in_words(heading.magnitude(sheet.units, people.spot.series()))}"
  "It was {total}{when} for a population of {style.reading(people)}, or {real}"
}

fn movement(entry: Entry, style: Style, sheet: Sheet) -> Text {
  base = entry.base else panic("a change has an earlier figure")
  (from, to) = (period_of(base.spot, sheet), period_of(entry.figure.spot, sheet))
  rise = change.moved(entry, :up) else panic("a verdict on a change has both figures")
  if rise == 0 {
    return "It was {style.reading(base)} in both {from} and {to}."
  }

  size = "{if rise > 0 { "a rise" } else { "a fall" }} of {style.distance(entry) else ""}"
  relative = if style.percent(entry) is some(percent) { ", or {percent}" } else { "" }
  "It went from {style.reading(base)} in {from} to {style.reading(entry.figure)} in {to}, {size}{relative}."
}
