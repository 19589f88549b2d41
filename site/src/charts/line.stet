// Works out the rough line chart for a claim about one series over time. Positions are percentages
// of the plot, from its top left corner.
import ../rules/amount { Amount, one }
import ../rules/contest
import ../rules/evidence { gather, growth, start_of }
import ../rules/heading
import ../rules/judge
import ../rules/sheet { Sheet }
import ../rules/statement { Check, Statement }
import ../words/figures { Style }
import ../words/sentence

pub data Plot {
  ticks: List<Mark>,
  periods: List<Mark>,
  // The line is never drawn across a missing value, so it's in pieces.
  runs: List<List<Point>>,
  callouts: List<Callout>,
  gaps: List<Gap>,
  // The level that the claim is measured against.
  guide: Mark?,
}

pub data Mark { at: F64, label: Text }
pub data Point { x: F64, y: F64 }
pub data Callout { point: Point, label: Text, is_against: Bool, is_below: Bool = false }
pub data Gap { left: F64, width: F64 }

// `low`, `high` and `step` are in an Amount's units.
data Frame { first: Int, last: Int, low: Int, high: Int, step: Int }

// Each period has a band of its own, so that a gap at either end has room to show.
fn Frame.band(self) -> F64 { 100.0 / F64(@last - @first + 1) }

fn Frame.x(self, period: Int) -> F64 { (F64(period - @first) + 0.5) * @band() }

fn Frame.y(self, units: Int) -> F64 { 100.0 * F64(@high - units) / F64(@high - @low) }

pub fn plot(statement: Statement, sheet: Sheet) -> Plot {
  (first, last) = periods_to_draw(statement.check, sheet)
  values = List.filled_by(
    last - first + 1,
    offset => sheet.amount(:figure(statement.series, first + offset)),
  )
  style = figures.style_for(statement.check, [gather(statement, sheet).subject], sheet)
  guide = guide_for(statement, style, sheet)

  var heights = values.filter_map(value => value?.units)
  if guide is some((units, _)) { heights.push(units) }
  frame = frame_for(first, last, heights, sheet)
  Plot {
    ticks: ticks(frame, sheet),
    periods: period_marks(frame, sheet),
    runs: stretches(values, true).map(((from, to)) => List.filled_by(to - from, offset => Point {
      x: frame.x(first + from + offset),
      y: frame.y(values[from + offset]?.units else panic("a run has no gaps")),
    })),
    callouts: spread(callouts(statement, frame, style, sheet)),
    gaps: stretches(values, false).map(((from, to)) => Gap {
      left: F64(from) * frame.band(),
      width: F64(to - from) * frame.band(),
    }),
    guide: guide.map(((units, label)) => Mark { at: frame.y(units), label }),
  }
}

// The stated period, and any more that the claim reaches.
fn periods_to_draw(check: Check, sheet: Sheet) -> (Int, Int) {
  from = if check is :record(at, reach, _) {
    start_of(reach, at, sheet)
  } else {
    check.start() else check.end()
  }

  (min(from, sheet.stated.first), max(check.end(), sheet.stated.last))
}

// Where each unbroken stretch of values, or of missing ones, begins, and where the next does.
fn stretches(values: [Amount?], are_present: Bool) -> List<(Int, Int)> {
  var found = List<(Int, Int)>()
  for at, value in values {
    if (value is not none) != are_present { continue }
    if found.last()?.1 == at { found[found.size - 1].1 += 1 } else { found.push((at, at + 1)) }
  }

  found
}

// The scale begins at zero, unless the figures are rates that would then look flat.
fn frame_for(first: Int, last: Int, heights: [Int], sheet: Sheet) -> Frame {
  (least, most) = (heights.min() else 0, heights.max() else one)
  is_close_up = sheet.units.kind != :total and most < 2 * least and least < most
  (low, high) = (if is_close_up { least } else { min(least, 0) }, max(most, 0))
  step = round_step(max((high - low).ceil_div(5), 1))
  bottom = low.floor_div(step) * step
  Frame { first, last, low: bottom, high: max(high.ceil_div(step) * step, bottom + step), step }
}

// The first of 1, 2, 5, 10, 20, 50 and so on that's at least `least`.
fn round_step(least: Int) -> Int {
  var power = 1
  while power * 5 < least { power *= 10 }
  [power, power * 2].first_where(step => step >= least) else power * 5
}

fn ticks(frame: Frame, sheet: Sheet) -> List<Mark> {
  List.filled_by((frame.high - frame.low) / frame.step + 1, count => {
    units = frame.low + count * frame.step
    Mark { at: frame.y(units), label: figures.with_symbol(short(units), sheet.units) }
  })
}

// Writes 2,500,000 as 2.5m.
fn short(units: Int) -> Text {
  sizes = [(1_000_000_000_000, "tn"), (1_000_000_000, "bn"), (1_000_000, "m")]
  (size, suffix) = sizes.first_where(((large, _)) => units.abs() >= large * one) else (1, "")
  amount.write_ratio(units, size * one, 4).without_trailing_zeros() + suffix
}

// They're counted back from the latest period, which always has its label.
fn period_marks(frame: Frame, sheet: Sheet) -> List<Mark> {
  room = if sheet.cadence == :yearly { 6 } else { 4 }
  least = (frame.last - frame.first + 1).ceil_div(room)
  year = sheet.cadence.per_year
  step = if least > year { least.ceil_div(year) * year } else { least }
  List
    .filled_by((frame.last - frame.first) / step + 1, count => {
      period = frame.last - count * step
      Mark { at: frame.x(period), label: sheet.cadence.label(period) }
    })
    .reversed()
}

fn guide_for(statement: Statement, style: Style, sheet: Sheet) -> (Int, Text)? {
  subject = gather(statement, sheet).subject
  match statement.check {
    :record(at, _, _) => ((try subject.figure.amount).units, "{sheet.cadence.label(at)} level")
    :crossing(_, _, line) => {
      worth = if line.magnitude == :ones {
        1
      } else {
        heading.magnitude(sheet.units, statement.series).times
      }

      (line.amount.units * line.magnitude.times / worth, sentence.figure(line, sheet.units))
    }
    :multiple(_, _, multiple) => {
      start = (try (try subject.base).amount).units
      (target, word) = match multiple {
        :doubled => (start * 2, "Double")
        :tripled => (start * 3, "Triple")
        :quadrupled => (start * 4, "Quadruple")
        :halved => (start / 2, "Half")
      }

      if start > 0 {
        (target, "{word} is {style.figure(try amount.from_units(target))}")
      } else {
        none
      }
    }
    else => none
  }
}

// The claim's own figures are labeled, and so is the one that most contradicts each part of it.
fn callouts(statement: Statement, frame: Frame, style: Style, sheet: Sheet) -> List<Callout> {
  own = if statement.check.start() is some(start) {
    growth(sheet, statement.series, start, statement.check.end())
  } else {
    gather(statement, sheet).subject
  }

  against = statement.parts().flat_map(part => {
    culprits = judge.culprits(part, sheet)
    (contest.in_order(culprits, part.check.direction(), style.magnitudes).first()
        else culprits.first())?.readings()
      else []
  })

  Set.of(own.readings() + against).keys().filter_map(reading => {
    :figure(name, period) = reading.spot else return none
    if name != statement.series { return none }
    point = Point { x: frame.x(period), y: frame.y((try reading.amount).units) }
    Callout { point, label: style.reading(reading), is_against: against.has(reading) }
  })
}

// Where two labels would overlap, the lower point's goes under it.
fn spread(callouts: [Callout]) -> List<Callout> {
  callouts.map(callout => {
    (x, y) = (callout.point.x, callout.point.y)
    is_below = callouts.any(
      other => (other.point.y, other.point.x) < (y, x)
        and y - other.point.y < 15
        and (other.point.x - x).abs() < 15
    )
    Callout { ..callout, is_below }
  })
}
