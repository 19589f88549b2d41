// What a verdict on a rise, a fall or a streak can be trusted to mean. Each rule is stated from the
// table's own figures, and shares no arithmetic with the code. All of it is proved.
import ./change
import ./evidence { gather, growth }
import ./heading
import ./judge { judge }
import ./sheet { Sheet }
import ./statement {
  Check, Direction, Hedge, Interval, Magnitude, Multiple, Scale, Stated, Statement,
}
import ./verdict { Fault, Verdict }

// A series' figures at two dates, in ten-thousandths.
spec data Ends { earlier: Int, later: Int }

spec fn ends(sheet: Sheet, name: Text, from: Int, to: Int) -> Ends? {
  Ends {
    earlier: (try sheet.amount(:figure(name, from))).units,
    later: (try sheet.amount(:figure(name, to))).units,
  }
}

spec fn distance(figures: Ends, direction: Direction) -> Int {
  if direction == :up { figures.later - figures.earlier } else { figures.earlier - figures.later }
}

// What a 1 is worth in a size's last decimal place, which may be a zero that was typed.
spec fn precision(size: Stated) -> Int {
  (units, typed) = (size.amount.units, size.min_decimals)
  if units % 10 != 0 or typed == 4 { return 1 }
  if units % 100 != 0 or typed == 3 { return 10 }
  if units % 1000 != 0 or typed == 2 { return 100 }
  if units % 10_000 != 0 or typed == 1 { 1000 } else { 10_000 }
}

// Whether top / bottom may be called this size.
spec fn is_fair(top: Int, bottom: Int, size: Stated) -> Bool {
  said = size.amount.units * bottom
  step = precision(size) * bottom
  rounds_to_it = 2 * said - step <= 2 * top < 2 * said + step
  match size.hedge {
    :plain => rounds_to_it
    :about => rounds_to_it or 10 * (top - said).abs() <= said
    :nearly => 0 < 10 * (said - top) <= said
    :at_least => top >= said
    :more_than => top > said
  }
}

pub spec fn worth(magnitude: Magnitude) -> Int {
  match magnitude {
    :ones => 1
    :thousand => 1000
    :million => 1000 * 1000
    :billion => 1000 * 1000 * 1000
  }
}

// The plain difference. Beside a round number it's written out in full, and otherwise it's in the
// table's own units.
spec fn difference(
  figures: Ends,
  direction: Direction,
  size: Stated,
  counted_in: Magnitude,
) -> Int {
  distance(figures, direction) * if size.magnitude == :ones { 1 } else { worth(counted_in) }
}

// A percent is a share of the earlier figure. Points and units are the plain difference.
spec fn moved_by(
  figures: Ends,
  direction: Direction,
  size: Stated,
  scale: Scale,
  counted_in: Magnitude,
) -> Bool {
  moved = distance(figures, direction)
  moved > 0
    and if scale == :percent {
      figures.earlier > 0 and is_fair(moved * 1_000_000, figures.earlier, size)
    } else {
      is_fair(difference(figures, direction, size, counted_in), worth(size.magnitude), size)
    }
}

spec fn is_rejected_for(verdict: Verdict, fault: Fault) -> Bool {
  verdict is :rejected(objection) and objection.fault == fault
}

// "Rose" is confirmed if the figure rose, and rejected if it fell or stood still.
pub proof fn a_bare_change_has_its_direction(
  sheet: Sheet,
  name: Text,
  interval: Interval,
  direction: Direction,
) {
  spec verdict = judge(Statement { series: name, check: :change(interval, direction, none) }, sheet)
  spec known = ends(sheet, name, interval.from, interval.to)
  claim (verdict == :confirmed) == (known is some(figures) and distance(figures, direction) > 0)
  claim (verdict is :rejected(_)) == (known is some(figures) and distance(figures, direction) <= 0)
}

// A size is confirmed exactly when it's fair on its own scale, with its own hedge. Otherwise it's
// rejected, unless a figure is missing, or it's a percent of a figure that isn't above zero.
pub proof fn a_size_is_judged_as_stated(
  sheet: Sheet,
  name: Text,
  interval: Interval,
  direction: Direction,
  size: Stated,
) {
  spec counted_in = heading.magnitude(sheet.units, name)
  spec verdict = judge(Statement { series: name, check: :change(interval, direction, size) }, sheet)
  spec known = ends(sheet, name, interval.from, interval.to)
  claim (verdict == :confirmed)
    == (known is some(figures)
      and moved_by(figures, direction, size, size.scale, counted_in)
      and (size.scale != :points or sheet.units.kind == :percentage))
  claim (verdict is :unconfirmed(_, _))
    == (if known is some(figures) {
      size.scale == :percent and figures.earlier <= 0 and distance(figures, direction) > 0
    })
}

// In a table of percentages, a size is called a mix-up exactly when it's wrong on its own scale and
// right on the other.
pub proof fn a_mix_up_is_named(
  sheet: Sheet,
  name: Text,
  interval: Interval,
  direction: Direction,
  size: Stated,
) {
  spec counted_in = heading.magnitude(sheet.units, name)
  spec verdict = judge(Statement { series: name, check: :change(interval, direction, size) }, sheet)
  spec known = ends(sheet, name, interval.from, interval.to)
  claim is_rejected_for(verdict, :points_called_percent)
    == (sheet.units.kind == :percentage
      and size.scale == :percent
      and known is some(figures)
      and figures.earlier > 0
      and moved_by(figures, direction, size, :points, counted_in)
      and not moved_by(figures, direction, size, :percent, counted_in))
  claim is_rejected_for(verdict, :percent_called_points)
    == (sheet.units.kind == :percentage
      and size.scale != :percent
      and known is some(figures)
      and moved_by(figures, direction, size, :percent, counted_in)
      and not moved_by(figures, direction, size, :points, counted_in))
}

// Whatever the hedge and the rounding, a confirmed size is never over twice the real change.
pub proof fn no_size_is_blown_up(
  sheet: Sheet,
  name: Text,
  interval: Interval,
  direction: Direction,
  size: Stated,
) {
  spec counted_in = heading.magnitude(sheet.units, name)
  claim if judge(Statement { series: name, check: :change(interval, direction, size) }, sheet)
      == :confirmed {
    ends(sheet, name, interval.from, interval.to) is some(figures)
      and if size.scale == :percent {
        figures.earlier > 0
          and size.amount.units * figures.earlier <= 2 * distance(figures, direction) * 1_000_000
      } else {
        size.amount.units * worth(size.magnitude)
          <= 2 * difference(figures, direction, size, counted_in)
      }
  }
}

// A confirmed size is called stretched, which gets it a caution, exactly when the real change is
// over a tenth of it away. "At least" and "more than" don't hold by rounding.
pub proof fn a_stretched_size_is_noticed(
  sheet: Sheet,
  name: Text,
  interval: Interval,
  direction: Direction,
  size: Stated,
) {
  spec counted_in = heading.magnitude(sheet.units, name)
  spec statement = Statement { series: name, check: :change(interval, direction, size) }
  claim if judge(statement, sheet) == :confirmed {
    ends(sheet, name, interval.from, interval.to) is some(figures)
      and change.is_stretched(gather(statement, sheet).subject, direction, size, sheet.units)
        == (size.hedge is not :at_least | :more_than
          and is_far(figures, direction, size, counted_in))
  }
}

spec fn is_far(figures: Ends, direction: Direction, size: Stated, counted_in: Magnitude) -> Bool {
  (moved, said) = (distance(figures, direction), size.amount.units)
  if size.scale == :percent {
    10 * (moved * 1_000_000 - said * figures.earlier).abs() > said * figures.earlier
  } else {
    in_full = said * worth(size.magnitude)
    10 * (difference(figures, direction, size, counted_in) - in_full).abs() > in_full
  }
}

// Doubled, tripled, quadrupled and halved, with each hedge. A tenth is of the change and not of the
// figure, so 100 has nearly tripled from 280, and nearly halved from 55.
pub proof fn a_multiple_is_that_many_times(
  sheet: Sheet,
  name: Text,
  interval: Interval,
  hedge: Hedge,
  multiple: Multiple,
) {
  spec verdict =
    judge(Statement { series: name, check: :multiple(interval, hedge, multiple) }, sheet)
  spec known = ends(sheet, name, interval.from, interval.to)
  claim (verdict == :confirmed)
    == (known is some(figures) and figures.earlier > 0 and is_multiple(figures, hedge, multiple))
  claim if known is some(figures) and figures.earlier > 0 { verdict is not :unconfirmed(_, _) }
}

spec fn is_multiple(figures: Ends, hedge: Hedge, multiple: Multiple) -> Bool {
  (earlier, later) = (figures.earlier, figures.later)

  // How far it went beyond the mark, and how far away the mark was.
  (beyond, way) = match multiple {
    :doubled => (later - 2 * earlier, earlier)
    :tripled => (later - 3 * earlier, 2 * earlier)
    :quadrupled => (later - 4 * earlier, 3 * earlier)
    :halved => (earlier - 2 * later, earlier)
  }

  match hedge {
    :plain | :at_least => beyond >= 0
    :more_than => beyond > 0
    :nearly => -way <= 10 * beyond < 0
    :about => -way <= 10 * beyond <= way
  }
}

// A streak is confirmed exactly when every step is there and goes its way, and is rejected exactly
// when one that's there doesn't.
pub proof fn a_streak_is_every_step(
  sheet: Sheet,
  name: Text,
  interval: Interval,
  direction: Direction,
) {
  spec verdict = judge(Statement { series: name, check: :streak(interval, direction) }, sheet)
  claim (verdict == :confirmed) == every period in interval.from..interval.to {
    ends(sheet, name, period, period + 1) is some(step) and distance(step, direction) > 0
  }

  claim (verdict is :rejected(_)) == any period in interval.from..interval.to {
    ends(sheet, name, period, period + 1) is some(step) and distance(step, direction) <= 0
  }

  spec evidence = gather(Statement { series: name, check: :streak(interval, direction) }, sheet)
  spec steps = evidence.others + [evidence.subject]
  prove steps.size == interval.to - interval.from

  prove every at, step in steps {
    change.moved(step, direction)
      == ends(sheet, name, interval.from + at, interval.from + at + 1)
        .map(it => distance(it, direction))
  }
}
