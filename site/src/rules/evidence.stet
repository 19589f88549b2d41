// The figures that a statement depends on. A verdict is reached from these alone, without the
// table, so a statement can't depend on a number that isn't listed here.
import json { Json }
import ./amount { Amount }
import ./heading
import ./period { Period }
import ./sheet { Sheet, Spot, Units }
import ./statement { Basis, Check, Interval, Quote, Reach, Statement }

// What the table had at a spot. A missing value is evidence too. A stand-in keeps the spot that it
// comes from, and `stands_for` is the later period that has no figure.
pub data Reading { spot: Spot, amount: Amount?, stands_for: Int? = none }

// A figure, and what it's measured against, which is an earlier figure or a population.
pub data Entry { figure: Reading, base: Reading? = none }

// A figure that a statement quotes, and what it's tested against.
pub data Quoted { quote: Quote, entry: Entry }

// `subject` is what the statement is about. `others` are its rivals, or a streak's earlier steps.
pub data Evidence {
  units: Units,
  subject: Entry,
  others: List<Entry> = [],
  first: Quoted? = none,
  last: Quoted? = none,
}

pub Evidence is Json

pub fn gather(statement: Statement, sheet: Sheet) -> Evidence {
  Statement { series: name, check, first, last } = statement
  Evidence {
    ..for_check(name, check, sheet),
    first: quoted(sheet, name, check.start(), first),
    last: quoted(sheet, name, check.end(), last),
  }
}

fn quoted(sheet: Sheet, name: Str, at: Period?, quote: Quote?) -> Quoted? {
  Quoted { quote: try quote, entry: behind(sheet, name, try at, try quote) }
}

fn for_check(name: Text, check: Check, sheet: Sheet) -> Evidence {
  units = sheet.units
  match check {
    :change(interval, _, _) | :multiple(interval, _, _) => Evidence {
      units,
      subject: growth(sheet, name, interval.from, interval.to),
    }
    :streak(interval, _) => Evidence {
      units,
      subject: growth(sheet, name, interval.to - 1, interval.to),
      others: range(interval.from + 1, interval.to)
        .map(period => growth(sheet, name, period - 1, period)),
    }
    :record(at, reach, _) => Evidence {
      units,
      subject: level(sheet, name, at),
      others: range(start_of(reach, at, sheet), at).map(period => level(sheet, name, period)),
    }
    :fastest(interval, _) => Evidence {
      units,
      subject: growth(sheet, name, interval.from, interval.to),
      others: rivals(sheet, name).map(rival => growth(sheet, rival, interval.from, interval.to)),
    }
    :rank(at, basis, _) => if counts_people(sheet, name, basis) {
      // The table is of totals, so only its own name can say that a rival is a rate.
      others = rivals(sheet, name).map(rival => Entry {
        figure: latest(sheet, rival, at),
        base: if heading.is_called_a_rate(rival) { none } else { read(sheet, :population(rival)) },
      })

      Evidence { units, subject: per_person(sheet, name, at), others }
    } else {
      others = rivals(sheet, name).map(rival => Entry { figure: latest(sheet, rival, at) })
      Evidence { units, subject: level(sheet, name, at), others }
    }
    :level(at, quote) => Evidence { units, subject: behind(sheet, name, at, quote) }
    :crossing(at, _, _) => Evidence {
      units,
      subject: level(sheet, name, at),
      others: [level(sheet, name, at - 1)],
    }
  }
}

// The first period that a record is measured against. To narrow the stated period doesn't hide an
// earlier figure, and to widen it asks for figures that the table may not have.
pub fn start_of(reach: Reach, at: Int, sheet: Sheet) -> Int {
  match reach {
    :ever => sheet.extent().first
    :last(length) => at - length + 1
  }
}

// The other series that this one is ranked against.
pub fn rivals(sheet: Sheet, name: Str) -> List<Text> {
  sheet.series.keys().filter(other => other != name and sheet.series.get(other)?.is_ranked == true)
}

fn counts_people(sheet: Sheet, name: Str, basis: Basis) -> Bool {
  has_population = sheet.series.any(
    (other, series) => (other == name or series.is_ranked) and series.gives_population()
  )
  sheet.has_totals(name) and (basis == :per_person or basis == :unsaid and has_population)
}

fn behind(sheet: Sheet, name: Str, at: Int, quote: Quote) -> Entry {
  if quote.per is none { level(sheet, name, at) } else { per_person(sheet, name, at) }
}

fn range(from: Int, before: Int) -> List<Int> {
  List.filled_by(max(before - from, 0), offset => from + offset)
}

pub fn read(sheet: Sheet, spot: Spot) -> Reading { Reading { spot, amount: sheet.amount(spot) } }

// A period's own figure, or else its stand-in if it has one.
pub fn latest(sheet: Sheet, name: Str, at: Int) -> Reading {
  from = sheet.stand_in(name, at) else return read(sheet, :figure(name, at))
  Reading { ..read(sheet, :figure(name, from)), stands_for: at }
}

pub fn level(sheet: Sheet, name: Str, at: Int) -> Entry {
  Entry { figure: read(sheet, :figure(name, at)) }
}

pub fn growth(sheet: Sheet, name: Str, from: Int, to: Int) -> Entry {
  Entry { figure: read(sheet, :figure(name, to)), base: read(sheet, :figure(name, from)) }
}

// Figures that are already a rate are never divided, so they have no base.
pub fn per_person(sheet: Sheet, name: Str, at: Int) -> Entry {
  if not sheet.has_totals(name) { return level(sheet, name, at) }
  Entry { figure: read(sheet, :figure(name, at)), base: read(sheet, :population(name)) }
}

pub fn Entry.is_stand_in(self) -> Bool { @figure.stands_for is not none }

pub fn Entry.is_complete(self) -> Bool {
  @figure.amount is not none and (@base is none or @base?.amount is not none)
}

pub fn Entry.without_base(self) -> Entry { Entry { figure: @figure } }

// Whether this entry has all of the other's numbers.
pub fn Entry.includes(self, other: Entry) -> Bool {
  self == other or other.base is none and (@figure == other.figure or @base == other.figure)
}

pub fn Entry.readings(self) -> List<Reading> {
  if @base is some(base) { [base, @figure] } else { [@figure] }
}

pub fn Evidence.entries(self) -> List<Entry> {
  claim result.first() == @subject and every entry in @others { result.has(entry) }

  [@subject].list() + @others
}

pub fn Evidence.readings(self) -> List<Reading> {
  (@entries() + [@first, @last].filter_map(it => it?.entry)).flat_map(entry => entry.readings())
}
