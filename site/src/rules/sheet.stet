// A reporter's table: a series of figures for each place or group, and what they measure.
import json { Json }
import ./amount { Amount }
import ./heading
import ./period { Cadence, Span, max_periods }

// This keeps a request small enough to save in the browser and to check at every keystroke.
pub const max_cells = 20_000

// Whatever isn't a number, such as "n/a", is kept as it was written, and counts as missing.
pub type Cell = number(Amount) | other(Text)

pub data Series {
  // A period that the table skips has no entry.
  cells: Map<Int, Cell> = Map(),
  population: Cell = :other(""),
  // A national total or an average isn't a rival to the places that it's made from.
  is_ranked: Bool = true,
}

// Only totals can be divided among people, and only percentages change by points.
pub table Kind | label: Str {
  total        | "Counts or totals"
  percentage   | "Percentages"
  average      | "Rates, prices or averages"
}

// `measure` is what's counted, such as "Bike thefts", and `label` is its unit, such as "reports".
pub data Units { measure: Text = "", label: Text = "", kind: Kind = :total }

// Where a number belongs. It goes by the series' name, so it survives a fresh paste of the table.
pub type Spot = figure(series: Text, period: Int) | population(series: Text)

pub data Sheet {
  cadence: Cadence,
  series: Map<Text, Series>,
  // The periods from the table's first row to its last.
  covered: Span,
  // The period that the reporter says the chart is about.
  stated: Span,
  units: Units = Units {},
  // The units as the paste gave them, before the reporter filled any in.
  pasted_units: Units = Units {},
  // Whether the reporter typed what's measured, and the units. Where that isn't recorded, as in
  // older requests, they did if it's not what the paste gave.
  typed_measure: Bool? = none,
  typed_label: Bool? = none,
  // The names of the rows and columns that the paste left out. No verdict depends on these two.
  left_out: List<Text> = [],
  has_decimal_commas: Bool = false,
  // Whether the reporter has ticked "Use latest available figures".
  uses_latest: Bool = false,
}

pub Sheet is Json

// To give "%" as the unit is to say that the figures are percentages.
pub fn Units.set_label(edit self, label: Str) {
  @label = label.trim()
  lower = @label.lower_ascii()
  if lower.starts_with("%") or lower.starts_with("percent") or lower.starts_with("per cent") {
    @kind = :percentage
  }
}

pub fn Sheet.type_measure(edit self, measure: Str) {
  (@units.measure, @typed_measure) = (measure.trim(), true)
}

pub fn Sheet.type_label(edit self, label: Str) {
  @units.set_label(label)
  @typed_label = true
}

fn Sheet.is_measure_typed(self) -> Bool {
  @typed_measure else (@units.measure != @pasted_units.measure)
}

fn Sheet.is_label_typed(self) -> Bool { @typed_label else (@units.label != @pasted_units.label) }

pub fn Cell.new(text: Str, mark: amount.Mark = :point) -> Cell {
  if amount.read(text, mark: mark) is some(number) { :number(number) } else { :other(text.trim()) }
}

pub fn Cell.amount(self) -> Amount? {
  if self is :number(number) { number } else { none }
}

pub fn Spot.series(self) -> Text {
  match self {
    :figure(series, _) => series
    :population(series) => series
  }
}

pub fn Sheet.cell(self, spot: Spot) -> Cell? {
  match spot {
    :figure(name, period) => (try @series.get(name)).cells.get(period)
    :population(name) => (try @series.get(name)).population
  }
}

// This is none for a blank, for a note such as "n/a", and for a row or a series that isn't there.
pub fn Sheet.amount(self, spot: Spot) -> Amount? { (try @cell(spot)).amount() }

// The period whose figure stands in for a missing one, which is the nearest earlier that has one.
// A note such as "<5" says something of the figure, so an earlier one isn't carried to it or past
// it.
pub fn Sheet.stand_in(self, name: Str, at: Int) -> Int? {
  claim if result is some(from) {
    @uses_latest and from < at and @covered.has(from) and @amount(:figure(name, from)) is not none
  }

  claim if result is not none { @amount(:figure(name, at)) is none }

  claim if result is some(from) { not @has_a_note_after(name, from, at) }

  // No figure in the table is nearer, and it's only none if each earlier one has such a note after
  // it.
  claim if @uses_latest and @amount(:figure(name, at)) is none {
    every period in @covered.first..=@covered.last {
      if period < at and @amount(:figure(name, period)) is not none {
        if result is some(from) { period <= from } else { @has_a_note_after(name, period, at) }
      }
    }
  }

  if not @uses_latest or @amount(:figure(name, at)) is not none { return none }
  series = try @series.get(name)
  for period in reverse @covered.first..=min(at, @covered.last) {
    match series.cells.get(period) else continue {
      :number(_) => return period
      :other(note) => if note.bytes.any(byte => byte.is_digit()) { return none }
    }
  }

  none
}

spec fn Sheet.has_a_note_after(self, name: Str, from: Int, at: Int) -> Bool {
  any period in from + 1..=min(at, @covered.last) {
    @cell(:figure(name, period)) is some(:other(note))
      and any byte in note.bytes { '0' <= byte <= '9' }
  }
}

// Every period that the table has, or that the reporter says it should have.
pub fn Sheet.extent(self) -> Span { @covered.union(@stated) }

// Whether a series' figures can be divided among people. The heading that they were pasted under
// still counts once what's measured has been reworded.
pub fn Sheet.has_totals(self, name: Str) -> Bool {
  @units.kind == :total
    and not [@units.label[..], name, @units.measure[..], @pasted_units.measure[..]].any(
      heading.is_called_a_rate
    )
}

pub fn Sheet.is_dated(self) -> Bool { @cadence != :undated }

pub fn Sheet.fits(self) -> Bool {
  periods = @extent().size()
  periods <= max_periods and 1 <= @series.size <= max_cells / periods
}

pub spec fn Sheet.has_spot(self, spot: Spot) -> Bool {
  @series.has(spot.series()) and if spot is :figure(_, period) { @extent().has(period) }
}

// Does nothing if the spot is outside the table.
pub fn Sheet.set(edit self, spot: Spot, cell: Cell) {
  match spot {
    :figure(name, period) => if @extent().has(period) and edit @series.get(name) is some(series) {
      series.cells[period] = cell
      @covered = @covered.union(Span { first: period, last: period })
    }
    :population(name) => if edit @series.get(name) is some(series) { series.population = cell }
  }
}

pub fn Series.has_figures(self) -> Bool { @cells.any((_, cell) => cell is :number(_)) }

// It may still be missing, as "148k" and "n/a" are.
pub fn Series.gives_population(self) -> Bool { @population != :other("") }

pub fn Sheet.gives_populations(self) -> Bool {
  @series.any((_, series) => series.gives_population())
}

// Its populations are the other's too, blanks and all, unless the other gives none.
pub spec fn Sheet.has_figures_of(self, other: Sheet) -> Bool {
  @covered == other.covered and every spot: Spot {
    @cell(spot) == other.cell(spot) or spot is :population(_) and not other.gives_populations()
  }
}

pub spec fn Sheet.has_notes_of(self, other: Sheet) -> Bool {
  @left_out == other.left_out and @has_decimal_commas == other.has_decimal_commas
}

// Its measure and its units are those of `pasted`, or else are `earlier`'s and were typed or were
// for the same series. Neither passes for typed unless it was, so that holds for the next paste
// too.
pub spec fn Sheet.has_units_for(self, pasted: Sheet, earlier: Sheet) -> Bool {
  is_same = every name: Text { pasted.series.has(name) == earlier.series.has(name) }
  (measure, label) = (@units.measure, @units.label)
  (measure == pasted.units.measure and @is_measure_typed() == pasted.is_measure_typed()
      or measure == earlier.units.measure
        and @is_measure_typed() == earlier.is_measure_typed()
        and (is_same or earlier.is_measure_typed()))
    and (label == pasted.units.label and @is_label_typed() == pasted.is_label_typed()
      or label == earlier.units.label
        and @is_label_typed() == earlier.is_label_typed()
        and (is_same or earlier.is_label_typed()))
}

// Carries over what a reporter had filled in on the table that this one replaces.
pub fn Sheet.inherit(edit self, earlier: Sheet) {
  // An old figure never fills a gap in the new table.
  claim @has_figures_of(old self) and @has_notes_of(old self)
  claim @has_units_for(old self, earlier)

  @uses_latest = earlier.uses_latest

  // A table that shares no series with the old one is about something else.
  if not earlier.series.any((name, _) => @series.has(name)) { return }

  @inherit_units(earlier)
  keeps_populations = not @gives_populations()
  for name, before in earlier.series {
    invariant @has_figures_of(old self) and @has_notes_of(old self)
    invariant @has_units_for(old self, earlier)

    if edit @series.get(name) is some(series) {
      series.is_ranked = before.is_ranked
      if keeps_populations { series.population = before.population }
    }
  }

  if @cadence == earlier.cadence and earlier.stated != earlier.covered {
    @stated = earlier.stated
    if not @fits() { @stated = @covered }
  }
}

// A choice among the three fields of Units.
data Fields { measure: Bool, label: Bool, kind: Bool }

// What the reporter filled in is kept, and what an earlier paste gave is kept only for the same
// table. Another heading overrides both, and another symbol does so for the label and the kind.
fn Sheet.inherit_units(edit self, earlier: Sheet) {
  if @has_another_measure(earlier.pasted_units.measure) { return }

  kept = if @is_same_table(earlier) {
    Fields { measure: true, label: true, kind: true }
  } else {
    earlier.filled_in()
  }

  if kept.measure and not earlier.units.measure.is_empty() {
    (@units.measure, @typed_measure) = (earlier.units.measure, earlier.is_measure_typed())
  }

  if @has_another_symbol(earlier) { return }
  if kept.label {
    (@units.label, @typed_label) = (earlier.units.label, earlier.is_label_typed())
  }

  if kept.kind {
    @units.kind = earlier.units.kind

    // Only `pasted_units` can show that a kind wasn't the reporter's choice. So a "%" that's
    // carried over has to count as this paste's, or the next paste would keep it for any series.
    if earlier.has_pasted_percent() { @pasted_units.set_label("%") }
  }
}

// The fields that are the reporter's own. The kind is, unless a paste's "%" set it with the label.
fn Sheet.filled_in(self) -> Fields {
  Fields {
    measure: @is_measure_typed(),
    label: @is_label_typed() and not @has_pasted_percent(),
    kind: not @has_pasted_percent(),
  }
}

// Whether its units are still just the percentages that a paste's mark made them.
fn Sheet.has_pasted_percent(self) -> Bool {
  @pasted_units.kind == :percentage and @units.kind == :percentage and @units.label == "%"
}

// It has the same series, and no heading but the one that a paste gave them, however long ago.
fn Sheet.is_same_table(self, earlier: Sheet) -> Bool {
  Set.of(@series.keys()) == Set.of(earlier.series.keys())
    and (earlier.is_measure_typed() or not @has_another_measure(earlier.units.measure))
}

// A blank on either side doesn't count.
fn Sheet.has_another_measure(self, measure: Str) -> Bool {
  not @units.measure.is_empty()
    and not measure.is_empty()
    and not @units.measure.equals_no_case_ascii(measure)
}

// It has a "%" or a currency that's neither the last paste's nor in the label, as "£" is in "£m".
fn Sheet.has_another_symbol(self, earlier: Sheet) -> Bool {
  @units.label != earlier.pasted_units.label and not earlier.units.label.contains(@units.label)
}

// The periods in which a series has no number.
pub fn Sheet.gaps(self, name: Str, span: Span) -> List<Int> {
  span.periods().filter(period => @amount(:figure(name, period)) is none)
}

// The decimal places that line up all of the table's figures.
pub fn Sheet.decimals(self) -> Int {
  var most = 0
  for _, series in @series {
    for _, cell in series.cells {
      if cell is :number(number) { most = max(most, amount.decimals(number)) }
    }
  }

  most
}
