// Works out the rough bar charts for a claim that ranks one series against the others, or quotes a
// figure that a line wouldn't show. Positions are percentages of the plot's width.
import ../rules/contest
import ../rules/evidence { Entry, gather }
import ../rules/judge { judge }
import ../rules/sheet { Sheet }
import ../rules/statement { Statement }
import ../words/exhibit
import ../words/figures { capitalized }

const max_bars = 8

// `unshown` counts the series that there's no room for.
pub data Panel { title: Text, bars: List<Bar>, unshown: Int }

// `mark` follows the name of a stand-in, and is otherwise empty.
pub data Bar { name: Text, mark: Text, label: Text, left: F64, width: F64, role: Role }

pub type Role = subject | against | other

pub fn are_needed(statement: Statement, sheet: Sheet) -> Bool {
  statement.check is :fastest(_, _) | :rank(_, _, _)
    or statement.check is :level(_, _)
      and (not sheet.is_dated() or gather(statement, sheet).subject.base is not none)
}

// A ranking that has to hold both ways gets a panel for each, so that a reversal can be seen. So
// does a figure that it quotes and isn't ranked by.
pub fn panels(statement: Statement, sheet: Sheet) -> List<Panel> {
  evidence = gather(statement, sheet)

  // A rival that's already a rate isn't divided, so it has no bar among those that are.
  var groups: List<List<Entry>> = [
    evidence.entries().filter(entry => (entry.base is none) == (evidence.subject.base is none)),
  ]
  if statement.check is :rank(_, :unsaid, _) and evidence.subject.base is not none {
    groups.insert(0, evidence.entries().map(entry => entry.without_base()))
  }

  if statement.check is :rank(_, _, _)
      and evidence.last?.entry is some(quoted)
      and groups.all(entries => entries[0] != quoted) {
    groups.push([quoted])
  }

  groups.map(entries => panel(statement, entries, sheet))
}

fn panel(statement: Statement, entries: [Entry], sheet: Sheet) -> Panel {
  style = figures.style_for(statement.check, entries, sheet, rate: statement.rate())
  culprits: List<Entry> = if judge(statement, sheet) is :rejected(objection) {
    objection.culprits()
  } else {
    []
  }

  // The claim's own bar is shown however far down it comes.
  ordered = exhibit.ranked(statement.check, entries, style)
  var shown = ordered[..min(max_bars, ordered.size)].list()
  if not shown.has(entries[0]) { shown[max_bars - 1] = entries[0] }

  lengths = shown.map(entry => length_of(entry, style) else 0.0)
  (low, high) = (min(lengths.min() else 0.0, 0.0), max(lengths.max() else 0.0, 0.0))
  scale = if high > low { 100.0 / (high - low) } else { 0.0 }
  bars = List.filled_by(shown.size, at => Bar {
    name: shown[at].figure.spot.series(),
    mark: figures.mark(shown[at].figure, sheet),
    label: if shown[at].is_complete() { style.result(shown[at]) } else { "missing" },
    left: (min(lengths[at], 0.0) - low) * scale,
    width: lengths[at].abs() * scale,
    role: if shown[at] == entries[0] {
      :subject
    } else if culprits.has(shown[at]) {
      :against
    } else {
      :other
    },
  })

  Panel { title: title_of(entries[0], style, sheet), bars, unshown: entries.size - shown.size }
}

// A figure, a rate, or a change as a fraction of where it began.
fn length_of(entry: Entry, style: figures.Style) -> F64? {
  score = try contest.score(entry, style.magnitudes)
  ratio = F64(score.top_in_full()) / F64(score.bottom)
  if entry.base?.spot is some(:figure(_, _)) { ratio - 1.0 } else { ratio }
}

fn title_of(subject: Entry, style: figures.Style, sheet: Sheet) -> Text {
  period = figures.period_of(subject.figure.spot, sheet)
  when = if sheet.is_dated() { ", {period}" } else { "" }
  is_total = sheet.has_totals(subject.figure.spot.series())
  base = subject.base else return if is_total { "In total{when}" } else { period }
  if base.spot is :population(_) { return "{capitalized(style.per_people())}{when}" }
  "Change from {figures.period_of(base.spot, sheet)} to {period}"
}
