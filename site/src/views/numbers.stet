// The table, with a field for each figure so that it can be corrected.
import extra/data_table
import ../requests
import ../rules/evidence { gather }
import ../rules/judge { culprits }
import ../rules/sheet { Cell, Sheet, Spot }
import ../rules/statement { Statement }
import ../words/figures
import ../words/layout
import ./columns
import ./field { Field }

// The figures that `statement` depends on are marked, and so are any that contradict it.
pub view Numbers(id: Int, sheet: Sheet, statement: Statement?, has_rates: Bool) {
  live used =
    Set.of(statement.map(it => gather(it, sheet).readings().map(reading => reading.spot)) else [])
  live against = Set.of(statement.map(it => contradicting(it, sheet)) else [])
  live shown = layout.lay_out(sheet, has_rates)
  live table = data_table.table(
    @shown.lines,
    line => line.label,
    columns.fitted(@shown.headings, @shown.lines.map(line => [line.label].list() + line.cells)),
    is_paged: false,
  )

  fn save(spot: Spot, text: Str) {
    cell = Cell(text)
    requests.change(id, request => request.set_cell(spot, cell))
  }

  <data_table.Table table={@table} label="The numbers" class="numbers pin-first" cards={false}>
    view cell(line, position) {
      column = columns.position_of(position) - 1
      if @shown.spots.get(line.number)?.get(column) is some(spot) {
        text = line.cells.get(column) else ""
        is_needed = spot is :figure(_, _) or text != ""
        <Field
          class="figure"
          id="cell-{line.number}-{column}"
          aria-label={figures.capitalized(figures.name_of(spot, sheet))}
          class.missing={is_needed and sheet.amount(spot) is none}
          class.used={@used.has(spot)}
          class.against={@against.has(spot)}
          placeholder={if is_needed { "missing" } else { "optional" }}
          autocomplete="off"
          saved={text}
          on.typed={save(spot, value)}
          on.keydown.up.prevent={Window.focus("cell-{line.number - 1}-{column}")}
          on.keydown.down.prevent={Window.focus("cell-{line.number + 1}-{column}")}
        />
      } else {
        {line.label}
      }
    }
  </data_table.Table>
  <p class="legend">
    if not @used.is_empty() { <span><i class="used"></i>"Used by the charted claim"</span> }
    if not @against.is_empty() { <span><i class="against"></i>"Contradicts it"</span> }
    <span class="end">"Click a figure to correct it"</span>
  </p>
  for at, note in layout.paste_notes(sheet) key at { <p class="paste-note">{note}</p> }
}

fn contradicting(statement: Statement, sheet: Sheet) -> List<Spot> {
  culprits(statement, sheet).flat_map(entry => entry.readings()).map(reading => reading.spot)
}
