// The box that a table is pasted into. It says how the table was read before anything is done with
// it.
import uploads
import ../reading/table { Pasted }
import ../rules/sheet { Sheet }
import ../words/figures { listed }
import ../words/layout

type Attempt = blank | unreadable(Text) | read(Pasted)

const sample = "Year\tNorthgate\tHarbor\n2022\t655\t402\n2023\t790\t455\n2024\t861\t498\nPopulation\t148,000\t61,500"

// Far more than the largest table that fits.
const max_file_bytes = 2_000_000

pub view PasteForm(button: Str, on.table: Sheet, children: view(Sheet), other_buttons: view()) {
  var text = ""
  var file_problem: Text? = none
  live attempt = try_reading(@text)

  action open(file: File) {
    restart if running

    found = if Files.size(file) <= max_file_bytes { await Files.read_text(file) } else { none }
    @text = found else ""
    @file_problem = if found is none {
      "That isn't a small CSV file in UTF-8. Open it in a spreadsheet, and paste its cells."
    } else {
      none
    }
  }

  <form class="paste" on.submit={if @attempt is :read(pasted) { on.table(pasted.sheet) }}>
    <label>
      "Paste your table"
      <textarea
        value={edit @text}
        on.input={@file_problem = none}
        placeholder={sample}
        rows="7"
        wrap="off"
        spellcheck="false"
        autofocus
      ></textarea>
    </label>
    <div class="reading" role="status">
      match @attempt {
        :blank => <p class="muted">
          {
            @file_problem
              else "Straight from a spreadsheet, with its headings. Years can run down or across."
          }
        </p>
        :unreadable(reason) => <p class="danger">{reason}</p>
        :read(pasted) => {
          <p><strong>{summary(pasted.sheet)}</strong></p>
          children(pasted.sheet)
          for at, note in pasted.notes + layout.gaps(pasted.sheet) key at {
            <p class="muted">{note}</p>
          }
        }
      }
    </div>
    <footer>
      other_buttons()
      <uploads.FileButton
        accept=".csv,.tsv,.txt"
        multiple={false}
        on.files={for file in value { open(file) }}
      >
        "Open a CSV file"
      </uploads.FileButton>
      <button class="primary" disabled={@attempt is not :read(_)}>{button}</button>
    </footer>
  </form>
}

fn try_reading(text: Str) -> Attempt {
  if text.is_blank() { return :blank }
  :read(table.read(text) catch problem { return :unreadable(problem.reason) })
}

fn summary(sheet: Sheet) -> Text {
  names = listed(sheet.series.keys())
  if not sheet.is_dated() { return "{sheet.units.measure} for {names}." }
  "{names}, by {sheet.cadence.noun}, for {sheet.cadence.span_label(sheet.covered.first, sheet.covered.last)}."
}
