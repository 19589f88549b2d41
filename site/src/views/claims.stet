// The list of claims, under the field that adds to it.
import ../reading/growth
import ../requests
import ../rules/amount
import ../rules/request { Request }
import ../rules/sheet { Sheet }
import ../rules/statement { Statement }
import ../words/figures { with_symbol }
import ./card { Card }
import ./composer { Composer }

// `open` is the claim whose chart and rows are showing.
pub view Claims(id: Int, request: Request, edit open: Int?) {
  var text = ""

  fn add(statement: Statement) {
    requests.change(id, it => it.add(statement))
    @text = ""
    @open = requests.all.get(id)?.claims.first_where(entry => entry.statement == statement)?.id
  }

  <Composer
    id="new-claim"
    label="New claim"
    button="Add claim"
    text={edit @text}
    sheet={request.sheet}
    on.statement={add(value)}
  >
    if @text.is_blank() {
      <div class="starters">
        <span class="muted">"Try"</span>
        for words in starters(request.sheet) {
          <button
            type="button"
            class="small"
            on.click={
              @text = "{subject(request.sheet)} {words}"
              Window.focus("new-claim")
            }
          >
            {words}
          </button>
        }
      </div>
    }
  </Composer>
  if request.claims.is_empty() {
    <p class="empty">
      "What should the chart show? Add each claim that the headline or the story makes, and it's tested against your table."
    </p>
  }
  <ul class="claims" tabindex="-1">
    for entry in request.claims.reversed() {
      <Card
        id={id}
        request={request}
        entry={entry}
        is_open={@open == entry.id}
        on.toggle={@open = if @open == entry.id { none } else { entry.id }}
      />
    }
  </ul>
}

fn first_name(sheet: Sheet) -> Text { sheet.series.keys().first() else "" }

// What a starting point is about. In a table of growth, it has to say so.
fn subject(sheet: Sheet) -> Text {
  name = first_name(sheet)
  if growth.is_measured(name, sheet) and not growth.is_said(name) { "{name} growth" } else { name }
}

// The kinds of claim that this table could bear out.
fn starters(sheet: Sheet) -> List<Text> {
  var found = List<Text>()
  if sheet.extent().size() > 1 {
    found.extend(["doubled", "rose 10%", "highest in ten years"])
    found.push(
      if sheet.series.size > 1 { "grew fastest" } else { "rose every {sheet.cadence.noun}" }
    )
  }

  if sheet.series.size > 1 { found.push("ranked highest") }
  if sheet.series.size > 1 and sheet.has_totals(first_name(sheet)) and found.size == 1 {
    found.push("ranked lowest per person")
  }

  // With its commas, the figure can't be taken for a year.
  if sheet.amount(:figure(first_name(sheet), sheet.stated.last)) is some(latest) {
    found.push("stood at {with_symbol(amount.write(latest), sheet.units)}")
  }

  found
}
