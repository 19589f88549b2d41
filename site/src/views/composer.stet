// The field that a claim is typed into. It gives the verdict before the claim is added.
import ../reading/headline { Heard }
import ../rules/sheet { Sheet }
import ../rules/statement { Statement }
import ../words/figures { listed }
import ../words/finding
import ./verdict { Stamp, tone }

type Attempt = blank | unclear(Text) | read(Heard)

// `text` belongs to the caller, so that it can offer starting points.
pub view Composer(
  id: HtmlName,
  label: Str,
  button: Str,
  edit text: Text,
  sheet: Sheet,
  on.statement: Statement,
  children: view(),
) {
  live attempt = try_reading(@text, sheet)

  <form class="composer" on.submit={if @attempt is :read(heard) { on.statement(heard.statement) }}>
    <div class="entry">
      <input
        id={id}
        aria-label={label}
        value={edit @text}
        autocomplete="off"
        placeholder="Type a headline claim"
      />
      <button class="primary" disabled={@attempt is not :read(_)}>{button}</button>
    </div>
    <div class="preview" role="status">
      match @attempt {
        :blank => {}
        :unclear(reason) => <p class="muted">{reason}</p>
        :read(heard) => {
          found = finding.find(heard.statement, sheet)
          <div class="heard {tone(found.verdict)}">
            <p><span class="muted">"Read as "</span><strong>{found.sentence}</strong></p>
            <Stamp found={found}/>
            if not heard.unchecked.is_empty() {
              <p class="unchecked">{not_checked(heard.unchecked)}</p>
            }
            <p class="reason">{found.reason}</p>
          </div>
        }
      }
    </div>
    children()
  </form>
}

fn try_reading(text: Str, sheet: Sheet) -> Attempt {
  if text.is_blank() { return :blank }
  :read(headline.read(text, sheet) catch problem { return :unclear(problem.reason) })
}

fn not_checked(words: [Text]) -> Text {
  lead = if words is [only] and not only.has(' ') {
    "This word wasn't"
  } else {
    "These words weren't"
  }

  "{lead} checked: {listed(words.map(word => "“{word}”"), most: words.size)}."
}
