// One claim, with its verdict and what the reporter can do about it.
import icons { Icon }
import widgets/menus
import ../requests
import ../rules/request { Claim, Request }
import ../rules/statement { Statement }
import ../words/finding { Finding }
import ../words/sentence
import ../words/withdrawal
import ./chart { Chart }
import ./composer { Composer }
import ./verdict { Cautions, Exhibits, Footnote, Stamp, tone }

pub view Card(id: Int, request: Request, entry: Claim, is_open: Bool, on.toggle) {
  var draft = ""
  var is_rewording = false
  live found = finding.find(entry.statement, request.sheet)

  fn begin_rewording() {
    (@draft, @is_rewording) = (@found.sentence, true)
    Window.focus("reword-{entry.id}")
  }

  fn reword(statement: Statement) {
    claim_id = entry.id
    requests.change(id, it => it.reword(claim_id, statement))
    @is_rewording = false
  }

  <li
    id="claim-{entry.id}"
    class="claim sheet {tone(@found.verdict)}"
    class.open={is_open}
    tabindex="-1"
  >
    <div class="top">
      <Stamp found={@found}/>
      if request.headline()?.id == entry.id { <span class="badge">"Headline"</span> }
      <button
        class="ghost small end"
        aria-expanded={is_open}
        aria-label="Chart for: {@found.sentence}"
        on.click={on.toggle()}
      >
        <Icon name={icons.chart_line}/>"Chart"
      </button>
      <menus.Menu class="ghost icon small" aria-label="More for: {@found.sentence}">
        view label() { <Icon name={icons.ellipsis}/> }
        <menus.MenuItem on.click={begin_rewording()}>"Reword"</menus.MenuItem>
        <menus.MenuItem
          disabled={not request.is_approved(entry)}
          on.click={requests.change(id, it => it.lead_id = entry.id)}
        >
          "Make it the headline"
        </menus.MenuItem>
        <menus.MenuItem on.click={requests.remove_claim(id, entry)}>"Remove"</menus.MenuItem>
      </menus.Menu>
    </div>
    if @is_rewording {
      <div on.keydown.escape={@is_rewording = false}>
        <Composer
          id="reword-{entry.id}"
          label="New wording"
          button="Save"
          text={edit @draft}
          sheet={request.sheet}
          on.statement={reword(value)}
        >
          <div>
            <button type="button" class="small" on.click={@is_rewording = false}>"Cancel"</button>
          </div>
        </Composer>
      </div>
    } else {
      <h3>{@found.sentence}</h3>
      <p class="reason">{@found.reason}</p>
      if entry.approval is :withdrawn(approved) {
        <p class="withdrawn">
          <strong>"Approval withdrawn. "</strong>
          {withdrawal.explain(approved, entry.statement, request.sheet)}
        </p>
      }
      if is_open {
        <Chart statement={entry.statement} sheet={request.sheet}/>
      }
      <Figures found={@found} is_open={is_open}/>
      <Footnote found={@found}/>
      <Cautions found={@found}/>
      if not @found.suggestions.is_empty() {
        <div class="suggestions">
          <p class="kicker">"The numbers do support"</p>
          for suggestion in @found.suggestions key suggestion {
            <button class="plain" on.click={reword(suggestion)}>
              <Icon name={icons.corner_down_right}/>{sentence.write(suggestion, request.sheet)}
            </button>
          }
        </div>
      }
      if @found.verdict == :confirmed {
        <Approve
          id={id}
          entry={entry}
          is_approved={request.is_approved(entry)}
          sentence={@found.sentence}
        />
      }
    }
  </li>
}

// The figures that contradict a claim are never folded away.
view Figures(found: Finding, is_open: Bool) {
  if found.verdict is :rejected(_) or is_open { <Exhibits found={found}/> }
}

view Approve(id: Int, entry: Claim, is_approved: Bool, sentence: Str) {
  fn set(is_ticked: Bool) {
    claim_id = entry.id
    requests.change(id, it => if is_ticked { it.approve(claim_id) } else { it.unapprove(claim_id) })
  }

  <label class="approve">
    <input
      type="checkbox"
      aria-label="Approve: {sentence}"
      checked={is_approved}
      on.change={set(checked)}
    />
    if is_approved { "Approved for the brief" } else { "Approve for the brief" }
  </label>
}
