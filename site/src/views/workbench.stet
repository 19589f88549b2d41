// The reporter's side of a request: the numbers on the left, and the claims about them on the
// right.
import widgets/dialog
import ../requests
import ../rules/request { Request }
import ../rules/sheet { Sheet }
import ./about { About, LatestBox, RankedMenu }
import ./claims { Claims }
import ./numbers { Numbers }
import ./paste { PasteForm }

pub view Workbench(id: Int, request: Request) {
  var is_pasting = false
  var open = request.claims.last()?.id

  fn replace_table(pasted: Sheet) {
    requests.change(id, it => it.replace_table(pasted))
    @is_pasting = false
  }

  <div class="workbench">
    <div class="facts">
      <section>
        <header>
          <h2 data-step="1">"The numbers"</h2>
          if request.sheet.series.size > 1 { <RankedMenu id={id} sheet={request.sheet}/> }
          <button class="ghost small" on.click={@is_pasting = true}>"Paste a new table"</button>
        </header>
        <Numbers
          id={id}
          sheet={request.sheet}
          statement={request.claims.first_where(entry => entry.id == @open)?.statement}
          has_rates={request.has_rates()}
        />
        if request.sheet.is_dated() { <LatestBox id={id} sheet={request.sheet}/> }
      </section>
      <section>
        <header><h2 data-step="2">"What they are"</h2></header>
        <About id={id} sheet={request.sheet} details={request.details}/>
      </section>
    </div>
    <section>
      <header><h2 data-step="3">"What the chart should say"</h2></header>
      <Claims id={id} request={request} open={edit @open}/>
    </section>
  </div>
  if @is_pasting {
    <dialog.Dialog aria-label="Paste a new table" class="roomy" on.close={@is_pasting = false}>
      <h2>"Paste a new table"</h2>
      <p class="muted">
        "A claim keeps its approval only if its figures are the same in the new one."
      </p>
      <PasteForm button="Replace the table" on.table={replace_table(value)}>
        view other_buttons() {
          <button type="button" class="ghost" on.click={@is_pasting = false}>"Cancel"</button>
        }
        view children(pasted) {
          if pasted.cadence != request.sheet.cadence and not request.claims.is_empty() {
            <p class="danger">
              "This table's periods are of another kind, so your claims will be removed."
            </p>
          }
          if request.sheet.gives_populations() and not pasted.gives_populations() {
            <p class="muted">"It has no populations, so each place keeps the one that it had."</p>
          }
        }
      </PasteForm>
    </dialog.Dialog>
  }
}
