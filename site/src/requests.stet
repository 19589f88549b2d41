// The reporter's requests, which are saved in the browser as they're changed.
import json { Json }
import router
import storage
import widgets/dialog
import widgets/toasts
import ./rules/request { Claim, Request }

data Saved { requests: Map<Int, Request> = Map(), next_id: Int = 1 }

Saved is Json

live store = storage.slot("requests", Saved {})

pub live all = @store.value.requests

// Saves a new request, and goes to it.
pub fn open_new(request: Request) {
  id = @store.change(saved => {
    saved.requests[saved.next_id] = request
    saved.next_id += 1
    saved.next_id - 1
  })

  router.push("?request={id}")
}

// Does nothing if another tab has deleted the request.
pub fn change(id: Int, make_change: pure fn(edit Request)) {
  before = withdrawals(id)
  @store.change(saved => if edit saved.requests.get(id) is some(request) {
    make_change(edit request)
  })

  // The claims may be out of sight of whoever is editing the table.
  count = withdrawals(id) - before
  if count > 0 {
    toasts.show("Withdrew the approval of {count.with_noun("claim", "claims")}.", kind: :info)
  }
}

fn withdrawals(id: Int) -> Int {
  (@all.get(id) else return 0).claims.count(entry => entry.approval is :withdrawn(_))
}

// A claim that's put back has to be approved again, since the table may have changed meanwhile.
pub action remove_claim(id: Int, entry: Claim) {
  overlap if running

  cadence = @all.get(id)?.sheet.cadence
  change(id, request => request.remove(entry.id))
  if await toasts.show_with_button("Removed the claim.", "Undo") {
    change(id, request => if request.sheet.cadence == cadence { request.add(entry.statement) })
  }
}

pub action delete(id: Int, title: Text) {
  skip if running

  detail = "Its table and its claims will be gone from this browser."
  if await dialog.confirm(
    "Delete “{title}”?",
    detail: detail,
    accept: "Delete",
    is_destructive: true,
  ) {
    @store.change(saved => saved.requests.retain((other, _) => other != id))
  }
}
