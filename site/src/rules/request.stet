// A chart request: the table, the claims about it, and which of those have been approved.
import json { Json }
import ./amount { Amount }
import ./evidence { Entry, Evidence, Reading, gather }
import ./judge { judge }
import ./promises {
  depends_on, evidence_has_every_dependency, evidence_is_from_the_table, is_in, plays_no_part,
}
import ./sheet { Cell, Sheet, Spot }
import ./stand_in_promises { needs_stand_ins, only_a_stand_in_tells, with_box }
import ./statement { Statement }

// An approval is of particular figures, so it keeps them. Once it's withdrawn, they show what
// changed.
pub type Approval = pending | given(Evidence) | withdrawn(Evidence)

pub data Claim { key id: Int, statement: Statement, approval: Approval = :pending }

// What no verdict depends on. `as_of` is the period of a table that has no dates in it.
pub data Details {
  story: Text = "",
  source: Text = "",
  as_of: Text = "",
  reporter: Text = "",
  deadline: Text = "",
  notes: Text = "",
}

// Only this file can write the table or the claims, and `revise` is the one way to change the
// table.
pub type Request {
  pub readonly sheet: Sheet,
  pub readonly claims: List<Claim> = [],
  pub details: Details = Details {},
  // The claim that the reporter has chosen as the headline.
  pub lead_id: Int? = none,
  next_id: Int = 1,
}
  // This binds every way of changing a request, including one that's added later. Only `approve`
  // makes a claim approved, and it leaves the table alone.
  claim every method except [approve] {
    every entry in @claims {
      if stands(entry, @sheet) { (old @claims).has(entry) and stands(entry, old @sheet) }
    }
  }

// Its approval was given on just the figures that this table has.
spec fn stands(entry: Claim, sheet: Sheet) -> Bool {
  entry.approval is :given(evidence) and evidence == gather(entry.statement, sheet)
}

// So a claim that's still approved after a change has had none of its numbers changed.
pub proof fn an_approval_pins_its_numbers(entry: Claim, before: Sheet, after: Sheet, spot: Spot) {
  claim if stands(entry, before) and stands(entry, after) {
    after.units == before.units
      and if depends_on(entry.statement, before, spot) {
        after.amount(spot) == before.amount(spot) or plays_no_part(spot, after)
      }
  }

  evidence_has_every_dependency(entry.statement, before, after, spot)
}

pub Request is Json

pub fn Request.new(sheet: Sheet) -> Request { Request { sheet } }

// A saved request or a link may have been altered, so the record of an approval isn't enough.
pub fn Request.is_approved(self, entry: Claim) -> Bool {
  claim result == (stands(entry, @sheet) and judge(entry.statement, @sheet) == :confirmed)
  claim if result {
    entry.approval is :given(evidence) and is_current(evidence, @sheet)
  }

  proof evidence_is_from_the_table(entry.statement, @sheet)
  entry.approval == :given(gather(entry.statement, @sheet))
    and judge(entry.statement, @sheet) == :confirmed
}

spec fn is_current(evidence: Evidence, sheet: Sheet) -> Bool {
  is_in(sheet, evidence.subject)
    and (every entry in evidence.others { is_in(sheet, entry) })
    and (if evidence.first?.entry is some(entry) { is_in(sheet, entry) })
    and (if evidence.last?.entry is some(entry) { is_in(sheet, entry) })
}

spec fn rests_on(evidence: Evidence, spot: Spot, amount: Amount?) -> Bool {
  reading = Reading { spot, amount }
  evidence.subject.figure == reading
    or evidence.subject.base == reading
    or (any entry in evidence.others {
      Reading { ..entry.figure, stands_for: none } == reading or entry.base == reading
    })
    or has_reading(evidence.first?.entry, reading)
    or has_reading(evidence.last?.entry, reading)
}

spec fn has_reading(quoted: Entry?, reading: Reading) -> Bool {
  quoted is some(entry) and (entry.figure == reading or entry.base == reading)
}

// Takes a changed table, and withdraws each approval that rested on something that's changed.
pub fn Request.revise(edit self, take sheet: Sheet) {
  claim @sheet == sheet and @claims.size == old @claims.size
  claim every i, before in old @claims { @claims[i] == reviewed(before, old @sheet, sheet) }

  // No approval is left standing on a number that the table no longer has.
  claim every after in @claims {
    if after.approval is :given(evidence) { is_current(evidence, sheet) }
  }

  @claims = @claims.map(entry => reviewed(entry, @sheet, sheet))
  @sheet = sheet
}

// An approval from a link may not have fitted the earlier table, and an edit mustn't bring it to
// life.
fn reviewed(entry: Claim, earlier: Sheet, sheet: Sheet) -> Claim {
  claim result.id == entry.id and result.statement == entry.statement
  claim result.approval
    == if entry.approval is :given(evidence)
        and not (stands(entry, earlier) and stands(entry, sheet)) {
          :withdrawn(evidence)
        } else {
          entry.approval
        }

  claim if result.approval is :given(evidence) { is_current(evidence, sheet) }

  proof evidence_is_from_the_table(entry.statement, sheet)
  :given(evidence) = entry.approval else return entry
  if evidence == gather(entry.statement, sheet) and evidence == gather(entry.statement, earlier) {
    entry
  } else {
    Claim { ..entry, approval: :withdrawn(evidence) }
  }
}

pub fn Request.set_cell(edit self, spot: Spot, cell: Cell) {
  claim every other: Spot {
    @sheet.cell(other)
      == if other == spot and (old @sheet).has_spot(spot) {
        some(cell)
      } else {
        old @sheet.cell(other)
      }
  }

  // To change a number withdraws each approval that was given on it.
  claim every i, before in old @claims {
    if before.approval is :given(evidence)
        and rests_on(evidence, spot, old @sheet.amount(spot))
        and @sheet.amount(spot) != old @sheet.amount(spot) {
      @claims[i].approval == :withdrawn(evidence)
    }
  }

  claim every i, before in old @claims {
    if stands(before, old @sheet) and stands(before, @sheet) { @claims[i] == before }
  }

  var sheet = @sheet
  sheet.set(spot, cell)
  @revise(sheet)
}

// Ticks or unticks "Use latest available figures".
pub fn Request.set_uses_latest(edit self, uses_latest: Bool) {
  claim identical(@sheet, Sheet { ..old @sheet, uses_latest })
  claim @claims.size == old @claims.size
  claim every i, before in old @claims { @claims[i] == reviewed(before, old @sheet, @sheet) }

  @revise(Sheet { ..@sheet, uses_latest })
}

// That withdraws an approval exactly when its claim gains or loses a stand-in.
pub proof fn the_box_withdraws(entry: Claim, sheet: Sheet) {
  spec after = reviewed(entry, sheet, with_box(sheet, not sheet.uses_latest))
  claim if stands(entry, sheet) {
    if needs_stand_ins(entry.statement, sheet) {
      after.approval is :withdrawn(_)
    } else {
      after == entry
    }
  }

  only_a_stand_in_tells(entry.statement, sheet)
}

// Takes a fresh paste of the table, and keeps what the reporter had added to the old one. A claim
// about years means nothing in a table of months, so a change of cadence drops the claims.
pub fn Request.replace_table(edit self, take pasted: Sheet) {
  claim @sheet.has_figures_of(old pasted) and @sheet.has_notes_of(old pasted)
  claim @sheet.has_units_for(old pasted, old @sheet)
  claim every after in @claims {
    if after.approval is :given(evidence) { is_current(evidence, @sheet) }
  }

  if pasted.cadence != @sheet.cadence { @claims.clear() }
  pasted.inherit(@sheet)
  @revise(pasted)
}

// Whatever is done to one claim, each of the others is still there, with its approval.
spec fn Request.keeps_the_rest(self, earlier: [Claim], id: Int) -> Bool {
  every before in earlier { before.id == id or @claims.has(before) }
}

// Returns the claim's id. To make the same claim twice adds nothing.
pub fn Request.add(edit self, statement: Statement) -> ignorable Int {
  if @claims.first_where(entry => entry.statement == statement) is some(same) { return same.id }
  @claims.push(Claim { id: @next_id, statement })
  @next_id += 1
  @next_id - 1
}

// A new wording needs a new approval. If another claim already says this, this one goes.
pub fn Request.reword(edit self, id: Int, statement: Statement) {
  claim @keeps_the_rest(old @claims, id)

  at = @position(id) else return
  if @claims[at].statement == statement { return }
  if @claims.any(entry => entry.statement == statement) {
    @remove(id)
  } else {
    @claims[at] = Claim { id, statement }
  }
}

pub fn Request.remove(edit self, id: Int) {
  claim @keeps_the_rest(old @claims, id)

  @claims.retain(entry => entry.id != id)
}

// Does nothing unless the numbers confirm the claim.
pub fn Request.approve(edit self, id: Int) {
  claim @sheet == old @sheet and @claims.size == old @claims.size
  claim every i, before in old @claims {
    if before.id == id and judge(before.statement, @sheet) == :confirmed {
      @is_approved(@claims[i])
    } else {
      @claims[i] == before
    }
  }

  sheet = @sheet
  @claims = @claims.map(entry => {
    if entry.id != id or judge(entry.statement, sheet) != :confirmed { return entry }
    Claim { ..entry, approval: :given(gather(entry.statement, sheet)) }
  })
}

pub fn Request.unapprove(edit self, id: Int) {
  claim @keeps_the_rest(old @claims, id)

  @claims[@position(id) else return].approval = :pending
}

pub fn Request.approved(self) -> List<Claim> { @claims.filter(entry => @is_approved(entry)) }

// Unless an approved claim has been chosen, it's the earliest that's approved.
pub fn Request.headline(self) -> Claim? {
  claim if result is some(entry) { @is_approved(entry) }

  approved = @approved()
  approved.first_where(entry => entry.id == @lead_id) else approved.first()
}

pub fn Request.has_rates(self) -> Bool { @claims.any(entry => entry.statement.rate() is not none) }

pub fn Request.title(self) -> Text {
  if not @details.story.is_blank() { return @details.story.trim() }
  if @sheet.units.measure.is_blank() { "Untitled request" } else { @sheet.units.measure.trim() }
}

// Whether a request from outside is one that's safe to draw and to go on editing.
pub fn Request.is_sound(self) -> Bool {
  ids = @claims.map(entry => entry.id)
  @sheet.fits() and Set.of(ids).size == ids.size and ids.all(id => id < @next_id)
}

fn Request.position(self, id: Int) -> Size? { @claims.find_where(entry => entry.id == id) }
