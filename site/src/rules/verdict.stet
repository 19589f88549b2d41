// What the numbers have to say about a statement.
import ./evidence { Entry }

// A statement is `unconfirmed` if the table neither shows it nor contradicts it. The entries with a
// doubt are the ones that couldn't be used.
pub type Verdict = confirmed | rejected(Objection) | unconfirmed(Doubt, List<Entry>)

// The figures that contradict a statement. It can't be rejected without at least `subject`.
pub data Objection { fault: Fault, subject: Entry, others: List<Entry> = [] }

pub type Fault =
  | beaten
  | tied
  | not_tied
  | reversed_per_person
  | wrong_direction
  | wrong_size
  | points_called_percent
  | percent_called_points
  | not_percentages
  | wrong_figure
  | not_crossed

// `bad_base` is a starting figure or a population that isn't above zero, so nothing can be divided
// by it.
pub type Doubt = missing | bad_base | no_rivals | not_totals

pub fn reject(fault: Fault, subject: Entry, others: List<Entry> = []) -> Verdict {
  :rejected(Objection { fault, subject, others })
}

// Says why these entries can't be used.
pub fn doubt(entries: List<Entry>) -> Verdict {
  :unconfirmed(
    if entries.any(entry => not entry.is_complete()) { :missing } else { :bad_base },
    entries,
  )
}

// The verdict on two parts of one claim. A rejection counts for more than a doubt.
pub fn Verdict.along_with(self, other: Verdict) -> Verdict {
  if self is :rejected(_) or other == :confirmed { return self }
  if self == :confirmed or other is :rejected(_) { other } else { self }
}

pub fn Objection.entries(self) -> List<Entry> {
  claim result.first() == @subject and every entry in @others { result.has(entry) }

  [@subject].list() + @others
}

// The entries to point at. In a ranking those are the rivals, and not the claim's own figure.
pub fn Objection.culprits(self) -> List<Entry> {
  if @fault is :beaten | :tied | :not_tied | :reversed_per_person { @others } else { @entries() }
}
