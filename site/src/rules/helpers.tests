// Tables and statements for the tests of the rules.
import ../reading/table
import ./amount { Amount }
import ./sheet { Sheet }
import ./statement { Check, Interval, Lead, Number, Quote, Statement }

pub const highest = Lead { direction: :up }
pub const lowest = Lead { direction: :down }
pub const joint_highest = Lead { direction: :up, is_joint: true }

// Rows are separated by bars, to keep a table on one line.
pub fn sheet_of(text: Str) -> Sheet {
  table.read(text.replace(" | ", "\n")).sheet catch problem { panic("{problem.reason}") }
}

pub fn about(series: Str, check: Check) -> Statement { Statement { series, check } }

pub fn between(from: Int, to: Int) -> Interval { Interval { from, to } }

pub fn exactly(amount: Amount) -> Quote { Quote { number: Number { amount } } }

// The same, with "Use latest available figures" ticked.
pub fn ticked(text: Str) -> Sheet { Sheet { ..sheet_of(text), uses_latest: true } }
