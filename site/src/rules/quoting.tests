import ../words/finding
import ../words/sentence
import ./amount { Amount }
import ./helpers { about, exactly, sheet_of }
import ./judge { judge }
import ./sheet { Sheet }
import ./statement { Bound }

fn holds(cell: Str, quote: Quote) -> Bool {
  judge(about("A", :level(2024, quote)), sheet_of("Year,A | 2024,{cell}")) == :confirmed
}

fn rounds_to(cell: Str, said: Amount) -> Bool { holds(cell, exactly(said)) }

test rounds_to {
  "860.5", 861       => true
  "861.4999", 861    => true
  "861.5", 861       => false
  "-2.5", -3         => true
  "-2.5", -2         => false
  "2.5", -2.5        => false
  "-0.4999", 0       => true
  "0.5", 0           => false
  "-0.5", 0          => false
  "6140000", 6100000 => false
}

fn is_900(cell: Str, bound: Bound) -> Bool { holds(cell, Quote { ..exactly(900), bound }) }

test is_900 {
  "810", :hedged(:nearly)    => true
  "809", :hedged(:nearly)    => false
  "900", :hedged(:nearly)    => false
  "990", :hedged(:about)     => true
  "991", :hedged(:about)     => false
  "900", :hedged(:at_least)  => true
  "900", :hedged(:more_than) => false
  "899.9", :under            => true
  "900", :under              => false
}

test "6.1 million runs from 6,050,000 to just under 6,150,000" {
  quote = Quote { number: Number { amount: 6.1, magnitude: :million } }
  expect ["6049999.9", "6050000", "6149999.9", "6150000"].map(cell => holds(cell, quote))
    == [false, true, true, false]
}

test "a plain figure holds just if the page would write the real one that way" (
  real: i16,
  miss: i8,
) {
  (places, units) = (each(0, 1, 2), Int(real) * 50)
  written = amount.write_ratio(units, amount.one, places)
  near = amount.read(written) else panic("it's a number")
  said = Amount.units(near.units + Int(miss) % 2 * 10.pow(4 - places))
  min_decimals = amount.padding(said, places) else panic("it has few places")
  expect holds(amount.write(Amount.units(units)).replace(",", ""), Quote {
    number: Number { amount: said, min_decimals },
  }) == (said == near)
}

// The verdict's reason, its cautions and what's offered in its place.
fn told(heading: Str, cell: Str, number: Number) -> List<Text> {
  sheet = sheet_of("Year,{heading} | 2023,1 | 2024,{cell}")
  found = finding.find(about(heading, :level(2024, Quote { number })), sheet)
  [found.reason].list() + found.cautions + found.suggestions.map(it => sentence.write(it, sheet))
}

test "a wrong figure is shown beside the right one, which is offered in the same unit" {
  expect told("A", "861.2", Number { amount: 860 })
    == ["It was 861.2 in 2024, which isn't 860.", "A stood at 861.2 in 2024"]
  expect told("A (thousands)", "6140", Number { amount: 6.1, min_decimals: 2, magnitude: :million })
    == [
      "It was 6,140 thousand in 2024, which isn't 6.10 million.",
      "A (thousands) stood at 6.14 million in 2024",
    ]
  expect told("A", "1400000", Number { amount: 2, magnitude: :million })[1]
    == "A stood at 1.4 million in 2024"
  expect told("A", "7", Number { amount: 2, magnitude: :billion })[1] == "A stood at 7 in 2024"
  expect told("A", "", Number { amount: 2 }) == ["A has no figure for 2024."]
}

test "a figure that rounding stretches by over a tenth is cautioned" {
  expect told("A", "1400000", Number { amount: 1, magnitude: :million })[1]
    == "This holds only by rounding. The figure in 2024 is 1,400,000."
  expect told("A", "-1.1", Number { amount: -1 }) == ["It was -1.1 in 2024."]
}

test "whatever figure is wrong, a right one is offered" (real: Amount, quote: Quote) {
  (heading, people) = (each("A", "A (billions)"), each("0.0001", "70", "99999999999999"))
  sheet =
    sheet_of("Year,{heading} | 2024,{amount.write(real).replace(",", "")} | Population,{people}")
  found = finding.find(about(heading, :level(2024, quote)), sheet)
  expect found.suggestions.size == if found.verdict == :confirmed { 0 } else { 1 }
}

// Why a rise above 10 is rejected, or else its verdict.
fn past_ten(before: Str, after: Str) -> Text {
  sheet = sheet_of("Year,A | 2022,1 | 2023,{before} | 2024,{after}")
  found = finding.find(about("A", :crossing(2024, :up, Number { amount: 10 })), sheet)
  if found.verdict is :rejected(_) { found.reason } else { found.label }
}

test past_ten {
  "10", "11" => "Checks out"
  "9", "10"  => "It was 10 in 2024, which isn't above 10."
  "11", "12" => "It was 11 in 2023, which is already above 10."
  "11", "9"  => "It was 11 in 2023, which is already above 10. It was 9 in 2024, which isn't above 10."
  "", "11"   => "Missing figures"
  "9", ""    => "Missing figures"
  "", "9"    => "It was 9 in 2024, which isn't above 10."
  "11", ""   => "It was 11 in 2023, which is already above 10."
}

// The verdict on a rate per 1,000 people, in a table where 90 is shared among that many.
fn per_thousand(units: Units, people: Str, said: Amount) -> Text {
  sheet = Sheet { ..sheet_of("Year,A | 2024,90 | Population,{people}"), units }
  found = finding.find(about("A", :level(2024, Quote { ..exactly(said), per: 1000 })), sheet)
  "{found.label}: {found.reason}"
}

test per_thousand {
  Units {}, "7000", 13                     => "Checks out: It was 90 in 2024 for a population of 7,000, or 12.9 per 1,000 people."
  Units {}, "7000", 12.85                  => "Wrong figure: It was 90 in 2024 for a population of 7,000, or 12.86 per 1,000 people, which isn't 12.85 per 1,000 people."
  Units { label: "£m" }, "9000000", 10_000 => "Checks out: It was 90 million in 2024 for a population of 9,000,000, or 10,000.0 per 1,000 people."
  Units {}, "", 13                         => "Missing figures: The table has no population for A."
  Units {}, "0", 13                        => "Can't be checked: This means dividing by the population of A, which isn't above zero."
  Units { label: "per 1,000" }, "7000", 90 => "Checks out: It was 90 in 2024."
}

test "figures that are already some other rate aren't divided again" {
  units = each(
    Units { label: "per 100,000 people" },
    Units { measure: "deaths per 1,000 births" },
    Units { kind: :average },
  )
  expect per_thousand(units, "1000", 90).starts_with("Can't be checked: These figures are already")
}
