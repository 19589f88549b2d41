import ../reading/samples
import ../rules/amount { Amount }
import ../rules/helpers { about, between, highest, sheet_of }
import ../rules/statement { Check, Hedge, Scale, Stated }
import ./finding

fn cautions(text: Str, check: Check) -> List<Text> {
  found = finding.find(about("A", check), sheet_of(text))
  expect found.verdict == :confirmed
  found.cautions
}

test "a plain claim on a full table needs no caution" {
  expect cautions(
    "Year,A | 2020,100 | 2021,150 | 2022,205",
    :multiple(between(2020, 2022), :plain, :doubled),
  ) == []
  expect cautions("City,2024,Population | A,9,5 | B,4,5", :rank(2024, :unsaid, highest)) == []
}

test "a change is flagged for a gap, a handy start, a small base and understatement" {
  expect cautions(
    "Year,A | 2019,30 | 2020,10 | 2022,32",
    :multiple(between(2020, 2022), :plain, :doubled),
  )
    == [
      "This understates it. “More than tripled” is nearer.",
      "There's no figure for 2021, so the line has a gap.",
      "2020 is the lowest year in the table, so starting there flatters the rise.",
      "It starts from only 10, so a few more or fewer would change the percentage a lot.",
    ]
}

test "a percent of a percentage comes with its points" {
  check =
    Check.change(between(2020, 2021), :up, Stated { hedge: :plain, amount: 50, scale: :percent })
  expect cautions("Year,A | 2020,4% | 2021,6%", check)[0]
    .ends_with("The change is 2 percentage points.")
}

test "a record says where the table begins, and whether it still stands" {
  expect cautions("Year,A | 2020,1 | 2021,5 | 2022,5 | 2023,6", :record(2021, :ever, highest)) == [
    "The table begins in 2020. It's only a record if the source has nothing earlier.",
    "It has since been beaten by 2023 (6).",
  ]
}

test "a ranking says how it would look another way, and who's left out" {
  expect cautions(
    "City,2024,Population | A,90,9 | B,40,2 | Total,130,11",
    :rank(2024, :in_total, highest),
  )
    == [
      "The ranking is different per person. A (10.0 per person) is beaten by B (20.0 per person).",
      "The ranking leaves out Total.",
    ]
  expect cautions("City,2024 | A,9 | B,4", :rank(2024, :unsaid, highest))[0]
    .starts_with("Without every population")
  expect cautions(
    "Year,A,B | 2020,100,1000 | 2021,150,1200",
    :fastest(between(2020, 2021), highest),
  ) == ["That's in proportion. B had the largest rise, at 200 against 50."]
}

test "a size that's over a tenth from the real change is cautioned, unless it's only a floor" (
  pick: u8,
  miss: i8,
) {
  (hedge, scale, place) = (each(Hedge.all), each(Scale.percent, Scale.points), each(10_000, 100))
  size = (Int(pick) % 7 + 1) * place
  real = size + Int(miss) * place / 200
  stated = Stated { hedge, amount: Amount.units(size), scale }

  // From 100, a change is the same in percent as in points.
  sheet = sheet_of("Year,A | 2020,100% | 2021,{amount.write(Amount.units(1_000_000 - real))}%")
  found = finding.find(about("A", :change(between(2020, 2021), :down, stated)), sheet)
  caution = found.cautions.first_where(it => it.contains("rounding"))
  is_far = 10 * (real - size).abs() > size
  expect (caution is not none)
    == (found.verdict == :confirmed and is_far and hedge is not :at_least | :more_than)

  // What it gives is nearer to the real change than the size was, and shows why it's cautioned.
  figure =
    (caution else return).words().list().filter_map(word => amount.read(word.trim_suffix(".")))[0]
  expect (figure.units - real).abs() < (size - real).abs()
    and 10 * (figure.units - size).abs() > size
}

test "a round size that's stretched has the real change beside it, in the table's own units" {
  size = Stated { hedge: :plain, amount: 1, scale: :units, magnitude: :million }
  (table, change) =
    each((samples.passengers, "620,000"), (samples.passengers_in_thousands, "620 thousand"))
  sheet = sheet_of(table)
  expect finding.find(
    about(sheet.series.keys()[0], :change(between(2023, 2024), :up, size)),
    sheet,
  ).cautions == ["This holds only by rounding. The change is {change}."]
}
