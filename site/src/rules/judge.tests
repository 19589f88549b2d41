import ./amount { Amount }
import ./evidence { Entry }
import ./helpers { about, between, highest, joint_highest, lowest, sheet_of, ticked }
import ./period { Span }
import ./statement { Hedge, Multiple, Scale, Stated }

// A verdict in a few words, with its figures.
fn outcome(sheet: Sheet, check: Check) -> Text {
  match judge(about("A", check), sheet) {
    :confirmed => "confirmed"
    :rejected(objection) => "{objection.fault.name} {figures(objection.entries())}"
    :unconfirmed(doubt, entries) => "{doubt.name} {figures(entries)}".trim()
  }
}

fn figures(entries: [Entry]) -> Text {
  entries
    .map(
      entry => entry.readings()
        .map(reading => reading.amount.map(number => amount.write(number)) else "?")
        .join(":")
    )
    .join(" ")
}

fn rise(from: Str, to: Str, hedge: Hedge, size: Amount, scale: Scale) -> Text {
  sheet = sheet_of("Year,A | 2020,{from} | 2021,{to}")
  outcome(sheet, :change(between(2020, 2021), :up, Stated { hedge, amount: size, scale }))
}

fn times(from: Str, to: Str, hedge: Hedge, multiple: Multiple) -> Text {
  outcome(
    sheet_of("Year,A | 2020,{from} | 2021,{to}"),
    :multiple(between(2020, 2021), hedge, multiple),
  )
}

test "a record has to beat every earlier figure" {
  sheet = sheet_of("Year,A | 2020,9 | 2021,7 | 2022,5 | 2023,7 | 2024,8")
  expect outcome(sheet, :record(2024, :ever, highest)) == "beaten 8 9"
  expect outcome(sheet, :record(2024, :last(5), highest)) == "beaten 8 9"
  expect outcome(sheet, :record(2024, :last(4), highest)) == "confirmed"
  expect outcome(sheet, :record(2022, :ever, lowest)) == "confirmed"
  expect outcome(sheet, :record(2020, :ever, highest)) == "no_rivals"
}

test "a tie isn't a record, and a lone record isn't a tie" {
  sheet = sheet_of("Year,A | 2021,7 | 2022,5 | 2023,7.0 | 2024,8")
  expect outcome(sheet, :record(2023, :ever, highest)) == "tied 7 7"
  expect outcome(sheet, :record(2023, :ever, joint_highest)) == "confirmed"
  expect outcome(sheet, :record(2024, :last(2), joint_highest)) == "not_tied 8 7"
}

test "a record isn't confirmed across a blank, a note or a skipped year" {
  sheet = sheet_of("Year,A | 2021,1 | {each("2022,", "2022,n/a", "2020,0")} | 2023,2 | 2024,3")
  expect outcome(sheet, :record(2024, :ever, highest)) == "missing ?"
  expect outcome(sheet, :record(2024, :last(2), highest)) == "confirmed"
}

test "a record isn't confirmed beyond the start of the table" {
  var sheet = sheet_of("Year,A | 2022,1 | 2023,2 | 2024,3")
  expect outcome(sheet, :record(2024, :last(4), highest)) == "missing ?"
  sheet.stated = Span { first: 2020, last: 2024 }
  expect outcome(sheet, :record(2024, :ever, highest)) == "missing ? ?"
}

test "neither a gap nor a narrower period hides a figure that beats a record" {
  var sheet = sheet_of("Year,A | 2020,9 | 2023,2 | 2024,3")
  sheet.stated = Span { first: 2023, last: 2024 }
  expect outcome(sheet, :record(2024, :ever, highest)) == "beaten 3 9"
}

test "doubled means at least twice" {
  expect times("100", "200", :plain, :doubled) == "confirmed"
  expect times("100", "199.9999", :plain, :doubled) == "wrong_size 100:199.9999"
  expect times("100", "200", :more_than, :doubled) == "wrong_size 100:200"
  expect times("100", each("190", "199"), :nearly, :doubled) == "confirmed"
  expect times("100", each("189", "200"), :nearly, :doubled).starts_with("wrong_size")
  expect times("0.1", "0.3", :plain, :tripled) == "confirmed"
  expect times("100", "50", :plain, :halved) == "confirmed"
  expect times("100", "51", :plain, :halved) == "wrong_size 100:51"
}

test "nothing doubles from zero or from a loss" {
  expect times("0", "5", :plain, :doubled) == "bad_base 0:5"
  expect times("-5", "10", :plain, :doubled) == "bad_base -5:10"
  expect times("-5", "-10", :plain, :doubled) == "wrong_direction -5:-10"
}

test "a size has to be right to its last decimal place" {
  expect rise("1000", each("1115", "1124"), :plain, 12, :percent) == "confirmed"
  expect rise("1000", each("1114", "1125"), :plain, 12, :percent).starts_with("wrong_size")
  expect rise("1000", "1124", :plain, 12.3, :percent) == "wrong_size 1,000:1,124"
  expect rise("1000", each("1180", "1220"), :about, 200, :units) == "confirmed"
  expect rise("1000", each("1179", "1221"), :about, 200, :units).starts_with("wrong_size")
}

test "percent and percentage points are told apart" {
  expect rise("4%", "6%", :plain, 2, :points) == "confirmed"
  expect rise("4%", "6%", :plain, 50, :percent) == "confirmed"
  expect rise("4%", "6%", :plain, 2, :percent) == "points_called_percent 4:6"
  expect rise("4%", "6%", :plain, 50, :points) == "percent_called_points 4:6"
  expect rise("4%", "6%", :plain, 7, :points) == "wrong_size 4:6"
  expect rise("4", "6", :plain, 2, :points) == "not_percentages 4:6"
}

test "a streak is broken by a flat year, and put in doubt by a missing one" {
  sheet = sheet_of("Year,A | 2018,1 | 2020,3 | 2021,4 | 2022,4 | 2023,5 | 2024,6")
  expect outcome(sheet, :streak(between(2022, 2024), :up)) == "confirmed"
  expect outcome(sheet, :streak(between(2018, 2024), :up)) == "wrong_direction 4:4"
  expect outcome(sheet, :streak(between(2018, 2021), :up)) == "missing 1:? ?:3"
}

test "the fastest growth is the largest in proportion" {
  fastest = Check.fastest(between(2020, 2021), highest)
  expect outcome(sheet_of("Year,A,B | 2020,10,100 | 2021,15,140"), fastest) == "confirmed"
  expect outcome(sheet_of("Year,A,B | 2020,100,10 | 2021,140,15"), fastest)
    == "beaten 100:140 10:15"
  expect outcome(sheet_of("Year,A,B | 2020,3,9 | 2021,4,12"), fastest) == "tied 3:4 9:12"
  expect outcome(sheet_of("Year,A,B | 2020,9,9 | 2021,8,1"), fastest) == "wrong_direction 9:8"
  expect outcome(sheet_of("Year,A,B | 2020,1, | 2021,8,1"), fastest) == "missing ?:1"
  expect outcome(sheet_of("Year,A,B | 2020,1,0 | 2021,8,1"), fastest) == "bad_base 0:1"
}

test "a ranking that reverses per person has to say that it's in total" {
  sheet = sheet_of("City,2024,Population | A,90,900 | B,40,200 | Total,130,1100")
  expect outcome(sheet, :rank(2024, :unsaid, highest)) == "reversed_per_person 900:90 200:40"
  expect outcome(sheet, :rank(2024, :in_total, highest)) == "confirmed"
  expect outcome(sheet, :rank(2024, :per_person, highest)) == "beaten 900:90 200:40"
  expect outcome(sheet, :rank(2024, :per_person, lowest)) == "confirmed"
  expect outcome(sheet, :rank(2024, :unsaid, lowest)) == "beaten 90 40"
}

test "a ranking per person needs every population, and totals to divide" {
  (unsaid, per_person) =
    (Check.rank(2024, :unsaid, highest), Check.rank(2024, :per_person, highest))
  expect outcome(sheet_of("City,2024 | A,9 | B,4"), unsaid) == "confirmed"
  expect outcome(sheet_of("City,2024 | A,9 | B,4"), per_person) == "missing ?:9 ?:4"
  expect outcome(sheet_of("City,2024,Population | A,9,5 | B,4,"), unsaid) == "missing ?:4"
  expect outcome(sheet_of("City,2024,Population | A,9%,50 | B,4%,1"), unsaid) == "confirmed"
  expect outcome(sheet_of("City,2024,Population | A,9%,50 | B,4%,1"), per_person) == "not_totals"
}

test "the largest and smallest figures don't overflow" {
  (huge, tiny) = ("99999999999999.9999", "0.0001")
  expect rise(
    each(tiny, "-{huge}", "99999999999999"),
    huge,
    each(Hedge.all),
    99_999_999_999_999,
    each(Scale.all),
  ) != ""
  sheet = sheet_of(
    "Year,A,B | 2020,99999999999999.9997,99999999999999.9998 | 2021,99999999999999.9998,{huge}"
  )
  expect outcome(sheet, :fastest(between(2020, 2021), highest)) == "confirmed"
}

test "a bare ranking isn't confirmed beside populations that can't be read" {
  sheet = sheet_of("City,Thefts,Population | York,9,148k | Hull,4,12k")
  expect judge(about("York", :rank(0, :unsaid, highest)), sheet) is :unconfirmed(:missing, _)
  expect judge(about("York", :rank(0, :in_total, highest)), sheet) == :confirmed
}

test "a rival's stand-in is its nearest earlier figure, even from before the stated period" {
  table = "Year,A,B | 2020,1,9 | 2021,1,7 | {each("2023,1,", "2023,1,n/a")} | 2024,5, | 2025,1,8"
  sheet = Sheet { ..ticked(table), stated: Span { first: 2023, last: 2025 } }
  expect outcome(sheet, :rank(2024, :unsaid, highest)) == "beaten 5 7"
  expect outcome(sheet, :rank(2024, :unsaid, lowest)) == "confirmed"
  expect outcome(sheet_of(table), :rank(2024, :unsaid, lowest)) == "missing ?"
}

test "nothing stands in for a ranking's own figure, a population, or a figure with none earlier" {
  (table, missing) = each(
    ("Year,A,B | 2023,9,1 | 2024,,2", "missing ?"),
    ("Year,A,B | 2023,9,1 | 2024,9, | Population,10,", "missing ?:1"),
    ("Year,A,B | 2023,9, | 2024,9, | 2025,9,1", "missing ?"),
  )
  expect outcome(ticked(table), :rank(2024, :unsaid, highest)) == missing
}

test "a stand-in neither rejects a record nor confirms one, high or low, shared or not" {
  sheet = ticked("Year,A | 2020,9 | 2021, | 2022,5 | 2023,9 | 2024,10 | 2025,1 | 2026,")
  expect outcome(sheet, :record(2024, :ever, highest)) == "missing ?"
  expect outcome(sheet, :record(2024, :last(4), highest)) == "missing ?"
  expect outcome(sheet, :record(2025, :ever, lowest)) == "missing ?"
  expect outcome(sheet, :record(2023, :last(3), joint_highest)) == "missing ?"
  expect outcome(sheet, :record(2026, :last(3), lowest)) == "missing ?"
  expect outcome(sheet, :record(2024, :last(3), highest)) == "confirmed"
  expect outcome(sheet, :record(2022, :last(2), highest)) == "missing ?"
  expect outcome(sheet, :record(2023, :last(3), highest)) == "missing ?"
}

test "rates in billions are compared with others exactly, and don't overflow" {
  (huge, per_person) = ("99999999999999", Check.rank(2024, :per_person, highest))
  for (ours, theirs, verdict) in [
    ("{huge},{huge}", "{huge},{huge}", "beaten"),
    ("{huge},{huge}", "-{huge},{huge}", "confirmed"),
    ("2000000000,7", "2,7", "tied"),
    ("2000000000.0001,7", "2,7", "confirmed"),
  ] {
    sheet = sheet_of("City,2024,Population | A,{ours} | B (billions),{theirs}")
    expect outcome(sheet, per_person).starts_with(verdict)
  }
}

test "a note with a digit has no stand-in, and only a later figure stands in after it" {
  note = each("<5", "12*", "5-9", "see note 2")
  sheet = ticked("Year,A,B | 2020,5,9 | 2021,5,{note} | 2023,5,n/a | 2024,5,7 | 2025,5,")
  for year in [2021, 2023] {
    expect outcome(sheet, :rank(year, :unsaid, each(highest, lowest))) == "missing ?"
  }

  expect outcome(sheet, :rank(2025, :unsaid, highest)) == "beaten 5 7"
}
