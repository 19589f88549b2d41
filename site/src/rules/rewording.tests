import ../words/sentence
import ./helpers { about, between, exactly, highest, sheet_of }

const york_peaked_early = "Year,York,Hull | 2019,40,90 | 2020,95, | 2021,70,95 | 2022,60,100 | 2023,70,120 | 2024,78,135 | Population,2000,9000"

fn instead(text: Str, name: Str, check: Check) -> List<Text> {
  sheet = sheet_of(text)
  suggest(about(name, check), sheet).map(suggestion => sentence.write(suggestion, sheet))
}

test "a wrong size is put right" {
  expect instead(york_peaked_early, "York", :multiple(between(2019, 2024), :plain, :doubled))
    == ["York nearly doubled between 2019 and 2024", "York rose 95% between 2019 and 2024"]
  expect instead(york_peaked_early, "York", :change(between(2020, 2024), :up, none))
    == ["York fell 18% between 2020 and 2024"]
  expect instead(
    "Year,A | 2020,4% | 2021,5.5%",
    "A",
    :multiple(between(2020, 2021), :plain, :doubled),
  ) == ["A rose 1.5 percentage points between 2020 and 2021"]
}

test "a record or a streak is cut back to where it holds" {
  expect instead(york_peaked_early, "York", :record(2024, :ever, highest))
    == ["York hit a 4-year high in 2024"]
  expect instead(york_peaked_early, "Hull", :record(2024, :ever, highest))
    == ["Hull hit a 4-year high in 2024"]
  expect instead(york_peaked_early, "York", :record(2023, :last(3), highest))
    == ["York matched a 3-year high in 2023"]
  expect instead(york_peaked_early, "Hull", :streak(between(2019, 2024), :up))[0]
    == "Hull rose every year between 2021 and 2024"
}

test "a ranking names the real leader, each way" {
  expect instead(york_peaked_early, "Hull", :rank(2024, :unsaid, highest))
    == ["Hull ranked highest in total in 2024", "York ranked highest per person in 2024"]
  expect instead(york_peaked_early, "Hull", :fastest(between(2019, 2024), highest))
    == ["York grew fastest between 2019 and 2024"]
}

test "a wrong figure is put right, and the figures follow a wording that's offered" {
  sheet = sheet_of(york_peaked_early)
  (typed, offered) = each(
    (Check.change(between(2023, 2024), :up, none), "York rose from 70 to 78 between 2023 and 2024"),
    (
      Check.change(between(2020, 2024), :up, none),
      "York fell 18% from 95 to 78 between 2020 and 2024",
    ),
    (
      Check.streak(between(2019, 2024), :up),
      "York rose every year, from 60 to 78, between 2022 and 2024",
    ),
  )
  statement = Statement { ..about("York", typed), first: exactly(70), last: exactly(87) }
  expect sentence.write(suggest(statement, sheet)[0], sheet) == offered
}
