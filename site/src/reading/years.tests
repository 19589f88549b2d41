import ../rules/helpers { sheet_of }
import ../rules/period { Cadence }
import ../words/sentence
import ./headline
import ./hearing { reply_in }
import ./samples { drawn, like_years }

// Claims with a place for a figure or a size.
const frames = "[rose to #|rose 10% to #|rose from # to 1,961|rose from 1,790 to #|rose by #|rose #|doubled to #|fell to nearly #|had #|hit #, up 10%|passed #|hit a record #|hit a record high of #|has the most, with #|rose every year, to #|grew fastest, to #|rose (#)]"

test "a number that looks like a year is in the claim that's tested, or the claim is refused" (
  picks: List<u8>,
  offset: u16,
) {
  sheet = sheet_of(like_years)
  year = each(1600 + Int(offset) % 600, 2021 + Int(offset) % 4)
  date = each("in 2024", "this year", "between 2022 and 2024", "since 2022", "by 2023", "2022-2024")
  said = drawn(frames, picks).replace("#", "{year}")
  for text in ["York {said} {date}", "{date}, York {said}"] {
    statement = headline.read(text, sheet).statement catch _ { continue }

    // A record's wording leaves out the year that it looks back to.
    back_to = if statement.check is :record(at, :last(length), _) { "{at - length}" } else { "" }
    tested = "{sentence.write(statement, sheet)} {back_to}"

    // Where it's also one of the dates, it has to be there twice.
    expect (text, times_in(tested, year) >= times_in(text, year)) == (text, true)
  }
}

fn times_in(text: Str, number: Int) -> Int {
  text.replace(",", "").split_text("{number}").list().size - 1
}

test "a date that plays no part gets a claim refused, at any cadence" (picks: List<u8>) {
  cadence = each(Cadence.yearly, Cadence.split_year, Cadence.quarterly, Cadence.monthly)
  [first, second, last] = [2020, 2022, 2024].map(year => cadence.label(year * cadence.per_year))[..]
    else panic("there are three")
  sheet = sheet_of("Period,York,Hull | {first},1,1 | {last},2,1")
  text = drawn(
    "York [rose|doubled|had 2|has the most|grew fastest|hit a record high] [in {second} and|in {second}, in|for {first} to {second} in] {last}",
    picks,
  )
  wording = sentence.write(headline.read(text, sheet).statement, sheet) catch _ { "refused" }
  expect (text, wording) == (text, "refused")
}

// How a claim is read under these units and the words that are named, or the number that it's
// refused for.
fn reply_under(label: Str, text: Str) -> Text {
  var sheet = sheet_of(like_years.replace("Hull", "Class of 2020"))
  sheet.units.label = label
  reply_in(sheet, text).cut_text(", so").0
}

test reply_under {
  "", "York doubled to 1961 since 2021"                 => "“1961” reads as a year"
  "", "York fell from 1961 to 1790"                     => "“1961” reads as a year"
  "", "York rose from 2024 to 2021"                     => "A change needs an earlier year and a later one."
  "", "In 2024 York rose to 1916"                       => "“1916” reads as a year"
  "", "York rose to 2024 in 2024"                       => "“2024” reads as a year"
  "", "York rose from 1790 in 2023 to 1,961 in 2024"    => "“1790” reads as a year"
  "", "York hit 1961"                                   => "“1961” reads as a year"
  "", "York passed 1800 in 2024"                        => "“1800” reads as a year"
  "", "York rose in 2022 and 2024"                      => "“2022” reads as a year"
  "", "York rose 2019-20"                               => "“2019-20” reads as a year"
  "", "In 2024 York rose between 2023 and 2024"         => "York rose between 2023 and 2024"
  "", "York rose after the 1990s"                       => "York rose between 2021 and 2024 | after | 1990s"
  "", "Class of 2020 rose in 2024"                      => "Class of 2020 rose between 2023 and 2024"
  "2015 prices", "York rose in 2024 at 2015 prices"     => "York rose between 2023 and 2024"
  "£m, 2015 prices", "York rose in 2024 at 2015 prices" => "York rose between 2023 and 2024 | 2015"
  "£m, 2015 prices", "At 2015 prices York rose to 2023" => "York rose between 2022 and 2023 | 2015"
  "2015 prices", "York rose to 2015 in 2024"            => "“2015” reads as a year"
}

test "where a year can't be a date, it's a figure with no comma" {
  sheet = sheet_of(each("Month,York | Oct 2024,1790 | Nov 2024,1961", "Town,Thefts | York,1961"))
  expect headline.read("York had 1961", sheet).statement.check is :level(_, _)
}
