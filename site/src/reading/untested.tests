import ../rules/helpers { sheet_of }
import ../rules/judge { judge }
import ../rules/period { Cadence }
import ./headline
import ./hearing { read_as }
import ./samples { drawn, jobless, thefts }
import ./unclear { Unclear }

const moved = "rose|fell|grew|is up|has dropped|climbs"
const dated = "[|since 2019|in 2022|this year|in five years|between 2020 and 2023]"
const sized = "[25%|by 10|2pp|by a quarter|nearly 4 percent|by half]"

const kinds: List<Text> = [
  // A peak, which later figures can contradict.
  "York [peaked|has peaked|peaks|bottomed out|hit a peak|was at its peak|was at its highest|hit its low point] [|in 2020|in 2023]",
  // The pace of a change, against the same series' earlier ones.
  "York [{moved}] at its [fastest|quickest|steepest|highest] [pace|rate] {dated}",
  "York [{moved}] at the [fastest|quickest|sharpest] [pace|rate] [since 2019|in five years|on record|ever]",
  "York saw [its|the] [fastest|steepest|sharpest] [rise|growth|annual fall] [since 2019|in a decade|on record]",
  // A first.
  "York [{moved}|doubled|hit a record high] for [the first|a second|a third] time {dated}",
  "York saw its first [|annual|ever][ rise| fall| increase| drop] {dated}",
  // A change for each period.
  "York [{moved}] {sized} [a year|per year|each year|every year|annually|a month|on average|per annum] [since 2019|over five years|]",
  "York [doubled|halves] [every|each] [year|two years]",
  "York saw [annual|average|yearly] growth of {sized} since 2019",
  // A share.
  "York [accounts for|makes up|made up|has|saw] [half|a third|nearly two thirds|60%|most] of [all thefts|the rise|the total] {dated}",
  "York [accounts for|makes up|has] [half|over half] [the|all] thefts {dated}",
  // A count of digits.
  "York [saw|posts|has had] [double|triple|single][-| ]digit [growth|falls|rise] {dated}",
  "York [{moved}] [by|in] [double|triple] [digits|figures]",
]

test "a claim of a kind that isn't tested is refused, however it's put" (picks: List<u8>) {
  text = drawn(each(kinds), picks)
  expect headline.read(text, sheet_of(thefts)) fails Unclear { .. }
}

test "any two claims that are joined are refused" {
  claims = [
    "rose", "fell by a third", "doubled", "halved", "grew fastest", "rose every year",
    "hit a record high", "is lowest in five years", "has the most",
  ]

  text =
    "York {each(claims)} {each("and", "but", "since 2020, and then", "while it")} {each(claims)}"
  expect headline.read(text, sheet_of(thefts)) fails Unclear { .. }
}

// Each of these is near to a wording on the other side of the line.
test read_as {
  thefts, "York grew fastest, hitting a record high"             => none
  thefts, "York doubled to a record high"                        => none
  thefts, "York hit a record high three years running"           => none
  jobless, "Unemployment was lowest in 2022"                     => none
  jobless, "Unemployment is at its highest"                      => "Unemployment hit a record high in 2024"
  jobless, "Unemployment hit a new low in 2022"                  => "Unemployment hit a record low in 2022"
  jobless, "Rose to its highest rate since 2021"                 => "Unemployment hit a 3-year high in 2024"
  thefts, "York hit a three-year peak in 2023"                   => "York hit a 3-year high in 2023"
  thefts, "York has the fastest growth rate"                     => "York grew fastest between 2019 and 2024"
  thefts, "York grew at the fastest rate of any city since 2020" => "York grew fastest between 2020 and 2024"
  thefts, "York accounts for the most thefts"                    => "York ranked highest in 2024"
  thefts, "York has the most of any city"                        => "York ranked highest in 2024"
  thefts, "York rose 25% in just a year"                         => "York rose 25% between 2023 and 2024"
  thefts, "York saw an annual rise of 20% in 2022"               => "York rose 20% between 2021 and 2022"
  thefts, "Average York thefts rose 5% since 2020"               => "York rose 5% between 2020 and 2024"
  thefts, "York is half what it was four years ago"              => "York halved between 2020 and 2024"
  thefts, "York rose between 2019 and 2023 to a record high"     => none
  thefts, "York rose between 2019 and 2023 to a new high"        => "York hit a 5-year high in 2023"
  thefts, "York hit a record high, up on 2020"                   => none
  thefts, "York was highest this time, up on 2022"               => none
  thefts, "York hit a record high in 2023"                       => "York hit a record high in 2023"
  thefts, "York rose and the mayor is worried"                   => "York rose between 2019 and 2024"
}

fn checks_out(table: Str, text: Str) -> Bool {
  sheet = sheet_of(table)
  (judge(headline.read(text, sheet).statement, sheet) == :confirmed) catch _ { false }
}

const with_a_gap =
  "Year,York,Hull | 2019,n/a,1 | 2020,2,1 | 2021,3,1 | 2022,4,1 | 2023,5,1 | 2024,6,1"

test "a date beside a record high doesn't hide a gap before it" {
  expect not checks_out(with_a_gap, "York hit a record high, up on 2020")
  expect checks_out(with_a_gap, "York hit a five-year record")
}

const records = "[hit a record high|sees record numbers|is the highest ever|is at an all-time high|has never been higher|is highest on record|is highest since records began]"

const looking_back = "[|, up on 2020|, higher than in 2021| since 2020| for three years| last year| between 2021 and 2024|, up year on year| in 2023]"

test "however a record is put, it never checks out after a gap or a higher figure" (
  picks: List<u8>,
) {
  text = drawn("York {records}{looking_back}", picks)
  months = List.filled_by(18, at => "{Cadence.monthly.label(2023 * 12 + at)},{at},1")
  table = each(with_a_gap, "Month,York,Hull | Dec 2022,n/a,1 | {months.join(" | ")}")
  expect not checks_out(table.replace("n/a", each("n/a", "99")), text)
}

test "a claim that's denied isn't read as the opposite" {
  expect read_as(thefts, "York doesn't have the most") is none
}

test "no way of denying a claim is read as making it" {
  verb = each("do does did has have had is are was were wo ca could would".words().list())
  claim_text = each("up since 2019", "double", "the most", "at a record high", "growing fastest")
  for denial in ["{verb}n't", "{verb}n’t", "{verb}nt", "{verb} not"] {
    expect read_as(thefts, "York {denial} {claim_text}") is none
  }

  for denial in ["cannot", "never", "neither", "fails to", "failed to", "has yet to"] {
    expect read_as(thefts, "York {denial} {claim_text}") is none
  }
}

test "the year that records began isn't the year of the record" {
  expect read_as(thefts, "York is highest since records began in 2020") is none
}

test "saying when records began never moves the date that's tested" {
  began = "since {each("records began", "records started", "data began", "counting began")}"
  for claim_text in ["is highest", "hit a record low in 2023", "has doubled"] {
    for year in 2018..=2024 {
      found = read_as(thefts, "York {claim_text} {began} in {year}")
      expect found is none or found == read_as(thefts, "York {claim_text} {began}")
    }
  }
}

const reaching = "[hit a|hits|has hit a new|hits new|hit a fresh|reached a|is at a|is at a new|set a new|saw a new|hit its new|had a|saw a|has seen a|sees a fresh]"

test "however a series reaches a high or a low, that's its record, with or without rivals" (
  picks: List<u8>,
) {
  (end, when) = (each("high", "low"), each("", "in 2021", "this year"))
  text = drawn("York {reaching} {end} {when}", picks)
  for table in [thefts, "Year,York | 2019,1 | 2024,2"] {
    expect read_as(table, text)
      == "York hit a record {end} in {if when == "in 2021" { 2021 } else { 2024 }}"
  }
}

test "a rise beside a high doesn't hide a gap or a higher figure before it" (picks: List<u8>) {
  rise = "[|, up on 2020|, higher than in 2021|, compared with 2022|, up year on year| after rising since 2020| and doubled|, doubling]"
  text = drawn("York {reaching} high{rise}", picks)
  expect not checks_out(with_a_gap.replace("n/a", each("n/a", "99")), text)
}

test "a high that says how far back, or that describes something, is read as it says" {
  for text in ["hit a five-year high", "rises to five-year high", "hit a new high since 2019"] {
    expect read_as(thefts, "York {text}") == "York hit a 5-year high in 2024"
  }

  expect read_as(thefts, "York hit a new high since 2020") == "York hit a 4-year high in 2024"
  expect read_as(thefts, "York has a high rate") == "York ranked highest per person in 2024"
  expect read_as(thefts, "York grew fastest, hitting a high") is none
}

test "a high that was had is a record, unless it describes something" {
  for rest in [" in 2024", " this year", ", police say", " (say police)", "."] {
    expect read_as(thefts, "York had a high{rest}") == "York hit a record high in 2024"
  }

  expect read_as(thefts, "York had a high {each("number", "count of thefts", "police caseload")}")
    == "York ranked highest in 2024"
}

test "a name can be typed with or without a comma in it" {
  name = each("Bath, Avon", "Bath Avon")
  table = "Year\t{name}\tHull\n2023\t1\t2\n2024\t3\t4"
  expect read_as(table, "Bath{each(",", "")} Avon rose") == "{name} rose between 2023 and 2024"
}

const nouns_of_change = "rise increase growth climb jump surge fall drop decline decrease plunge"

// This and the test of a ranking try every word that the page knows for a rise or a fall, so a new
// one is tried too.
test "the biggest or the smallest of any rise or fall is refused" (picks: List<u8>) {
  pattern = each(
    "York [saw its|had the] [biggest|largest|smallest|greatest|highest|lowest|worst] [|ever|annual|one-year] # [|on record|since 2019|in five years]",
    "[York's|The York] # [|in 2024|to 500] [was|is] [the|its] [biggest|largest|smallest|greatest|highest] [|on record|since 2019]",
    "York # [|by the|in 2024, its] [biggest|largest|smallest] [|amount] [on record|since 2019]",
    "York saw [its|the] [biggest|largest|smallest] of [its|all] # [on record|since 2019]",
  )
  for noun in nouns_of_change.words() {
    for word in [Text(noun), "{noun}s"] {
      text = drawn(pattern, picks).replace("#", word)
      expect (text, read_as(thefts, text)) == (text, none)
    }
  }

  for word in movements.words() {
    text = drawn("York saw its [biggest|largest|smallest] {word} [on record|since 2019]", picks)
    expect (text, read_as(thefts, text)) == (text, none)
  }
}

test "so is the fastest of them against earlier ones, or the first" {
  text = each("York saw the fastest # since 2019", "York saw its first # since 2019")
  for noun in nouns_of_change.words() { expect read_as(thefts, text.replace("#", noun)) is none }
}

test "a ranking is refused beside any rise or fall, whatever date that has" (picks: List<u8>) {
  ranking =
    drawn("[was highest|is lowest|has the most|leads|is top|was the biggest] [|in 2024]", picks)
  dates = ["", "on 2022", "since 2020", "from 2021", "than in 2022", "in three years"]
  change = "# {dates[Int(picks.get(2) else 0) % dates.size]}"
  text =
    each("York {ranking}, {change}", "York {ranking} after {change}", "{change}, York {ranking}")
  for word in movements.words().list() + ["doubling", "halved", "declines"] {
    typed = text.replace("#", word)
    expect (typed, read_as(thefts, typed)) == (typed, none)
  }
}

test "no place after the first is read, in words or in digits" (picks: List<u8>) {
  words = "second third fourth fifth sixth seventh eighth ninth tenth eleventh twelfth thirteenth sixteenth nineteenth twentieth twenty-first twenty-sixth thirtieth thirty-first hundredth thousandth next"
  digits = "2nd 3rd 4th 11th 21st 22nd 101st 1,000th 19999th"
  pattern = "York [was|ranked|has the|is joint|had a] #[ |-| joint ][highest|lowest|most|fewest|biggest|smallest|fastest growing|quickest|from bottom] [|in 2023|since 2019]"
  for place in "{words} {digits}".words() {
    text = drawn(pattern, picks).replace("#", place)
    expect (text, read_as(thefts, text)) == (text, none)
  }
}

// Each is near to one of those, and is read.
fn still_read(text: Str) -> Text? { read_as(thefts, text) }

test still_read {
  "York surges to record high"                      => "York hit a record high in 2024"
  "York plunged to its lowest in five years"        => "York hit a 5-year low in 2024"
  "York rose to the highest level since 2021"       => "York hit a 3-year high in 2024"
  "York rose to its biggest on record"              => "York hit a record high in 2024"
  "York soars, hitting its largest total on record" => "York hit a record high in 2024"
  "York is highest since 2021 after a surge"        => "York hit a 3-year high in 2024"
  "York hit a record high as thefts surge"          => "York hit a record high in 2024"
  "York rose by a tenth to a record high"           => "York hit a record high in 2024"
  "York rose between 2019 and 2023 to its highest"  => "York hit a 5-year high in 2023"
  "York doubled from its 2020 low"                  => "York doubled between 2020 and 2024"
  "York had the fastest surge"                      => "York grew fastest between 2019 and 2024"
  "York was 1st highest"                            => "York ranked highest in 2024"
  "On its 100th anniversary, York was highest"      => "York ranked highest in 2024"
}

test "with no rivals, the date of a rise doesn't cut a record short" {
  table = "Year,York | 2021,900 | 2022,700 | 2023,790 | 2024,791"
  expect read_as(table, "York was highest in 2024, up on 2022") is none
  expect read_as(table, "York was highest in 2024, up again") == "York hit a record high in 2024"
}
