import ../rules/helpers { sheet_of }
import ../rules/sheet { Sheet, Units }
import ../words/sentence
import ./headline
import ./samples { thefts }

fn named(text: Str) -> List<Text> { headline.read(text, sheet_of(thefts)).unchecked }

// Every word of these counts, or is filler. Another word can go wherever there's a bar.
const plain_claims: List<Text> = [
  "|York|has|risen|since 2019|",
  "|York|fell|by about 12%|between 2020 and 2023|",
  "|York|has|at least doubled|over the past three years|",
  "|York|is|up|9%|on a year ago|",
  "|York|rose|for the third straight year|",
  "|York|fell|every year|since 2021|",
  "|York|rose|to a record high|in 2023|",
  "|York|matched|its all-time low|",
  "|York|is|the highest|since records began|",
  "|York|is|lowest|in five years|",
  "|York|grew|joint fastest|from 2020 to 2022|",
  "|York|had|the most|in total|last year|",
  "|York|has|the fewest|per 1,000 people|",
]

const strange: List<Text> = ["sharply", "floods", "again", "despite", "covid19", "не", "x2", "will"]

test "any other word is named, wherever it's put, and changes nothing" (picks: List<u8>) {
  pieces = each(plain_claims).split('|').map(piece => Text(piece))
  var text = "", added = Set<Text>()
  for at, piece in pieces {
    text.add(" {piece} ")
    pick = Int(picks.get(at) else continue)
    if pick % 3 == 0 { continue }
    text.add(strange[pick % strange.size])
    added.add(strange[pick % strange.size])
  }

  sheet = sheet_of(thefts)
  found = headline.read(text, sheet)
  expect found.statement == headline.read(pieces.join(" "), sheet).statement
  expect Set.of(found.unchecked.join(" ").words().map(word => Text(word))) == added
}

test "of any years that are typed, each is in the reading" (picks: List<(u8, u8)>) {
  sheet = sheet_of(thefts)
  dates = picks.first_items(4)
    .map(((lead, year)) => (["in", "since", "and", "to"][Int(lead) % 4], 2019 + Int(year) % 6))
  text = "York {each("rose", "doubled", "grew fastest", "fell every year")} "
    + dates.map(((lead, year)) => "{lead} {year}").join(" ")
  found = headline.read(text, sheet) catch _ { return }
  told = sentence.write(found.statement, sheet)
  expect dates.all(((_, year)) => told.contains("{year}"))
}

test named {
  "York rose in five years since 2020"            => ["five years"]
  "York rose year on year since 2019"             => ["year on year"]
  "York rose in November 2022"                    => ["november"]
  "York rose by half to a record high in 2023"    => ["half"]
  "York fell to a record high in 2023"            => ["fell"]
  "York nearly hit a record high"                 => ["nearly"]
  "York highest in at least five years"           => ["at least"]
  "York highest in over a decade"                 => ["over"]
  "York rose every month"                         => ["month"]
  "York rose thirty percent, says the mayor – 🎉" => ["thirty percent says", "mayor"]
}

test "the words of the measure and the units aren't named" {
  sheet = Sheet {
    ..sheet_of(thefts),
    units: Units { measure: "bike thefts", label: "reports to police" },
  }

  expect headline.read("Police: theft of bikes in York rose overnight", sheet).unchecked
    == ["overnight"]
}

test "a rate isn't taken as tested where the figures can't be divided" {
  sheet = Sheet { ..sheet_of(thefts), units: Units { kind: :average } }
  expect headline.read("York is highest per person", sheet).unchecked == ["per person"]
}
