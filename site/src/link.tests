import ./examples
import ./words/finding
import ./words/sentence

fn altered(from: Str, to: Str) -> Request? {
  saved = json.encode(examples.all[0].request())
  expect saved.contains(from)
  from_fragment(prefix + codec.base64_url(saved.replace(from, to)))
}

test "a link holds the whole request" {
  request = each(examples.all).request()
  expect from_fragment(to_fragment(request)) == request
}

test "a link that's cut short is refused" {
  fragment = to_fragment(examples.all[0].request())
  expect from_fragment(fragment.first_bytes(fragment.size - each(1, 2, 3, 4, 500))) is none
}

test "a link that the page couldn't have made is refused" {
  expect altered(`"id":2`, `"id":1`) is none
  expect altered(`"next_id":7`, `"next_id":2`) is none
  expect altered(`"first":2015`, `"first":15`) is none
}

test "a link that's been altered to approve a false claim doesn't" {
  request = altered("861.0000", "500") else panic("it's still a request")
  expect request.claims[0].approval is :given(_) and request.approved().is_empty()
}

// An earlier release wrote this. It took the thefts for percentages, and "1.0 points" for 1.
const earlier_release = """
  \{"sheet":\{"cadence":"yearly","series":\{
  "Thefts":\{"cells":[[2023,\{"number":484.0000}],[2024,\{"number":484.5000}]],
  "population":\{"other":""},"is_ranked":true},
  "% change":\{"cells":[[2023,\{"number":10.0000}],[2024,\{"number":3.3000}]],
  "population":\{"other":""},"is_ranked":true}},
  "covered":\{"first":2023,"last":2024},"stated":\{"first":2023,"last":2024},
  "units":\{"measure":"","label":"%","kind":"percentage"},
  "pasted_units":\{"measure":"","label":"%","kind":"percentage"}},
  "claims":[\{"id":1,"statement":\{"series":"Thefts","check":\{"change":[\{"from":2023,"to":2024},
  "up",\{"hedge":"plain","amount":1.0000,"scale":"points"}]}},
  "approval":\{"given":\{"units":\{"measure":"","label":"%","kind":"percentage"},
  "subject":\{"figure":\{"spot":\{"figure":["Thefts",2024]},"amount":484.5000},
  "base":\{"spot":\{"figure":["Thefts",2023]},"amount":484.0000}},"others":[]}}}],"next_id":2}
  """

test "a link from an earlier release has the same claim, and it's still approved" {
  request = from_fragment(prefix + codec.base64_url(earlier_release)) else panic("it opens")
  expect request.approved().map(entry => sentence.write(entry.statement, request.sheet))
    == ["Thefts rose 1 percentage point between 2023 and 2024"]
}

// The release before figures wrote this. It took "1.5 million" for 1,500,000 of the table's
// millions.
const before_figures = """
  \{"sheet":\{"cadence":"yearly","series":\{"Trips (millions)":
  \{"cells":[[2023,\{"number":4.0000}],[2024,\{"number":5.5000}]],
  "population":\{"other":""},"is_ranked":true}},
  "covered":\{"first":2023,"last":2024},"stated":\{"first":2023,"last":2024},
  "units":\{"measure":"Trips (millions)","label":"","kind":"total"},
  "pasted_units":\{"measure":"Trips (millions)","label":"","kind":"total"},
  "left_out":[],"has_decimal_commas":false},
  "claims":[\{"id":1,"statement":\{"series":"Trips (millions)","check":\{"change":
  [\{"from":2023,"to":2024},"up",
  \{"hedge":"plain","amount":1500000.0000,"scale":"units","min_decimals":0}]}},"approval":"pending"},
  \{"id":2,"statement":\{"series":"Trips (millions)","check":\{"change":
  [\{"from":2023,"to":2024},"up",\{"hedge":"plain","amount":1.5000,"scale":"units","min_decimals":0}]}},
  "approval":\{"given":\{"units":\{"measure":"Trips (millions)","label":"","kind":"total"},
  "subject":\{"figure":\{"spot":\{"figure":["Trips (millions)",2024]},"amount":5.5000},
  "base":\{"spot":\{"figure":["Trips (millions)",2023]},"amount":4.0000}},"others":[]}}}],"next_id":3}
  """

// Each claim's wording and verdict, and whether it's approved.
fn claims_in(saved: Str) -> List<(Text, Text, Bool)> {
  request = from_fragment(prefix + codec.base64_url(saved)) else panic("it opens")
  request.claims.map(entry => {
    found = finding.find(entry.statement, request.sheet)
    (found.sentence, found.label, request.is_approved(entry))
  })
}

test "sizes that were saved before round numbers keep their wording, verdicts and approvals" {
  expect claims_in(before_figures) == [
    ("Trips (millions) rose by 1,500,000 between 2023 and 2024", "Not so", false),
    ("Trips (millions) rose by 1.5 between 2023 and 2024", "Checks out", true),
  ]
}

// The release before the rules on growth and undated figures wrote this, for "Wages fell to 5.4%"
// and "Wages grew 5.4% in 2024". Both would now be refused.
const before_growth = """
  \{"sheet":\{"cadence":"yearly","series":\{"Wage growth (%)":\{"cells":
  [[2022,\{"number":6.0000}],[2023,\{"number":4.0000}],[2024,\{"number":5.4000}]],
  "population":\{"other":""},"is_ranked":true}},
  "covered":\{"first":2022,"last":2024},"stated":\{"first":2022,"last":2024},
  "units":\{"measure":"Wage growth (%)","label":"%","kind":"percentage"},
  "pasted_units":\{"measure":"Wage growth (%)","label":"%","kind":"percentage"},
  "left_out":[],"has_decimal_commas":false},
  "claims":[\{"id":1,"statement":\{"series":"Wage growth (%)",
  "check":\{"change":[\{"from":2022,"to":2024},"down",null]},"last":
  \{"number":\{"amount":5.4000,"min_decimals":0,"magnitude":"ones"},"bound":\{"hedged":"plain"}}},
  "approval":\{"given":\{"units":\{"measure":"Wage growth (%)","label":"%","kind":"percentage"},
  "subject":\{"figure":\{"spot":\{"figure":["Wage growth (%)",2024]},"amount":5.4000},
  "base":\{"spot":\{"figure":["Wage growth (%)",2022]},"amount":6.0000}},"others":[],"last":\{"quote":
  \{"number":\{"amount":5.4000,"min_decimals":0,"magnitude":"ones"},"bound":\{"hedged":"plain"}},
  "entry":\{"figure":\{"spot":\{"figure":["Wage growth (%)",2024]},"amount":5.4000}}}}}},
  \{"id":2,"statement":\{"series":"Wage growth (%)","check":\{"change":[\{"from":2023,"to":2024},"up",
  \{"hedge":"plain","amount":5.4000,"scale":"percent","min_decimals":0,"magnitude":"ones"}]}},
  "approval":"pending"}],"next_id":3}
  """

test "claims that would now be refused as they were typed keep their verdicts and approvals" {
  expect claims_in(before_growth) == [
    ("Wage growth (%) fell to 5.4% between 2022 and 2024", "Checks out", true),
    ("Wage growth (%) rose 5.4% between 2023 and 2024", "Not so", false),
  ]
}

// The release before stand-ins wrote this.
const before_stand_ins = """
  \{"sheet":\{"cadence":"yearly","series":\{
  "A":\{"cells":[[2023,\{"number":4.0000}],[2024,\{"number":5.0000}]],
  "population":\{"other":""},"is_ranked":true},
  "B":\{"cells":[[2023,\{"number":3.0000}],[2024,\{"other":""}]],
  "population":\{"other":""},"is_ranked":true}},
  "covered":\{"first":2023,"last":2024},"stated":\{"first":2023,"last":2024},
  "units":\{"measure":"","label":"","kind":"total"},
  "pasted_units":\{"measure":"","label":"","kind":"total"},"left_out":[],"has_decimal_commas":false},
  "claims":[\{"id":1,"statement":\{"series":"A",
  "check":\{"rank":[2023,"unsaid",\{"direction":"up","is_joint":false}]}},
  "approval":\{"given":\{"units":\{"measure":"","label":"","kind":"total"},
  "subject":\{"figure":\{"spot":\{"figure":["A",2023]},"amount":4.0000}},
  "others":[\{"figure":\{"spot":\{"figure":["B",2023]},"amount":3.0000}}]}}},
  \{"id":2,"statement":\{"series":"A",
  "check":\{"rank":[2024,"unsaid",\{"direction":"up","is_joint":false}]}},"approval":"pending"}],
  "details":\{"story":"","source":"","as_of":"","reporter":"","deadline":"","notes":""},"next_id":3}
  """

test "a link from before stand-ins uses none, and keeps its approvals" {
  expect claims_in(before_stand_ins) == [
    ("A ranked highest in 2023", "Checks out", true),
    ("A ranked highest in 2024", "Missing figures", false),
  ]
}

// The release before rates were worked out in full wrote this. # is the table's heading.
const before_full_rates = """
  \{"sheet":\{"cadence":"undated","series":\{
  "A":\{"cells":[[0,\{"number":40.0000}]],"population":\{"number":800000.0000},"is_ranked":true},
  "B":\{"cells":[[0,\{"number":6.0000}]],"population":\{"number":200000.0000},"is_ranked":true}},
  "covered":\{"first":0,"last":0},"stated":\{"first":0,"last":0},
  "units":\{"measure":"#","label":"","kind":"total"},
  "pasted_units":\{"measure":"#","label":"","kind":"total"},
  "left_out":[],"has_decimal_commas":false,"uses_latest":false},
  "claims":[\{"id":1,"statement":\{"series":"A",
  "check":\{"rank":[0,"per_person",\{"direction":"up","is_joint":false}]}},
  "approval":\{"given":\{"units":\{"measure":"#","label":"","kind":"total"},
  "subject":\{"figure":\{"spot":\{"figure":["A",0]},"amount":40.0000},
  "base":\{"spot":\{"population":"A"},"amount":800000.0000}},
  "others":[\{"figure":\{"spot":\{"figure":["B",0]},"amount":6.0000},
  "base":\{"spot":\{"population":"B"},"amount":200000.0000}}]}}}],"next_id":2}
  """

test "an earlier ranking per person keeps its approval in thousands, but not if it divided a rate" {
  expect claims_in(before_full_rates.replace("#", "Jobless (thousands)"))
    == [("A ranked highest for Jobless (thousands) per person", "Checks out", true)]
  expect claims_in(before_full_rates.replace("#", "Theft rate"))
    == [("A ranked highest for Theft rate per person", "Can't be checked", false)]
}
