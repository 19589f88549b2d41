import ./examples
import ./words/sentence

fn altered(from: Str, to: Str) -> Request? {
  saved = json.encode(examples.all[0].request())
  expect saved.contains(from)
  from_fragment(prefix + codec.base64_url(saved.replace(from, to)))
}

test "a link holds the whole request" {
  request = each(examples.all).request()
  expect from_fragment(to_fragment(request)) == request
}

test "a link that's cut short is refused" {
  fragment = to_fragment(examples.all[0].request())
  expect from_fragment(fragment.first_bytes(fragment.size - each(1, 2, 3, 4, 500))) is none
}

test "a link that the page couldn't have made is refused" {
  expect altered(`"id":2`, `"id":1`) is none
  expect altered(`"next_id":7`, `"next_id":2`) is none
  expect altered(`"first":2015`, `"first":15`) is none
}

test "a link that's been altered to approve a false claim doesn't" {
  request = altered("861.0000", "500") else panic("it's still a request")
  expect request.claims[0].approval is :given(_) and request.approved().is_empty()
}

// An earlier release wrote this. It took the thefts for percentages, and "1.0 points" for 1.
const earlier_release = """
  \{"sheet":\{"cadence":"yearly","series":\{
  "Thefts":\{"cells":[[2023,\{"number":484.0000}],[2024,\{"number":484.5000}]],
  "population":\{"other":""},"is_ranked":true},
  "% change":\{"cells":[[2023,\{"number":10.0000}],[2024,\{"number":3.3000}]],
  "population":\{"other":""},"is_ranked":true}},
  "covered":\{"first":2023,"last":2024},"stated":\{"first":2023,"last":2024},
  "units":\{"measure":"","label":"%","kind":"percentage"},
  "pasted_units":\{"measure":"","label":"%","kind":"percentage"}},
  "claims":[\{"id":1,"statement":\{"series":"Thefts","check":\{"change":[\{"from":2023,"to":2024},
  "up",\{"hedge":"plain","amount":1.0000,"scale":"points"}]}},
  "approval":\{"given":\{"units":\{"measure":"","label":"%","kind":"percentage"},
  "subject":\{"figure":\{"spot":\{"figure":["Thefts",2024]},"amount":484.5000},
  "base":\{"spot":\{"figure":["Thefts",2023]},"amount":484.0000}},"others":[]}}}],"next_id":2}
  """

test "a link from an earlier release has the same claim, and it's still approved" {
  request = from_fragment(prefix + codec.base64_url(earlier_release)) else panic("it opens")
  expect request.approved().map(entry => sentence.write(entry.statement, request.sheet))
    == ["Thefts rose 1 percentage point between 2023 and 2024"]
}
