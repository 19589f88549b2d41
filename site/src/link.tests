import ./examples

fn altered(from: Str, to: Str) -> Request? {
  saved = json.encode(examples.all[0].request())
  expect saved.contains(from)
  from_fragment(prefix + codec.base64_url(saved.replace(from, to)))
}

test "a link holds the whole request" {
  request = each(examples.all).request()
  expect from_fragment(to_fragment(request)) == request
}

test "a link that's cut short is refused" {
  fragment = to_fragment(examples.all[0].request())
  expect from_fragment(fragment.first_bytes(fragment.size - each(1, 2, 3, 4, 500))) is none
}

test "a link that the page couldn't have made is refused" {
  expect altered(`"id":2`, `"id":1`) is none
  expect altered(`"next_id":6`, `"next_id":2`) is none
  expect altered(`"first":2015`, `"first":15`) is none
}

test "a link that's been altered to approve a false claim doesn't" {
  request = altered("861.0000", "500") else panic("it's still a request")
  expect request.claims[0].approval is :given(_) and request.approved().is_empty()
}
