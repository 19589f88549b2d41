import ./words/finding

fn verdicts(example: Example) -> List<Text> {
  request = example.request()
  request.claims.map(entry => finding.find(entry.statement, request.sheet).label)
}

test "each example shows what its card says" {
  expect verdicts(all[0]) == [
    "Checks out",
    "Checks out",
    "Not so",
    "It's a tie",
    "Missing figures",
    "Reverses per person",
  ]
  expect verdicts(all[1]) == ["Checks out", "Checks out", "Percent or points"]
  expect verdicts(all[2]) == ["Checks out", "Missing figures"]
}
