test "numbers are read as spreadsheets show them" {
  expect read("1,234") == 1234
  expect read(" -$1,200.50 ") == -1200.5
  expect read("£-3") == -3
  expect read("4.5 %") == 4.5
  expect read("−.25") == -0.25
  expect read("1\u{a0}234\u{a0}567") == 1_234_567
  expect read("1.234,5 €", mark: :comma) == 1234.5
}

test "anything doubtful isn't a number" {
  text =
    each("", "-", ".", "n/a", "<5", "12*", "(12)", "1,23", "0,123", "1.2.3", "--4", "1e5", "2 3")
  expect read(text) is none
}

test "a number that's too large isn't read as another" {
  expect read("99,999,999,999,999") == 99_999_999_999_999
  expect read(each("100000000000000", "9223372036854775807", "9".repeat(40))) is none
}

test "a fifth decimal place is rounded, and that can be told" {
  expect read("4.33335") == 4.3334
  expect read("-0.99995") == -1
  expect is_rounded("4.33335", :point)
  expect not is_rounded("4.333300", :point)
}

test "what's written reads back" (amount: Amount) { expect read(write(amount)) == amount }

test "amounts and ratios are written with commas" {
  expect write(-1234.5) == "-1,234.5"
  expect write(4, min_decimals: 1) == "4.0"
  expect write_ratio(2, 3, 2) == "0.67"
  expect write_ratio(-1, 1000, 1) == "0.0"
}
