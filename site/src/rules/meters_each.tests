type Micrometers = Int where 1 <= it <= 100_000_000_000

test "a length is rounded up to the next centimeter, with either mark" (exact: Micrometers) {
  for mark in [".", ","] {
    centimeters = read("{exact / 1_000_000}{mark}{(exact % 1_000_000).zero_pad(6)}").units
    expect exact <= centimeters * 10_000 < exact + 10_000
  }
}

test "a length reads back as the form shows it" (length: Length) {
  expect read("{length}") == length
}

test "even the smallest excess is rounded up, and zeros aren't" {
  expect read("1.1000000000000000000000001") == 1.11 and read("1.1000000000000000000000000") == 1.1
  expect read("0,001") == 0.01 and read("99999.999") == 100_000
}

test "other ways to type a number are read too" {
  expect [" 1,5 ", "+1.5", "١٫٥", "１．５", "１，５"].all(typed => read(typed) == 1.5)
  expect read(",5") == 0.5 and read("5.") == 5
}

test "anything else is refused, with its own reason" {
  expect read(each("1,200.5", "1.200,5", "1,000,000", "1..5")) fails :two_marks
  expect read(
    each("", ".", "-", "x", "1 250", "1e2", "NaN", "1²", "2 yd", "1.-5")
  ) fails :not_a_number
  expect read(
    each("0", "0,000", "-1", "-0.001", "100000.001", "92233720368547758.079")
  ) fails :out_of_range
  expect read("9".repeat(40)) fails :out_of_range
}

test "no text makes it panic" (typed: Text) {
  length = read(typed) catch _ { return }
  expect read("{length}") == length
}
