fn compare_decimals(a: Str, b: Str) -> Int? { (try read_decimal(a)).compare(try read_decimal(b)) }

test "a number is equal to itself, however it's written" {
  expect compare_decimals("100", each("100", "100.", "100.00", "0100")) == 0
  expect compare_decimals(".5", "0.50") == 0
}

test "numbers that a float would confuse are told apart" {
  expect compare_decimals("52000.333333333333333333331", "52000.33333333333333333333") == 1
  expect compare_decimals("99999999999999999999998", "99999999999999999999999") == -1
}

test "decimals are ordered by value" (cents: u16, tenths: u16) {
  a = "{cents / 100}.{(cents % 100).zero_pad(2)}"
  b = "{tenths / 10}.{tenths % 10}"
  expect compare_decimals(a, b) == (Int(cents) - 10 * Int(tenths)).sign()
}

test "anything but a plain decimal is refused" {
  expect read_decimal(each("", ".", "-1", "+1", "1,000", "1.000.000", "1e5", "$5", "1 000")) is none
}

test "a ratio is two whole numbers" {
  expect read_ratio("1/60")
    == Fraction { numerator: Nat.from_u64(1), denominator: Nat.from_u64(60) }
  expect read_ratio(each("1", "1/", "/2", "1/0", "0.5/2", "1/2/3", "-1/2")) is none
}
