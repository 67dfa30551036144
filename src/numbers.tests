fn written(ratio: Str) -> Text {
  probability(fraction.read_ratio(ratio) else panic("that's a ratio"))
}

test "half ranks are written exactly" {
  expect [0, 1, 6, 7].map(halves => ranks(halves)) == ["0", "0.5", "3", "3.5"]
}

test "a short decimal is exact" {
  expect written("7/7") == "1"
  expect written("2/20") == "0.1"
  expect written("1/64") == "0.015625"
  expect written("1/1000000") == "0.000001"
  expect written("1/10000000") == "1e-7"
}

test "any other is rounded up" {
  expect written("1/3") == "0.333334 (rounded up)"
  expect written("50000000001/1000000000000") == "0.0500001 (rounded up)"
  expect written("9999999/100000000") == "0.1 (rounded up)"
  expect written("9999999/10000000") == "1 (rounded up)"
  expect written("1/3{"0".repeat(999)}") == "3.33334e-1000 (rounded up)"
}

test "the decimal is never below the probability, and is close to it" (a: u32, b: u32) {
  (top, bottom) = (Int(min(a, b)) + 1, Int(max(a, b)) + 1)
  shown = written("{top}/{bottom}").cut(' ').0.to_float() else panic("that's a number")
  actual = F64(top) / F64(bottom)
  expect actual <= shown <= actual * 1.00001
}
