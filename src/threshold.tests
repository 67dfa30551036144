fn meets(probability: Str, threshold: Str) -> Bool? {
  (try Threshold.read(threshold)).is_met_by(try fraction.read_ratio(probability))
}

test "a probability equal to the threshold meets it" {
  expect meets("1/20", each("0.05", ".050", "1/20", "5/100")) == true
}

test "the smallest excess doesn't meet the threshold" {
  expect meets("5000000000000000000000001/100000000000000000000000000", "0.05") == false
  expect meets("1/3", "0.33333333333333333333333333") == false
  expect meets("1/3", "0.33333333333333333333333334") == true
}

test "a threshold isn't formatted like pay" {
  expect Threshold.read(each("$0.05", "0,05", "1/1,000")) is none
}

test "a threshold is strictly between 0 and 1" {
  expect Threshold.read(each("0", "0.0", "1", "3/3", "5", "5%", "-0.05", "")) is none
}
