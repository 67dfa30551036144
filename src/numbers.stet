// Writes numbers for the report. Nothing is decided from these texts.
import big { Nat }
import ./fraction { Fraction }

const significant_digits = 6

// A probability whose first digit comes after this decimal place is written with an exponent.
const max_plain_places = 6

// Writes a number of half ranks as ranks.
pub fn ranks(halves: Size) -> Text { "{halves / 2}{if halves % 2 == 1 { ".5" } else { "" }}" }

// Writes a probability as a decimal, and says so if that isn't exact. It rounds up, so a
// probability that misses the threshold never looks as if it meets it.
pub fn probability(value: Fraction) -> Text {
  require not value.numerator.is_zero(), value.numerator.compare(value.denominator) <= 0

  // Find the place of the first digit, from an estimate that's never too far: 2^10 is above 10^3.
  var place = max(value.denominator.bit_length() - value.numerator.bit_length() - 1, 0) * 3 / 10
  var scaled = value.numerator.mul(fraction.power_of_ten(place))
  while scaled.compare(value.denominator) < 0 {
    scaled = scaled.mul(Nat.from_u64(10))
    place += 1
  }

  division = scaled.mul(fraction.power_of_ten(significant_digits - 1)).div_rem(value.denominator)
    else panic("a denominator isn't zero")
  is_exact = division.remainder.is_zero()
  digits = division.quotient.add(Nat.from_u64(if is_exact { 0 } else { 1 })).decimal()
  if digits.size > significant_digits { place -= 1 }  // Rounding carried into a new digit.

  text = with_point(digits.trim_chars("0"), place)
  if is_exact { text } else { "{text} (rounded up)" }
}

// Writes the digits so that the first is at the given decimal place.
fn with_point(digits: Str, place: Size) -> Text {
  if place == 0 { return digits }
  if place <= max_plain_places { return "0.{"0".repeat(place - 1)}{digits}" }
  if digits.size == 1 { "{digits}e-{place}" } else { "{digits[..1]}.{digits[1..]}e-{place}" }
}
