// Exact numbers of any size and precision, for pay, thresholds and probabilities.
import big { Nat }
import system

// A fraction isn't reduced, so 1/2 and 5/10 aren't `==`. Use `compare`.
pub data Fraction { numerator: Nat, denominator: Nat } where not denominator.is_zero()

pub spec fn Fraction.is_below(self, other: Fraction) -> Bool {
  @numerator.value() * other.denominator.value() < other.numerator.value() * @denominator.value()
}

// Returns -1, 0 or 1, as this number is below, equal to or above the other.
pub fn Fraction.compare(self, other: Fraction) -> Int {
  claim result == if @is_below(other) { -1 } else if other.is_below(self) { 1 } else { 0 }

  if @denominator == other.denominator { return @numerator.compare(other.numerator) }
  @numerator.mul(other.denominator).compare(other.numerator.mul(@denominator))
}

// Reads digits with an optional decimal point, such as 52000, 18.75 or .05.
pub fn read_decimal(text: Str) -> Fraction? {
  // It's all the digits as one number, over a ten for each digit after the point.
  spec decimals = text.cut('.').1 else ""
  spec digits = text.cut('.').0 + decimals
  claim (result is not none) == (digits.size > 0 and every digit in digits { '0' <= digit <= '9' })
  claim if result is some(number) {
    number.numerator.value() == value_of_digits(digits, 10)
      and number.denominator.value() == big.power(10, decimals.size)
  }

  (whole, after_point) = text.cut('.')
  places = after_point else ""
  numerator = try Nat.parse_decimal("{whole}{places}", system.no_limit)
  Fraction { numerator, denominator: power_of_ten(places.size) }
}

// Reads two whole numbers with a slash between them, such as 1/60.
pub fn read_ratio(text: Str) -> Fraction? {
  claim if result is some(number) {
    text.cut('/') is (above, some(below))
      and number.numerator.value() == value_of_digits(above, 10)
      and number.denominator.value() == value_of_digits(below, 10)
  }

  (top, some(bottom)) = text.cut('/') else return none
  numerator = try Nat.parse_decimal(top, system.no_limit)
  denominator = try Nat.parse_decimal(bottom, system.no_limit)
  if denominator.is_zero() { return none }
  Fraction { numerator, denominator }
}

pub fn power_of_ten(exponent: Size) -> Nat { Nat.from_u64(10).pow(exponent) }
