// Exact numbers of any size and precision, for pay, thresholds and probabilities.
import big { Nat }
import system

// A fraction isn't reduced, so 1/2 and 5/10 aren't `==`. Use `compare`.
pub data Fraction { numerator: Nat, denominator: Nat } where not denominator.is_zero()

pub spec fn Fraction.is_below(self, other: Fraction) -> Bool {
  @numerator.value() * other.denominator.value() < other.numerator.value() * @denominator.value()
}

// Returns -1, 0 or 1, as this number is below, equal to or above the other.
pub fn Fraction.compare(self, other: Fraction) -> Int {
  claim result == if @is_below(other) { -1 } else if other.is_below(self) { 1 } else { 0 }

  if @denominator == other.denominator { return @numerator.compare(other.numerator) }
  @numerator.mul(other.denominator).compare(other.numerator.mul(@denominator))
}

// Reads digits with an optional decimal point, such as 52000, 18.75 or .05.
pub fn read_decimal(text: Str) -> Fraction? {
  (whole, after_point) = text.cut('.')
  places = after_point else ""
  numerator = try Nat.parse_decimal("{whole}{places}", system.no_limit)
  Fraction { numerator, denominator: power_of_ten(places.size) }
}

// Reads two whole numbers with a slash between them, such as 1/60.
pub fn read_ratio(text: Str) -> Fraction? {
  (top, some(bottom)) = text.cut('/') else return none
  numerator = try Nat.parse_decimal(top, system.no_limit)
  denominator = try Nat.parse_decimal(bottom, system.no_limit)
  if denominator.is_zero() { return none }
  Fraction { numerator, denominator }
}

pub fn power_of_ten(exponent: Size) -> Nat { Nat.from_u64(10).pow(exponent) }
