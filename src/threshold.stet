// The probability at or below which a gap is flagged. The analyst sets it before any pay is read.
import ./fraction { Fraction }

pub type Threshold { written: Text, pub readonly value: Fraction }
  claim 0 < @value.numerator.value() < @value.denominator.value()

pub Threshold is Shown {
  fn text(self) -> Text { @written }
}

pub Threshold is FromText {
  misfit = "must be above 0 and below 1, such as 0.05 or 1/60"

  fn read(text: Str) -> Threshold? {
    claim if result is some(threshold) {
      threshold.written == text
        and (fraction.read_decimal(text) == threshold.value
          or fraction.read_ratio(text) == threshold.value)
    }

    value = try (fraction.read_decimal(text) else fraction.read_ratio(text))
    if value.numerator.is_zero() or value.numerator.compare(value.denominator) >= 0 { return none }
    Threshold { written: text, value }
  }
}

pub fn Threshold.is_met_by(self, probability: Fraction) -> Bool {
  claim result
    == (probability.numerator.value() * @value.denominator.value()
      <= @value.numerator.value() * probability.denominator.value())

  // A gap that every reassignment matches is never flagged.
  claim if probability.numerator == probability.denominator { not result }

  probability.compare(@value) <= 0
}
