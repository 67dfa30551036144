// The anonymous people whose pay is reviewed.
import ./fraction { Fraction }
import ./pay { Currency }

pub type Group = first | second

// The line is where their row begins. The currency is none if the pay was written with no sign.
pub data Person {
  line: Int,
  job: Text,
  location: Text,
  group: Group,
  pay: Fraction,
  currency: Currency? = none,
}

pub fn Group.other(self) -> Group {
  if self == :first { :second } else { :first }
}
