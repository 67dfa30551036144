// The anonymous people whose pay is reviewed.
import ./fraction { Fraction }

pub type Group = first | second

pub data Person { job: Text, location: Text, group: Group, pay: Fraction }

pub fn Group.other(self) -> Group {
  if self == :first { :second } else { :first }
}
