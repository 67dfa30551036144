import ./pay { Currency }
import ./samples { person }

fn paid_in(currency: Currency?, group: Group, job: Str = "Cook", location: Str = "Rio") -> Person {
  Person { ..person(job, location, group, "5"), currency }
}

test "two signs in one set clash" {
  expect find_clash([paid_in(:dollar, :first), paid_in(:euro, :second)]) == (0, 1)
}

test "two signs in one group clash if the set has the other group too" {
  women = [paid_in(:pound, :first), paid_in(:pound, :first), paid_in(:yen, :first)].list()
  expect find_clash(women) is none
  expect find_clash(women + [paid_in(none, :second, location: "Oslo")]) is none
  expect find_clash(women + [paid_in(none, :second)]) == (0, 2)
}

test "pay with no sign goes with any sign" {
  currency = each(Currency.all)
  expect find_clash([paid_in(none, :first), paid_in(currency, :second), paid_in(currency, :first)])
    is none
}

test "another job or location may have another sign" {
  (job, location) = each(("Nurse", "Rio"), ("Cook", "Oslo"))
  others = [paid_in(:euro, :first, job, location), paid_in(:euro, :second, job, location)].list()
  expect find_clash(others + [paid_in(:dollar, :first), paid_in(:dollar, :second)]) is none
}
