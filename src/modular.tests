test "the primes are different, and have room for the bits asked for" {
  bits = each(0, 60, 61, 62, 5000)
  primes = fields(bits).map(field => field.prime)
  expect Set.of(primes).size == primes.size

  var product = Nat.from_u64(1)
  for prime in primes { product = product.mul(Nat.from_u64(prime)) }
  expect product.bit_length() > bits
}

test "arithmetic matches that of wide integers" (a: u64, b: u64) {
  field = fields(200)[each(0..4)]
  prime = i128(field.prime)
  (x, y) = (i128(a) % prime, i128(b) % prime)
  expect i128(field.remainder(field.add(field.of(a), field.of(b)))) == (x + y) % prime
  expect i128(field.remainder(field.sub(field.of(a), field.of(b)))) == (x + prime - y) % prime
  expect i128(field.remainder(field.mul(field.of(a), field.of(b)))) == x * y % prime
}

test "the residues next to the prime wrap around" {
  field = fields(0)[0]
  last = field.prime - 1
  expect field.of(field.prime) == 0
  expect field.add(last, 1) == 0 and field.add(last, last) == last - 1
  expect field.sub(0, 1) == last and field.sub(last, last) == 0
}

test "a root of unity is at -1 halfway around" {
  field = fields(200)[each(0..4)]
  bits = each(1..=root_bits)
  halfway = field.pow(field.root_of_unity(bits), u64(1) << (bits - 1))
  expect field.remainder(halfway) == field.prime - 1
}

test "a number is rebuilt from its residues" (limbs: List<u64>) {
  number = Nat.from_limbs(limbs)
  enough = fields(number.bit_length())
  expect rebuild(enough, enough.map(field => field.of_nat(number))) == number
}

// The proofs only cover runs in which `reciprocal` passes its own check.
test "every field that 200,000 people need has reciprocals" {
  for field in fields(200_000) {
    for number in [2, 5, field.prime - 1] {
      inverse = field.remainder(field.reciprocal(field.of(number)))
      expect i128(inverse) * i128(number) % i128(field.prime) == 1
    }
  }
}
