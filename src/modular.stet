// Arithmetic modulo large primes. A count with thousands of digits is worked out as its remainder
// by each of many primes, in machine words, and then rebuilt exactly from those remainders.
part proofs/modular

import big { Nat, is_congruent }

// Each prime is above 2^prime_bits, and is one more than a multiple of 2^root_bits.
pub const prime_bits = 61
pub const root_bits = 32

// A number x modulo a prime, kept in Montgomery form: x * 2^64 modulo the prime. Zero is 0.
pub type Residue = u64

pub type Field {
  pub readonly prime: u64,
  inverse: u64,    // The prime's inverse modulo 2^64.
  radix: Residue,  // The number 2^64.
}
  claim 1 << prime_bits <= @prime < 2 << prime_bits, @prime % (1 << root_bits) == 1
  claim @inverse == 2 -% @prime
  claim @radix < @prime, is_congruent(@radix, word() * word(), @prime)

spec fn word() -> Int { 1 << 64 }

// Whether the residue is this number's. The number may be of any size.
pub spec fn Field.stands_for(self, residue: Residue, number: Int) -> Bool {
  opaque

  claim if result { residue < @prime }

  residue < @prime and is_congruent(residue, number * word(), @prime)
}

// The proofs rest on this, and on the check in `reciprocal`. None needs the prime to be prime.
pub spec fn Field.has_roots(self) -> Bool { is_congruent(Int(3).power(@prime / 2), -1, @prime) }

pub spec fn Field.are_reciprocals(self, a: Residue, b: Residue) -> Bool {
  opaque

  claim if result { b < @prime }

  b < @prime and @stands_for(@mul(a, b), 1)
}

pub spec fn product_of_primes(all_fields: [Field]) -> Int {
  claim result >= 1

  last = all_fields.last() else return 1
  product_of_primes(all_fields[..all_fields.size - 1]) * last.prime
}

// Returns enough different fields that their primes multiply to more than 2^bits.
pub fn fields(bits: Size) -> List<Field> {
  claim every field in result { field.has_roots() }
  claim result.size * prime_bits > bits

  var found = List<Field>()
  var multiple = u64(1) << (prime_bits + 1 - root_bits)
  while found.size * prime_bits <= bits {
    multiple -= 1
    field = Field.new((multiple << root_bits) + 1)

    proof test_finds_roots(field, field.pow(field.of(3), field.prime / 2))

    // By Proth's theorem, only a prime of this form can pass this test.
    if field.pow(field.of(3), field.prime / 2) == field.sub(0, field.of(1)) { found.push(field) }
  }

  found
}

fn Field.new(prime: u64) -> Field {
  require prime >> prime_bits == 1, prime % (1 << root_bits) == 1

  (_, once) = u64(1).div_wide(0, prime)
  (_, twice) = once.div_wide(0, prime)

  // The prime is 1 + m, where m is a multiple of 2^32. So prime * (2 - prime) is (1 + m) * (1 - m),
  // or 1 - m^2. That's 1 modulo 2^64, since m^2 is a multiple of 2^64.
  Field { prime, inverse: 2 -% prime, radix: twice }
}

pub fn Field.of(self, number: u64) -> Residue {
  claim @stands_for(result, number) by { enters(self, number) }

  @mul(number, @radix)
}

pub fn Field.of_nat(self, number: Nat) -> Residue {
  claim @stands_for(result, number.value())

  var residue: Residue = 0
  for at, limb in reverse number.limbs {
    // The limbs are taken from the top, as in Horner's rule.
    invariant @stands_for(residue, big.limbs_value(number.limbs[at..]))

    proof one_more_limb(self, residue, @of(limb), number.limbs[at..])
    residue = @add(@mul(residue, @radix), @of(limb))
  }

  residue
}

pub fn Field.remainder(self, residue: Residue) -> u64 { @mul(residue, 1) }

// In `add` and `sub`, the candidate that's out of range is the larger one, so `min` needs no
// branch.
pub inline fn Field.add(self, a: Residue, b: Residue) -> Residue { min(a +% b, a +% b -% @prime) }

pub inline fn Field.sub(self, a: Residue, b: Residue) -> Residue { min(a -% b, a -% b +% @prime) }

pub inline fn Field.mul(self, a: Residue, b: Residue) -> Residue {
  @sub(a.mul_high(b), (a *% b *% @inverse).mul_high(@prime))
}

pub fn Field.pow(self, base: Residue, exponent: u64) -> Residue {
  proved require base < @prime
  claim @stands_for(result, @number_of(base).power(exponent))

  var power = @of(1)
  for bit in reverse 0..exponent.bit_width() {
    invariant @stands_for(power, @number_of(base).power(if bit < 64 { exponent >> bit } else { 0 }))

    proof square_and_multiply(self, base, power, (exponent >> bit) / 2)
    power = @mul(power, power)
    if (exponent >> bit) & 1 == 1 { power = @mul(power, base) }
  }

  power
}

pub fn Field.reciprocal(self, residue: Residue) -> Residue {
  require residue != 0

  proved require residue < @prime
  claim @are_reciprocals(residue, result)

  // This holds by Fermat's little theorem, which is much cheaper to check than to prove.
  inverse = @pow(residue, @prime - 2)
  if @mul(residue, inverse) != @of(1) { panic("a residue has a reciprocal modulo a prime") }
  inverse
}

pub spec fn Field.root_number(self, bits: Int) -> Int {
  require 0 <= bits <= root_bits

  Int(3).power(@prime >> bits)
}

// Returns a number whose powers first reach 1 after 2^bits steps.
pub fn Field.root_of_unity(self, bits: Int) -> Residue {
  require 0 <= bits <= root_bits

  claim @stands_for(result, @root_number(bits)) by { power_of_three(self, result, @prime >> bits) }

  @pow(@of(3), @prime >> bits)
}

// This lets a claim speak of every whole number, and not just those that fit in an Int.
pub spec data Number { value: Int }

// These are the number's residues, and there are enough primes that no smaller number has them.
pub spec fn pin_down(all_fields: [Field], residues: [Residue], number: Number) -> Bool {
  all_fields.size == residues.size
    and 0 <= number.value < product_of_primes(all_fields)
    and every at, field in all_fields { field.stands_for(residues[at], number.value) }
}

// Returns the smallest number that has each residue in its field, by the Chinese remainder theorem.
pub fn rebuild(all_fields: [Field], residues: [Residue]) -> Nat {
  require all_fields.size == residues.size

  claim every wanted: Number {
    if pin_down(all_fields, residues, wanted) { result.value() == wanted.value }
  }

  var number = Nat.zero(), modulus = Nat.from_u64(1)
  for at, field in all_fields {
    invariant modulus.value() == product_of_primes(all_fields[..at])
    invariant every wanted: Number {
      if pin_down(all_fields, residues, wanted) { number.value() == wanted.value % modulus.value() }
    }

    shortfall = field.sub(residues[at], field.of_nat(number))
    steps = field.remainder(field.mul(shortfall, field.reciprocal(field.of_nat(modulus))))
    prove every wanted: Number {
      if pin_down(all_fields, residues, wanted) {
        number.value() + modulus.value() * steps == wanted.value % (modulus.value() * field.prime)
      }
    } by {
      subtracts(field, residues[at], field.of_nat(number), wanted.value, number.value())
      one_more_prime(
        field,
        wanted.value,
        modulus.value(),
        shortfall,
        field.of_nat(modulus),
        field.reciprocal(field.of_nat(modulus)),
      )
    }

    number = number.add(modulus.mul(Nat.from_u64(steps)))
    modulus = modulus.mul(Nat.from_u64(field.prime))
  }

  number
}
