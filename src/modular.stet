// Arithmetic modulo large primes. A count with thousands of digits is worked out as its remainder
// by each of many primes, in machine words, and then rebuilt exactly from those remainders.
import big { Nat }

// Each prime is above 2^prime_bits, and is one more than a multiple of 2^root_bits.
pub const prime_bits = 61
pub const root_bits = 32

// A number x modulo a prime, kept in Montgomery form: x * 2^64 modulo the prime. Zero is 0.
pub type Residue = u64

pub type Field {
  pub readonly prime: u64,
  inverse: u64,    // The prime's inverse modulo 2^64.
  radix: Residue,  // The number 2^64.
}

// Returns enough different fields that their primes multiply to more than 2^bits.
pub fn fields(bits: Size) -> List<Field> {
  var found = List<Field>()
  var multiple = u64(1) << (prime_bits + 1 - root_bits)
  while found.size * prime_bits <= bits {
    multiple -= 1
    field = Field.new((multiple << root_bits) + 1)

    // By Proth's theorem, only a prime of this form can pass this test.
    if field.pow(field.of(3), field.prime / 2) == field.sub(0, field.of(1)) { found.push(field) }
  }

  found
}

fn Field.new(prime: u64) -> Field {
  require prime >> prime_bits == 1, prime % (1 << root_bits) == 1

  (_, once) = u64(1).div_wide(0, prime)
  (_, twice) = once.div_wide(0, prime)
  Field { prime, inverse: 2 -% prime, radix: twice }
}

pub fn Field.of(self, number: u64) -> Residue { @mul(number, @radix) }

pub fn Field.of_nat(self, number: Nat) -> Residue {
  var residue: Residue = 0
  for limb in reverse number.limbs { residue = @add(@mul(residue, @radix), @of(limb)) }
  residue
}

pub fn Field.remainder(self, residue: Residue) -> u64 { @mul(residue, 1) }

// In `add` and `sub`, the candidate that's out of range is the larger one, so `min` needs no
// branch.
pub inline fn Field.add(self, a: Residue, b: Residue) -> Residue { min(a +% b, a +% b -% @prime) }

pub inline fn Field.sub(self, a: Residue, b: Residue) -> Residue { min(a -% b, a -% b +% @prime) }

pub inline fn Field.mul(self, a: Residue, b: Residue) -> Residue {
  @sub(a.mul_high(b), (a *% b *% @inverse).mul_high(@prime))
}

pub fn Field.pow(self, base: Residue, exponent: u64) -> Residue {
  var power = @of(1)
  for bit in reverse 0..exponent.bit_width() {
    power = @mul(power, power)
    if (exponent >> bit) & 1 == 1 { power = @mul(power, base) }
  }

  power
}

pub fn Field.reciprocal(self, residue: Residue) -> Residue {
  require residue != 0

  @pow(residue, @prime - 2)
}

// Returns a number whose powers first reach 1 after 2^bits steps.
pub fn Field.root_of_unity(self, bits: Int) -> Residue {
  require 0 <= bits <= root_bits

  @pow(@of(3), @prime >> bits)
}

// Returns the smallest number that has each residue in its field, by the Chinese remainder theorem.
pub fn rebuild(all_fields: [Field], residues: [Residue]) -> Nat {
  require all_fields.size == residues.size

  var number = Nat.zero(), modulus = Nat.from_u64(1)
  for at, field in all_fields {
    shortfall = field.sub(residues[at], field.of_nat(number))
    steps = field.remainder(field.mul(shortfall, field.reciprocal(field.of_nat(modulus))))
    number = number.add(modulus.mul(Nat.from_u64(steps)))
    modulus = modulus.mul(Nat.from_u64(field.prime))
  }

  number
}
