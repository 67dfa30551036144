part of modular

// One of the numbers that the residue stands for. Modulo the prime, `multiple` is -1 / 2^32.
pub spec fn Field.number_of(self, residue: Residue) -> Int {
  opaque

  multiple = Int(@prime) / (1 << root_bits)
  residue * multiple * multiple
}

pub proof fn stands_for_its_number(field: Field, residue: Residue) {
  require residue < field.prime

  claim field.stands_for(residue, field.number_of(residue))
}

pub proof fn zero_is_zero(field: Field) { claim field.stands_for(0, 0) }

proof fn congruent_sums(x: Int, y: Int, u: Int, v: Int, m: Int) {
  require is_congruent(x, y, m), is_congruent(u, v, m)

  claim is_congruent(x + u, y + v, m), is_congruent(x - u, y - v, m)
}

pub proof fn stands_for_congruent(field: Field, residue: Residue, x: Int, y: Int) {
  require field.stands_for(residue, x)

  claim field.stands_for(residue, y) == is_congruent(x, y, field.prime)
}

pub proof fn adds(field: Field, a: Residue, b: Residue, x: Int, y: Int) {
  require field.stands_for(a, x), field.stands_for(b, y)

  claim field.stands_for(field.add(a, b), x + y)

  congruent_sums(a, x * word(), b, y * word(), field.prime)
}

pub proof fn subtracts(field: Field, a: Residue, b: Residue, x: Int, y: Int) {
  require field.stands_for(a, x), field.stands_for(b, y)

  claim field.stands_for(field.sub(a, b), x - y)

  big.congruent_by_multiple(field.sub(a, b), a - b, if a < b { 1 } else { 0 }, field.prime)
}

proof fn low_words_match(field: Field, low: u64) {
  claim low *% field.inverse *% field.prime == low

  // The inverse is 2 - prime, and prime * (2 - prime) is 1 - multiple^2 * 2^64.
  multiple = Int(field.prime) / (1 << root_bits)
  factor = low *% field.inverse
  high = low * field.inverse / word()
  division_is_unique(
    factor * field.prime,
    word(),
    low * (field.prime - multiple * multiple) - high * field.prime,
    low,
  )
}

// Montgomery's reduction takes away a multiple of the prime that has the product's low word.
proof fn reduces(field: Field, a: u64, b: Residue) {
  require b < field.prime

  claim field.mul(a, b) < field.prime, is_congruent(field.mul(a, b) * word(), a * b, field.prime)

  factor = a *% b *% field.inverse
  (high, taken) = (a.mul_high(b), factor.mul_high(field.prime))
  low_words_match(field, a *% b)
  product_has_two_words(a, b)
  product_has_two_words(factor, field.prime)
  big.congruent_by_multiple(
    field.mul(a, b) * word(),
    a * b,
    (if high < taken { word() } else { 0 }) - factor,
    field.prime,
  )
}

proof fn product_has_two_words(a: u64, b: u64) {
  claim a * b == a.mul_high(b) * word() + (a *% b)
  claim a.mul_high(b) < max(b, 1)

  big.word_product_splits(a, b)
}

proof fn reduces_to(field: Field, a: u64, b: Residue, x: Int) {
  require b < field.prime, is_congruent(a * b, x * word(), field.prime)

  claim field.mul(a, b) < field.prime, is_congruent(field.mul(a, b), x, field.prime)

  reduces(field, a, b)
}

pub proof fn multiplies(field: Field, a: Residue, b: Residue, x: Int, y: Int) {
  require field.stands_for(a, x), field.stands_for(b, y)

  claim field.stands_for(field.mul(a, b), x * y)

  reduces_to(field, a, b, x * y * word())
}

pub proof fn divides(
  field: Field,
  a: Residue,
  divisor: Residue,
  reciprocal: Residue,
  x: Int,
  quotient: Int,
) {
  require field.stands_for(a, x * quotient), field.stands_for(divisor, x)
  require field.are_reciprocals(divisor, reciprocal)

  claim field.stands_for(field.mul(a, reciprocal), quotient)

  y = field.number_of(reciprocal)
  stands_for_its_number(field, reciprocal)
  multiplies(field, a, reciprocal, x * quotient, y)
  reciprocal_cancels(field, field.mul(a, reciprocal), divisor, reciprocal, x, quotient)
}

proof fn enters(field: Field, number: u64) {
  claim field.stands_for(field.mul(number, field.radix), number)

  reduces_to(field, number, field.radix, number * word())
}

proof fn leaves(field: Field, residue: Residue, x: Int) {
  require field.stands_for(residue, x), x >= 0

  claim field.remainder(residue) == x % field.prime

  reduces_to(field, residue, 1, x)
}

proof fn one_more_limb(field: Field, higher: Residue, lowest: Residue, limbs: [u64]) {
  require limbs.size > 0
  require field.stands_for(higher, big.limbs_value(limbs[1..])), field.stands_for(lowest, limbs[0])

  claim field.stands_for(field.add(field.mul(higher, field.radix), lowest), big.limbs_value(limbs))

  multiplies(field, higher, field.radix, big.limbs_value(limbs[1..]), word())
  adds(
    field,
    field.mul(higher, field.radix),
    lowest,
    big.limbs_value(limbs[1..]) * word(),
    limbs[0],
  )
}

proof fn square_and_multiply(field: Field, base: Residue, power: Residue, exponent: Int) {
  spec x = field.number_of(base)

  require base < field.prime, exponent >= 0, field.stands_for(power, x.power(exponent))

  claim field.stands_for(field.mul(power, power), x.power(2 * exponent))
  claim field.stands_for(field.mul(field.mul(power, power), base), x.power(2 * exponent + 1))

  power_of_sum(x, exponent, exponent)
  multiplies(field, field.mul(power, power), base, x.power(2 * exponent), x)
}

pub proof fn congruent_powers(x: Int, y: Int, exponent: Int, m: Int) {
  require is_congruent(x, y, m)

  claim is_congruent(x.power(exponent), y.power(exponent), m)

  if exponent > 0 { congruent_powers(x, y, exponent - 1, m) }
}

proof fn power_of_three(field: Field, power: Residue, exponent: Int) {
  spec three = field.number_of(field.of(3))

  require field.stands_for(power, three.power(exponent))

  claim field.stands_for(power, Int(3).power(exponent))

  congruent_powers(three, 3, exponent, field.prime)
}

proof fn test_finds_roots(field: Field, power: Residue) {
  require field.stands_for(power, field.number_of(field.of(3)).power(field.prime / 2))

  claim if power == field.sub(0, field.of(1)) { field.has_roots() }

  power_of_three(field, power, field.prime / 2)
  subtracts(field, 0, field.of(1), 0, 1)
}

pub proof fn root_squared(field: Field, bits: Int) {
  require 2 <= bits <= root_bits

  claim field.root_number(bits) * field.root_number(bits) == field.root_number(bits - 1)

  power_of_sum(3, field.prime >> bits, field.prime >> bits)
}

proof fn one_more_prime(
  field: Field,
  wanted: Int,
  modulus: Int,
  shortfall: Residue,
  divisor: Residue,
  reciprocal: Residue,
) {
  require wanted >= 0, modulus > 0, field.stands_for(shortfall, wanted - wanted % modulus)
  require field.stands_for(divisor, modulus), field.are_reciprocals(divisor, reciprocal)

  spec steps = field.remainder(field.mul(shortfall, reciprocal))
  claim wanted % modulus + modulus * steps == wanted % (modulus * field.prime)

  divides(field, shortfall, divisor, reciprocal, modulus, wanted / modulus)
  leaves(field, field.mul(shortfall, reciprocal), wanted / modulus)
  remainder_by_product(wanted, modulus, field.prime)
}

pub proof fn remainder_by_product(n: Int, a: Int, b: Int) {
  require n >= 0, a > 0, b > 0

  claim n % (a * b) == n % a + a * (n / a % b), n / (a * b) == n / a / b
}

pub proof fn primes_have_room(all_fields: [Field], bits: Int) {
  require bits <= all_fields.size * prime_bits

  claim big.power(2, bits) <= product_of_primes(all_fields)

  if bits > 0 {
    others = all_fields[..all_fields.size - 1]
    primes_have_room(others, others.size * prime_bits)
    big.exponents_add(2, others.size * prime_bits, prime_bits)
    big.power_of_two_is_monotonic(bits, all_fields.size * prime_bits)
  }
}

pub proof fn reciprocals_multiply(
  field: Field,
  a: Residue,
  over_a: Residue,
  b: Residue,
  over_b: Residue,
) {
  require a < field.prime, field.are_reciprocals(a, over_a)
  require b < field.prime, field.are_reciprocals(b, over_b)

  claim field.are_reciprocals(field.mul(a, b), field.mul(over_a, over_b))

  (x, over_x) = (field.number_of(a), field.number_of(over_a))
  (y, over_y) = (field.number_of(b), field.number_of(over_b))
  product_is_one(field, a, over_a)
  product_is_one(field, b, over_b)
  multiplies(field, a, b, x, y)
  multiplies(field, over_a, over_b, over_x, over_y)
  big.congruent_products(x * over_x, 1, y * over_y, 1, field.prime)
  stands_for_congruent(
    field,
    field.mul(field.mul(a, b), field.mul(over_a, over_b)),
    x * y * (over_x * over_y),
    1,
  )
}

proof fn product_is_one(field: Field, a: Residue, b: Residue) {
  require a < field.prime, field.are_reciprocals(a, b)

  claim field.stands_for(a, field.number_of(a)), field.stands_for(b, field.number_of(b))
  claim is_congruent(field.number_of(a) * field.number_of(b), 1, field.prime)

  multiplies(field, a, b, field.number_of(a), field.number_of(b))
  stands_for_congruent(field, field.mul(a, b), field.number_of(a) * field.number_of(b), 1)
}

pub proof fn reciprocal_cancels(
  field: Field,
  a: Residue,
  divisor: Residue,
  reciprocal: Residue,
  x: Int,
  number: Int,
) {
  spec y = field.number_of(reciprocal)

  require field.stands_for(divisor, x), field.are_reciprocals(divisor, reciprocal)
  require field.stands_for(a, x * y * number)

  claim field.stands_for(a, number)

  stands_for_its_number(field, reciprocal)
  multiplies(field, divisor, reciprocal, x, y)
  stands_for_congruent(field, field.mul(divisor, reciprocal), x * y, 1)
  big.congruent_products(x * y, 1, number, number, field.prime)
}
