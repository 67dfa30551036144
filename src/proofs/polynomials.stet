part of polynomials

// Partway through a transform, the values are in blocks of one width. Block k has the remainder of
// the polynomial by x^width - root_at(k, 1). A round splits it into the remainders by that
// divisor's two factors, x^half - r and x^half + r, where r is root_at(k, 2). At a width of 1, each
// remainder is the polynomial's value at a point, so a product's are the products of its factors'.

spec fn is_power_of_two(n: Int) -> Bool {
  claim if result { n >= 1 }

  if n <= 1 { n == 1 } else { n % 2 == 0 and is_power_of_two(n / 2) }
}

// The product of a root of unity for each bit that's set in `block`. The lowest is a 2^bits-th
// root.
spec fn root_at(field: Field, block: Int, bits: Int) -> Int {
  decreases max(block, 0)

  if block <= 0 or not (0 <= bits <= modular.root_bits) { return 1 }
  root_at(field, block / 2, bits + 1) * if block % 2 == 1 { field.root_number(bits) } else { 1 }
}

spec fn is_root_table(field: Field, roots: [Residue], inverse_roots: [Residue]) -> Bool {
  roots.size == inverse_roots.size
    and roots.size <= 1 << (modular.root_bits - 1)
    and every block in 0..roots.size {
      field.stands_for(roots[block], root_at(field, block, 2))
        and field.are_reciprocals(roots[block], inverse_roots[block])
    }
}

// The coefficient of x^degree in the remainder of x^term by x^width - constant.
spec fn folded_term(term: Int, width: Int, constant: Int, degree: Int) -> Int {
  opaque

  if width > 0 and term % width == degree { constant.power(term / width) } else { 0 }
}

spec fn folded(terms: [Int], width: Int, constant: Int, degree: Int) -> Int {
  terms.sum(term => folded_term(term, width, constant, degree))
}

spec fn expected(field: Field, terms: [Int], width: Int, at: Int) -> Int {
  opaque

  if width <= 0 { return 0 }
  folded(terms, width, root_at(field, at / width, 1), at % width)
}

// The values in from..to are those that blocks of this width should have, times `scale`.
spec fn holds(
  field: Field,
  values: [Residue],
  from: Int,
  to: Int,
  terms: [Int],
  width: Int,
  scale: Int,
) -> Bool {
  every at in max(from, 0)..min(to, values.size) {
    field.stands_for(values[at], scale * expected(field, terms, width, at))
  }
}

spec fn is_split(
  field: Field,
  root: Residue,
  a: Residue,
  b: Residue,
  low: Residue,
  high: Residue,
) -> Bool {
  opaque

  low == field.add(a, field.mul(b, root)) and high == field.sub(a, field.mul(b, root))
}

spec fn is_merged(
  field: Field,
  inverse_root: Residue,
  a: Residue,
  b: Residue,
  low: Residue,
  high: Residue,
) -> Bool {
  opaque

  low == field.add(a, b) and high == field.mul(field.sub(a, b), inverse_root)
}

// ## Sizes

proof fn shift_is_power_of_two(bits: Int) {
  require 0 <= bits <= 64

  claim is_power_of_two(1 << bits)

  if bits > 0 { shift_is_power_of_two(bits - 1) }
}

proof fn smaller_power_divides(a: Int, b: Int) {
  require is_power_of_two(a), is_power_of_two(b)

  claim if a <= b { b / a * a == b }
  claim if a < b { 2 * a <= b }

  if 1 < a <= b { smaller_power_divides(a / 2, b / 2) }
}

// ## The table of roots

proof fn root_at_squared(field: Field, block: Int, bits: Int) {
  require 1 <= bits <= modular.root_bits, 0 <= block < 1 << (modular.root_bits - bits)

  claim root_at(field, block, bits + 1) * root_at(field, block, bits + 1)
    == root_at(field, block, bits)

  if block > 0 {
    root_at_squared(field, block / 2, bits + 1)
    modular.root_squared(field, bits + 1)
  }
}

proof fn root_with_top_bit(field: Field, block: Int, top: Int, bits: Int) {
  require 0 <= top, 0 <= bits, bits + top <= modular.root_bits, 0 <= block < 1 << top
  decreases top

  claim root_at(field, block + (1 << top), bits)
    == root_at(field, block, bits) * field.root_number(bits + top)

  if top > 0 { root_with_top_bit(field, block / 2, top - 1, bits + 1) }
}

proof fn table_doubles(
  field: Field,
  roots: [Residue],
  inverse_roots: [Residue],
  bits: Int,
  root: Residue,
  inverse_root: Residue,
) {
  require 2 <= bits <= modular.root_bits, roots.size == 1 << (bits - 2)
  require is_root_table(field, roots, inverse_roots)
  require field.stands_for(root, field.root_number(bits)), field.are_reciprocals(root, inverse_root)

  spec more = roots + roots.map(earlier => field.mul(earlier, root))
  spec more_inverses =
    inverse_roots + inverse_roots.map(earlier => field.mul(earlier, inverse_root))
  claim is_root_table(field, more, more_inverses)

  prove every block in roots.size..more.size {
    field.stands_for(more[block], root_at(field, block, 2))
      and field.are_reciprocals(more[block], more_inverses[block])
  } by {
    at = block - roots.size
    root_with_top_bit(field, at, bits - 2, 2)
    modular.multiplies(field, roots[at], root, root_at(field, at, 2), field.root_number(bits))
    modular.reciprocals_multiply(field, roots[at], inverse_roots[at], root, inverse_root)
  }
}

// ## Remainders of polynomials, in whole numbers

proof fn term_halves(term: Int, half: Int, root: Int, degree: Int) {
  require term >= 0, 0 <= degree < half

  claim folded_term(term, half, root, degree)
    == folded_term(term, 2 * half, root * root, degree)
      + root * folded_term(term, 2 * half, root * root, degree + half)

  whole = term / (2 * half)
  power_of_product(root, root, whole)
  power_of_sum(root, whole, whole)
}

proof fn remainder_halves(terms: [Int], half: Int, root: Int, degree: Int) {
  require every term in terms { term >= 0 }, 0 <= degree < half

  claim folded(terms, half, root, degree)
    == folded(terms, 2 * half, root * root, degree)
      + root * folded(terms, 2 * half, root * root, degree + half)

  if terms.last() is some(last) {
    remainder_halves(terms[..terms.size - 1], half, root, degree)
    term_halves(last, half, root, degree)
  }
}

proof fn congruent_constants(terms: [Int], width: Int, x: Int, y: Int, degree: Int, modulus: Int) {
  require width > 0, big.is_congruent(x, y, modulus)

  claim big.is_congruent(folded(terms, width, x, degree), folded(terms, width, y, degree), modulus)

  if terms.last() is some(last) {
    others = terms[..terms.size - 1]
    congruent_constants(others, width, x, y, degree, modulus)
    modular.congruent_powers(x, y, last / width, modulus)
  }
}

proof fn short_polynomial_is_its_remainder(terms: [Int], width: Int, constant: Int, degree: Int) {
  require every term in terms { 0 <= term < width }

  claim folded(terms, width, constant, degree) == terms.count_of(degree)

  if terms.last() is some(last) {
    short_polynomial_is_its_remainder(terms[..terms.size - 1], width, constant, degree)
    prove folded_term(last, width, constant, degree) == if last == degree { 1 } else { 0 }
  }
}

proof fn value_after_shift(terms: [Int], shift: Int, x: Int) {
  require every term in terms { term >= 0 }, shift >= 0

  claim folded(terms.map(term => term + shift), 1, x, 0)
    == folded(terms, 1, x, 0) * folded_term(shift, 1, x, 0)

  if terms.last() is some(last) {
    value_after_shift(terms[..terms.size - 1], shift, x)
    power_of_sum(x, last, shift)
    prove folded_term(last + shift, 1, x, 0)
      == folded_term(last, 1, x, 0) * folded_term(shift, 1, x, 0)
  }
}

proof fn value_of_product(a: [Int], b: [Int], x: Int) {
  require every term in a { term >= 0 }, every term in b { term >= 0 }

  claim folded(sums(a, b), 1, x, 0) == folded(a, 1, x, 0) * folded(b, 1, x, 0)

  if b.last() is some(last) {
    value_of_product(a, b[..b.size - 1], x)
    value_after_shift(a, last, x)
  }
}

// ## The rounds of a transform

proof fn expected_in_block(field: Field, terms: [Int], width: Int, block: Int, degree: Int) {
  require block >= 0, 0 <= degree < width

  claim expected(field, terms, width, block * width + degree)
    == folded(terms, width, root_at(field, block, 1), degree)
}

proof fn copy_is_a_block(
  field: Field,
  values: [Residue],
  polynomial: Polynomial,
  block: Int,
  width: Int,
) {
  spec start = block * width
  spec size = polynomial.coefficients.size

  require polynomial.counts_terms(field), block >= 0, size <= width, start + width <= values.size
  require values[start..start + size] == polynomial.coefficients
  require every at in start + size..start + width { values[at] == 0 }

  spec terms = polynomial.terms.list
  claim holds(field, values, start, start + width, terms, width, 1)

  prove every at in start..start + width {
    field.stands_for(values[at], expected(field, terms, width, at))
  } by {
    short_polynomial_is_its_remainder(terms, width, root_at(field, block, 1), at - start)
  }
}

// This is how two values that are half a block apart are related to those of the next round.
proof fn butterfly(field: Field, terms: [Int], block: Int, half: Int, at: Int) {
  require field.has_roots(), every term in terms { term >= 0 }
  require 0 <= block < 1 << (modular.root_bits - 1), 0 <= at - block * 2 * half < half

  spec root = root_at(field, block, 2)
  spec low = expected(field, terms, 2 * half, at)
  spec high = expected(field, terms, 2 * half, at + half)
  claim expected(field, terms, half, at) == low + high * root
  claim big.is_congruent(low - high * root, expected(field, terms, half, at + half), field.prime)

  degree = at - block * 2 * half
  expected_in_block(field, terms, 2 * half, block, degree)
  expected_in_block(field, terms, 2 * half, block, degree + half)
  expected_in_block(field, terms, half, 2 * block, degree)
  expected_in_block(field, terms, half, 2 * block + 1, degree)
  root_at_squared(field, block, 1)
  halves_have_opposite_constants(field, block)
  remainder_halves(terms, half, root, degree)
  congruent_constants(terms, half, -root, root_at(field, 2 * block + 1, 1), degree, field.prime)
}

proof fn halves_have_opposite_constants(field: Field, block: Int) {
  require field.has_roots(), block >= 0

  spec root = root_at(field, block, 2)
  claim root_at(field, 2 * block, 1) == root
  claim big.is_congruent(-root, root_at(field, 2 * block + 1, 1), field.prime)
}

proof fn block_splits(
  field: Field,
  before: [Residue],
  after: [Residue],
  terms: [Int],
  block: Int,
  half: Int,
  root: Residue,
) {
  spec start = block * 2 * half

  require field.has_roots(), every term in terms { term >= 0 }
  require 0 <= block < 1 << (modular.root_bits - 1),
    field.stands_for(root, root_at(field, block, 2))
  require half > 0, start + 2 * half <= before.size, before.size == after.size
  require holds(field, before, start, start + 2 * half, terms, 2 * half, 1)
  require every at in start..start + half {
    is_split(field, root, before[at], before[at + half], after[at], after[at + half])
  }

  claim holds(field, after, start, start + 2 * half, terms, half, 1)

  prove every either in start..start + 2 * half {
    field.stands_for(after[either], expected(field, terms, half, either))
  } by {
    at = if either < start + half { either } else { either - half }
    (low, high) =
      (expected(field, terms, 2 * half, at), expected(field, terms, 2 * half, at + half))
    butterfly(field, terms, block, half, at)
    pair_splits(
      field,
      root,
      before[at],
      before[at + half],
      after[at],
      after[at + half],
      root_at(field, block, 2),
      low,
      high,
    )
    modular.stands_for_congruent(
      field,
      after[at + half],
      low - high * root_at(field, block, 2),
      expected(field, terms, half, at + half),
    )
  }
}

proof fn pair_splits(
  field: Field,
  root: Residue,
  a: Residue,
  b: Residue,
  low: Residue,
  high: Residue,
  r: Int,
  x: Int,
  y: Int,
) {
  require is_split(field, root, a, b, low, high)
  require field.stands_for(root, r), field.stands_for(a, x), field.stands_for(b, y)

  claim field.stands_for(low, x + y * r), field.stands_for(high, x - y * r)

  unfold is_split(field, root, a, b, low, high)
  modular.multiplies(field, b, root, y, r)
  modular.adds(field, a, field.mul(b, root), x, y * r)
  modular.subtracts(field, a, field.mul(b, root), x, y * r)
}

proof fn block_merges(
  transform: Transform,
  before: [Residue],
  after: [Residue],
  terms: [Int],
  block: Int,
  half: Int,
  scale: Int,
) {
  spec start = block * 2 * half
  spec field = transform.field

  require every term in terms { term >= 0 }, 0 <= block < transform.roots.size
  require half > 0, start + 2 * half <= before.size, before.size == after.size
  require holds(field, before, start, start + 2 * half, terms, half, scale)
  require every at in start..start + half {
    is_merged(
      field,
      transform.inverse_roots[block],
      before[at],
      before[at + half],
      after[at],
      after[at + half],
    )
  }

  claim holds(field, after, start, start + 2 * half, terms, 2 * half, 2 * scale)

  prove every either in start..start + 2 * half {
    field.stands_for(after[either], 2 * scale * expected(field, terms, 2 * half, either))
  } by {
    at = if either < start + half { either } else { either - half }
    (low, high) =
      (expected(field, terms, 2 * half, at), expected(field, terms, 2 * half, at + half))
    root = root_at(field, block, 2)
    butterfly(field, terms, block, half, at)
    scaled_alike(
      field,
      before[at + half],
      scale,
      low - high * root,
      expected(field, terms, half, at + half),
    )
    pair_merges(
      field,
      transform.roots[block],
      transform.inverse_roots[block],
      before[at],
      before[at + half],
      after[at],
      after[at + half],
      root,
      scale * low,
      scale * high,
    )
  }
}

proof fn scaled_alike(field: Field, residue: Residue, scale: Int, x: Int, y: Int) {
  require big.is_congruent(x, y, field.prime), field.stands_for(residue, scale * y)

  claim field.stands_for(residue, scale * x)
}

proof fn pair_merges(
  field: Field,
  root: Residue,
  inverse_root: Residue,
  a: Residue,
  b: Residue,
  low: Residue,
  high: Residue,
  r: Int,
  x: Int,
  y: Int,
) {
  require is_merged(field, inverse_root, a, b, low, high), field.are_reciprocals(root, inverse_root)
  require field.stands_for(root, r), field.stands_for(a, x + y * r), field.stands_for(b, x - y * r)

  claim field.stands_for(low, 2 * x), field.stands_for(high, 2 * y)

  unfold is_merged(field, inverse_root, a, b, low, high)
  modular.adds(field, a, b, x + y * r, x - y * r)
  modular.subtracts(field, a, b, x + y * r, x - y * r)
  modular.divides(field, field.sub(a, b), root, inverse_root, r, 2 * y)
}

proof fn values_multiply(
  field: Field,
  a: [Int],
  b: [Int],
  at: Int,
  value: Residue,
  other: Residue,
  scale: Residue,
  squares_first: Bool,
) {
  spec first = if squares_first { sums(a, a) } else { a }

  require every term in a { term >= 0 },
    every term in first { term >= 0 },
    every term in b { term >= 0 }
  require field.stands_for(value, expected(field, a, 1, at))
  require field.stands_for(other, expected(field, b, 1, at)), scale < field.prime

  spec first_value = if squares_first { field.mul(value, value) } else { value }
  claim field.stands_for(
    field.mul(field.mul(first_value, other), scale),
    field.number_of(scale) * expected(field, sums(first, b), 1, at),
  )

  two_values_multiply(field, a, a, at, value, value)
  two_values_multiply(field, first, b, at, first_value, other)
  modular.stands_for_its_number(field, scale)
  modular.multiplies(
    field,
    field.mul(first_value, other),
    scale,
    expected(field, sums(first, b), 1, at),
    field.number_of(scale),
  )
}

proof fn two_values_multiply(
  field: Field,
  a: [Int],
  b: [Int],
  at: Int,
  value: Residue,
  other: Residue,
) {
  require every term in a { term >= 0 }, field.stands_for(value, expected(field, a, 1, at))
  require every term in b { term >= 0 }, field.stands_for(other, expected(field, b, 1, at))

  claim field.stands_for(field.mul(value, other), expected(field, sums(a, b), 1, at))

  value_of_product(a, b, root_at(field, at, 1))
  modular.multiplies(field, value, other, expected(field, a, 1, at), expected(field, b, 1, at))
}

proof fn one_block_has_the_counts(
  field: Field,
  values: [Residue],
  terms: [Int],
  points: Residue,
  scale: Residue,
) {
  require field.stands_for(points, values.size), field.are_reciprocals(points, scale)
  require every term in terms { 0 <= term < values.size }
  require holds(
    field,
    values,
    0,
    values.size,
    terms,
    values.size,
    values.size * field.number_of(scale),
  )

  claim every at in 0..values.size { field.stands_for(values[at], terms.count_of(at)) } by {
    expected_in_block(field, terms, values.size, 0, at)
    short_polynomial_is_its_remainder(terms, values.size, 1, at)
    modular.reciprocal_cancels(field, values[at], points, scale, values.size, terms.count_of(at))
  }
}

// ## Products of powers

spec fn terms_of_all(factors: [Polynomial]) -> [Int] {
  all_sums(factors.map(factor => factor.terms.list))
}

// The terms of the product, if each exponent loses its lowest `bit` bits.
spec fn raised_down_to(powers: [Power], bit: Int) -> [Int] {
  require 0 <= bit < 64

  all_sums(powers.map(power => repeated(power.base.terms.list, power.exponent >> bit)))
}

spec fn bases_with_bit(powers: [Power], bit: Int) -> [Polynomial] {
  require 0 <= bit < 64

  powers.filter(power => (power.exponent >> bit) & 1 == 1).map(power => power.base)
}

proof fn halves_multiply(factors: [Polynomial], half: Int) {
  require 0 <= half <= factors.size

  claim terms_of_all(factors) == sums(terms_of_all(factors[..half]), terms_of_all(factors[half..]))
  claim if factors.size == 1 { terms_of_all(factors) == factors[0].terms.list }

  low = factors[..half].map(factor => factor.terms.list)
  high = factors[half..].map(factor => factor.terms.list)
  outcomes.all_sums_of_joined(low, high)
  if factors.size == 1 { outcomes.zero_adds_nothing(factors[0].terms.list) }
}

proof fn order_of_factors_is_ignored(a: [Polynomial], b: [Polynomial]) {
  require is_permutation(a, b)

  claim is_permutation(terms_of_all(a), terms_of_all(b))

  outcomes.all_sums_ignore_order(
    a.map(factor => factor.terms.list),
    b.map(factor => factor.terms.list),
  )
}

proof fn product_spreads(squeezed: [Polynomial], factors: [Polynomial], stride: Int) {
  require squeezed.size == factors.size
  require every at, factor in factors {
    factor.terms.list == scaled(squeezed[at].terms.list, stride)
  }

  claim terms_of_all(factors) == scaled(terms_of_all(squeezed), stride)

  last = factors.size - 1
  if last >= 0 {
    product_spreads(squeezed[..last], factors[..last], stride)
    prove terms_of_all(factors) == sums(terms_of_all(factors[..last]), factors[last].terms.list)
    prove terms_of_all(squeezed) == sums(terms_of_all(squeezed[..last]), squeezed[last].terms.list)
    outcomes.sums_of_scaled(terms_of_all(squeezed[..last]), squeezed[last].terms.list, stride)
  }
}

proof fn nothing_is_raised_yet(powers: [Power], bits: Int) {
  require 0 <= bits < 64, every power in powers { power.exponent >> bits == 0 }

  claim raised_down_to(powers, bits) == [0]

  if powers.size > 0 { nothing_is_raised_yet(powers[..powers.size - 1], bits) }
}

proof fn last_is_raised(powers: [Power], bit: Int) {
  require 0 <= bit < 64, powers.size > 0

  spec last = powers[powers.size - 1]
  claim raised_down_to(powers, bit) == sums(
    raised_down_to(powers[..powers.size - 1], bit),
    repeated(last.base.terms.list, last.exponent >> bit),
  )
}

proof fn last_has_bit_or_not(powers: [Power], bit: Int) {
  require 0 <= bit < 64, powers.size > 0

  spec last = powers[powers.size - 1]
  spec earlier = bases_with_bit(powers[..powers.size - 1], bit)
  claim terms_of_all(bases_with_bit(powers, bit))
    == sums(terms_of_all(earlier), repeated(last.base.terms.list, (last.exponent >> bit) & 1))

  if (last.exponent >> bit) & 1 == 1 {
    prove identical(bases_with_bit(powers, bit), earlier + [last.base])
    outcomes.zero_adds_nothing(last.base.terms.list)
  } else {
    prove identical(bases_with_bit(powers, bit), earlier)
  }
}

proof fn squared_and_multiplied(powers: [Power], bit: Int) {
  require 0 <= bit < 63

  spec before = raised_down_to(powers, bit + 1)
  claim is_permutation(
    raised_down_to(powers, bit),
    sums(sums(before, before), terms_of_all(bases_with_bit(powers, bit))),
  )

  if powers.last() is some(last) {
    others = powers[..powers.size - 1]
    squared_and_multiplied(others, bit)
    last_is_raised(powers, bit)
    last_is_raised(powers, bit + 1)
    last_has_bit_or_not(powers, bit)

    base = last.base.terms.list
    (high, low) = (last.exponent >> (bit + 1), (last.exponent >> bit) & 1)
    prove last.exponent >> bit == high + high + low
    outcomes.repeats_add_up(base, high, high)
    outcomes.repeats_add_up(base, high + high, low)

    (a, b) = (raised_down_to(others, bit + 1), repeated(base, high))
    (c, d) = (terms_of_all(bases_with_bit(others, bit)), repeated(base, low))
    squares_regroup(raised_down_to(others, bit), a, b, c, d)
  }
}

// (a a c)(b b d) = (a b)(a b)(c d)
proof fn squares_regroup(aac: [Int], a: [Int], b: [Int], c: [Int], d: [Int]) {
  require is_permutation(aac, sums(sums(a, a), c))

  spec bbd = sums(sums(b, b), d)
  spec square = sums(sums(a, b), sums(a, b))
  claim is_permutation(sums(aac, bbd), sums(square, sums(c, d)))

  outcomes.sums_regroup(aac, bbd, sums(a, a), c, sums(b, b), d)
  outcomes.sums_regroup(sums(a, a), sums(b, b), a, a, b, b)
  outcomes.sums_ignore_order(sums(sums(a, a), sums(b, b)), sums(c, d), square, sums(c, d))
}

proof fn one_more_bit(powers: [Power], bit: Int, product: [Int], multiplier: [Int]) {
  require 0 <= bit < 63, is_permutation(product, raised_down_to(powers, bit + 1))
  require is_permutation(multiplier, terms_of_all(bases_with_bit(powers, bit)))

  claim is_permutation(sums(sums(product, product), multiplier), raised_down_to(powers, bit))

  before = raised_down_to(powers, bit + 1)
  squared_and_multiplied(powers, bit)
  outcomes.sums_ignore_order(
    sums(product, product),
    multiplier,
    sums(before, before),
    terms_of_all(bases_with_bit(powers, bit)),
  )
}
