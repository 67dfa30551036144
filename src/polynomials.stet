// Multiplies polynomials modulo a prime, by the number-theoretic transform. That's a fast Fourier
// transform on whole numbers, so nothing is rounded.
part proofs/polynomials

import big
import ./modular { Field, Number, Residue }
import ./outcomes { Outcomes, all_sums, repeated, scaled, sums }

// The coefficients go from the constant term up, and there's at least one. To a proof, it's the sum
// of x^n for each n in `terms`, so the terms of a product are the `sums` of its factors' terms.
//
// The stride is only for speed. It says that each term's degree is a multiple of it, so the
// coefficients in between are zero. That's always true of 1. A stride of 0 is for a constant, whose
// only degree is 0. Neither has any zeros to skip.
pub data Polynomial { coefficients: List<Residue>, terms: ProofOnly<Outcomes>, stride: Int = 1 }

pub spec fn Polynomial.keeps_stride(self) -> Bool {
  opaque

  @stride <= 1 or every term in @terms.list { term % @stride == 0 }
}

pub data Power { base: Polynomial, exponent: Size }

// Each coefficient is the number of terms of its degree, and no term is left out.
pub spec fn Polynomial.counts_terms(self, field: Field) -> Bool {
  @coefficients.size > 0
    and (every term in @terms.list { 0 <= term < @coefficients.size })
    and every degree in 0..@coefficients.size {
      field.stands_for(@coefficients[degree], @terms.list.count_of(degree))
    }
}

pub spec fn terms_of_product(powers: [Power]) -> [Int] {
  all_sums(powers.map(power => repeated(power.base.terms.list, power.exponent)))
}

// Block k of each round of a transform uses roots[k], so one table serves every size.
type Transform { field: Field, roots: List<Residue>, inverse_roots: List<Residue> }
  claim @field.has_roots(), is_root_table(@field, @roots, @inverse_roots)

// Returns the product of the powers.
pub fn expand(field: Field, powers: [Power]) -> Polynomial {
  proved require field.has_roots(), every power in powers { power.base.counts_terms(field) }
  proved require every power in powers { power.base.keeps_stride() }
  claim result.counts_terms(field)
  claim is_permutation(result.terms.list, terms_of_product(powers))

  transform = Transform.new(
    field,
    powers.sum(power => (power.base.coefficients.size - 1) * power.exponent) + 1,
  )

  // All the bases are raised together, a bit of their exponents at a time. So only the last few
  // multiplications are large, however many bases there are.
  var product = one(field)
  bits = bits_for((powers.map(power => power.exponent).max() else 0) + 1)
  proof nothing_is_raised_yet(powers, bits)
  for bit in reverse 0..bits {
    invariant product.counts_terms(field),
      is_permutation(product.terms.list, raised_down_to(powers, bit))

    bases = powers.filter(power => (power.exponent >> bit) & 1 == 1).map(power => power.base)

    // `multiply_all` halves its list, and can only skip zeros in a part that has one stride
    // throughout. So equal strides have to be next to each other.
    by_stride = bases.sorted_by(base => base.stride)
    multiplier = transform.multiply_all(by_stride)
    proof {
      order_of_factors_is_ignored(by_stride, bases_with_bit(powers, bit))
      one_more_bit(powers, bit, product.terms.list, multiplier.terms.list)
    }

    product = transform.multiply(product, multiplier, squares_first: true)
  }

  product
}

fn one(field: Field) -> Polynomial {
  claim result.terms.list == [0], result.counts_terms(field)

  Polynomial { coefficients: [field.of(1)], terms: proof_only(Outcomes { list: [0] }) }
}

// Returns the exponent of the smallest power of two that's at least `size`.
fn bits_for(size: Int) -> Int { u64(size - 1).bit_width() }

fn power_of_two_from(size: Int) -> Int {
  claim is_power_of_two(result), size <= result < 2 * size

  proof shift_is_power_of_two(bits_for(size))
  1 << bits_for(size)
}

// Prepares for products that have up to `max_size` coefficients.
fn Transform.new(field: Field, max_size: Int) -> Transform {
  proved require field.has_roots()
  claim result.field == field

  var roots: List<Residue> = [field.of(1)], inverse_roots: List<Residue> = [field.of(1)]
  proof modular.multiplies(field, field.of(1), field.of(1), 1, 1)
  for bits in 2..bits_for(max_size) + 1 {
    invariant roots.size == 1 << (bits - 2), is_root_table(field, roots, inverse_roots)

    root = field.root_of_unity(bits)
    inverse_root = field.reciprocal(root)
    proof table_doubles(field, roots, inverse_roots, bits, root, inverse_root)
    roots.append(roots.map(earlier => field.mul(earlier, root)))
    inverse_roots.append(inverse_roots.map(earlier => field.mul(earlier, inverse_root)))
  }

  Transform { field, roots, inverse_roots }
}

fn Transform.multiply_all(self, factors: [Polynomial]) -> Polynomial {
  proved require every factor in factors { factor.counts_terms(@field) and factor.keeps_stride() }
  claim result.counts_terms(@field), result.terms.list == terms_of_all(factors)

  proof halves_multiply(factors, factors.size / 2)
  if factors.is_empty() { return one(@field) }
  if factors.size == 1 { return factors[0] }

  // A weighted set's coefficients are mostly zeros, and it's much faster to multiply without them.
  stride = factors[0].stride
  if stride > 1 and factors.all(factor => factor.stride == stride) {
    squeezed = factors.map(factor => factor.squeezed())
    proof product_spreads(squeezed, factors, stride)
    return @multiply_all(squeezed).spread(stride)
  }

  half = factors.size / 2
  @multiply(@multiply_all(factors[..half]), @multiply_all(factors[half..]))
}

// Writes x for x^stride.
fn Polynomial.squeezed(self) -> Polynomial {
  proved require @stride > 1, @keeps_stride()
  claim scaled(result.terms.list, @stride) == @terms.list, result.keeps_stride()
  claim every field: Field {
    if @counts_terms(field) { result.counts_terms(field) }
  }

  size = (@coefficients.size - 1) / @stride + 1
  spec terms = @terms.list.map(term => term / @stride)
  prove every degree in 0..size {
    terms.count_of(degree) == @terms.list.count_of(degree * @stride)
  }

  Polynomial {
    coefficients: List.filled_by(size, degree => @coefficients[degree * @stride]),
    terms: proof_only(Outcomes { list: terms }),
  }
}

// Writes x^stride for x.
fn Polynomial.spread(self, stride: Int) -> Polynomial {
  proved require stride > 1
  claim result.terms.list == scaled(@terms.list, stride)
  claim every field: Field {
    if @counts_terms(field) { result.counts_terms(field) }
  }

  size = (@coefficients.size - 1) * stride + 1
  spec terms = scaled(@terms.list, stride)
  prove every degree in 0..size {
    terms.count_of(degree)
      == if degree % stride == 0 { @terms.list.count_of(degree / stride) } else { 0 }
  }

  Polynomial {
    coefficients: List.filled_by(size, degree => if degree % stride == 0 {
      @coefficients[degree / stride]
    } else {
      0
    }),
    terms: proof_only(Outcomes { list: terms }),
  }
}

// Returns a * b, or a * a * b if `squares_first` is true. `expand` needs that for each bit of the
// exponents. Squaring a's values on the way takes three transforms, where two calls would take six.
fn Transform.multiply(
  self,
  a: Polynomial,
  b: Polynomial,
  squares_first: Bool = false,
) -> Polynomial {
  spec first = if squares_first { sums(a.terms.list, a.terms.list) } else { a.terms.list }
  spec terms = sums(first, b.terms.list)
  proved require a.counts_terms(@field) and b.counts_terms(@field)
  claim result.terms.list == terms
  claim result.counts_terms(@field)

  size = (a.coefficients.size - 1) * (if squares_first { 2 } else { 1 }) + b.coefficients.size
  points = power_of_two_from(size)
  var values = @evaluate(a, points)
  others = @evaluate(b, points)
  proof {
    outcomes.bounds_add_up(a.terms.list, a.terms.list, a.coefficients.size, a.coefficients.size)
    outcomes.bounds_add_up(first, b.terms.list, size + 1 - b.coefficients.size, b.coefficients.size)
  }

  // This cancels the factor that `interpolate` leaves in.
  scale = @field.reciprocal(@field.of(u64(points)))
  for at, edit value in values {
    invariant holds(@field, values, 0, at, terms, 1, @field.number_of(scale))

    invariant holds(@field, values, at, points, a.terms.list, 1, 1)

    proof values_multiply(
      @field,
      a.terms.list,
      b.terms.list,
      at,
      value,
      others[at],
      scale,
      squares_first,
    )

    if squares_first { value = @field.mul(value, value) }
    value = @field.mul(@field.mul(value, others[at]), scale)
  }

  @interpolate(
    edit values,
    proof_only(Outcomes { list: terms }),
    proof_only(Number { value: @field.number_of(scale) }),
  )
  proof one_block_has_the_counts(@field, values, terms, @field.of(u64(points)), scale)

  values.truncate(size)
  Polynomial { coefficients: values, terms: proof_only(Outcomes { list: terms }) }
}

// Returns the polynomial's values at `points` roots of unity, where `points` is a power of two.
fn Transform.evaluate(self, polynomial: Polynomial, points: Int) -> List<Residue> {
  spec terms = polynomial.terms.list
  proved require polynomial.counts_terms(@field) and polynomial.coefficients.size <= points
  proved require is_power_of_two(points)
  claim result.size == points
  claim holds(@field, result, 0, points, terms, 1, 1)

  // The first rounds would only copy a short polynomial into each block, so start after them.
  coefficients = polynomial.coefficients
  var width = power_of_two_from(coefficients.size)
  var values = List<Residue>.filled(points, 0)
  proof {
    smaller_power_divides(width, points)
    smaller_power_divides(points, width)
  }

  for block in 0..points / width {
    invariant holds(@field, values, 0, block * width, terms, width, 1)
    invariant every at in block * width..points { values[at] == 0 }

    start = block * width
    values[start..start + coefficients.size].copy_from(coefficients)
    proof copy_is_a_block(@field, values, polynomial, block, width)
  }

  while width > 1 {
    invariant width <= points and holds(@field, values, 0, points, terms, width, 1)

    half = width / 2
    proof smaller_power_divides(width, points)
    for block in 0..points / width {
      invariant holds(@field, values, 0, block * width, terms, half, 1)
      invariant holds(@field, values, block * width, points, terms, width, 1)

      start = block * width
      spec before = values
      split(
        @field,
        @roots[block],
        edit values[start..start + half],
        edit values[start + half..start + width],
      )
      proof block_splits(@field, before, values, terms, block, half, @roots[block])
    }

    width = half
  }

  values
}

// Undoes `evaluate`, but leaves each coefficient multiplied by the number of points.
fn Transform.interpolate(
  self,
  edit values: [Residue],
  terms: ProofOnly<Outcomes>,
  scale: ProofOnly<Number>,
) {
  proved require (every term in terms.list { term >= 0 })
    and holds(@field, values, 0, values.size, terms.list, 1, scale.value)
  proved require is_power_of_two(values.size)
  claim holds(@field, values, 0, values.size, terms.list, values.size, values.size * scale.value)

  var half = 1
  while half < values.size {
    // Each round undoes one of `evaluate`'s, and doubles every value.
    invariant is_power_of_two(half)
      and half <= values.size
      and holds(@field, values, 0, values.size, terms.list, half, half * scale.value)

    width = 2 * half
    proof {
      smaller_power_divides(half, values.size)
      smaller_power_divides(width, values.size)
    }

    for block in 0..values.size / width {
      invariant holds(@field, values, 0, block * width, terms.list, width, width * scale.value)

      invariant holds(
        @field,
        values,
        block * width,
        values.size,
        terms.list,
        half,
        half * scale.value,
      )

      start = block * width
      spec before = values
      merge(
        @field,
        @inverse_roots[block],
        edit values[start..start + half],
        edit values[start + half..start + width],
      )
      proof block_merges(self, before, values, terms.list, block, half, half * scale.value)
    }

    half = width
  }
}

inline fn split(field: Field, root: Residue, edit low: [Residue], edit high: [Residue]) {
  require low.size == high.size

  claim every at in 0..low.size {
    is_split(field, root, old low[at], old high[at], low[at], high[at])
  }

  for at in 0..low.size {
    turned = field.mul(high[at], root)
    (low[at], high[at]) = (field.add(low[at], turned), field.sub(low[at], turned))
  }
}

inline fn merge(field: Field, inverse_root: Residue, edit low: [Residue], edit high: [Residue]) {
  require low.size == high.size

  claim every at in 0..low.size {
    is_merged(field, inverse_root, old low[at], old high[at], low[at], high[at])
  }

  for at in 0..low.size {
    difference = field.sub(low[at], high[at])
    (low[at], high[at]) = (field.add(low[at], high[at]), field.mul(difference, inverse_root))
  }
}
