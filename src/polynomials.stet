// Multiplies polynomials modulo a prime, by the number-theoretic transform. That's a fast Fourier
// transform on whole numbers, so nothing is rounded.
import ./modular { Field, Residue }

// The coefficients, from the constant term up. There's at least one.
pub type Polynomial = List<Residue>

pub data Power { base: Polynomial, exponent: Size }

// Block k of each round of a transform uses roots[k], so one table serves every size.
type Transform { field: Field, roots: List<Residue>, inverse_roots: List<Residue> }

// Returns the product of the powers.
pub fn expand(field: Field, powers: [Power]) -> Polynomial {
  transform = Transform.new(field, powers.sum(power => (power.base.size - 1) * power.exponent) + 1)

  // All the bases are raised together, a bit of their exponents at a time. So only the last few
  // multiplications are large, however many bases there are.
  var product: Polynomial = [field.of(1)]
  for bit in reverse 0..bits_for((powers.map(power => power.exponent).max() else 0) + 1) {
    bases = powers.filter(power => (power.exponent >> bit) & 1 == 1).map(power => power.base)
    product = transform.multiply(product, transform.multiply_all(bases), squares_first: true)
  }

  product
}

// Returns the exponent of the smallest power of two that's at least `size`.
fn bits_for(size: Int) -> Int { u64(size - 1).bit_width() }

// Prepares for products that have up to `max_size` coefficients.
fn Transform.new(field: Field, max_size: Int) -> Transform {
  var roots: List<Residue> = [field.of(1)], inverse_roots: List<Residue> = [field.of(1)]
  for bits in 2..=bits_for(max_size) {
    root = field.root_of_unity(bits)
    inverse_root = field.reciprocal(root)
    roots.append(roots.map(earlier => field.mul(earlier, root)))
    inverse_roots.append(inverse_roots.map(earlier => field.mul(earlier, inverse_root)))
  }

  Transform { field, roots, inverse_roots }
}

fn Transform.multiply_all(self, factors: [Polynomial]) -> Polynomial {
  if factors.is_empty() { return [@field.of(1)] }
  if factors.size == 1 { return factors[0] }
  half = factors.size / 2
  @multiply(@multiply_all(factors[..half]), @multiply_all(factors[half..]))
}

// Returns a * b, or a * a * b if `squares_first` is true.
fn Transform.multiply(self, a: [Residue], b: [Residue], squares_first: Bool = false) -> Polynomial {
  size = (a.size - 1) * (if squares_first { 2 } else { 1 }) + b.size
  points = 1 << bits_for(size)
  var values = @evaluate(a, points)
  others = @evaluate(b, points)

  // This cancels the factor that `interpolate` leaves in.
  scale = @field.reciprocal(@field.of(u64(points)))
  for at, edit value in values {
    if squares_first { value = @field.mul(value, value) }
    value = @field.mul(@field.mul(value, others[at]), scale)
  }

  @interpolate(edit values)
  values.truncate(size)
  values
}

// Returns the polynomial's values at `points` roots of unity, where `points` is a power of two.
fn Transform.evaluate(self, coefficients: [Residue], points: Int) -> List<Residue> {
  // The first rounds would only copy a short polynomial into each block, so start after them.
  var width = 1 << bits_for(coefficients.size)
  var values = List<Residue>.filled(points, 0)
  for start in 0..points by width {
    values[start..start + coefficients.size].copy_from(coefficients)
  }

  while width > 1 {
    half = width / 2
    for block in 0..points / width {
      start = block * width
      split(
        @field,
        @roots[block],
        edit values[start..start + half],
        edit values[start + half..start + width],
      )
    }

    width = half
  }

  values
}

// Undoes `evaluate`, but leaves each coefficient multiplied by the number of points.
fn Transform.interpolate(self, edit values: [Residue]) {
  var half = 1
  while half < values.size {
    width = 2 * half
    for block in 0..values.size / width {
      start = block * width
      merge(
        @field,
        @inverse_roots[block],
        edit values[start..start + half],
        edit values[start + half..start + width],
      )
    }

    half = width
  }
}

inline fn split(field: Field, root: Residue, edit low: [Residue], edit high: [Residue]) {
  require low.size == high.size

  for at in 0..low.size {
    turned = field.mul(high[at], root)
    (low[at], high[at]) = (field.add(low[at], turned), field.sub(low[at], turned))
  }
}

inline fn merge(field: Field, inverse_root: Residue, edit low: [Residue], edit high: [Residue]) {
  require low.size == high.size

  for at in 0..low.size {
    difference = field.sub(low[at], high[at])
    (low[at], high[at]) = (field.add(low[at], high[at]), field.mul(difference, inverse_root))
  }
}
