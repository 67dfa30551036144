type Coefficients = List<u64> where 1 <= it.size <= 12
type Exponent = Int where 0 <= it <= 9
type Stride = Int where 1 <= it <= 3
type Drawn = List<(Coefficients, Exponent)> where it.size <= 5

fn long_multiply(a: [i128], b: [i128], prime: i128) -> List<i128> {
  var product = List.filled(a.size + b.size - 1, i128(0))
  for i, x in a {
    for j, y in b { product[i + j] = (product[i + j] + x * y) % prime }
  }

  product
}

// Only proofs read a polynomial's terms, so these tests leave them out.
fn polynomial(field: Field, numbers: [u64]) -> Polynomial {
  Polynomial {
    coefficients: numbers.map(n => field.of(n)),
    terms: proof_only(Outcomes { list: [] }),
  }
}

test "a power of 1 + x has the binomial coefficients" {
  field = modular.fields(0)[0]
  product = expand(field, [Power { base: polynomial(field, [1, 1]), exponent: 5 }])
  expect product.coefficients.map(residue => field.remainder(residue)) == [1, 5, 10, 10, 5, 1]
}

test "matches long multiplication" (drawn: Drawn) {
  field = modular.fields(0)[0]
  prime = i128(field.prime)
  var expected: List<i128> = [1]
  for (base, exponent) in drawn {
    for _ in 0..exponent {
      expected = long_multiply(expected, base.map(n => i128(n) % prime), prime)
    }
  }

  powers = drawn.map(((base, exponent)) => Power { base: polynomial(field, base), exponent })
  expect expand(field, powers).coefficients.map(residue => i128(field.remainder(residue)))
    == expected
}

test "knowing the strides doesn't change the product" (drawn: Drawn, strides: [Stride; 5]) {
  field = modular.fields(0)[0]
  var plain = List<Power>(), with_strides = List<Power>()
  for at, (numbers, exponent) in drawn {
    stride = strides[at]
    sparse =
      List.filled_by(numbers.size, degree => if degree % stride == 0 { numbers[degree] } else { 0 })
    base = polynomial(field, sparse)
    plain.push(Power { base, exponent })
    with_strides.push(Power { base: Polynomial { ..base, stride }, exponent })
  }

  expected = expand(field, plain).coefficients
  var found = copy expand(field, with_strides).coefficients
  found.grow_to(expected.size, 0)  // Squeezing drops the zeros after a base's last term.
  expect found == expected
}
