import big { Nat }

// The claims say that an answer is right. This also shows that there is one, with no panic.
test "long numbers have the divisor that the library finds" (
  a: List<u64>,
  b: List<u64>,
  factor: List<u64>,
  is_negative: Bool,
) {
  (x, y) = (Nat.from_limbs(a), Nat.from_limbs(b))
  for (first, second) in [(x, y), (x.mul(Nat.from_limbs(factor)), y.mul(Nat.from_limbs(factor)))] {
    signed = Integer.from_sign_and_magnitude(is_negative, first)
    expect greatest_common(signed, second.to_integer()) == first.gcd(second).to_integer()
  }
}

test "numbers at the edges of a word have the divisor that the library finds" {
  powers = [0, 31, 32, 61, 62, 63, 64, 94, 95, 200].map(bits => Integer.from_int(1).shl(bits))
  edges = powers.flat_map(power => [power.sub_int(1), power, power.neg(), power.add_int(1)].list())
  for a in edges {
    for b in edges {
      expect greatest_common(a, b) == a.magnitude.gcd(b.magnitude).to_integer()
    }
  }
}

test "neighbors in Fibonacci's series, which take the most steps, have no common factor" {
  var low = Integer.from_int(1), high = Integer.from_int(1)
  for _ in 0..500 {
    next = low.add(high)
    low = replace(edit high, next)
    expect greatest_common(low, high) == Integer.from_int(1)
  }
}
