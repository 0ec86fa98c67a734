// A logarithm in whole numbers, which lets a proof about sums serve for products.
//
// Just rounding a real logarithm would break ties, since that of 2 times 6 might not be that of 3
// times 4. So only a prime's is rounded, and any other number's is the sum of its prime factors'.
// With enough precision, the rounding never changes which of two numbers is the greater.

// A logarithm that's precise enough for any ratio of two numbers from 1 to `most`.
pub spec fn log(n: Int, most: Int) -> Int {
  opaque
  factor_log(n, precision_for(most * most))
}

pub proof fn log_of_product(a: Int, b: Int, most: Int) {
  require a >= 1, b >= 1
  claim log(a * b, most) == log(a, most) + log(b, most)

  factor_logs_add(a, b, precision_for(most * most))
}

// `a / b` and `c / d` compare as their logarithms do.
pub proof fn ratios_compare(a: Int, b: Int, c: Int, d: Int, most: Int) {
  require 1 <= a <= most, 1 <= b <= most, 1 <= c <= most, 1 <= d <= most
  claim (a * d < c * b) == (log(a, most) - log(b, most) < log(c, most) - log(d, most))
  claim (a * d == c * b) == (log(a, most) - log(b, most) == log(c, most) - log(d, most))

  log_of_product(a, d, most)
  log_of_product(c, b, most)
  if a * d < c * b { factor_log_grows(a * d, c * b, most * most) }
  if c * b < a * d { factor_log_grows(c * b, a * d, most * most) }
}

spec fn precision_for(most: Int) -> Int { most * most + 1 }

// This is about `precision` times the logarithm of `n` to base 2.
spec fn factor_log(n: Int, precision: Int) -> Int {
  claim result >= 0
  decreases n

  if n <= 1 { return 0 }
  prime = least_factor(n, 2)
  floor_log(prime.power(precision)) + factor_log(n / prime, precision)
}

spec fn floor_log(n: Int) -> Int {
  claim result >= 0 and if n >= 1 { pow2(result) <= n < 2 * pow2(result) }

  if n <= 1 { 0 } else { 1 + floor_log(n / 2) }
}

// The least factor of `n` that's at least `from`.
spec fn least_factor(n: Int, from: Int) -> Int {
  require 2 <= from <= n
  claim from <= result <= n and n % result == 0
  claim every smaller in from..result { n % smaller != 0 }
  decreases n - from

  if n % from == 0 { from } else { least_factor(n, from + 1) }
}

proof fn divides_multiple(factor: Int, n: Int, times: Int) {
  require factor >= 1, n >= 0, times >= 0, n % factor == 0
  claim n * times % factor == 0 and n * times / factor == n / factor * times
}

spec fn is_prime(n: Int) -> Bool {
  n >= 2 and every factor in 2..n { n % factor != 0 }
}

// Euclid's lemma.
proof fn prime_divides_one(prime: Int, a: Int, b: Int) {
  require is_prime(prime), a >= 0, b >= 0, a * b % prime == 0
  claim a % prime == 0 or b % prime == 0
  decreases a

  if a >= prime {
    prime_divides_one(prime, a % prime, b)
  } else if a >= 2 {
    prime_divides_one(prime, prime % a, b)
  }
}

// The least factor of a product is the least factor of any part that it divides.
proof fn shares_least_factor(a: Int, b: Int) {
  require a >= 2, b >= 1, a * b >= 2, a % least_factor(a * b, 2) == 0
  claim least_factor(a, 2) == least_factor(a * b, 2)

  divides_multiple(least_factor(a, 2), a, b)
}

proof fn factor_logs_add(a: Int, b: Int, precision: Int) {
  require a >= 1, b >= 1
  claim factor_log(a * b, precision) == factor_log(a, precision) + factor_log(b, precision)
  decreases a + b

  if a >= 2 and b >= 2 {
    prime = least_factor(a * b, 2)
    prime_divides_one(prime, a, b)
    (multiple, other) = if a % prime == 0 { (a, b) } else { (b, a) }
    shares_least_factor(multiple, other)
    divides_multiple(prime, multiple, other)
    factor_logs_add(multiple / prime, other, precision)
  }
}

// Rounding loses less than a factor of 2 for each prime, and so less than `n` in all.
proof fn factor_log_is_close(n: Int, precision: Int) {
  require n >= 1
  claim pow2(factor_log(n, precision)) <= n.power(precision) <= n * pow2(factor_log(n, precision))
  decreases n

  if n >= 2 {
    prime = least_factor(n, 2)
    rest = n / prime
    of_prime = floor_log(prime.power(precision))
    of_rest = factor_log(rest, precision)
    factor_log_is_close(rest, precision)
    power_of_product(prime, rest, precision)
    pow2_of_sum(of_prime, of_rest)

    // The lower bounds for the prime and the rest multiply to give the one for `n`.
    product_grows(pow2(of_prime), pow2(of_rest), prime.power(precision), rest.power(precision))

    // So do the upper bounds.
    product_grows(
      prime.power(precision),
      rest.power(precision),
      prime * pow2(of_prime),
      rest * pow2(of_rest),
    )
  } else {
    power_of_one(precision)
  }
}

proof fn power_of_one(exponent: Int) { claim Int(1).power(exponent) == 1 }

// Bernoulli's inequality, that (1 + 1 / n) to a power is at least 1 + exponent / n.
proof fn powers_pull_apart(n: Int, exponent: Int) {
  require n >= 1, exponent >= 0
  claim (n + 1).power(exponent) * n >= n.power(exponent) * (n + exponent)
  decreases exponent

  if exponent > 0 { powers_pull_apart(n, exponent - 1) }
}

proof fn factor_log_grows(low: Int, high: Int, most: Int) {
  require 1 <= low < high <= most
  claim factor_log(low, precision_for(most)) < factor_log(high, precision_for(most))

  precision = precision_for(most)
  exponent = precision - 1
  powers_pull_apart(low, exponent)
  power_grows_with_base(low + 1, high, exponent)
  product_grows(low, low, most, most)

  // The gap between the two powers is more than rounding can lose.
  prove low.power(precision) < high.power(exponent)

  // Rounding never raises the lower one's logarithm.
  factor_log_is_close(low, precision)
  factor_log_is_close(high, precision)

  // It takes at most one factor of `high` off the higher one's.
  prove high.power(exponent) <= pow2(factor_log(high, precision))
  if factor_log(high, precision) <= factor_log(low, precision) {
    pow2_grows(factor_log(high, precision), factor_log(low, precision))
  }
}
