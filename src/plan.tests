import big { Nat }

// The plain logarithms here count in units of 2^-128.
const fraction_bits = 128

fn natural(number: Int) -> Nat { Nat.from_u64(u64(number)) }

fn divided(top: Nat, bottom: Nat) -> Nat {
  top.div_rem(bottom)?.quotient else panic("it's divided by 0")
}

// For a ratio from 1 to 2, ln is 2 (z + z^3/3 + z^5/5 + …), where z = (high - low) / (high + low).
fn ln_by_series(high: Int, low: Int) -> Nat {
  z = divided(natural(high - low).shl(fraction_bits), natural(high + low))
  var total = Nat.zero(), power = z, exponent = 1
  while not power.is_zero() {
    total = total.add(divided(power, natural(exponent)))
    power = power.mul(z).mul(z).shr(2 * fraction_bits)
    exponent += 2
  }

  total.shl(1)
}

// Returns ln(high / low) in units of 1e-16, rounded down. It uses no floats.
fn plain_weight(high: Int, low: Int) -> Int {
  var doublings = 0
  while low << (doublings + 1) <= high { doublings += 1 }
  nats = ln_by_series(high, low << doublings).add(ln_by_series(2, 1).mul(natural(doublings)))
  Int(nats.mul(natural(10.pow(16))).shr(fraction_bits).to_u64() else panic("it's below 21 nats"))
}

expect plain_weight(20, 1) == 29_957_322_735_539_909  // ln 20 is 2.99573227355399099…

// A weight is rounded to a whole unit, from a float that has about 16 digits.
fn is_close(weight: Int, plain: Int) -> Bool { (weight - plain).abs() <= 1 + plain / 10.pow(15) }

fn check_weights(asked: Plan) {
  certain = 1_000_000_000
  (low, high) = (asked.acceptable.billionths, asked.unacceptable.billionths)
  weights = asked.weights()

  // Each boundary is moved in by 1e-12.
  expect is_close(weights.to_reject + 10_000, plain_weight(certain, asked.alpha.billionths))
  expect is_close(weights.to_accept + 10_000, plain_weight(certain, asked.beta.billionths))

  // A result that one of the rates rules out has to cross a boundary from anywhere.
  width = weights.to_reject + weights.to_accept
  if low == 0 {
    expect weights.per_failure >= width
  } else {
    expect is_close(weights.per_failure, plain_weight(high, low))
  }

  if high == certain {
    expect weights.per_pass >= width
  } else {
    expect is_close(weights.per_pass, plain_weight(certain - low, certain - high))
  }
}

test "any plan's weights are the logarithms of its ratios" (asked: Plan) { check_weights(asked) }

test "the weights of the lowest, the highest and the closest rates are their logarithms" {
  rates = [0, 1, 2, 10, 1000, 100_000, 100_001, 1_000_000, 499_999_999, 500_000_000, 999_999_999]
  (alpha, beta) = each((1, 999_999_999), (999_999_999, 1), (50_000_000, 1_000_000))
  for low in rates {
    for high in rates.filter(other => other > low) + [1_000_000_000] {
      check_weights(Plan {
        acceptable: Rate { billionths: low },
        unacceptable: Rate { billionths: high },
        alpha: Rate { billionths: alpha },
        beta: Rate { billionths: beta },
        budget: 1,
      })
    }
  }
}
