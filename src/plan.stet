// What the user asks for, and the weights of evidence that follow from it.
import ./rate { Rate }

// Every run needs a seed of its own, and there are about two billion seeds.
pub type Budget = Int where 1 <= it <= 1_000_000_000

// `alpha` is the allowed chance of calling an acceptable test unacceptable, and `beta` the reverse.
pub data Plan { acceptable: Rate, unacceptable: Rate, alpha: Rate, beta: Rate, budget: Budget }
  where acceptable.is_below(unacceptable), alpha.is_uncertain(), beta.is_uncertain()

// Evidence is the logarithm of the likelihood ratio, in whole units, so that adding it up is exact.
// Rates are in billionths, so no finite logarithm here is above 21, and no sum of two above 42.
const units_per_nat = 1e16
const max_weight = 420_000_000_000_000_000

pub type Weight = Int where 1 <= it <= max_weight

// A ratio can land exactly on a boundary, as 20% against 1% does with one failure and an alpha of
// 5%. The boundaries are moved in by this much, so that rounding can't leave it just short.
const rounding_allowance = 1e-12

// Each failure adds `per_failure` to the evidence against the test, and each pass takes `per_pass`
// away. The boundaries are at `to_reject` and at minus `to_accept`.
pub data Weights { per_failure: Weight, per_pass: Weight, to_reject: Weight, to_accept: Weight }

pub fn Plan.weights(self) -> Weights {
  to_reject = log_ratio(rate.percent(100), @alpha) - rounding_allowance
  to_accept = log_ratio(rate.percent(100), @beta) - rounding_allowance

  // With a rate of 0% or 100%, one result is infinite evidence. The whole distance between the
  // boundaries does the same, since it crosses one from anywhere.
  decisive = weight(to_reject) + weight(to_accept)
  per_failure = log_ratio(@unacceptable, @acceptable)
  per_pass = log_ratio(@acceptable.complement(), @unacceptable.complement())

  Weights {
    per_failure: if per_failure.is_finite() { weight(per_failure) } else { decisive },
    per_pass: if per_pass.is_finite() { weight(per_pass) } else { decisive },
    to_reject: weight(to_reject),
    to_accept: weight(to_accept),
  }
}

// Subtracting first keeps the precision when the rates are close.
fn log_ratio(high: Rate, low: Rate) -> F64 {
  (F64(high.billionths - low.billionths) / F64(low.billionths)).log1p()
}

fn weight(nats: F64) -> Weight {
  (nats * units_per_nat).round().to_int(1, max_weight)
    else panic("a ratio of rates is out of range")
}
