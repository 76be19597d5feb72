import random
import ./helpers { plan_of }
import ./plan { Plan }
import ./sprt { Sprt }

fn examined(pattern: Str) -> Streaks? { examine(pattern.bytes.map(letter => letter == 'F')) }

expect examined("") is none and examined("...") is none and examined("FF") is none
expect examined("....F....")?.finding == :too_few
expect examined("..FF..")?.finding == :too_few
expect examined("F...F...F...F...F...")?.finding == :scattered
expect examined("........FFFFF.......")?.finding == :streaky
expect examined("FF.FFF..F") is some(Streaks { count: 3, longest: 3, .. })

// Of the 780 places for two failures among 40 runs, 39 are side by side, which is exactly 5%.
expect examined(".".repeat(38) + "FF")?.finding == :streaky
expect examined(".".repeat(37) + "FF")?.finding == :too_few

// By exact binomials, this has a chance of 5.022%.
expect examined("FFFFFFF.F.F.F.F.................")?.finding == :scattered

fn streaks_in(pattern: Str) -> Int { pattern.split('.').filter(part => part != "").size }

test "the chance and the expected count match a count of every order" {
  size = each(2..11)
  orders = List.filled_by(1 << size, bits => bits.to_radix(2, size).replace("0", "."))
  for order in orders {
    found = examined(order.replace("1", "F")) else continue
    counts = orders.filter(other => other.count("1") == order.count("1")).map(streaks_in)
    as_few = counts.count(count => count <= streaks_in(order))
    expect found.count == streaks_in(order)
    expect found.longest == order.split('.').map(part => part.size).max()
    expect (found.finding == :streaky) == (as_few * 20 <= counts.size)
    expect found.chance.is_near(F64(as_few) / F64(counts.size), 1e-12)
    expect found.expected.is_near(F64(counts.sum()) / F64(counts.size), 1e-12)
  }
}

test "a million runs don't overflow the chance" {
  expect examined("F.".repeat(500_000)) is some(found) and found.chance.is_near(1.0, 1e-6)
  expect examined("FFFF....".repeat(125_000))?.finding == :streaky
}

// Measures 1,000 simulated tests, whose chance of failing depends on how the run before went.
fn streaky_per_thousand(asked: Plan, after_pass: F64, after_failure: F64) -> Int {
  var generator = random.new(1), streaky = 0
  for _ in 0..1000 {
    var sprt = Sprt.new(asked)
    while sprt.verdict() is none {
      chance = if sprt.failed.last() == true { after_failure } else { after_pass }
      sprt.record(generator.chance(chance))
    }

    if examine(sprt.failed)?.finding == :streaky { streaky += 1 }
  }

  streaky
}

// The runs test assumes a fixed number of runs, and here the results choose when to stop.
test "stopping at a boundary doesn't make independent failures look streaky" {
  (low, high) = each((1, 5), (10, 15), (40, 60))
  chance = F64(each(low, high, low + high / 2)) / 100.0
  expect streaky_per_thousand(plan_of(low, high), chance, chance) <= 50
}

// A separate simulation with exact binomials notices 655 in 1,000. Most of the rest are accepted
// before their second failure.
test "real streaks are usually noticed" {
  expect 610 <= streaky_per_thousand(plan_of(10, 15), 0.03, 0.7) <= 700
}
