// A seed for each run. They're drawn at random, since weak generators give similar numbers for
// neighboring seeds, which would look like streaks.
import random

// It fits a signed 32-bit integer, and isn't 0, which many test runners take as "choose one".
const max_seed = 0x7fff_ffff

pub type Seed = Int where 1 <= it <= max_seed

pub type Seeds { generator: random.Rng, pub readonly used: Set<Int> = Set() }

pub fn Seeds.new(entropy: Int) -> Seeds { Seeds { generator: random.new(entropy) } }

pub fn Seeds.next(edit self) -> Seed {
  // The seed is new, and neither it nor an earlier one is forgotten.
  claim not (old @used).has(result) and @used.has(result)
  claim every seed in old @used { @used.has(seed) }

  loop {
    seed = 1 + @generator.below(max_seed)
    if @used.add(seed) { return seed }
  }
}

expect Seed.of(1) == 1 and Seed.of(2_147_483_647) == 2_147_483_647
expect Seed.of(0) is none and Seed.of(2_147_483_648) is none

// With this many draws, the generator repeats itself about nine times.
test "no seed comes twice" {
  var seeds = Seeds.new(1), seen = Set<Int>()
  for _ in 0..200_000 { seen.add(seeds.next()) }
  expect seen.size == 200_000
}
