// Repeats the test until there's a verdict.
import ./runner { Test }
import ./seeds { Seeds }
import ./tally { Tally }

// If it fails, `counted` still has the runs so far.
pub fn repeat(test_to_run: Test, edit counted: Tally) {
  claim if succeeds { counted.sprt.verdict() is not none }

  var fresh_seeds = Seeds.new(Random.below(Int.max_value()))
  while counted.sprt.verdict() is none {
    seed = fresh_seeds.next()
    counted.record(seed, runner.run_once(test_to_run, seed))
  }
}
