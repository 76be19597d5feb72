// Which runs could still be counted, while some earlier ones haven't ended.
//
// It isn't enough to ask what happens if those all pass, and if they all fail. Each may bring a
// verdict, while a mix stays between the boundaries.
import ./plan { Budget, Weights }

// Every number of failures from `fewest` to `most`.
data Span { fewest: Int, most: Int }

// A run's place is the number of runs before it in the starting order.
pub type Outlook {
  pub readonly weights: Weights,
  pub readonly budget: Budget,
  // Whether the run in each place failed, or none until it has ended.
  pub readonly results: List<Bool?> = [],
  // The first place that has no result.
  pub readonly first_open: Size = 0,
  // How many failures can come before each place, and the next, with no boundary crossed.
  spans: List<Span?> = [Span { fewest: 0, most: 0 }],
}
  claim @spans.size == @results.size + 1
  claim @first_open <= @results.size
  claim every place in 0..@first_open { @results[place] is not none }
  claim @first_open == @results.size or @results[@first_open] is none

pub fn Outlook.new(weights: Weights, budget: Budget) -> Outlook { Outlook { weights, budget } }

// Whether a run in this place is counted for some way that the earlier ones may end.
pub fn Outlook.can_count(self, place: Size) -> Bool {
  require place <= @results.size

  place < @budget and @spans[place] is not none
}

// Whether there's a verdict before the first run that hasn't ended.
pub fn Outlook.is_decided(self) -> Bool { not @can_count(@first_open) }

// Adds a place for a run that's starting.
pub fn Outlook.add(edit self) {
  @spans.push(widen(@weights, @results.size, @spans[@results.size], none))
  @results.push(none)
}

// This takes a step for each run that has started since that one did.
pub fn Outlook.set(edit self, place: Size, is_failure: Bool?) {
  require place < @results.size

  @results[place] = is_failure
  for later in place..@results.size {
    @spans[later + 1] = widen(@weights, later, @spans[later], @results[later])
  }

  @first_open = min(@first_open, place)
  while @results.get(@first_open) is some(some(_)) { @first_open += 1 }
}

// Returns the span after the run in this place, from the one before it.
fn widen(weights: Weights, place: Size, before: Span?, is_failure: Bool?) -> Span? {
  span = try before
  var fewest = span.fewest, most = span.most
  if is_failure is some(true) { fewest += 1 }
  if is_failure is not some(false) { most += 1 }

  // Only the count at each end can have crossed a boundary.
  if evidence(weights, place + 1, fewest) <= -weights.to_accept { fewest += 1 }
  if evidence(weights, place + 1, most) >= weights.to_reject { most -= 1 }
  if fewest <= most { Span { fewest, most } } else { none }
}

fn evidence(weights: Weights, runs: Int, failures: Int) -> i128 {
  i128(failures) * weights.per_failure - i128(runs - failures) * weights.per_pass
}
