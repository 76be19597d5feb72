// Which runs could still be counted, while some earlier ones haven't ended.
//
// It isn't enough to ask what happens if those all pass, and if they all fail. Each may bring a
// verdict, while a mix stays between the boundaries.
import ./plan { Budget, Weights }
import ./sprt { Sprt, evidence_of }

// Every number of failures from `fewest` to `most`.
data Span { fewest: Int, most: Int } where fewest <= most

// A run's place is the number of runs before it in the starting order.
pub type Outlook {
  pub readonly weights: Weights,
  pub readonly budget: Budget,
  // Whether the run in each place failed, or none until it has ended.
  pub readonly results: List<Bool?> = [],
  // The first place that has no result.
  pub readonly first_open: Size = 0,
  // How many failures can come before each place, and the next, with no boundary crossed.
  spans: List<Span?> = [Span { fewest: 0, most: 0 }],
}
  claim @spans.size == @results.size + 1
  claim @first_open <= @results.size
  claim every place in 0..@first_open { @results[place] is not none }
  claim @first_open == @results.size or @results[@first_open] is none
  claim @spans[0] == Span { fewest: 0, most: 0 }
  claim every place in 0..@results.size {
    @spans[place + 1] == widen(@weights, place, @spans[place], @results[place])
  }

  claim every method { @weights == old @weights and @budget == old @budget }

// Whether the first `runs` runs can end with this many failures, and no boundary crossed on the
// way.
pub spec fn can_reach(weights: Weights, results: [Bool?], runs: Int, failures: Int) -> Bool {
  if runs <= 0 { return failures == 0 }
  if runs > results.size or not is_between(weights, runs, failures) { return false }
  latest = results[runs - 1]
  (latest is not some(true) and can_reach(weights, results, runs - 1, failures))
    or (latest is not some(false) and can_reach(weights, results, runs - 1, failures - 1))
}

pub spec fn is_between(weights: Weights, runs: Int, failures: Int) -> Bool {
  -weights.to_accept
    < failures * weights.per_failure - (runs - failures) * weights.per_pass
    < weights.to_reject
}

spec fn holds(span: Span?, failures: Int) -> Bool {
  span is some(ends) and ends.fewest <= failures <= ends.most
}

pub fn Outlook.new(weights: Weights, budget: Budget) -> Outlook { Outlook { weights, budget } }

// Whether a run in this place is counted for some way that the earlier ones may end.
pub fn Outlook.can_count(self, place: Size) -> Bool {
  require place <= @results.size
  claim result
    == (place < @budget and any failures: Int { can_reach(@weights, @results, place, failures) })

  proof spans_are_exact(self, place)
  prove if @spans[place] is some(span) { can_reach(@weights, @results, place, span.fewest) }
  place < @budget and @spans[place] is not none
}

// Whether there's a verdict before the first run that hasn't ended.
pub fn Outlook.is_decided(self) -> Bool { not @can_count(@first_open) }

// Adds a place for a run that's starting.
pub fn Outlook.add(edit self) {
  claim @results == old @results + [none]

  @spans.push(widen(@weights, @results.size, @spans[@results.size], none))
  @results.push(none)
}

// This takes a step for each run that has started since that one did.
pub fn Outlook.set(edit self, place: Size, is_failure: Bool?) {
  require place < @results.size
  claim @results.size == (old @results).size and @results[place] == is_failure
  claim every other in 0..@results.size {
    other == place or @results[other] == (old @results)[other]
  }

  // Taking a result back brings no verdict.
  claim if is_failure is none and @is_decided() { (old self).is_decided() }

  proof stays_closed(self, min(@first_open, place), @first_open)
  @results[place] = is_failure
  for later in place..@results.size {
    // The spans up to the place stay as they were, and those after it are renewed in order.
    invariant @spans.size == @results.size + 1 and @spans[0] == (old @spans)[0]
    invariant every kept in 0..=place { @spans[kept] == (old @spans)[kept] }
    invariant every done in 0..later {
      @spans[done + 1] == widen(@weights, done, @spans[done], @results[done])
    }

    @spans[later + 1] = widen(@weights, later, @spans[later], @results[later])
  }

  @first_open = min(@first_open, place)
  while @results.get(@first_open) is some(some(_)) { @first_open += 1 }
}

// Returns the span after the run in this place, from the one before it.
fn widen(weights: Weights, place: Size, before: Span?, is_failure: Bool?) -> Span? {
  span = try before
  var fewest = span.fewest, most = span.most
  if is_failure is some(true) { fewest += 1 }
  if is_failure is not some(false) { most += 1 }

  // Only the count at each end can have crossed a boundary.
  if evidence(weights, place + 1, fewest) <= -weights.to_accept { fewest += 1 }
  if evidence(weights, place + 1, most) >= weights.to_reject { most -= 1 }
  if fewest <= most { Span { fewest, most } } else { none }
}

fn evidence(weights: Weights, runs: Int, failures: Int) -> i128 {
  i128(failures) * weights.per_failure - i128(runs - failures) * weights.per_pass
}

proof fn spans_are_exact(outlook: Outlook, place: Size) {
  require place <= outlook.results.size
  claim every failures: Int {
    holds(outlook.spans[place], failures)
      == can_reach(outlook.weights, outlook.results, place, failures)
  }

  if place > 0 {
    spans_are_exact(outlook, place - 1)
    prove if outlook.spans[place - 1] is some(span) {
      can_reach(outlook.weights, outlook.results, place - 1, span.fewest)
        and can_reach(outlook.weights, outlook.results, place - 1, span.most)
    }
  }
}

proof fn stays_closed(outlook: Outlook, place: Size, later: Size) {
  require place <= later <= outlook.results.size
  claim if outlook.spans[place] is none { outlook.spans[later] is none }

  if place < later { stays_closed(outlook, place, later - 1) }
}

// Whether `counted` has the same plan, and the first of these results.
pub spec fn Outlook.agrees_with(self, counted: Sprt) -> Bool {
  @weights == counted.weights
    and @budget == counted.budget
    and counted.failed.size <= @results.size
    and every place in 0..counted.failed.size { @results[place] == counted.failed[place] }
}

// The outlook stops where the real count does.
pub proof fn ends_at_verdict(outlook: Outlook, counted: Sprt, place: Size) {
  require outlook.agrees_with(counted) and counted.failed.size <= place <= outlook.results.size
  claim if counted.verdict() is not none { not outlook.can_count(place) and outlook.is_decided() }

  runs = counted.failed.size
  has_that_evidence(outlook, counted, runs)
  spans_are_exact(outlook, runs)
  prove if outlook.spans[runs] is some(span) {
    can_reach(outlook.weights, outlook.results, runs, span.fewest)
  }

  stays_closed(outlook, runs, place)
  stays_closed(outlook, runs, outlook.first_open)
}

proof fn has_that_evidence(outlook: Outlook, counted: Sprt, runs: Size) {
  require outlook.agrees_with(counted) and runs <= counted.failed.size

  spec weights = outlook.weights
  claim every failures: Int {
    if can_reach(weights, outlook.results, runs, failures) {
      failures * weights.per_failure - (runs - failures) * weights.per_pass
        == evidence_of(weights, counted.failed[..runs])
    }
  }

  if runs > 0 { has_that_evidence(outlook, counted, runs - 1) }
}
