// Says which run starts next and on which job, and counts the results in the order of the starts.
import ./cutoff { Cutoff, max_excuses }
import ./outcome { Ending, Outcome }
import ./outlook { Outlook, ends_at_verdict }
import ./plan { Plan }
import ./runner { CannotStart, JobNumber }
import ./seeds { Seed, Seeds }
import ./tally { Tally }

// `place` is the number of runs before it in the starting order.
pub data Run { place: Size, seed: Seed, job_number: JobNumber }

pub data Finished { run: Run, outcome: Outcome }

type Job =
  | idle
  | going(Run, is_suspended: Bool)
  // The run has been cleared up, but a signal or a suspension may still turn out to have caused
  // this.
  | ended(Finished, until: MonotonicTime)
  // Its run was interrupted or excused, and another has to take this place.
  | replacing(Size)

pub type Schedule {
  pub readonly counted: Tally,
  outlook: Outlook,
  pub readonly seeds: Seeds,
  // Job 1 comes first.
  jobs: List<Job>,
  // The results that aren't counted yet, by their places.
  waiting: Map<Size, Finished> = Map(),
  // How many runs were excused in each place that had any.
  excuses: Map<Size, Size> = Map(),
  // It's set once a run couldn't be started, or a place has used up its excuses.
  pub readonly cutoff: Cutoff? = none,
}
  // The counted runs are the first in starting order, and no result is left waiting that comes
  // next.
  claim @outlook.agrees_with(@counted.sprt)
  claim @counted.sprt.verdict() is not none or not @waiting.has(@counted.runs())

  // Each later place is in the hands of one job, or has one result waiting.
  claim every place, finished in @waiting {
    finished.run.place == place
      and finished.outcome is :passed | :failed(_)
      and @counted.runs() <= place < @outlook.results.size
      and @outlook.results[place] == finished.outcome.is_failure()
  }

  claim every job in @jobs {
    if job.place() is some(place) {
      @counted.runs() <= place < @outlook.results.size
        and not @waiting.has(place)
        and @outlook.results[place] == job.is_failure()
    }
  }

  claim every first, job in @jobs {
    every second in 0..first { job.place() is none or job.place() != @jobs[second].place() }
  }

  // No place is excused more than ten times, as it's in no job's hands after that.
  claim every place, times in @excuses { place < @outlook.results.size and times <= 10 }
  claim every job in @jobs {
    if job.place() is some(place) { @excuses_in(place) < 10 }
  }

  // Nothing moves the boundaries or the budget, or adds a job.
  claim every method {
    @counted.sprt.weights == old @counted.sprt.weights
      and @counted.sprt.budget == old @counted.sprt.budget
      and @job_count() == old @job_count()
  }

spec fn Job.place(self) -> Size? {
  match self {
    :idle => none
    :going(run, _) => run.place
    :ended(finished, _) => finished.run.place
    :replacing(place) => place
  }
}

spec fn Job.is_failure(self) -> Bool? {
  if self is :ended(finished, _) { finished.outcome.is_failure() } else { none }
}

spec fn Schedule.excuses_in(self, place: Size) -> Int { @excuses.get(place) else 0 }

spec fn Schedule.keeps_other_jobs(self, before: Schedule, job_number: Int) -> Bool {
  every index, job in @jobs {
    index == job_number - 1 or identical(job, before.jobs[index])
  }
}

pub fn Schedule.new(asked: Plan, job_count: JobNumber, take seeds: Seeds) -> Schedule {
  claim result.counted.runs() == 0 and result.counted.sprt.follows(asked)
  claim result.job_count() == job_count and result.going() == 0 and result.cutoff is none

  counted = Tally.new(asked)
  outlook = Outlook.new(counted.sprt.weights, counted.sprt.budget)
  Schedule { counted, outlook, seeds, jobs: List.filled(job_count, Job.idle) }
}

// Whether no more runs can be counted.
pub fn Schedule.is_over(self) -> Bool {
  @counted.sprt.verdict() is not none or @cutoff?.place == @counted.runs()
}

fn Schedule.is_cut_off(self, place: Size) -> Bool {
  @cutoff is some(first) and first.place <= place
}

// Whether the runs that have ended bring a verdict, once they're settled.
pub fn Schedule.is_decided(self) -> Bool { @outlook.is_decided() }

pub fn Schedule.job_count(self) -> Size { @jobs.size }
pub fn Schedule.has_one_job(self) -> Bool { @job_count() == 1 }
pub fn Schedule.going(self) -> Size { @jobs.count(job => job is :going(_, _)) }
pub fn Schedule.excused(self) -> Int { @excuses.values().sum() }

// When the next result can be settled.
pub fn Schedule.next_due(self) -> MonotonicTime? {
  @jobs.filter_map(job => if job is :ended(_, until) { until } else { none }).min()
}

// Returns a run to start, if there's a free job and a place that could be counted.
pub fn Schedule.start(edit self) -> Run? {
  claim identical(@counted, old @counted)
  claim if result is none { identical(self, old self) }

  // It's within the budget, and there's a way for the earlier runs to end with no verdict.
  claim if result is some(run) {
    @counted.sprt.verdict() is none
      and run.place < @counted.sprt.budget
      and (old @outlook).can_count(run.place)
  }

  // Its job number is one of the user's, and wasn't in use.
  claim if result is some(run) {
    run.job_number <= @job_count()
      and (old @jobs)[run.job_number - 1] is :idle | :replacing(_)
      and @jobs[run.job_number - 1] == :going(run, false)
      and @keeps_other_jobs(old self, run.job_number)
  }

  // It comes last in the order, or else in the place of an interrupted or excused run.
  claim if result is some(run) {
    run.place == ((old @jobs)[run.job_number - 1].place() else (old @outlook).results.size)
  }

  claim if result is some(run) {
    not (old @seeds).used.has(run.seed) and @seeds.used.has(run.seed)
  }

  claim every seed in (old @seeds).used { @seeds.used.has(seed) }

  (index, place) = try @first_vacancy()
  proof ends_at_verdict(@outlook, @counted.sprt, place)
  if not @outlook.can_count(place) or @is_cut_off(place) { return none }

  if place == @outlook.results.size { @outlook.add() }
  run = Run { place, seed: @seeds.next(), job_number: index + 1 }
  @jobs[index] = :going(run, false)
  run
}

// Returns the index of the free job that has the earliest place to fill, and that place.
fn Schedule.first_vacancy(self) -> (Size, Size)? {
  claim if result is some((index, place)) {
    index < @jobs.size
      and @jobs[index] is :idle | :replacing(_)
      and place == (@jobs[index].place() else @outlook.results.size)
  }

  var first: (Size, Size)? = none
  for index, job in @jobs {
    place = match job {
      :idle => @outlook.results.size
      :replacing(vacant) => vacant
      :going(_, _) | :ended(_, _) => continue
    }

    if first is not some((_, earliest)) or place < earliest { first = (index, place) }
  }

  first
}

pub fn Schedule.is_going(self, run: Run) -> Bool {
  @jobs.get(run.job_number - 1) is some(:going(started, _)) and started == run
}

// The result already limits what starts, but isn't counted before `until`. Nor is the job free.
pub fn Schedule.end(edit self, run: Run, ran: Outcome, until: MonotonicTime) {
  require @is_going(run)
  claim identical(@counted, old @counted) and identical(@seeds, old @seeds)
  claim @keeps_other_jobs(old self, run.job_number)

  // The result is kept as it came out, unless the run was suspended.
  claim @jobs[run.job_number - 1] is :ended(finished, due)
    and finished.run == run
    and due == until
    and if (old @jobs)[run.job_number - 1] is :going(_, true) {
      finished.outcome is :interrupted
    } else {
      identical(finished.outcome, ran)
    }

  outcome: Outcome = if @jobs[run.job_number - 1] is :going(_, true) { :interrupted } else { ran }
  @outlook.set(run.place, outcome.is_failure())
  @jobs[run.job_number - 1] = :ended(Finished { run, outcome }, until)
}

// The run couldn't be started, so no later one will start or count. A reason that came sooner
// stays.
pub fn Schedule.give_up(edit self, run: Run, problem: CannotStart) {
  require @is_going(run)
  claim identical(@counted, old @counted) and identical(@seeds, old @seeds)
  claim @keeps_other_jobs(old self, run.job_number)

  @cutoff = match @cutoff {
    some(known) => Cutoff { ..known, place: min(run.place, known.place) }
    none => Cutoff { place: run.place, reason: :cannot_start(problem) }
  }

  @jobs[run.job_number - 1] = :idle
}

// Interrupts every run that isn't settled, however it ends.
pub fn Schedule.suspend(edit self) {
  claim identical(@counted, old @counted) and identical(@seeds, old @seeds)
  claim if @is_decided() { (old self).is_decided() }
  claim every index, job in @jobs {
    match (old @jobs)[index] {
      :going(run, _) => job == :going(run, true)
      :ended(was, _) =>
        job is :ended(finished, _) and finished.run == was.run and finished.outcome is :interrupted
      :idle | :replacing(_) => job == (old @jobs)[index]
    }
  }

  for edit job in @jobs {
    match job {
      :going(run, _) => job = :going(run, true)
      :ended(finished, until) => {
        @outlook.set(finished.run.place, none)
        job = :ended(Finished { run: finished.run, outcome: :interrupted }, until)
      }
      :idle | :replacing(_) => {}
    }
  }
}

// Accepts and returns one result that's due, frees its job, and counts all that can then be
// counted.
pub fn Schedule.settle(edit self, now: MonotonicTime) -> Finished? {
  claim identical(@outlook, old @outlook) and identical(@seeds, old @seeds)
  claim if @counted.sprt.verdict() is not none { @is_decided() }

  // The result is one that was due, and no run that's going loses its job.
  claim if result is some(finished) {
    any job in old @jobs {
      job is :ended(held, until) and identical(held, finished) and until <= now
    }
  }

  claim every index, job in old @jobs { job is :ended(_, _) or identical(@jobs[index], job) }

  // An interrupted or excused run doesn't count at all, and any other is counted or waits for its
  // turn.
  claim if result is some(finished) and finished.outcome is :passed | :failed(_) {
    finished.run.place < @counted.runs() or @waiting.has(finished.run.place)
  } else {
    identical(@counted, old @counted) and identical(@waiting, old @waiting)
  }

  claim every place, _ in old @waiting { place < @counted.runs() or @waiting.has(place) }

  // An excused run adds one to its own place's excuses, and no other run adds any.
  claim every place: Size {
    @excuses_in(place) - (old self).excuses_in(place)
      == if result is some(finished)
          and finished.outcome is :excused(_)
          and finished.run.place == place {
            1
          } else {
            0
          }
  }

  // Its job then keeps the place for a fresh run, except after the tenth, which is a cutoff.
  claim if result is some(finished) and finished.outcome is :excused(_) {
    if @excuses_in(finished.run.place) < 10 {
      identical(@cutoff, old @cutoff) and any job in @jobs { job == :replacing(finished.run.place) }
    } else {
      @cutoff?.place == min(finished.run.place, (old @cutoff)?.place else finished.run.place)
    }
  } else {
    identical(@cutoff, old @cutoff)
  }

  // Neither a seed nor a result changes on the way.
  claim every place, kept in @waiting {
    identical((old @waiting).get(place), some(kept)) or identical(result, some(kept))
  }

  claim before count_in_order(_, ready) {
    every place, kept in ready {
      identical((old @waiting).get(place), some(kept))
        or any job in old @jobs { job is :ended(held, _) and identical(held, kept) }
    }
  }

  proof ends_at_verdict(@outlook, @counted.sprt, @counted.runs())
  index = try @jobs.find_where(job => job is :ended(_, until) and until <= now)
  :ended(finished, _) = replace(edit @jobs[index], :idle) else panic("it was just found")
  place = finished.run.place
  if finished.outcome is :excused(_) {
    @excuses.get_or_insert(place, 0) += 1
    if @excuses.get(place) == max_excuses {
      if not @is_cut_off(place) { @cutoff = Cutoff { place, reason: :out_of_excuses(place) } }
      return finished
    }
  }

  if finished.outcome is :interrupted | :excused(_) {
    @jobs[index] = :replacing(place)
    return finished
  }

  @waiting[place] = finished
  count_in_order(edit @counted, edit @waiting)
  proof ends_at_verdict(@outlook, @counted.sprt, @counted.runs())
  finished
}

// Counts the results that come next, up to a verdict or a place that has none.
fn count_in_order(edit counted: Tally, edit waiting: Map<Size, Finished>) {
  proved require every _, finished in waiting { finished.outcome is :passed | :failed(_) }
  claim counted.sprt.weights == old counted.sprt.weights
  claim counted.sprt.budget == old counted.sprt.budget
  claim counted.sprt.verdict() is not none or not waiting.has(counted.runs())

  // Each is counted in its own place, under its own seed and as it came out.
  claim before Tally.record(so_far, seed, noted) {
    (old waiting).get(so_far.runs()) is some(finished)
      and seed == finished.run.seed
      and identical(noted, finished.outcome)
  }

  claim is_counted_on(old counted, old waiting, counted, waiting)

  while counted.sprt.verdict() is none and waiting.swap_remove(counted.runs()) is some(next) {
    invariant is_counted_on(old counted, old waiting, counted, waiting)

    counted.record(next.run.seed, next.outcome)
  }
}

// Whether the results for the next places have moved from `waiting` to `counted`, and no others.
spec fn is_counted_on(
  old_counted: Tally,
  old_waiting: Map<Size, Finished>,
  counted: Tally,
  waiting: Map<Size, Finished>,
) -> Bool {
  old_counted.runs() <= counted.runs()
    and (every place in 0..old_counted.runs() {
      counted.sprt.failed[place] == old_counted.sprt.failed[place]
    })
    and (every place in old_counted.runs()..counted.runs() {
      old_waiting.get(place) is some(finished)
        and counted.sprt.failed[place] == (finished.outcome is :failed(_))
    })
    and every place: Size {
      if old_counted.runs() <= place < counted.runs() {
        not waiting.has(place)
      } else {
        identical(waiting.get(place), old_waiting.get(place))
      }
    }
}

// The runs that failed after the last counted one, in starting order.
pub fn Schedule.uncounted_failures(self) -> List<(Seed, Ending)> {
  @waiting.values().sorted_by(finished => finished.run.place).filter_map(finished => {
    :failed(failure) = finished.outcome else return none
    (finished.run.seed, failure.symptom.ending)
  })
}
