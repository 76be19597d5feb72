// Says which run starts next and on which job, and counts the results in the order of the starts.
import ./outcome { Ending, Outcome }
import ./outlook { Outlook }
import ./plan { Plan }
import ./runner { JobNumber }
import ./seeds { Seed, Seeds }
import ./tally { Tally }

// `place` is the number of runs before it in the starting order.
pub data Run { place: Size, seed: Seed, job_number: JobNumber }

pub data Finished { run: Run, outcome: Outcome }

type Job =
  | idle
  | going(Run, is_suspended: Bool)
  // The run has been cleared up, but a signal or a suspension may still turn out to have caused
  // this.
  | ended(Finished, until: MonotonicTime)
  // Its run was interrupted, and another has to take this place.
  | replacing(Size)

pub type Schedule {
  pub readonly counted: Tally,
  outlook: Outlook,
  seeds: Seeds,
  // Job 1 comes first.
  jobs: List<Job>,
  // The results that aren't counted yet, by their places.
  waiting: Map<Size, Finished> = Map(),
  // The first place whose run couldn't be started.
  gap: Size? = none,
}

pub fn Schedule.new(asked: Plan, job_count: JobNumber, take seeds: Seeds) -> Schedule {
  counted = Tally.new(asked)
  outlook = Outlook.new(counted.sprt.weights, counted.sprt.budget)
  Schedule { counted, outlook, seeds, jobs: List.filled(job_count, Job.idle) }
}

// Whether no more runs can be counted.
pub fn Schedule.is_over(self) -> Bool {
  @counted.sprt.verdict() is not none or @gap == @counted.runs()
}

// Whether the runs that have ended bring a verdict, once they're settled.
pub fn Schedule.is_decided(self) -> Bool { @outlook.is_decided() }

pub fn Schedule.job_count(self) -> Size { @jobs.size }
pub fn Schedule.going(self) -> Size { @jobs.count(job => job is :going(_, _)) }

// When the next result can be settled.
pub fn Schedule.next_due(self) -> MonotonicTime? {
  @jobs.filter_map(job => if job is :ended(_, until) { until } else { none }).min()
}

// Returns a run to start, if there's a free job and a place that could be counted.
pub fn Schedule.start(edit self) -> Run? {
  (index, place) = try @first_vacancy()
  if not @outlook.can_count(place) or (@gap is some(gap) and gap <= place) { return none }

  if place == @outlook.results.size { @outlook.add() }
  run = Run { place, seed: @seeds.next(), job_number: index + 1 }
  @jobs[index] = :going(run, false)
  run
}

// Returns the index of the free job that has the earliest place to fill, and that place.
fn Schedule.first_vacancy(self) -> (Size, Size)? {
  var first: (Size, Size)? = none
  for index, job in @jobs {
    place = match job {
      :idle => @outlook.results.size
      :replacing(vacant) => vacant
      :going(_, _) | :ended(_, _) => continue
    }

    if first is not some((_, earliest)) or place < earliest { first = (index, place) }
  }

  first
}

// The result already limits what starts, but isn't counted before `until`. Nor is the job free.
pub fn Schedule.end(edit self, run: Run, ran: Outcome, until: MonotonicTime) {
  :going(started, is_suspended) =
    @jobs[run.job_number - 1] else panic("only a run that's going ends")
  if started != run { panic("a job has one run at a time") }

  outcome: Outcome = if is_suspended { :interrupted } else { ran }
  @outlook.set(run.place, outcome.is_failure())
  @jobs[run.job_number - 1] = :ended(Finished { run, outcome }, until)
}

// The run couldn't be started, so no later one will start or count.
pub fn Schedule.give_up(edit self, run: Run) {
  @gap = min(run.place, @gap else run.place)
  @jobs[run.job_number - 1] = :idle
}

// Interrupts every run that isn't settled, however it ends.
pub fn Schedule.suspend(edit self) {
  for edit job in @jobs {
    match job {
      :going(run, _) => job = :going(run, true)
      :ended(finished, until) => {
        @outlook.set(finished.run.place, none)
        job = :ended(Finished { run: finished.run, outcome: :interrupted }, until)
      }
      :idle | :replacing(_) => {}
    }
  }
}

// Accepts and returns one result that's due, frees its job, and counts all that can then be
// counted.
pub fn Schedule.settle(edit self, now: MonotonicTime) -> Finished? {
  index = try @jobs.find_where(job => job is :ended(_, until) and until <= now)
  :ended(finished, _) = replace(edit @jobs[index], :idle) else panic("it was just found")
  if finished.outcome is :interrupted {
    @jobs[index] = :replacing(finished.run.place)
    return finished
  }

  @waiting[finished.run.place] = finished
  while @counted.sprt.verdict() is none and @waiting.swap_remove(@counted.runs()) is some(next) {
    @counted.record(next.run.seed, next.outcome)
  }

  finished
}

// The runs that failed after the last counted one, in starting order.
pub fn Schedule.uncounted_failures(self) -> List<(Seed, Ending)> {
  @waiting.values().sorted_by(finished => finished.run.place).filter_map(finished => {
    :failed(failure) = finished.outcome else return none
    (finished.run.seed, failure.symptom.ending)
  })
}
