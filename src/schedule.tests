import ./complaints
import ./helpers { plan_of }

const now = MonotonicTime.distant_past()

// A lead of three failures or three passes decides.
fn lead_of_three(budget: Int) -> Plan { plan_of(30, 70, alpha: 10, beta: 10, budget: budget) }

// One failure decides, and it takes 22 passes.
fn strict_plan() -> Plan { plan_of(0, 10, alpha: 10, beta: 10, budget: 99) }

fn failure(code: Int) -> Outcome { :failed(complaints.diagnose(:exited(code), "", "/scratch")) }

fn Schedule.start_all(edit self) -> List<Run> {
  var started = List<Run>()
  while @start() is some(run) { started.push(run) }
  started
}

fn Schedule.finish(edit self, run: Run, ran: Outcome) {
  @end(run, ran, now)
  expect @settle(now)?.run == run
}

fn places_of(runs: [Run]) -> List<Int> { runs.map(run => Int(run.place)) }

test "a job is reused once its result is settled, and not before" {
  var schedule = Schedule.new(lead_of_three(99), 2, Seeds.new(1))
  runs = schedule.start_all()
  expect runs.map(run => Int(run.job_number)) == [1, 2]

  schedule.end(runs[1], failure(1), now + 1s)
  expect schedule.going() == 1 and schedule.next_due() == now + 1s
  expect schedule.settle(now) is none and schedule.start() is none
  expect schedule.settle(now + 1s)?.run == runs[1] and schedule.counted.runs() == 0
  expect schedule.start() is some(run) and run.place == 2 and run.job_number == 2
}

test "a result that isn't settled yet stops further starts, until a suspension takes it back" {
  var schedule = Schedule.new(strict_plan(), 2, Seeds.new(1))
  runs = schedule.start_all()
  schedule.finish(runs[1], :passed)
  schedule.end(runs[0], failure(1), now + 1s)
  expect schedule.is_decided() and schedule.start() is none

  schedule.suspend()
  expect not schedule.is_decided() and schedule.settle(now + 1s)?.outcome is some(:interrupted)
  expect places_of(schedule.start_all()) == [0, 2]
}

test "a suspended run isn't replaced if its place can't be counted any more" {
  var schedule = Schedule.new(strict_plan(), 2, Seeds.new(1))
  runs = schedule.start_all()
  schedule.suspend()
  schedule.finish(runs[0], :passed)
  schedule.finish(schedule.start_all()[0], failure(1))
  schedule.finish(runs[1], failure(1))
  expect schedule.start() is none and schedule.uncounted_failures().is_empty()
}

test "after a run that can't be started, only an earlier one is replaced or counted" {
  var schedule = Schedule.new(lead_of_three(99), 3, Seeds.new(1))
  runs = schedule.start_all()
  schedule.give_up(runs[1], :program("check", none, none))
  schedule.finish(runs[2], failure(1))
  expect schedule.start() is none and not schedule.is_over()

  schedule.suspend()
  schedule.finish(runs[0], :passed)
  replacements = schedule.start_all()
  expect places_of(replacements) == [0]
  schedule.finish(replacements[0], :passed)
  expect schedule.is_over() and schedule.counted.runs() == 1
  expect schedule.uncounted_failures() == [(runs[2].seed, Ending.exited(1))]
}

test "the tenth excuse in a place ends it, and a suspension neither adds to those nor forgets them" {
  var schedule = Schedule.new(lead_of_three(99), 1, Seeds.new(1))
  for _ in 0..9 {
    schedule.finish(schedule.start_all()[0], :excused(:exited(1)))
  }

  suspended = schedule.start_all()[0]
  is_going = each(true, false)
  if is_going { schedule.suspend() }
  schedule.end(suspended, :excused(:exited(1)), now)
  if not is_going { schedule.suspend() }
  expect schedule.settle(now)?.outcome is some(:interrupted)
  expect schedule.excused() == 9 and not schedule.is_over()

  schedule.finish(schedule.start_all()[0], :excused(:exited(1)))
  expect schedule.excused() == 10 and schedule.is_over() and schedule.start() is none
}

type Code = Int where 0 <= it <= 2
type Codes = List<Code> where it.size <= 20
type FewJobs = Int where 1 <= it <= 6

// `pick` chooses the run that ends next.
data Step { pick: u8, suspends: Bool }
type Steps = List<Step> where it.size <= 20

// How often each place is excused before it has its result.
type Excuses = Int where 0 <= it <= 10
type ExcusesByPlace = List<Excuses> where it.size <= 10

test "the same results give the same counts, for any jobs, excuses and order of ending" (
  codes: Codes,
  excuses: ExcusesByPlace,
  job_count: FewJobs,
  steps: Steps,
) {
  asked = lead_of_three(each(4, 25))
  outcomes = List.filled_by(25, place => {
    if codes.get(place) is some(code) and code != 0 { failure(code) } else { Outcome.passed }
  })

  var schedule = Schedule.new(asked, job_count, Seeds.new(1))
  var going = List<Run>(), seeds_by_place = Map<Int, Seed>(), ends = 0
  var excused_places = List<Int>()
  while not schedule.is_over() {
    for run in schedule.start_all() {
      expect run.job_number <= job_count and run.place < asked.budget
      expect going.all(other => other.job_number != run.job_number and other.place != run.place)
      going.push(run)
      seeds_by_place[run.place] = run.seed
    }

    step = steps.get(ends) else Step { pick: 0, suspends: false }
    ends += 1
    if step.suspends { schedule.suspend() }
    run = going.remove(Int(step.pick) % going.size)
    is_excused = excused_places.count(place => place == run.place) < (excuses.get(run.place) else 0)
    schedule.end(run, if is_excused { :excused(:exited(1)) } else { outcomes[run.place] }, now)
    settled = schedule.settle(now) else panic("it's due")
    expect settled.run == run
    if settled.outcome is :excused(_) { excused_places.push(run.place) }
  }

  var plain = Tally.new(asked)
  while plain.sprt.verdict() is none and excuses.get(plain.runs()) != 10 {
    seed = seeds_by_place.get(plain.runs()) else panic("a counted run was started")
    plain.record(seed, outcomes[plain.runs()])
  }

  expect schedule.counted.sprt.failed == plain.sprt.failed
  expect schedule.counted.groups.entry_list() == plain.groups.entry_list()
  expect schedule.excused() == excused_places.size
  expect schedule.start() is none
}
