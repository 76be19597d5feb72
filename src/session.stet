// Repeats the test until there's a verdict. One task keeps the schedule, hands each run to a worker
// and takes in what came of it.
import queue { Queue, Request, Response }
import sockets { SignalQueue }
import tasks
import ./interruption { is_canceled, is_long_wait, wait_for_late_signal, was_suspended }
import ./outcome { Outcome }
import ./progress
import ./runner { Test }
import ./schedule { Finished, Run, Schedule }
import ./tally { Tally }
import ./worker { News, hand_out, wait_for_news }

// Stops early if it's canceled. It fails with the schedule's cutoff, if there is one, and `runs`
// then still has the runs so far. However it ends, every run has been cleared up.
pub fn repeat(test_to_run: Test, edit runs: Schedule, resumes: SignalQueue) {
  claim runs.counted.sprt.weights == old runs.counted.sprt.weights
  claim runs.counted.sprt.budget == old runs.counted.sprt.budget
  claim runs.job_count() == old runs.job_count()

  // It goes on until there's a verdict, unless it's canceled.
  claim if succeeds {
    runs.counted.sprt.verdict() is not none or is_canceled returned true
  }

  // Every run is of the test that was asked for, and only `take_in` counts any.
  claim before runner.run_once(started) { identical(started, test_to_run) }
  claim never uses runner.run_once except [worker.work]
  claim never uses Schedule.settle except [take_in]

  (job_count, has_one_job) = (runs.job_count(), runs.has_one_job())
  Queue<Run>.new(job_count).with_handle(orders => {
    Queue<News>.new(job_count).with_handle(news => {
      // Nothing is put in this one. Closing it stops the runs, and unlike a cancel, leaves the
      // removal of their folders all the time that it takes.
      Queue<Bool>.new(1).with_handle(stop => {
        _ = tasks.all(
          () => direct(test_to_run, edit runs, orders, news, stop, resumes),
          () => tasks.each_index(
            job_count,
            _ => worker.work(test_to_run, has_one_job, orders, news, stop),
          ),
        )

        progress.clear()
        if runs.cutoff is some(cutoff) { fail cutoff }
      })
    })
  })
}

// Returns once every run has ended, or at a cancel.
fn direct(
  test_to_run: Test,
  edit runs: Schedule,
  orders: fn(take Request<Run>) -> Response<Run>,
  news: fn(take Request<News>) -> Response<News>,
  stop: fn(take Request<Bool>) -> Response<Bool>,
  resumes: SignalQueue,
) {
  claim if runs.cutoff is none {
    runs.counted.sprt.verdict() is not none or last is_canceled returned true
  }

  // Every order comes from the schedule, with a seed that no earlier one had.
  claim before hand_out(_, run) {
    last Schedule.start returned some(started)
      and started == run
      and every hand_out(_, earlier) returned _ { earlier.seed != run.seed }
  }

  claim before take_in(arrived, _, _) {
    last wait_for_news returned sent and identical(sent, arrived)
  }

  var settled = List<Finished>()
  loop {
    invariant every hand_out(_, earlier) returned _ { runs.seeds.used.has(earlier.seed) }

    while runs.start() is some(run) { hand_out(orders, run) }

    // A standard error that's full blocks every task, so nobody reads the runs' output, just as in
    // a suspension. With one job, its run hasn't begun yet.
    started = Clock.monotonic()
    progress.update(runs, settled)
    if not runs.has_one_job() and is_long_wait(Clock.monotonic() - started, test_to_run.timeout) {
      runs.suspend()
    }

    if runs.is_over() {
      queue.close(stop)
      if runs.going() == 0 and runs.next_due() is none { break }
    }

    arrived = wait_for_news(news, runs.next_due())
    if is_canceled() { break }  // That also makes file calls fail, which isn't worth reporting.
    settled = take_in(arrived, edit runs, resumes) else break
  }

  queue.close(orders)
}

// Gives the news to the schedule, and settles and returns the results that are due. Returns none at
// a cancel.
fn take_in(arrived: [News], edit runs: Schedule, resumes: SignalQueue) -> List<Finished>? {
  claim identical(runs.seeds, old runs.seeds)
  claim (result is none) == last is_canceled returned true

  // Each result reaches the schedule as it came out, whether it's a pass or a failure.
  claim before Schedule.end(_, run, ran, _) {
    any item in arrived {
      item is :ended(sent, noted) and sent == run and identical(noted, ran)
    }
  }

  claim Schedule.end.calls.size == arrived.count(item => item is :ended(_, _))

  // A result is only settled if there was no cancel by then, and a suspension takes it back first.
  claim before Schedule.settle {
    last is_canceled returned false
      and (last was_suspended returned false
        or (was_suspended returned true and Schedule.suspend called))
  }

  claim before Schedule.suspend { last was_suspended returned true }
  claim if result is not none { last Schedule.settle returned none }

  // No run brings a verdict until a signal that's on its way has had time to arrive.
  claim if old runs.counted.sprt.verdict() is none and runs.counted.sprt.verdict() is not none {
    wait_for_late_signal called
  }

  // That wait comes after the results, and before the look for the signal.
  claim before Schedule.end {
    wait_for_late_signal never called and is_canceled never called
  }

  claim before wait_for_late_signal { is_canceled never called }

  record_news(arrived, edit runs)
  looked_at = try look_for_interruption(edit runs, resumes)
  settle_due(edit runs, looked_at)
}

fn record_news(arrived: [News], edit runs: Schedule) {
  for item in arrived {
    match item {
      :ended(run, ran) =>
        runs.end(run, ran, until: Clock.monotonic() + hold_time(ran, runs.counted))
      :not_started(run, problem) => runs.give_up(run, problem)
    }
  }
}

// How long a result is held back, in case a signal that's still on its way caused it. A test may
// answer a shutdown with any exit code. But holding every result would make quick tests many times
// slower, so others are only held if they'd change what the report concludes.
fn hold_time(ran: Outcome, counted: Tally) -> Duration {
  is_held = interruption.was_stopped_by_signal(ran) or counted.is_new_failure(ran)
  if is_held { interruption.signal_lag } else { 0s }
}

// Takes back the unsettled results after a suspension. Returns a time up to which there was no
// cancel, or none if there was one.
fn look_for_interruption(edit runs: Schedule, resumes: SignalQueue) -> MonotonicTime? {
  // A verdict is about to come, so no run could start meanwhile, and this holds up nothing else.
  if runs.is_decided() and runs.counted.sprt.verdict() is none { wait_for_late_signal() }

  // After Ctrl-Z a test's clock ran on and nobody read its output, so it might seem to have hung.
  now = Clock.monotonic()
  if was_suspended(resumes) { runs.suspend() }
  if is_canceled() { none } else { now }
}

fn settle_due(edit runs: Schedule, now: MonotonicTime) -> List<Finished> {
  var settled = List<Finished>()
  while runs.settle(now) is some(finished) { settled.push(finished) }
  settled
}
