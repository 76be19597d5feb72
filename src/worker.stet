// Each job has a worker, which runs the test, clears up after it and sends back how it ended.
import queue { Request, Response }
import tasks
import ./outcome { Outcome }
import ./runner { CannotStart, Test }
import ./schedule { Run }

pub type News = ended(Run, Outcome) | not_started(Run, CannotStart)

// Gives the run to whichever worker is free.
pub fn hand_out(orders: fn(take Request<Run>) -> Response<Run>, run: Run) {
  if not queue.try_put(orders, run) { panic("the queue has room for every job") }
}

// Returns all the news so far, as soon as there is any or `until` has come.
pub fn wait_for_news(
  news: fn(take Request<News>) -> Response<News>,
  until: MonotonicTime?,
) -> List<News> {
  patience = if until is some(due) { due - Clock.monotonic() } else { forever }
  _ = tasks.limit_waits(patience, () => queue.wait_for_item(news))
  queue.drain(news)
}

// Carries out one order at a time, until there are no more.
pub fn work(
  test_to_run: Test,
  has_one_job: Bool,
  orders: fn(take Request<Run>) -> Response<Run>,
  news: fn(take Request<News>) -> Response<News>,
  stop: concurrent fn(take Request<Bool>) -> Response<Bool>,
) {
  // Each order is carried out once, and what's sent back is what came of it.
  claim before carry_out(_, run) {
    last next_order returned some(ordered)
      and ordered == run
      and carry_out.calls.size + 1 == next_order.calls.size
  }

  claim before send(_, sent) { last carry_out returned made and identical(sent, made) }
  claim send.calls.size == carry_out.calls.size

  while next_order(orders) is some(run) {
    send(news, carry_out(test_to_run, run, has_one_job, () => { _ = queue.pop(stop) }))
  }
}

fn carry_out(
  test_to_run: Test,
  run: Run,
  has_one_job: Bool,
  wait_for_stop: concurrent fn(),
) -> News {
  // The run gets its own seed and job number, and its result is sent back under those.
  claim runner.run_once.calls.size == 1
  claim before runner.run_once(_, seed, job_number) {
    seed == run.seed and job_number == run.job_number
  }

  claim match result {
    :ended(sent, noted) =>
      sent == run and last runner.run_once returned ran and identical(ran, noted)
    :not_started(sent, _) => sent == run and runner.run_once failed _
  }

  ran = runner.run_once(
    test_to_run,
    run.seed,
    run.job_number,
    has_one_job,
    wait_for_stop,
    _ => {},
  ) catch e {
    return :not_started(run, e)
  }

  :ended(run, ran)
}

fn next_order(orders: fn(take Request<Run>) -> Response<Run>) -> Run? {
  if queue.pop(orders) is :ok(run) { run } else { none }
}

// After a cancel nothing is sent, and nobody is waiting for it.
fn send(news: fn(take Request<News>) -> Response<News>, item: News) { _ = queue.put(news, item) }
