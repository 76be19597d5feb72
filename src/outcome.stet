// What came of one run.
import unix
import ./excerpt { Excerpt }

pub type Outcome = passed | failed(Failure) | interrupted | excused(Ending)

pub type Ending = exited(Int) | killed(Int) | hung

// Failures with equal symptoms are counted as the same way of failing.
pub data Symptom { ending: Ending, fingerprint: Text }

pub data Failure { symptom: Symptom, excerpt: Excerpt }

// An interrupted or excused run has neither passed nor failed.
pub fn Outcome.is_failure(self) -> Bool? {
  match self {
    :passed => false
    :failed(_) => true
    :interrupted | :excused(_) => none
  }
}

pub fn Ending.describe(self) -> Text {
  match self {
    :exited(code) => "exit code {code}"
    :killed(number) => "killed by {signal_name(number)}"
    :hung => "hung"
  }
}

fn signal_name(number: Int) -> Text {
  kind = unix.SignalKind.of_number(number) else return "signal {number}"
  "SIG{kind.name.upper_ascii()}"
}

expect Ending.killed(11).describe() == "killed by SIGSEGV"
expect Ending.killed(32).describe() == "killed by signal 32"
