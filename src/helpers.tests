// Helpers for the tests of several modules.
import exec
import system { FakeDisk }
import ./plan { Plan }
import ./rate { percent }

// The rates and the risks are percentages.
pub fn plan_of(
  acceptable: Int,
  unacceptable: Int,
  alpha: Int = 5,
  beta: Int = 5,
  budget: Int = 1000,
) -> Plan {
  Plan {
    acceptable: percent(acceptable),
    unacceptable: percent(unacceptable),
    alpha: percent(alpha),
    beta: percent(beta),
    budget,
  }
}

// Its /tmp has one file, which is no run's.
pub fn disk() -> FakeDisk {
  var fake = FakeDisk.new()
  fake.files["/tmp/other"] = []
  fake
}

// Returns the value that a run was given for this variable.
pub fn variable_of(start: exec.Start, name: Str) -> Text {
  start.env.first_where(variable => variable.name == name)?.value else panic("it has no {name}")
}
