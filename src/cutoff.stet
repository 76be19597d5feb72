// Where a measurement was cut short, and why.
import ./runner { CannotStart }

// A place that has had this many excused runs gets no more.
pub const max_excuses = 10

// `place` is the first that will never have a result, so no run starts or counts from there on. If
// there are several, `reason` may be about a later one.
pub data Cutoff { place: Size, reason: Reason }

pub type Reason = cannot_start(CannotStart) | out_of_excuses(place: Size)

pub Cutoff is Shown {
  fn text(self) -> LogLine {
    match @reason {
      :cannot_start(problem) => "{problem}"
      :out_of_excuses(place) =>
        "no result for run {place + 1}, as it has been excused {max_excuses} times"
    }
  }
}
