// A probability as the user writes it. It's exact, so that "1%" and "0.01" are the same rate.

// Both of these count in billionths.
type Fraction = Decimal(9)
type Percent = Decimal(7)

const whole = 1_000_000_000

type Billionths = Int where 0 <= it <= whole

pub data Rate { billionths: Billionths }

pub Rate is Shown {
  fn text(self) -> Text {
    "{Percent.units(@billionths).text().without_trailing_zeros()}%"
  }
}

pub Rate is FromText {
  misfit = "must be a rate from 0% to 100%, such as 2% or 0.02"

  fn read(text: Str) -> Rate? {
    if text.strip_suffix("%") is some(number) {
      return Rate { billionths: try Billionths.of((try Percent.read(number)).units) }
    }

    // Whoever writes a bare 1 probably means 1%, so it isn't taken as 100%.
    billionths = try Billionths.of((try Fraction.read(text)).units)
    if billionths == whole { none } else { Rate { billionths } }
  }
}

pub fn percent(number: Int) -> Rate {
  require 0 <= number <= 100

  Rate { billionths: number * (whole / 100) }
}

// The chance that the thing doesn't happen.
pub fn Rate.complement(self) -> Rate { Rate { billionths: whole - @billionths } }

pub fn Rate.is_below(self, other: Rate) -> Bool { @billionths < other.billionths }

// Whether it's neither 0% nor 100%.
pub fn Rate.is_uncertain(self) -> Bool { 0 < @billionths < whole }
