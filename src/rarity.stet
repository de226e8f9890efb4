// Decides whether a count is rare, from the counts that the trials gave.

type Percent = Decimal(4)

const million = 1_000_000

// A percentage with four decimals is a whole number of millionths, so comparisons are exact.
pub data Threshold { millionths: Int } where 0 < millionths <= million

// The % is required, since 0.05 could mean either 5% or a hundredth of that.
pub Threshold is FromText {
  misfit = "must be a percentage above 0% and up to 100%, such as 5% or 0.1%"

  fn read(text: Str) -> Threshold? {
    millionths = (try Percent.read(try text.strip_suffix("%"))).units
    if 0 < millionths <= million { Threshold { millionths } } else { none }
  }
}

pub Threshold is Shown {
  fn text(self) -> Text { percent_text(@millionths) }
}

// With this many trials, something exactly as rare as the threshold turns up about ten times.
pub fn Threshold.trials_needed(self) -> Int { (10 * million).ceil_div(@millionths) }

fn percent_text(millionths: Int) -> Text {
  "{Percent.units(millionths).text().without_trailing_zeros()}%"
}

// How many of the trials something happened in.
pub data Frequency { hits: Size, trials: Size } where hits <= trials and trials > 0

pub fn Frequency.is_below(self, threshold: Threshold) -> Bool {
  claim result == (@hits * 1_000_000 < threshold.millionths * @trials)

  i128(@hits) * million < i128(threshold.millionths) * i128(@trials)
}

// Rounds down, so that a percentage prints as less than a threshold exactly when it's below it.
pub fn Frequency.percent(self) -> Text {
  percent_text(@hits.mul_div(million, @trials, :down) else panic("it's at most a million"))
}

// Returns how often the trials gave at least this count.
pub fn frequency(count: Int, simulated: [Int]) -> Frequency {
  require simulated.size > 0
  claim result.hits == simulated.count(each => each >= count) and result.trials == simulated.size

  Frequency { hits: simulated.count(each => each >= count), trials: simulated.size }
}

// Returns the highest count that isn't rarer than the threshold.
pub fn highest_ordinary(simulated: [Int], threshold: Threshold) -> Int {
  require simulated.size > 0

  hits_needed = (simulated.size * threshold.millionths).ceil_div(million)
  simulated.sorted()[simulated.size - hits_needed]
}

// A summary of the trials' counts. At least 95% of them are from `low` to `high`.
pub data Spread { mean: F64, low: Int, high: Int }

pub fn spread(simulated: [Int]) -> Spread {
  require simulated.size > 0

  sorted = simulated.sorted()
  tail = sorted.size / 40
  Spread {
    mean: F64(sorted.sum()) / F64(sorted.size),
    low: sorted[tail],
    high: sorted[sorted.size - 1 - tail],
  }
}
