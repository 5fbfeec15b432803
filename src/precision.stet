// Turns variances into percentage points at a conversion rate, and judges effects by their margins.
import ./model { Finding }
import ./results { Results }

// Standard errors in a 95% margin, and how many more an effect needs to clear it 80% of the time.
const z_margin = 1.959964
const z_power = 0.841621

// The percentages of visitors who buy and who don't. Near 100, one can't be had from the other.
pub data Rate { buying: F64, leaving: F64 }

pub fn Rate.overall(results: Results) -> Rate {
  Rate {
    buying: 100.0 * F64(results.orders) / F64(results.visitors),
    leaving: 100.0 * F64(results.visitors - results.orders) / F64(results.visitors),
  }
}

// The standard error, in percentage points.
pub fn Rate.error(self, variance: F64) -> F64 { (@buying * @leaving * variance).sqrt() }

// How far the rate is from the nearer of 0 and 100.
pub fn Rate.room(self) -> F64 { min(@buying, @leaving) }

// An effect's figures, in percentage points. If it isn't separate, they're for its mixture.
pub data Precision { margin: F64, detects: F64, is_separate: Bool }

// Returns none if the effect isn't measured.
pub fn Precision.of(finding: Finding, rate: Rate) -> Precision? {
  :measured(variance, _) = finding else return none
  error = rate.error(variance)
  Precision {
    margin: z_margin * error,
    detects: (z_margin + z_power) * error,
    is_separate: finding.is_separate(),
  }
}

pub type Judgment = better | worse

// Returns none if the change could be chance, or could be another effect's.
pub fn Precision.judge(self, change: F64) -> Judgment? {
  if not @is_separate or change.abs() <= @margin { return none }
  if change > 0.0 { :better } else { :worse }
}

// The figures take every variant to convert at about the same rate, so they're only rough for an
// effect that's large beside it. Returns the size where that starts, if any "detects" reaches it.
// `findings` starts with the baseline's.
pub fn rough_from(findings: [Finding], rate: Rate) -> F64? {
  limit = rate.room() / 2.0
  is_reached = findings[1..].any(finding => {
    Precision.of(finding, rate) is some(precision) and precision.detects >= limit
  })

  if is_reached { limit } else { none }
}
