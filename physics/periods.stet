// Turns a moment of a step, which is from 0 to 1, into a time in the caller's units.

import ./setup { Settings }

// The times at which one step starts and ends, and its length before those were rounded.
pub type Period { pub readonly start: F64, pub readonly end: F64, pub readonly step: F64 }
  claim 0.0 <= @start <= @end and 1e-50 <= @step <= 1e50

// Returns the period of the step that follows so many others.
pub fn Period.after(steps: Int, settings: Settings) -> Period {
  proved require steps >= 0 and 1e-50 <= settings.step <= 1e50

  (start, end) = (settings.time_after(steps), settings.time_after(steps + 1))
  Period { start, end, step: settings.step }
}

// Returns the time at a fraction of the step. The sum alone could round to after the next step's
// start.
pub fn Period.time_at(self, moment: F64) -> F64 { min(@start + moment * @step, @end) }

pub proof fn time_goes_forward(period: Period, earlier: F64, later: F64) {
  require 0.0 <= earlier <= later <= 1.0

  claim period.start <= period.time_at(earlier) <= period.time_at(later) <= period.end
}
