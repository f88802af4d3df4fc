// Says whether a job fits in what's left of a caller's offer.

// How long a caller may take to reach its first command without that being counted. Otherwise a
// 3-minute job would never fit an offer of 3 minutes.
const start_up = 1s

// The offer runs from `began`, whether the caller is working or waiting.
pub data Budget { offer: Duration, began: MonotonicTime, is_first_command: Bool = true }

pub fn Budget.fits(self, time_limit: Duration, now: MonotonicTime) -> Bool {
  spent = now - @began
  time_limit <= if @is_first_command and spent <= start_up { @offer } else { @offer - spent }
}
