// Divides time into a job's periods, and says which of them are owed.
//
// A job's progress is one moment, `done_until`, and not a count of periods. So it keeps its meaning
// when the technician changes the schedule.

pub type Length = Duration where it >= 1s

// What a job does about several missed periods: it runs for each, or once for them all.
pub type Missed = catch_up | run_once

// The first period starts at `from`. A period is owed once it has ended.
pub data Schedule { from: Moment, length: Length, missed: Missed }

// The time that one run of a job covers. It includes `start` but not `end`.
pub data Period { start: Moment, end: Moment }

// Sums of times are clamped a little after this, in the year 20,000 or so.
pub const end_of_time = Moment.epoch() + 24h * 365 * 18_000

pub spec fn Schedule.is_boundary(self, at: Moment) -> Bool {
  (at.micros() - @from.micros()) % @length.micros() == 0
}

// Returns what the job's next run has to cover, or none if nothing is owed at `now`.
pub fn Schedule.next_owed(self, done_until: Moment?, now: Moment) -> Period? {
  claim (result is not none) == (@next_due(done_until) <= now)

  // It covers nothing that's done, and nothing that's still to come.
  claim if result is some(period) and done_until is some(done) { done <= period.start }
  claim if result is some(period) { period.start <= period.end <= now }

  // It leaves no gap, and a catch-up job takes one period at a time.
  claim if result is some(period) { period.start == max(done_until else @from, @from) }
  claim if result is some(period) and @missed is :catch_up { period.end - period.start <= @length }

  // One run is enough for any other job.
  claim if result is some(period) and @missed is :run_once { now - period.end < @length }

  // A period isn't empty, and doesn't end early.
  claim if result is some(period) and now < end_of_time {
    period.start < period.end and @is_boundary(period.end)
  }

  due = @next_due(done_until)
  if now < due { return none }
  end = match @missed {
    :catch_up => due
    :run_once => due + (now - due).round_down(@length)
  }

  Period { start: reached(@from, done_until), end }
}

// Returns just the oldest period that's owed at `now`, even if the job would run once for several.
pub fn Schedule.oldest_owed(self, done_until: Moment?, now: Moment) -> Period? {
  Schedule { ..self, missed: :catch_up }.next_owed(done_until, now)
}

// Returns when the oldest period that isn't done ends.
pub fn Schedule.next_due(self, done_until: Moment?) -> Moment {
  // It's the first boundary after the job's progress.
  spec resumes = max(done_until else @from, @from)
  claim result - resumes <= @length
  claim if result < end_of_time { result > resumes and @is_boundary(result) }

  @from + (reached(@from, done_until) - @from).round_down(@length) + @length
}

// Counts the periods that have ended by `now` and aren't done.
pub fn Schedule.count_owed(self, done_until: Moment?, now: Moment) -> Int {
  due = @next_due(done_until)
  if now < due { 0 } else { (now - due) / @length + 1 }
}

// Returns how far a job has got, which is where its next period starts.
pub fn reached(from: Moment, done_until: Moment?) -> Moment { max(done_until else from, from) }
