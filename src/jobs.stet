// A job, and how far the clock and the jobs that it waits for let it run.
import ./progress { Progress }
import ./schedule { Period, Schedule, end_of_time }
import ./trust { Finding, Judgment }

const name_characters = ascii_set_where(c => c is 'a'..='z' | 'A'..='Z' | '0'..='9' | '-' | '_')

// A name is also the name of a folder, which Linux limits to 255 bytes.
pub type Name = Text
  where 1 <= it.size <= 255 and it.bytes.all(c => name_characters.has(c)),
    "must be 1 to 255 letters, digits, dashes or underscores"

pub data Job {
  name: Name,
  schedule: Schedule,
  time_limit: Duration,
  deletes: Bool,
  command: Text,
  after: List<Prerequisite> = [],
}

// A job that another waits for, and the start of its first period.
pub data Prerequisite { name: Name, from: Moment }

// Saved progress, by the job's name. A job is left out if its progress can't be used.
pub type Records = Map<Text, Progress>

// Returns how far the job has got, or none if it has reached nothing.
fn Prerequisite.reached(self, records: Records) -> Moment? {
  record = try records.get(@name)
  schedule.reached(@from, record.done_until)
}

pub fn Job.awaited(self) -> List<Name> { @after.map(other => copy other.name) }

fn Job.is_held(self, finding: Finding) -> Bool {
  @is_sensitive() and (finding.is_disputed or finding.judgment?.verdict == :ahead)
}

// Whether a wrong date could make the job do lasting harm.
fn Job.is_sensitive(self) -> Bool { @deletes or @schedule.missed is :catch_up }

// Returns the time up to which the job's periods are owed, whether or not it may run for them.
pub fn Job.owes_until(self, judgment: Judgment) -> Moment {
  match judgment.verdict {
    :trusted => judgment.clock
    :behind => judgment.counted
    // This is what a confirmation would release.
    :ahead if @is_sensitive() => judgment.clock
    // The jump may be real, so it earns one run. If the job followed it all the way to a wrong
    // year, it would have nothing to do until that year really came.
    :ahead => min(judgment.clock, judgment.counted + @schedule.length)
  }
}

// Returns the time up to which the job may run, unless it's held. A clock that's behind stops a
// sensitive job short of what it owes.
fn Job.runs_until(self, judgment: Judgment) -> Moment {
  if @is_sensitive() { judgment.clock } else { @owes_until(judgment) }
}

// Returns the period that the job may run for now, if there is one.
fn Job.next_period(self, done_until: Moment?, finding: Finding) -> Period? {
  spec is_sensitive = @deletes or @schedule.missed is :catch_up
  spec is_in_dispute = is_sensitive and finding.is_disputed
  claim if finding.judgment is none or is_in_dispute { result is none }
  claim if finding.judgment?.verdict == :ahead and is_sensitive { result is none }

  claim if finding.judgment is some(seen) and seen.verdict is :trusted and not is_in_dispute {
    result == @schedule.next_owed(done_until, seen.clock)
  }

  // A clock that's behind stops a sensitive job where it is, and doesn't slow any other.
  claim if finding.judgment is some(seen) and seen.verdict is :behind and not is_in_dispute {
    result == @schedule.next_owed(done_until, if is_sensitive { seen.clock } else { seen.counted })
  }

  // However wild a jump is, it uses up at most one period of the future.
  claim if finding.judgment is some(seen) and seen.verdict is :ahead and result is some(period) {
    period.end <= seen.counted + @schedule.length
  }

  if @is_held(finding) { return none }
  @schedule.next_owed(done_until, @runs_until(try finding.judgment))
}

// Every job that it waits for has progress that can be used, and has completed or given up
// everything before `end`.
spec fn Job.is_released(self, end: Moment, records: Records) -> Bool {
  every other in @after {
    records.get(other.name) is some(saved)
      and (end <= other.from or (saved.done_until is some(done) and end <= done))
  }
}

// A run is partial if it leaves periods owed that only the wait for other jobs keeps back.
pub data Run { period: Period, is_partial: Bool }

// Returns as much of `next_period` as the jobs that it waits for have all reached.
pub fn Job.next_run(self, done_until: Moment?, finding: Finding, records: Records) -> Run? {
  // It waits just when the clock allows a run, but another job hasn't reached the oldest period's
  // end.
  spec allowed = @next_period(done_until, finding)
  claim (result is not none)
    == (allowed is not none and @is_released(@schedule.next_due(done_until), records))

  // Waiting only ever takes periods off the end of a run.
  claim if result is some(run) {
    allowed is some(whole)
      and run.period.start == whole.start
      and run.period.end <= whole.end
      and run.is_partial == (run.period.end < whole.end)
      and @is_released(run.period.end, records)
  }

  // What's left covers nothing that's done, and is still made of whole periods.
  claim if result is some(run) and done_until is some(done) {
    done <= run.period.start <= run.period.end
  }

  claim if result is some(run)
      and run.is_partial
      and allowed is some(whole)
      and whole.end < end_of_time {
    run.period.start < run.period.end and @schedule.is_boundary(run.period.end)
  }

  // A partial run is a run-once job's, and leaves no whole period that the others have reached.
  claim if result is some(run) and run.is_partial {
    @schedule.missed is :run_once and not @is_released(run.period.end + @schedule.length, records)
  }

  owed = try @next_period(done_until, finding)
  var limit = owed.end
  for other in @after { limit = min(limit, try other.reached(records)) }
  if limit == owed.end { return Run { period: owed, is_partial: false } }
  Run { period: try @schedule.next_owed(done_until, limit), is_partial: true }
}

// Whether a job that owes a period may run, or else what stops it.
pub type Readiness =
  | ready
  | held                 // The clock doesn't allow it.
  | waiting(List<Name>)  // These jobs haven't reached the end of its oldest period.

pub fn Job.readiness(self, done_until: Moment?, finding: Finding, records: Records) -> Readiness {
  claim (result is :ready) == (@next_run(done_until, finding, records) is not none)
  claim if result is :waiting(others) { not others.is_empty() }

  if @next_run(done_until, finding, records) is not none { return :ready }
  if @next_period(done_until, finding) is none { return :held }
  :waiting(@waits_for(done_until, records))
}

// Returns the jobs that it waits for which haven't reached the end of its oldest period.
fn Job.waits_for(self, done_until: Moment?, records: Records) -> List<Name> {
  due = @schedule.next_due(done_until)
  @after
    .filter(other => not (other.reached(records) is some(reached) and reached >= due))
    .map(other => copy other.name)
}
