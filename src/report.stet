// Lists what's still owed.
must not panic

import unicode
import ./jobs { Job, Readiness, Records }
import ./progress { Progress }
import ./store { Store }
import ./timestamp
import ./trust { Allowance, Finding }
import ./wording

pub data Report { text: Text, finding: Finding?, has_failures: Bool }

// It's most needed when something is wrong, so it goes on past state that can't be used.
pub fn prepare(state: Store, listed: [Job], allowance: Allowance) -> Report {
  var finding: Finding? = none, has_failures = false
  heading = {
    checked = state.check_clock(allowance)
    finding = checked
    wording.clock(checked)
  } catch e {
    has_failures = true
    "The clock can't be checked, so no job runs: {e}"
  }

  awaited = Set.of(listed.flat_map(job => job.awaited()))
  records = state.readable_progress(awaited.keys())

  var rows: List<List<Text>> = [["JOB", "OWED", "SINCE", "NEEDS", "STATUS"]]
  for job in listed {
    rows.push(row(state, job, finding, records) catch e {
      has_failures = true
      [job.name, "?", "?", "?", "{e}"]
    })
  }

  listing = unicode.format_table(rows, [:left, :right, :left, :right])
  Report { text: "{heading}\n\n{listing.trim_end()}", finding, has_failures }
}

// What a job owes: how many periods, when the oldest starts, and how many runs would clear them.
data Backlog { periods: Int, since: Moment, runs: Int }

fn row(state: Store, job: Job, finding: Finding?, records: Records) -> List<Text> {
  (record, is_running) = look_at(state, job)
  owed = backlog(job, record.done_until, owed_until(job, finding))
  status = if is_running {
    "running"
  } else if owed is none {
    "next due {timestamp.exact(job.schedule.next_due(record.done_until))}"
  } else {
    describe(readiness(job, record, finding, records)) + last_attempt(record)
  }

  (count, since, needs) = figures(owed, job.time_limit)
  [job.name, count, since, needs, status]
}

// With no verdict on the clock, there's only the clock itself to go by.
fn owed_until(job: Job, finding: Finding?) -> Moment {
  if finding?.judgment is some(seen) { job.owes_until(seen) } else { Clock.now() }
}

// Returns none if nothing is owed.
fn backlog(job: Job, done_until: Moment?, now: Moment) -> Backlog? {
  oldest = try job.schedule.next_owed(done_until, now)
  periods = job.schedule.count_owed(done_until, now)
  runs = match job.schedule.missed {
    :catch_up => periods
    :run_once => 1
  }

  Backlog { periods, since: oldest.start, runs }
}

// If the clock can't be checked, no job runs.
fn readiness(job: Job, record: Progress, finding: Finding?, records: Records) -> Readiness {
  found = finding else return :held
  job.readiness(record.done_until, found, records)
}

// Returns the job's progress, and whether it's running. Only its lock can tell that from an
// interruption. Callers pass over a job that's locked, so the lock is tried only when it has to be.
fn look_at(state: Store, job: Job) -> (Progress, Bool) {
  record = state.progress_of(job.name)
  if record.status is not :started { return (record, false) }
  _held = state.try_claim(job.name) else return (record, true)
  (state.progress_of(job.name), false)
}

// Writes the columns OWED, SINCE and NEEDS.
fn figures(owed: Backlog?, time_limit: Duration) -> (Text, Text, Text) {
  Backlog { periods, since, runs } = owed else return ("0", "-", "-")
  ("{periods}", timestamp.exact(since), wording.total(time_limit, runs))
}

fn describe(standing: Readiness) -> Text {
  match standing {
    :ready => "ready"
    :held => "held"
    :waiting(others) => "waiting for {others.join(", ")}"
  }
}

fn last_attempt(record: Progress) -> Text {
  match record.status {
    :idle => ""
    :started => "; attempt {record.attempts} was interrupted"
    :failed(reason) => "; attempt {record.attempts} {reason}"
  }
}
