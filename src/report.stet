// Lists what's still owed.
must not panic

import unicode
import ./jobs { Job, Records }
import ./progress { Progress }
import ./store { Store }
import ./trust { Allowance, Finding }
import ./wording

pub data Report { text: Text, finding: Finding?, has_failures: Bool }

// It's most needed when something is wrong, so it goes on past state that can't be used.
pub fn prepare(state: Store, listed: [Job], allowance: Allowance) -> Report {
  var finding: Finding? = none, has_failures = false
  heading = {
    checked = state.check_clock(allowance)
    finding = checked
    wording.clock(checked)
  } catch e {
    has_failures = true
    "The clock can't be checked, so no job runs: {e}"
  }

  awaited = Set.of(listed.flat_map(job => job.awaited()))
  records = state.readable_progress(awaited.keys())

  var rows: List<List<Text>> = [["JOB", "OWED", "SINCE", "NEEDS", "STATUS"]]
  for job in listed {
    rows.push(row(state, job, finding, records) catch e {
      has_failures = true
      [job.name, "?", "?", "?", "{e}"]
    })
  }

  listing = unicode.format_table(rows, [:left, :right, :left, :right])
  Report { text: "{heading}\n\n{listing.trim_end()}", finding, has_failures }
}

fn row(state: Store, job: Job, finding: Finding?, records: Records) -> List<Text> {
  (record, is_running) = look_at(state, job)
  now = match finding?.judgment {
    // A clock that's behind may hold a job up, but doesn't lessen what it owes.
    some(seen) if seen.verdict is :behind => seen.counted
    some(seen) => job.now(seen)
    none => Clock.now()
  }

  oldest = job.schedule.next_owed(record.done_until, now) else {
    due = wording.moment(job.schedule.next_due(record.done_until))
    return [job.name, "0", "-", "-", if is_running { "running" } else { "next due {due}" }]
  }

  owed = job.schedule.count_owed(record.done_until, now)
  runs = match job.schedule.missed {
    :catch_up => owed
    :run_once => 1
  }

  may_run = finding is some(seen) and job.next_period(record.done_until, seen) is not none
  others = job.waits_for(record.done_until, records)
  readiness = if not may_run {
    "held"
  } else if others.is_empty() {
    "ready"
  } else {
    "waiting for {others.join(", ")}"
  }

  status = if is_running { "running" } else { readiness + last_attempt(record) }
  [job.name, "{owed}", wording.moment(oldest.start), wording.total(job.time_limit, runs), status]
}

// Returns the job's progress, and whether it's running. Only its lock can tell that from an
// interruption. Callers pass over a job that's locked, so the lock is tried only when it has to be.
fn look_at(state: Store, job: Job) -> (Progress, Bool) {
  record = state.progress_of(job.name)
  if record.status is not :started { return (record, false) }
  _held = state.try_claim(job.name) else return (record, true)
  (state.progress_of(job.name), false)
}

fn last_attempt(record: Progress) -> Text {
  match record.status {
    :idle => ""
    :started => "; attempt {record.attempts} was interrupted"
    :failed(reason) => "; attempt {record.attempts} {reason}"
  }
}
