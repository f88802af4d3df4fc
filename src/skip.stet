// Gives up one period of a job, at the technician's word.
must not panic

import io
import system
import ./jobs { Job }
import ./schedule { Period, end_of_time }
import ./store { Claim, Store }
import ./timestamp
import ./trust { Allowance, Finding }

pub data ClockNeedsAttention { finding: Finding }

// The saved progress may show the skip, but a power cut could undo it.
pub data HalfSaved { cause: io.Error }

pub type NotSkipped =
  | in_use
  | nothing_owed
  | wrong_start(Moment)  // The oldest period that's owed starts here instead.

pub NotSkipped is Shown {
  fn text(self) -> LogLine {
    match self {
      :in_use => "another caller is working on the job"
      :nothing_owed => "the job owes no period"
      :wrong_start(oldest) => {
        exact = system.unquoted_line(timestamp.exact(oldest))
        "only the oldest owed period can be given up, and that starts at {exact}"
      }
    }
  }
}

// Gives up the period that starts at `start`, and returns it. That has to be the oldest that the
// job owes, or going on from its end would leave out those before it.
pub fn give_up(state: Store, job: Job, start: Moment, allowance: Allowance) -> Period {
  // It reads only this job's progress, and only once the job is locked.
  claim Store.try_claim.calls.size <= 1
  claim before Store.progress_of(_, name) {
    name == job.name and Store.try_claim(_, job.name) returned some(_)
  }

  // It saves only under a clock that's trusted and undisputed, and by which the period has ended.
  claim before Claim.save(_, saving) {
    last Store.check_clock returned checked
      and not checked.is_disputed
      and checked.judgment is some(judged)
      and judged.verdict is :trusted
      and saving.done_until is some(end)
      and end <= judged.clock
  }

  // No work is lost but what was named: nothing before `start` is owed, and just one period goes.
  claim before Claim.save(_, saving) {
    any Store.progress_of(_, _) returned saved {
      start == max(saved.done_until else job.schedule.from, job.schedule.from)
        and saving.turn == saved.turn
    }
  }

  claim before Claim.save(_, saving) {
    saving.done_until is some(end)
      and start <= end
      and end - start <= job.schedule.length
      and if end < end_of_time { start < end and job.schedule.is_boundary(end) }
  }

  // The period that it returns has been saved, so that a power cut can't bring it back.
  claim if succeeds {
    result.start == start
      and last Claim.save(_, saving) returned _
      and saving.done_until == result.end
  }

  // This comes first, so that no caller is kept from the job during a wait for the clock's lock.
  finding = state.check_clock(allowance)
  seen = finding.judgment else fail ClockNeedsAttention { finding }
  if finding.needs_attention() { fail ClockNeedsAttention { finding } }

  held = state.try_claim(job.name) else fail NotSkipped.in_use
  found = state.progress_of(job.name)
  period = job.schedule.oldest_owed(found.done_until, seen.clock) else fail NotSkipped.nothing_owed
  if period.start != start { fail NotSkipped.wrong_start(period.start) }

  var record = copy found
  record.complete(period)
  held.save(record) catch e {
    is_unchanged = (state.progress_of(job.name) == found) catch _ { false }
    if is_unchanged { fail e }

    // A save can fail after it has replaced the file. That may already have released another job,
    // so the skip is finished and not taken back.
    held.save(record) catch cause { fail HalfSaved { cause } }
  }

  period
}
