// What's remembered about one job.
must not panic

import json { Json }
import ./schedule { Period }

// How the latest attempt stands. One that's `started` is running, or else was interrupted.
pub type Status = idle | started | failed(Text)

pub type Progress {
  // The end of the last period that was completed or skipped.
  pub readonly done_until: Moment?,
  pub readonly status: Status,
  // How many times the job has been started since `done_until` last moved.
  pub readonly attempts: Size,
  // Higher for jobs that were started more recently (see turns.stet).
  pub readonly turn: Size,
}
  // What's done stays done.
  claim every method {
    if old @done_until is some(was) { @done_until is some(now) and now >= was }
  }

  // Nothing but a completion counts. A skip is saved as one.
  claim every method except [complete] { @done_until == old @done_until }

pub Progress is Json { is_saved = true }

pub fn Progress.new() -> Progress {
  Progress { done_until: none, status: :idle, attempts: 0, turn: 0 }
}

pub fn Progress.start(edit self, turn: Size) {
  @status = :started
  @attempts = next_count(@attempts)
  @turn = turn
}

pub fn Progress.complete(edit self, period: Period) {
  proved require if @done_until is some(done) { done <= period.end }
  claim @done_until == period.end

  @done_until = period.end
  @status = :idle
  @attempts = 0
}

pub fn Progress.note_failure(edit self, reason: Str) { @status = :failed(reason) }

// Counts stop at the largest that can be saved. Only an edited file gets that far.
pub fn next_count(count: Size) -> Size { Size.of(count + 1) else count }
