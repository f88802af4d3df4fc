// Spends the time that one caller has offered.
must not panic

import io
import tasks
import ./budget { Budget }
import ./jobs { Job, Name, Records }
import ./progress { Progress }
import ./schedule { Period }
import ./shell { Ending }
import ./store { Claim, Store }
import ./trust { Allowance, Finding }
import ./turns { Candidate, Turns }
import ./wording

// How long a caller that a signal has stopped may take to check the clock. That needs time of its
// own, since cutting a huge log can use up all that `as_cleanup` allows.
const last_check_wait = 5s

pub data Summary { finding: Finding, has_failures: Bool }

// Every job in the jobs file, those that this caller may start, and what its checks allow for.
pub data Plan { jobs: List<Job>, wanted: Set<Name>, allowance: Allowance }

type Shift {
  state: Store,
  plan: Plan,
  budget: Budget,
  turns: Turns = Turns.new(),
  // These wait for the next caller.
  failed: Set<Text> = Set(),
}

type Attempt =
  | ran(Period, Ending)
  | passed_over  // Another caller has the job, or it no longer fits.
  | outdated     // Progress or the clock has changed since the round began.

// The job's limit fits in what the clock has just shown to be left of the offer. The first command
// may have the whole offer, if it starts within a second.
spec fn has_time_for(job: Job, budget: Budget) -> Bool {
  is_first = budget.is_first_command and shell.run never called
  last Clock.monotonic returned now
    and (job.time_limit <= budget.offer - (now - budget.began)
      or (is_first and now - budget.began <= 1s and job.time_limit <= budget.offer))
}

// Works in rounds, in which each job that may start gets one period, until nothing more can be
// started.
pub fn run(state: Store, plan: Plan, offer: Duration, began: MonotonicTime) -> Summary {
  claim before shell.run(job, _, _) { has_time_for(job, Budget { offer, began }) }

  // A jump during a command doesn't go unseen, even if a signal stops the caller.
  claim if succeeds {
    after shell.run(_, _, _) returned _ { Store.check_clock returned _ }
  }

  var shift = Shift { state, plan, budget: Budget { offer, began } }
  loop {
    invariant not shift.budget.is_first_command or shell.run never called

    finding = if tasks.is_canceled() {
      tasks.uncanceled(last_check_wait, () => state.check_clock(plan.allowance))
    } else {
      as_cleanup(() => state.check_clock(plan.allowance))
    }

    goes_on = not tasks.is_canceled() and finding.judgment is not none and shift.work_round(finding)
    if not goes_on {
      return Summary { finding, has_failures: not shift.failed.is_empty() }
    }
  }
}

// Returns whether another round is needed, because something ran or changed.
fn Shift.work_round(edit self, finding: Finding) -> Bool {
  claim result or shell.run never called
  claim @budget.offer == old @budget.offer and @budget.began == old @budget.began
  claim @budget.is_first_command == (old @budget.is_first_command and shell.run never called)
  claim before shell.run(job, _, _) { has_time_for(job, old @budget) }

  var has_changed = false
  for next in @begin_round(finding) {
    invariant @budget.is_first_command == (old @budget.is_first_command and shell.run never called)

    if tasks.is_canceled() { break }

    // Any change may have left or released other work, which goes before a partial run.
    if next.is_partial and has_changed { break }
    if not @budget.fits(next.job.time_limit, Clock.monotonic()) { continue }
    if @give_turn(next) { has_changed = true }
  }

  has_changed
}

// Reads every job's progress, gives up on the jobs whose progress can't be used, and returns those
// that may start, in order. This takes no locks, so `attempt` has to look again.
fn Shift.begin_round(edit self, finding: Finding) -> List<Candidate> {
  (records, problems) = read_progress(@state, @plan.jobs)
  for (name, problem) in problems {
    if @is_wanted(name) { @give_up_on(name, problem) }
  }

  @turns.note(records)
  turns.in_order(@list_startable(records, finding))
}

// Returns the progress that can be used, and what's wrong with each of the others. That includes
// jobs that this caller won't start, since others may follow them as far as they got.
fn read_progress(state: Store, listed: [Job]) -> (Records, List<(Name, Text)>) {
  var records = Records(), problems = List<(Name, Text)>()
  for job in listed {
    record = state.progress_of(job.name) catch e {
      problems.push((job.name, "{e}"))
      continue
    }

    records[job.name] = record
  }

  (records, problems)
}

fn Shift.list_startable(self, records: Records, finding: Finding) -> List<Candidate> {
  var startable = List<Candidate>()
  for job in @plan.jobs {
    if not @is_wanted(job.name) { continue }
    record = records.get(job.name) else continue
    next = job.next_run(record.done_until, finding, records) else continue
    startable.push(Candidate { job, is_partial: next.is_partial, turn: record.turn })
  }

  startable
}

fn Shift.is_wanted(self, name: Name) -> Bool { @plan.wanted.has(name) and not @failed.has(name) }

// Returns false if the job was passed over. Any other outcome may have released another job.
fn Shift.give_turn(edit self, next: Candidate) -> Bool {
  job = next.job
  tried = @attempt(next) catch e {
    @give_up_on(job.name, "{e}")
    return true
  }

  :ran(period, ending) = tried else return tried is :outdated
  match ending {
    :succeeded => Console.print("{job.name}: done {wording.period(period)}")
    :failed(reason) => @give_up_on(job.name, "the run for {wording.period(period)} {reason}")
  }

  true
}

fn Shift.give_up_on(edit self, name: Name, reason: Str) {
  @failed.add(name)
  io.print_error("chores: {name}: {reason}")
}

// Claims the job, and runs it for the oldest period that it owes.
fn Shift.attempt(edit self, next: Candidate) -> Attempt {
  spec schedule = next.job.schedule

  // The progress is read, and the clock judged, only once the job is locked.
  claim before Store.progress_of(_, _) { Store.try_claim(_, next.job.name) returned some(_) }
  claim before Store.check_clock(_, _) { Store.try_claim returned some(_) }

  // It runs this job's command, at most once, and only after saving that it has started.
  claim shell.run.calls.size <= 1
  claim before shell.run(started, _, _) {
    started == next.job and last Claim.save(_, saving) returned _ and saving.status is :started
  }

  // A command takes up exactly where the saved progress ends.
  claim before shell.run(_, covered, _) {
    last Store.progress_of(_, name) returned saved
      and name == next.job.name
      and covered.start == max(saved.done_until else schedule.from, schedule.from)
  }

  // A catch-up job takes one period at a time.
  claim before shell.run(_, covered, _) {
    if schedule.missed is :catch_up { covered.end - covered.start <= schedule.length }
  }

  // Catch-up and deletion need a clock that isn't ahead or disputed, by which the period has ended.
  claim before shell.run(started, covered, _) {
    if started.deletes or started.schedule.missed is :catch_up {
      last Store.check_clock returned checked
        and not checked.is_disputed
        and checked.judgment is some(seen)
        and seen.verdict is not :ahead
        and covered.end <= seen.clock
    }
  }

  // Every job that it waits for has reached the period's end, by progress that it has just read.
  claim before shell.run(started, covered, _) {
    every other in started.after {
      any Store.progress_of(_, name) returned saved {
        name == other.name and covered.end <= max(saved.done_until else other.from, other.from)
      }
    }
  }

  // Saved progress moves only to the end of a period whose command succeeded, and never back.
  claim before Claim.save(_, saving) {
    last Store.progress_of returned saved
      and (saving.done_until == saved.done_until
        or (last shell.run(_, covered, _) returned :succeeded
          and saving.done_until == covered.end
          and covered.end >= (saved.done_until else covered.end)))
  }

  // A success is always saved, unless the save fails, and before it's reported.
  claim if succeeds {
    after shell.run(_, covered, _) returned :succeeded {
      last Claim.save(_, saving) returned _ and saving.done_until == covered.end
    }
  }

  claim if succeeds and result is :ran(covered, :succeeded) {
    last Claim.save(_, saving) returned _ and saving.done_until == covered.end
  }

  // However a command ends, and even if that can't be saved, it tries to cut the log.
  claim after shell.run(_, _, _) returned _ { Claim.cut_log called }

  held = @state.try_claim(next.job.name) else return :passed_over
  (found, period) = @look_again(next) else return :outdated

  // Otherwise a power cut could have a summary run again, after its readings have been deleted.
  for other in next.job.after { @state.sync_progress(other.name) }

  record = @save_start(next.job, held, found) else return :passed_over
  @budget.is_first_command = false
  :ran(period, run_and_record(next.job, period, held, record))
}

// Returns the claimed job's progress and the period to run, or none if the job no longer belongs at
// this place in the round.
fn Shift.look_again(self, next: Candidate) -> (Progress, Period)? {
  others = @state.readable_progress(next.job.awaited())
  found = @state.progress_of(next.job.name)
  if next.has_lost_its_place(found) { return none }

  // The clock may have jumped, or been disputed, during the previous command.
  finding = @state.check_clock(@plan.allowance)
  due = try next.job.next_run(found.done_until, finding, others)
  if due.is_partial and not next.is_partial { return none }
  (found, due.period)
}

// Takes a turn, saves that the job has started, and returns what it saved. If the disk can't be
// written, it's better to find out before the work than after it.
//
// If the job no longer fits, it puts back what was found, and returns none.
fn Shift.save_start(self, job: Job, held: Claim, found: Progress) -> Progress? {
  var record = copy found
  record.start(@turns.take_next(@state))
  held.save(record)

  // The clock's lock or a slow disk may have used up the offer, so this comes after every wait.
  if @budget.fits(job.time_limit, Clock.monotonic()) { return record }
  as_cleanup(() => held.save(found))
  none
}

fn run_and_record(job: Job, period: Period, held: Claim, started: Progress) -> Ending {
  proved require if started.done_until is some(done) { done <= period.end }

  ending = shell.run(job, period, held)
  var record = copy started
  match ending {
    :succeeded => record.complete(period)
    :failed(reason) => record.note_failure(reason)
  }

  // A signal mustn't stop this, or a completed period would run again.
  tasks.uncanceled(forever, () => wrap_up(job, held, record))
  ending
}

// The result is saved first, so that no trouble with the log can lose it. But if the log has filled
// the disk, there's room for the result only after the cut.
fn wrap_up(job: Job, held: Claim, record: Progress) {
  var is_saved = true
  held.save(record) catch _ { is_saved = false }
  held.cut_log() catch e {
    io.print_error("chores: {job.name}: its log couldn't be cut: {e}")
  }

  if not is_saved { held.save(record) }
}
