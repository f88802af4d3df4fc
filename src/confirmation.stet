// Trusts the clock at the technician's word, or else puts it in dispute.
import io
import ./config { BadJobs }
import ./machine
import ./store { ClockLock, Store }
import ./trust { Allowance }
import ./wording

// A refused confirmation. `unsaved` says why the refusal couldn't be saved, if it couldn't.
data Refusal { clock: Moment, unsaved: io.Error? = none }

// Returns whether the clock agrees with the stated time. If so, the record of the time starts again
// from the clock.
//
// Otherwise the refusal is saved and announced, and then the clock is checked, so that any jump is
// remembered. That comes last, since it may fail or hang on files that a refusal doesn't need.
pub fn confirm(state: Store, jobs_file: Path, stated: Moment) -> Bool {
  save_answer(state, stated) catch Refusal(refusal) {
    announce(refusal)
    _ = state.check_clock(allowance_after_refusal(jobs_file))
    return false
  }

  true
}

// Saves a new record of the time, or else saves a refusal and fails with it.
fn save_answer(state: Store, stated: Moment) {
  claim never panics
  claim before machine.read() { Store.lock_clock returned _ }
  claim before ClockLock.save(_, saving) {
    last machine.read returned reading and trust.confirm(reading, stated) == saving
  }

  claim if succeeds { ClockLock.save returned _ and io.remove returned _ }

  // A refusal is saved, or says that it wasn't. It's removed only once a confirmation is saved.
  claim if fails Refusal { unsaved: none, .. } {
    last io.open_to_write(_, creates, is_durable) returned _ and creates and is_durable
  }

  claim before io.remove(_, _) { ClockLock.save returned _ }

  held = state.lock_clock()
  reading = machine.read()
  anchor = trust.confirm(reading, stated) else {
    held.save_refusal() catch e { fail Refusal { clock: reading.clock, unsaved: e } }
    fail Refusal { clock: reading.clock }
  }

  held.save(anchor)
  held.remove_refusal()
}

fn announce(refusal: Refusal) {
  says = wording.clock_time(refusal.clock)
  var message = "chores: not confirmed, since the clock says {says}. Set it first."
  if refusal.unsaved is some(cause) {
    message.add("\nchores: the refusal couldn't be saved, so it may hold no jobs: {cause}")
  }

  // It's one write, so that the warning can't be lost by itself.
  io.print_error(message)
}

// A person disputes the clock, so no shutdown excuses its lead. Only the jobs file can say that a
// sleep was short enough to count.
fn allowance_after_refusal(jobs_file: Path) -> Allowance {
  setup = config.load(jobs_file) catch BadJobs(_) { return Allowance.for_nothing() }
  Allowance.for_sleep_only(setup.longest_shutdown)
}
