// Runs a job's command for one period.
import exec
import ./jobs { Job }
import ./restart
import ./schedule { Period }
import ./store { Claim }
import ./timestamp

// How long a command has to clean up, between SIGTERM and SIGKILL.
const grace = 2s

// How long the processes that a command leaves behind have to end by themselves.
const straggler_wait = 1s

pub type Ending = succeeded | failed(Text)

pub fn run(job: Job, period: Period, held: Claim) -> Ending {
  claim if result is :succeeded { last exec.run returned ran and ran.status is :exited(0) }
  claim before exec.run(timeout: limit) { limit == job.time_limit }

  :ok(lock) = Exec.from_file(held.lock.file, 0) else return :failed("couldn't be given its lock")
  options = exec.Start {
    output: :file(held.log_file(), :truncate),
    error: :same_as_output,
    // `exec.Start` calls a folder invalid if data names it, as the job's name does here, unless
    // it's trusted like this. The technician wrote that name, and `try_claim` has already refused a
    // link that leads out of the jobs' folders.
    folder: held.work_folder().any_links(),
    // A tree keeps its copy of the lock until its last process is gone. So if this caller is
    // killed, the next one can't start the job beside what's left of this run.
    group: :tree(straggler_wait),
    extra_fds: [lock.id()],
    input_permit: exec.any_input(),
    parent_death_signal: :term,
    ends_group: :after(grace),
    settings: [exec.unset(restart.marker)],
    env: [
      exec.Variable { name: "CHORE_NAME", value: job.name },
      exec.Variable { name: "CHORE_START", value: timestamp.exact(period.start) },
      exec.Variable { name: "CHORE_END", value: timestamp.exact(period.end) },
    ],
  }

  command = exec.any_program("/bin/sh", ["-c", job.command])
  stop = exec.StopOptions { grace }
  ended = exec.run(command, options, timeout: job.time_limit, stop: stop) catch e {
    return :failed(describe(e.reason))
  }

  if ended.status is :exited(0) { :succeeded } else { :failed("exited with {ended.code()}") }
}

fn describe(cause: exec.FailureCause) -> Text {
  match cause {
    :timed_out => "was stopped at its time limit"
    :canceled => "was stopped with its caller"
    :output_incomplete => "left processes running, which were killed"
    else => "couldn't run: {cause}"
  }
}
