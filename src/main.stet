// The command line and the exit codes.
import cli
import io
import sockets
import ./config { BadJobs, Config }
import ./confirmation
import ./order
import ./report
import ./restart
import ./runner
import ./shell
import ./skip
import ./store { Store }
import ./trust { Finding }
import ./wording

// There's no way round the claims of `runner.Shift.attempt` and `skip.give_up`.
claim never uses programs except [runner.Shift.attempt, restart.with_stop_signals_blocked]
claim never uses shell.run except [runner.Shift.attempt]
claim never uses store.Claim.save except [runner.Shift.attempt, skip.give_up]

// Only a check or a confirmation changes the record of the time, and only a person confirms.
claim never uses io.save except [store.Claim.save, store.ClockLock.save, store.ClockLock.save_turn]
claim never uses store.ClockLock.save except [Store.check_clock, confirmation.save_answer]

claim before confirmation.save_answer(_, stated) {
  any cli.read<Options>(_, _, _, _, _) returned options {
    options.action is :confirm(time) and time == stated
  }
}

// Only a person gives up a period, and only the one that they named.
claim before skip.give_up(_, job, start, _) {
  any cli.read<Options>(_, _, _, _, _) returned options {
    options.action is :skip(name, time) and name == job.name and time == start
  }
}

// Only a confirmation removes a refusal.
claim never uses io.remove except [confirmation.save_answer]

// Every verdict on the clock goes by the `longest_shutdown` that was read from the jobs file,
// except that a refused confirmation may go without one. It alone allows for no shutdown.
claim before trust.Anchor.judge(_, _, allowance) {
  if confirmation.save_answer failed {
    allowance.shutdown == 0s and (is_from_jobs_file(allowance.sleep) or allowance.sleep == 0s)
  } else {
    allowance.shutdown == allowance.sleep and is_from_jobs_file(allowance.sleep)
  }
}

spec fn is_from_jobs_file(limit: Duration) -> Bool {
  any config.parse(_) returned setup { limit == setup.longest_shutdown }
}

// How long a caller has, after a signal, to stop its command and save how that ended.
const stop_wait = 10s

// Runs overdue maintenance jobs on a machine that's often off, and whose clock may be wrong.
data Options {
  jobs: cli.File?,   // the list of jobs (default /etc/chores.json)
  state: cli.File?,  // where progress is kept (default /var/lib/chores)
  action: Action,
}

type Action =
  | run(RunOptions)  // work on the overdue jobs that fit in the time offered
  | report  // list what's still owed
  | confirm(time: Moment)  // trust the clock, given the real time, like 2027-03-01T09:00:00Z
  | skip(job: Text, time: Moment)  // give up the job's oldest owed period, which starts at TIME

data RunOptions {
  offer: Offer,  // how long you can spare, like 90s or 5m
  only: Text?,   // work on just this job, and the jobs that it waits for
}

type Offer = Duration where it >= 0s, "can't be negative"

RunOptions is cli.Cli { offer as "--for DURATION", only as "--only JOB" }

Options is cli.Cli {
  jobs as "--jobs FILE", state as "--state FOLDER", action as "COMMAND"
}

table Outcome           | exit_code: u8 {
  fine                  | 0
  failed                | 1
  bad_jobs              | 2
  clock_needs_attention | 3
}

fn Outcome.of(finding: Finding?, has_failures: Bool) -> Outcome {
  if has_failures {
    :failed
  } else if finding is some(found) and not found.needs_attention() {
    :fine
  } else {
    :clock_needs_attention
  }
}

fn complain(outcome: Outcome, message: Str) -> Outcome {
  io.print_error("chores: {message}")
  outcome
}

fn no_such_job(file: Path, name: Str) -> BadJobs {
  BadJobs { message: "{file.display()} has no job named \"{name}\"" }
}

fn run_jobs(state: Store, jobs_file: Path, run: RunOptions) -> Outcome {
  began = Clock.monotonic()
  setup = config.load(jobs_file)
  wanted = match run.only {
    none => setup.names()
    some(goal) => order.needed_for(goal, setup.jobs) else fail no_such_job(jobs_file, goal)
  }

  plan = runner.Plan { jobs: setup.jobs, wanted, allowance: setup.allowance() }
  (summary, received) = sockets.until_signal([:int, :term, :hup], stop_wait, () => {
    runner.run(state, plan, run.offer, began)
  })

  if received is some(signal) { Signals.exit_with_signal(signal) }
  if summary.finding.needs_attention() {
    io.print_error("chores: {wording.clock(summary.finding)}")
  }

  Outcome.of(summary.finding, summary.has_failures)
}

fn print_report(state: Store, setup: Config) -> Outcome {
  owed = report.prepare(state, setup.jobs, setup.allowance())
  Console.print(owed.text)
  Outcome.of(owed.finding, owed.has_failures)
}

fn confirm_clock(state: Store, jobs_file: Path, stated: Moment) -> Outcome {
  if not confirmation.confirm(state, jobs_file, stated) { return :failed }
  Console.print("The clock is confirmed.")
  :fine
}

fn skip_period(state: Store, jobs_file: Path, name: Str, start: Moment) -> Outcome {
  // It says that a period is skipped only once it is.
  claim before Console.print(_) { skip.give_up returned _ }
  claim if succeeds and result is :fine { skip.give_up returned _ }

  setup = config.load(jobs_file)
  job = setup.jobs.first_where(listed => listed.name == name) else fail no_such_job(jobs_file, name)
  period = skip.give_up(state, job, start, setup.allowance()) catch e {
    return match e {
      skip.ClockNeedsAttention(problem) =>
        complain(:clock_needs_attention, wording.clock(problem.finding))
      skip.HalfSaved(half) => complain(
        :failed,
        "{name}: not skipped for certain, as a power cut may undo it: {half.cause}",
      )
      else => complain(:failed, "{name}: not skipped: {e}")
    }
  }

  Console.print("{name}: skipped {wording.period(period)}")
  :fine
}

fn perform(options: Options) -> Outcome {
  // Every action confirms the clock or checks it, or a reboot could pass a jump off as a shutdown.
  claim if succeeds {
    confirmation.save_answer returned _ or Store.check_clock called
  }

  // A skip starts no command.
  claim if options.action is :skip(_, _) { runner.Shift.attempt never called }

  state = Store { folder: options.state?.path() else "/var/lib/chores" }
  jobs_file: Path = options.jobs?.path() else "/etc/chores.json"
  match options.action {
    :run(run) => run_jobs(state, jobs_file, run)
    :report => print_report(state, config.load(jobs_file))
    :confirm(stated) => confirm_clock(state, jobs_file, stated)
    :skip(name, start) => skip_period(state, jobs_file, name, start)
  }
}

pub fn main() -> u8 {
  options = cli.read<Options>("chores") catch e { return cli.report(e) }
  restart.with_stop_signals_blocked()

  // Ctrl-Z is ignored, since a suspended caller would keep the clock or a job locked.
  outcome = sockets.receive_signals([:tstp], _ => perform(options)) catch e {
    match e {
      BadJobs(bad) => complain(:bad_jobs, bad.message)
      io.Error(cause) => complain(:failed, "{cause}")
      store.Damaged(cause) => complain(:failed, "{cause}")
    }
  }

  outcome.exit_code
}
