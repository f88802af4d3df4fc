// The command line and the exit codes.
import cli
import io
import ./store { Store }
import ./wording

// Runs overdue maintenance jobs on a machine that's often off, and whose clock may be wrong.
data Options {
  state: cli.File?,  // where progress is kept (default /var/lib/chores)
  action: Action,
}

type Action =
  | confirm(time: Moment)  // trust the clock, given the real time, like 2027-03-01T09:00:00Z

Options is cli.Cli { state as "--state FOLDER", action as "COMMAND" }

table Outcome | exit_code: u8 {
  fine        | 0
  failed      | 1
}

fn confirm_clock(state: Store, stated: Moment) -> Outcome {
  state.confirm_clock(stated) catch store.WrongTime(wrong) {
    says = wording.moment(wrong.clock)
    io.print_error("chores: not confirmed, since the clock says {says}. Set it first.")
    return :failed
  }

  Console.print("The clock is confirmed.")
  :fine
}

fn perform(options: Options) -> Outcome {
  state = Store { folder: options.state?.path() else "/var/lib/chores" }
  match options.action {
    :confirm(stated) => confirm_clock(state, stated)
  }
}

fn main() -> u8 {
  options = cli.read<Options>("chores") catch e { return cli.report(e) }
  outcome = perform(options) catch e { return io.report(1, "chores: {e}") }
  outcome.exit_code
}
