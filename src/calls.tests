// Calls of chores on the simulated station, and ways to look at what they did.
import sim
import server/scenarios { main_host, run_command }
import ./station { Observer, Work }

with scenarios, Work = Observer {}

// Offers plenty of time, and returns what ran.
pub fn offer(exit_code: Int) -> List<Text> {
  Work.runs = []
  expect run_command("run --for 5m").exit_code == exit_code
  Work.runs
}

// The runs so far, with just the hours, as in "summary 06 07".
pub fn runs() -> List<Text> { Work.runs.map(line => line.replace("03-01T", "")) }

pub fn clock() -> Moment { main_host().run_function(() => Clock.now()) }

// Has the test run once for each file operation of `first`, which is paused just before that one
// while `meanwhile` runs. That gets the paused process, in the form that `sim.kill` takes.
//
// `bound` has to be above the number of operations. In the runs that are past the last of them,
// `meanwhile` doesn't run, and its result is none.
pub fn pause_at_each_file_operation<A, B>(
  bound: Int,
  first: concurrent fn() -> A,
  meanwhile: concurrent fn(Int) -> B,
) -> (A, B?) {
  operation = each(1..=bound)
  results = sim.pause_at_file_operation(operation, 1m, first, meanwhile)
  if operation == bound { expect results.1 is none }  // So no operation was left out.
  results
}

// Expects the command to exit with this code, and to print only an error that has these words.
pub fn expect_error(command: Str, exit_code: Int, words: Str) {
  outcome = run_command(command)
  expect outcome.exit_code == exit_code and outcome.stdout == "" and outcome.stderr.contains(words)
}
