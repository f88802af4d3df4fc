// Keeps the terminal from suspending a caller along with its script.
//
// When a script in the background uses the terminal, all of its processes get SIGTTIN or SIGTTOU. A
// suspended caller would keep its locks, and enforce no time limit. Stet can't catch those signals,
// so chores starts itself again through env(1), which blocks them. They aren't ignored instead,
// since commands would inherit that, and could then change the terminal's modes.
import exec
import system
import unix

// This is set once chores has started again. Commands don't get it, as they may call chores too.
pub const marker: Literal = "CHORES_RESTARTED"

const trial_wait = 10s

// Replaces this process with the same call of chores. It returns if that's been done, or can't be.
pub fn with_stop_signals_blocked() {
  if Env.get(marker) is not none { return }
  :ok(program) = Process.program_path() else return

  // There's no way back from the replacement, and not every env can block signals, so try it first.
  trial = exec.run(through_env(program, ["--help"]), timeout: trial_wait) catch _ { return }
  if trial.status is not :exited(0) { return }

  options = exec.Start {
    env: [exec.Variable { name: "{marker}", value: "1" }],
    passes_inherited_fds: true,
  }

  _ = exec.replace(through_env(program, Env.args().map(word => "{word}")), options)
}

fn through_env(program: Str, arguments: [Text]) -> Command {
  words: List<Text> = ["--block-signal=TTIN", "--block-signal=TTOU", program]
  exec.any_program("/usr/bin/env", words + arguments)
}
