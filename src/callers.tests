// Several callers at once, and callers that are cut short.
import io
import tasks
import server/scenarios { main_host, move_clock, run_command, start_command, wait }
import ./calls { pause_at_each_file_operation }
import ./entries { hourly }
import ./layout { clock_lock }
import ./station { Observer, Work, on_station, reboot }

with scenarios, Work = Observer {}

const owed: List<Text> = ["log 03-01T06 03-01T07", "log 03-01T07 03-01T08", "log 03-01T08 03-01T09"]

test "a second caller takes another job, and a third leaves at once" {
  on_station([hourly("a", "run_once"), hourly("b", "run_once")], () => {
    callers = List.filled_by(3, _ => start_command("run --for 5m"))
    wait(1s)
    expect Work.running == Set.of(["a", "b"])
    expect callers.count(caller => caller.exit_code() == 0) == 1
    for caller in callers { expect caller.wait_for_exit(1m) == 0 }
    expect Work.runs.size == 2
  })
}

test "however three callers interleave, each period runs once, alone and in order" {
  set_time_limit(120s)
  on_station([hourly("log", "catch_up"), hourly("sync", "run_once")], () => {
    outcomes = simulate(only: [], () => tasks.map_index(3, _ => run_command("run --for 1h")))
    expect outcomes.map(outcome => outcome.stderr) == ["", "", ""]
    expect not Work.has_overlap
    expect Work.runs.filter(line => line.starts_with("log")) == owed
    expect Work.runs.size == 4
  })
}

// Pauses a report before each of its file operations in turn. Meanwhile the clock jumps this far,
// and the command begins. Returns the command's exit code, or none once the report has no more
// operations.
fn overtake_report(jump: Duration, command: Str) -> Int? {
  (_, overtaker) = pause_at_each_file_operation(
    80,
    () => run_command("report"),
    _ => {
      move_clock(jump)
      process = start_command(command)
      wait(1s)
      process
    },
  )

  (try overtaker).wait_for_exit(1m) else panic("the command hung")
}

test "a slow caller can't save an old record over a confirmation" {
  on_station([hourly("log", "catch_up")], () => {
    reboot(240h)
    exit_code = overtake_report(0s, "confirm 2027-03-11T09:00:00Z") else return
    expect exit_code == 0
    expect run_command("run --for 15s").exit_code == 0
    expect Work.runs == owed[..1]
  })
}

test "a slow caller can't save an old record over a jump" {
  on_station([hourly("log", "catch_up")], () => {
    exit_code = overtake_report(5h, "report") else return
    expect exit_code == 3

    // If the jump were lost, it would now pass for a shutdown.
    reboot(1m)
    expect run_command("run --for 5m").exit_code == 3
    expect Work.runs.is_empty()
  })
}

test "a slow caller can't undo a refusal" {
  on_station([hourly("log", "catch_up")], () => {
    exit_code = overtake_report(0s, "confirm 2027-03-01T08:00:00Z") else return
    expect exit_code == 1
    expect run_command("run --for 5m").exit_code == 3
    expect Work.runs.is_empty()
  })
}

test "a slow report doesn't keep a caller from an idle job" {
  on_station([hourly("log", "catch_up")], () => {
    exit_code = overtake_report(0s, "run --for 5m") else return
    expect exit_code == 0 and Work.runs == owed
  })
}

test "a caller that hangs with the clock's lock holds up others for only 10 s" {
  on_station([hourly("log", "catch_up")], () => {
    _lock = main_host().run_function(() => io.lock(clock_lock))
    caller = start_command(each("run --for 5m", "report", "confirm 2027-03-01T09:00:00Z"))
    expect caller.wait_for_exit(9s) is none
    expect caller.wait_for_exit(2s) == 1
    expect Work.runs.is_empty()
  })
}

test "a signal stops the command, and leaves its period owed" {
  on_station([hourly("log", "catch_up")], () => {
    caller = start_command("run --for 5m")
    wait(15s)
    caller.signal(each(:int, :term, :hup))
    expect caller.wait_for_exit(3s) is some(code) and code > 128
    expect caller.stderr().ends_with("was stopped with its caller\n")

    expect run_command("run --for 5m").exit_code == 0
    expect Work.runs == owed[..2] + owed[1..]
  })
}

test "a command that ignores SIGTERM is killed 2 s later, and a signal ends the whole call" {
  on_station([hourly("stubborn", "run_once"), hourly("sync", "run_once")], () => {
    caller = start_command("run --for 5m")
    wait(1s)
    caller.signal(:term)
    expect caller.wait_for_exit(1.5s) is none
    expect caller.wait_for_exit(1s) == 143
    expect caller.stderr().lines().size == 1
    expect Work.runs == ["stubborn 03-01T06 03-01T09"]
    expect run_command("report").stdout.contains("attempt 1 was stopped with its caller")
  })
}

test "after a kill, a power cut or a bad disk, only the period that was under way is repeated" {
  set_time_limit(120s)
  on_station([hourly("log", "catch_up")], () => {
    first = simulate(() => run_command("run --for 30s"))
    acknowledged = first.stdout.count("done")
    started = Work.runs.size
    expect Work.runs == owed[..started]

    reboot(1m)
    Work.runs = []
    expect run_command("run --for 5m").exit_code == 0
    resumed_at = owed.size - Work.runs.size
    expect Work.runs == owed[resumed_at..]
    expect max(acknowledged, started - 1) <= resumed_at <= started
  })
}
