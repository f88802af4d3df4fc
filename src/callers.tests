// Several callers at once, and callers that are cut short.
import sim
import tasks
import server/scenarios { read_file, run_command, start_command, wait }
import ./station { Observer, Work, hourly, on_station, reboot }

with scenarios, Work = Observer {}

const owed: List<Text> = ["log 03-01T06 03-01T07", "log 03-01T07 03-01T08", "log 03-01T08 03-01T09"]

test "a second caller takes another job, and a third leaves at once" {
  on_station([hourly("a", "run_once"), hourly("b", "run_once")], () => {
    callers = List.filled_by(3, _ => start_command("run --for 5m"))
    wait(5s)
    expect Work.running == Set.of(["a", "b"])
    expect callers.count(caller => caller.exit_code() == 0) == 1
    for caller in callers { expect caller.wait_for_exit(1m) == 0 }
    expect Work.runs.size == 2
  })
}

test "however three callers interleave, each period runs once, alone and in order" {
  set_time_limit(120s)
  on_station([hourly("log", "catch_up"), hourly("sync", "run_once")], () => {
    outcomes = simulate(only: [], () => tasks.map_index(3, _ => run_command("run --for 1h")))
    expect outcomes.map(outcome => outcome.stderr) == ["", "", ""]
    expect not Work.has_overlap
    expect Work.runs.filter(line => line.starts_with("log")) == owed
    expect Work.runs.size == 4
  })
}

test "a signal stops the command, and leaves its period owed" {
  on_station([hourly("log", "catch_up")], () => {
    caller = start_command("run --for 5m")
    wait(15s)
    caller.signal(each(:int, :term, :hup))
    expect caller.wait_for_exit(3s) is some(code) and code > 128
    expect caller.stderr().ends_with("was stopped with its caller\n")

    expect run_command("run --for 5m").exit_code == 0
    expect Work.runs == owed[..2] + owed[1..]
  })
}

test "after a kill, a power cut or a bad disk, only the period that was under way is repeated" {
  set_time_limit(120s)
  on_station([hourly("log", "catch_up")], () => {
    first = simulate(() => run_command("run --for 30s"))
    acknowledged = first.stdout.count("done")
    started = Work.runs.size
    expect Work.runs == owed[..started]

    reboot(1m)
    Work.runs = []
    expect run_command("run --for 5m").exit_code == 0
    resumed_at = owed.size - Work.runs.size
    expect Work.runs == owed[resumed_at..]
    expect max(acknowledged, started - 1) <= resumed_at <= started
  })
}
