// How a caller's time is shared among the jobs.
import server/scenarios { CommandResult, read_file, run_command, wait }
import ./calls { pause_at_each_file_operation }
import ./entries { hourly }
import ./layout { progress_file }
import ./station { Observer, Work, on_station }

with scenarios, Work = Observer {}

test "a period starts only if the job's time limit fits in what's left" {
  on_station([hourly("log", "catch_up")], () => {
    (offer, periods) = each(("0s", 0), ("14s", 0), ("15s", 1), ("24s", 1), ("26s", 2), ("36s", 3))
    expect run_command("run --for {offer}").exit_code == 0
    expect Work.runs.size == periods
  })
}

test "wherever a caller is held up, it then starts nothing that no longer fits" {
  on_station([hourly("log", "catch_up")], () => {
    // Without the delay, there would be time for two periods.
    (outcome, runs_before_delay) = pause_at_each_file_operation(
      300,
      () => run_command("run --for 26s"),
      _ => {
        started = Work.runs.size
        wait(12s)
        started
      },
    )

    expect outcome.exit_code == 0
    expect Work.runs.size == (runs_before_delay else 2)

    // A job that wasn't started after all is left as it was.
    expect run_command("report").stdout.ends_with("ready\n")
  })
}

test "a job that doesn't fit makes way for one that does" {
  on_station([hourly("big", "run_once", time_limit: "1h"), hourly("small", "run_once")], () => {
    expect run_command("run --for 5m").exit_code == 0
    expect Work.runs == ["small 03-01T06 03-01T09"]
    expect read_file(progress_file("big")) is none
  })
}

test "a failed period waits for the next caller, and so do those after it" {
  on_station([hourly("log", "catch_up"), hourly("sync", "run_once")], () => {
    Work.broken = Set.of(["log"])
    expect run_command("run --for 5m") == CommandResult {
      exit_code: 1,
      stdout: "sync: done 2027-03-01T06:00:00Z to 2027-03-01T09:00:00Z\n",
      stderr: "chores: log: the run for 2027-03-01T06:00:00Z to 2027-03-01T07:00:00Z exited with 1\n",
    }

    Work.broken = Set()
    expect run_command("run --for 15s").exit_code == 0
    expect Work.runs == ["log 03-01T06 03-01T07", "sync 03-01T06 03-01T09", "log 03-01T06 03-01T07"]
  })
}

test "neither a backlog nor a failing job takes every short offer" {
  on_station([hourly("a", "catch_up"), hourly("b", "catch_up"), hourly("c", "catch_up")], () => {
    Work.broken = Set.of(["a"])
    for _ in 0..6 { _ = run_command("run --for 15s") }
    expect Work.runs.map(line => copy line[..1]).join("") == "abcabc"
  })
}
