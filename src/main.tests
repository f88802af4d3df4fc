// What callers and the technician see of each command.
import server/scenarios { CommandResult, read_file, run_command }
import ./entries { hourly }
import ./layout { anchor_file }
import ./station { Observer, Work, on_new_station, on_station }

with scenarios, Work = Observer {}

test "a confirmation has to agree with the clock" {
  on_new_station([], () => {
    expect run_command("confirm 2027-03-01T10:00:00Z") == CommandResult {
      exit_code: 1,
      stderr: "chores: not confirmed, since the clock says 2027-03-01T09:00:00Z. Set it first.\n",
    }

    expect read_file(anchor_file) is none

    expect run_command("confirm 2027-03-01T22:01:00+13:00")
      == CommandResult { stdout: "The clock is confirmed.\n" }
    expect read_file(anchor_file) is not none
  })
}

test "one job catches up in order, and another runs once" {
  on_station([hourly("log", "catch_up"), hourly("sync", "run_once")], () => {
    expect run_command("run --for 5m") == CommandResult {
      stdout: """
        log: done 2027-03-01T06:00:00Z to 2027-03-01T07:00:00Z
        sync: done 2027-03-01T06:00:00Z to 2027-03-01T09:00:00Z
        log: done 2027-03-01T07:00:00Z to 2027-03-01T08:00:00Z
        log: done 2027-03-01T08:00:00Z to 2027-03-01T09:00:00Z

        """,
    }

    expect run_command("run --for 5m") == CommandResult {}
    expect Work.runs.size == 4
  })
}

test "a mistake in the jobs or the options exits with 2" {
  on_station([hourly("log", "sometimes")], () => {
    expect run_command("run --for 5m").exit_code == 2
    expect run_command("run --for=-5m").exit_code == 2
    expect run_command("--jobs none.json run --for 5m")
      == CommandResult { exit_code: 2, stderr: "chores: none.json: no such file or folder\n" }
  })
}

test "an unknown name or a cycle in `after` exits with 2, and starts nothing" {
  (name, problem) = each(
    ("sumary", `prune waits for "sumary", but no job has that name`),
    ("prune", "these jobs wait for themselves, in a cycle: prune"),
  )
  on_station([hourly("log", "catch_up"), hourly("prune", "run_once", after: [name])], () => {
    expect run_command(each("run --for 5m", "report"))
      == CommandResult { exit_code: 2, stderr: "chores: /etc/chores.json: {problem}\n" }
    expect Work.runs.is_empty()
  })
}
