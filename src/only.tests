// Spending an offer on one job, and those that it waits for.
import server/scenarios { CommandResult, move_clock, run_command, write_file }
import ./calls { runs }
import ./decades { both_done, done, long_catch_up, long_run_once }
import ./entries { Entry, at_hour, hourly, prune, summary, upload }
import ./layout { progress_file }
import ./station { Observer, Work, on_station }

with scenarios, Work = Observer {}

test "--only runs a job and those that it waits for, directly or not, and no others" {
  mail = hourly("mail", "catch_up", after: ["summary"])
  on_station([hourly("log", "catch_up"), prune(["upload"]), upload(), summary(), mail], () => {
    if each(false, true) { write_file(progress_file("log"), "") }
    outcome = run_command("run --for 5m --only prune")
    expect outcome.exit_code == 0 and outcome.stderr == ""
    expect Work.runs.map(line => copy line[..1]).join("") == "sususup"
  })
}

test "working toward prune leaves out the beacon and the mail" {
  needed = [
    long_run_once("prune", ["upload"]),
    long_catch_up("upload", ["summary"]),
    long_catch_up("summary"),
  ]
  on_station([long_run_once("beacon")] + needed + [long_catch_up("mail", ["summary"])], () => {
    expect run_command("run --for 5m --only prune") == CommandResult {
      stdout: both_done(1980, 2000) + both_done(2000, 2020) + done("prune", 1980, 2020),
    }
  })
}

test "--only gives an unknown name, and starts nothing" {
  on_station([summary()], () => {
    name = each("sumary", "../summary")
    expect run_command("run --for 5m --only {name}") == CommandResult {
      exit_code: 2,
      stderr: "chores: /etc/chores.json has no job named \"{name}\"\n",
    }

    expect Work.runs.is_empty()
  })
}

test "--only overrides neither the offer, the clock nor a wait" {
  on_station([summary(), prune(["summary"])], () => {
    expect run_command("run --for 14s --only prune") == CommandResult {}
    move_clock(5h)
    expect run_command("run --for 5m --only prune").exit_code == 3
    write_file(progress_file("summary"), "")
    move_clock(-5h)
    expect run_command("run --for 5m --only prune").exit_code == 1
    expect Work.runs.is_empty()
  })
}

test "a job that --only leaves out doesn't hold up a partial run" {
  too_long = Entry { ..summary(), from: at_hour(8), time_limit: "1h" }
  on_station([hourly("log", "catch_up"), prune(["summary"]), too_long], () => {
    expect run_command("run --for 5m --only prune").exit_code == 0
    expect runs() == ["prune 06 08"]
  })
}

test "a run under --only takes its turn after those of the other jobs" {
  on_station([hourly("a", "catch_up"), hourly("b", "catch_up")], () => {
    for only in ["--only b", "--only b", "--only a", ""] {
      expect run_command("run --for 15s {only}").exit_code == 0
    }

    expect Work.runs.map(line => copy line[..1]).join("") == "bbab"
  })
}
