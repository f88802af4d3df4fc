// Jobs that wait for others.
import tasks
import server/scenarios {
  CommandResult, move_clock, read_file, run_command, start_command, wait, write_file,
}
import ./calls { pause_at_each_file_operation, runs }
import ./decades { both_done, done, long_catch_up, long_chain, long_run_once }
import ./entries { Entry, at_hour, hourly, jobs_file, prune, summary, upload }
import ./layout { jobs_path, progress_file }
import ./station { Observer, Work, on_station, reboot }

with scenarios, Work = Observer {}

// A summary that has reached this hour without running.
fn summary_from(hour: Int) -> Entry { Entry { ..summary(), from: at_hour(hour) } }

test "a catch-up job follows another a period at a time, wherever it's listed" {
  on_station(each([upload(), summary()], [summary(), upload()]), () => {
    outcome = run_command("run --for 5m")
    expect outcome.exit_code == 0 and outcome.stderr == ""
    expect runs() == [
      "summary 06 07", "upload 06 07", "summary 07 08", "upload 07 08", "summary 08 09",
      "upload 08 09",
    ]
  })
}

test "a run-once job goes as far as the others have all reached, and the rest stays owed" {
  on_station([summary(), upload(), prune(["summary", "upload"])], () => {
    expect run_command("run --for 40s").exit_code == 0
    Work.broken = Set.of(["upload"])
    expect run_command("run --for 5m").exit_code == 1
    expect runs().filter(line => line.starts_with("prune")) == ["prune 06 07"]

    Work.broken = Set()
    expect run_command("run --for 5m").exit_code == 0
    expect runs().filter(line => line.starts_with("prune")) == ["prune 06 07", "prune 07 09"]
  })
}

test "waiting isn't a failure, says nothing, and costs no attempt or turn" {
  on_station(
    [upload(), prune(["summary"]), hourly("summary", "catch_up", time_limit: "1h")],
    () => {
      expect run_command("run --for 5m") == CommandResult {}
      expect read_file(progress_file(each("upload", "prune"))) is none
    },
  )
}

test "a run that's under way or interrupted releases nothing, and nobody stays for it" {
  on_station([summary(), upload(), prune(["summary"])], () => {
    _ = start_command("run --for 5m")
    wait(1s)
    expect start_command("run --for 5m").wait_for_exit(1s) == 0

    reboot(1m)
    Work.broken = Set.of(["summary"])
    expect run_command("run --for 5m").exit_code == 1
    expect runs() == ["summary 06 07", "summary 06 07"]
  })
}

test "a later `from` releases those that wait, even if it's past the saved progress" {
  on_station([summary()], () => {
    expect run_command("run --for {each(0s, 15s)}").exit_code == 0
    write_file(jobs_path, jobs_file([summary_from(8), upload()]))
    Work.runs = []
    Work.broken = Set.of(["summary"])
    expect run_command("run --for 5m").exit_code == 1
    expect runs().filter(line => line.starts_with("upload")) == ["upload 06 07", "upload 07 08"]
  })
}

test "a job whose progress can't be used has reached nothing, not even its `from`" {
  on_station([upload(), prune(["summary"]), summary_from(9)], () => {
    write_file(progress_file("summary") + each("", "/inside"), "")
    outcome = run_command("run --for 5m")
    expect outcome.exit_code == 1 and outcome.stderr.lines().size == 1
    expect outcome.stderr.starts_with("chores: summary:") and Work.runs.is_empty()
  })
}

test "progress that's damaged during a round stops a job that it had released" {
  on_station([hourly("sync", "run_once"), upload(), summary_from(9)], () => {
    caller = start_command("run --for 5m")
    wait(5s)
    write_file(progress_file("summary"), "")
    expect caller.wait_for_exit(1m) == 1
    expect runs() == ["sync 06 09"] and not caller.stderr().contains("upload")
  })
}

test "a job that's held keeps back those that wait for it, beyond what it has reached" {
  on_station([summary(), hourly("mail", "run_once", after: ["summary"])], () => {
    expect run_command("run --for 15s").exit_code == 0
    move_clock(5h)
    expect run_command("run --for 5m").exit_code == 3
    expect runs() == ["summary 06 07", "mail 06 07"]
  })
}

test "a caller that clears a backlog runs a run-once job just once" {
  on_station([prune(["summary"]), summary()], () => {
    expect run_command("run --for 5m").exit_code == 0
    expect runs() == ["summary 06 07", "summary 07 08", "summary 08 09", "prune 06 09"]
  })
}

test "a partial run follows a failure, and all other work" {
  on_station([prune(["summary"]), summary(), hourly("log", "catch_up")], () => {
    expect run_command("run --for 40s").exit_code == 0
    Work.runs = []
    Work.broken = Set.of(["summary"])
    expect run_command("run --for 5m").exit_code == 1
    expect runs() == ["log 07 08", "summary 08 09", "log 08 09", "prune 06 08"]
  })
}

test "a partial run doesn't wait for a job that doesn't fit" {
  on_station([prune(["summary"]), hourly("summary", "catch_up", time_limit: "1m")], () => {
    expect run_command("run --for 75s") == CommandResult {
      stdout: """
        summary: done 2027-03-01T06:00:00Z to 2027-03-01T07:00:00Z
        summary: done 2027-03-01T07:00:00Z to 2027-03-01T08:00:00Z
        prune: done 2027-03-01T06:00:00Z to 2027-03-01T08:00:00Z

        """,
    }
  })
}

test "a partial run doesn't wait for a job that another caller has" {
  on_station([prune(["summary"]), summary()], () => {
    _ = start_command("run --for 5m")
    wait(15s)
    expect run_command("run --for 15s").exit_code == 0
    expect runs()[..3] == ["summary 06 07", "summary 07 08", "prune 06 07"]
  })
}

test "work that a partial run releases goes before the next partial run" {
  mail = hourly("mail", "run_once", after: ["summary"])
  check = hourly("check", "catch_up", after: ["prune"])
  too_long = Entry { ..summary_from(8), time_limit: "1h" }
  on_station([prune(["summary"]), mail, check, too_long], () => {
    expect run_command("run --for 5m").exit_code == 0
    expect runs() == ["prune 06 08", "check 06 07", "check 07 08", "mail 06 08"]
  })
}

test "a run that only the clock cuts short isn't partial" {
  on_station([prune(["summary"]), hourly("log", "catch_up"), summary_from(8)], () => {
    move_clock(-1h)
    expect run_command("run --for 5m").exit_code == 3
    expect runs() == ["prune 06 08", "log 06 07", "log 07 08"]
  })
}

// Holds a caller up before each of its file operations in turn, while something else happens.
fn run_held_up(meanwhile: concurrent fn()) {
  (outcome, _) =
    pause_at_each_file_operation(300, () => run_command("run --for 5m"), _ => meanwhile())
  expect outcome.exit_code == 0
}

test "wherever a caller is overtaken, it runs the job that the other has released" {
  set_time_limit(120s)
  on_station([hourly("summary", "run_once"), prune(["summary"])], () => {
    run_held_up(() => { _ = run_command("run --for 15s") })
    expect runs() == ["summary 06 09", "prune 06 09"]
  })
}

test "a run that turns partial while its caller is held up still runs" {
  too_long = Entry { ..summary_from(9), time_limit: "1h" }
  on_station([prune(["summary"]), too_long], () => {
    wait(1h - 5s, jumps: 1)
    run_held_up(() => wait(10s))
    expect runs() == ["prune 06 09"]
  })
}

test "no power cut can undo a completion that has released another job" {
  on_station([hourly("summary", "run_once")], () => {
    (_, was_released) = pause_at_each_file_operation(
      150,
      () => run_command("run --for 15s"),
      _ => {
        // This caller has time for nothing but `prune`.
        both = [hourly("summary", "run_once", time_limit: "1h"), prune(["summary"])]
        write_file("/etc/both.json", jobs_file(both))
        _ = start_command("--jobs /etc/both.json run --for 15s")
        wait(1s)
        reboot(1m)
        runs().has("prune 06 09")
      },
    )

    if was_released == true { expect run_command("run --for 5m") == CommandResult {} }
  })
}

test "however three callers interleave, each job follows the last through every period" {
  set_time_limit(120s)
  on_station([prune(["upload"]), upload(), summary()], () => {
    outcomes = simulate(only: [], () => tasks.map_index(3, _ => run_command("run --for 1h")))
    expect outcomes.map(outcome => outcome.stderr) == ["", "", ""]
    expect not Work.has_overlap

    var reached = Map.of(["summary", "upload", "prune"], name => (Text(name), Text("06")))
    for line in runs() {
      [name, start, end] = line.words().list() else panic("not a run")
      expect start == reached[name]
      reached[name] = end
      expect reached["prune"] <= reached["upload"] <= reached["summary"]
    }

    expect reached["prune"] == "09"
  })
}

test "after a kill, a power cut or a bad disk, no period is summarized once it's been pruned" {
  set_time_limit(120s)

  // Each job owes one period, so a step of the clock can't split its run.
  on_station([summary(), prune(["summary"])].map(job => Entry { ..job, period: "3h" }), () => {
    _ = simulate(() => run_command("run --for 5m"))
    reboot(1m)
    expect run_command("run --for 5m").exit_code == 0

    var order = runs()
    order.dedup()
    expect order == ["summary 06 09", "prune 06 09"]
  })
}

test "prune runs once, after both backlogs" {
  on_station(long_chain(), () => {
    expect run_command("run --for 5m") == CommandResult {
      stdout: both_done(1980, 2000) + both_done(2000, 2020) + done("prune", 1980, 2020),
    }
  })
}

test "prune runs as far as a summary that fails, and the next caller does the rest" {
  on_station(long_chain(), () => {
    caller = start_command("run --for 5m")
    wait(5s)
    Work.broken = Set.of(["summary"])
    expect caller.wait_for_exit(5m) == 1
    expect caller.stdout() == both_done(1980, 2000) + done("prune", 1980, 2000)
    expect caller.stderr().contains("summary")

    Work.broken = Set()
    expect run_command("run --for 5m")
      == CommandResult { stdout: both_done(2000, 2020) + done("prune", 2000, 2020) }
  })
}

test "the periods needn't match" {
  later = [
    long_run_once("prune", ["summary"], 1985),
    long_catch_up("upload", ["summary", "summary"], 1985),
  ]
  on_station(later + [long_catch_up("summary")], () => {
    summaries = done("summary", 1980, 2000) + done("summary", 2000, 2020)
    expect run_command("run --for 5m") == CommandResult {
      stdout: summaries + done("upload", 1985, 2005) + done("prune", 1985, 2005),
    }
  })
}

test "a jump that holds the summary keeps back the mail" {
  mail = long_run_once("mail", ["summary", "beacon"])
  on_station([long_catch_up("summary"), mail, long_run_once("beacon")], () => {
    move_clock(5h)
    outcome = run_command("run --for 5m")
    expect outcome.exit_code == 3 and outcome.stderr.contains("held")
    expect outcome.stdout == done("beacon", 1980, 2020)
  })
}

test "a later `from` releases a job, unless the progress is damaged" {
  late = [long_catch_up("summary", from: 2020), long_catch_up("survey", from: 2020)]
  waiters = [long_run_once("prune", ["summary"]), long_run_once("mail", ["survey"])]
  on_station(late[..] + waiters, () => {
    write_file(progress_file("summary"), `{"done_until":`)
    outcome = run_command("run --for 5m")
    expect outcome.exit_code == 1 and outcome.stderr.contains("damaged")
    expect outcome.stdout == done("mail", 1980, 2020)
  })
}

test "a cycle stops even the jobs that aren't in it" {
  cycle = [
    long_catch_up("summary", ["prune"]),
    long_catch_up("upload", ["summary"]),
    long_run_once("prune", ["upload"]),
  ]
  on_station([long_run_once("beacon")] + cycle, () => {
    outcome = run_command(each("run --for 5m", "run --for 5m --only beacon"))
    expect outcome.exit_code == 2 and outcome.stdout == ""
    expect outcome.stderr.ends_with("in a cycle: summary, prune, upload\n")
  })
}
