// Jobs that wait for others.
import server/scenarios {
  CommandResult, move_clock, read_file, run_command, start_command, wait, write_file,
}
import ./station { Observer, Work, hourly, jobs_file, on_station, reboot, waiting }

with scenarios, Work = Observer {}

const summary_file = "/var/lib/chores/jobs/summary/progress.json"

fn summary() -> Text { hourly("summary", "catch_up") }
fn upload() -> Text { waiting(hourly("upload", "catch_up"), ["summary"]) }
fn prune(after: [Str]) -> Text { waiting(hourly("prune", "run_once", deletes: true), after) }

// The runs so far, with just the hours, as in "summary 06 07".
fn runs() -> List<Text> { Work.runs.map(line => line.replace("03-01T", "")) }

test "a catch-up job follows another a period at a time, wherever it's listed" {
  on_station(each([upload(), summary()], [summary(), upload()]), () => {
    outcome = run_command("run --for 5m")
    expect outcome.exit_code == 0 and outcome.stderr == ""
    expect runs() == [
      "summary 06 07", "upload 06 07", "summary 07 08", "upload 07 08", "summary 08 09",
      "upload 08 09",
    ]
  })
}

test "a run-once job goes as far as the others have all reached, and the rest stays owed" {
  on_station([summary(), upload(), prune(["summary", "upload"])], () => {
    expect run_command("run --for 40s").exit_code == 0
    Work.broken = Set.of(["upload"])
    expect run_command("run --for 5m").exit_code == 1
    expect runs().filter(line => line.starts_with("prune")) == ["prune 06 07"]

    Work.broken = Set()
    expect run_command("run --for 5m").exit_code == 0
    expect runs().last() is some(last) and last.starts_with("prune") and last.ends_with("09")
  })
}

test "waiting isn't a failure, says nothing, and costs no attempt or turn" {
  on_station(
    [upload(), prune(["summary"]), hourly("summary", "catch_up", time_limit: "1h")],
    () => {
      expect run_command("run --for 5m") == CommandResult {}
      expect read_file("/var/lib/chores/jobs/{each("upload", "prune")}/progress.json") is none
    },
  )
}

test "a run that's under way or interrupted releases nothing, and nobody stays for it" {
  on_station([summary(), upload(), prune(["summary"])], () => {
    _ = start_command("run --for 5m")
    wait(1s)
    expect start_command("run --for 5m").wait_for_exit(1s) == 0

    reboot(1m)
    Work.broken = Set.of(["summary"])
    expect run_command("run --for 5m").exit_code == 1
    expect runs() == ["summary 06 07", "summary 06 07"]
  })
}

test "a later `from` releases those that wait, even if it's past the saved progress" {
  on_station([summary()], () => {
    expect run_command("run --for {each(0s, 15s)}").exit_code == 0
    write_file("/etc/chores.json", jobs_file([summary().replace("T06", "T08"), upload()]))
    Work.runs = []
    Work.broken = Set.of(["summary"])
    expect run_command("run --for 5m").exit_code == 1
    expect runs().filter(line => line.starts_with("upload")) == ["upload 06 07", "upload 07 08"]
  })
}

test "a job whose progress can't be used has reached nothing, not even its `from`" {
  on_station([upload(), prune(["summary"]), summary().replace("T06", "T09")], () => {
    write_file(each(summary_file, "{summary_file}/inside"), "")
    outcome = run_command("run --for 5m")
    expect outcome.exit_code == 1 and outcome.stderr.lines().size == 1
    expect outcome.stderr.starts_with("chores: summary:") and Work.runs.is_empty()
  })
}

test "progress that's damaged during a round stops a job that it had released" {
  on_station([hourly("sync", "run_once"), upload(), summary().replace("T06", "T09")], () => {
    caller = start_command("run --for 5m")
    wait(5s)
    write_file(summary_file, "")
    expect caller.wait_for_exit(1m) == 1
    expect runs() == ["sync 06 09"] and not caller.stderr().contains("upload")
  })
}

test "a job that's held keeps back those that wait for it, beyond what it has reached" {
  on_station([summary(), waiting(hourly("mail", "run_once"), ["summary"])], () => {
    expect run_command("run --for 15s").exit_code == 0
    move_clock(5h)
    expect run_command("run --for 5m").exit_code == 3
    expect runs() == ["summary 06 07", "mail 06 07"]
  })
}
