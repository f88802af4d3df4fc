// The owner's cases. Each period is 20 years long.
import server/scenarios { CommandResult, move_clock, run_command, start_command, wait, write_file }
import ./entries { Entry, hourly }
import ./layout { progress_file }
import ./station { Observer, Work, on_new_station, on_station }

with scenarios, Work = Observer {}

fn job(name: Str, after: [Text] = [], from: Int = 1980, missed: Str = "catch_up") -> Entry {
  Entry {
    ..hourly(name, missed, deletes: name == "prune", after: after),
    from: "{from}-01-01T00:00:00Z",
    period: "7305d",
  }
}

fn once(name: Str, after: [Text] = [], from: Int = 1980) -> Entry {
  job(name, after, from, "run_once")
}

fn done(name: Str, start: Int, end: Int) -> Text {
  "{name}: done {start}-01-01T00:00:00Z to {end}-01-01T00:00:00Z\n"
}

fn both(start: Int, end: Int) -> Text { done("summary", start, end) + done("upload", start, end) }

fn chain() -> List<Entry> {
  [once("prune", ["summary", "upload"]), job("upload", ["summary"]), job("summary")]
}

test "prune runs once, after both backlogs" {
  on_station(chain(), () => {
    expect run_command("run --for 5m")
      == CommandResult { stdout: both(1980, 2000) + both(2000, 2020) + done("prune", 1980, 2020) }
  })
}

test "prune runs as far as a summary that fails, and the next caller does the rest" {
  on_station(chain(), () => {
    caller = start_command("run --for 5m")
    wait(5s)
    Work.broken = Set.of(["summary"])
    expect caller.wait_for_exit(5m) == 1
    expect caller.stdout() == both(1980, 2000) + done("prune", 1980, 2000)
    expect caller.stderr().contains("summary")

    Work.broken = Set()
    expect run_command("run --for 5m")
      == CommandResult { stdout: both(2000, 2020) + done("prune", 2000, 2020) }
  })
}

test "the periods needn't match" {
  later = [once("prune", ["summary"], 1985), job("upload", ["summary", "summary"], 1985)]
  on_station(later + [job("summary")], () => {
    summaries = done("summary", 1980, 2000) + done("summary", 2000, 2020)
    expect run_command("run --for 5m") == CommandResult {
      stdout: summaries + done("upload", 1985, 2005) + done("prune", 1985, 2005),
    }
  })
}

test "a jump that holds the summary keeps back the mail" {
  on_station([job("summary"), once("mail", ["summary", "beacon"]), once("beacon")], () => {
    move_clock(5h)
    outcome = run_command("run --for 5m")
    expect outcome.exit_code == 3 and outcome.stderr.contains("held")
    expect outcome.stdout == done("beacon", 1980, 2020)
  })
}

test "a later `from` releases a job, unless the progress is damaged" {
  late = [job("summary", from: 2020), job("survey", from: 2020)]
  on_station(late + [once("prune", ["summary"]), once("mail", ["survey"])], () => {
    write_file(progress_file("summary"), `{"done_until":`)
    outcome = run_command("run --for 5m")
    expect outcome.exit_code == 1 and outcome.stderr.contains("damaged")
    expect outcome.stdout == done("mail", 1980, 2020)
  })
}

test "working toward prune leaves out the beacon and the mail" {
  needed = [once("prune", ["upload"]), job("upload", ["summary"]), job("summary")]
  on_station([once("beacon")] + needed + [job("mail", ["summary"])], () => {
    expect run_command("run --for 5m --only prune")
      == CommandResult { stdout: both(1980, 2000) + both(2000, 2020) + done("prune", 1980, 2020) }
  })
}

test "a cycle stops even the jobs that aren't in it" {
  cycle = [job("summary", ["prune"]), job("upload", ["summary"]), once("prune", ["upload"])]
  on_station([once("beacon")] + cycle, () => {
    outcome = run_command(each("run --for 5m", "run --for 5m --only beacon"))
    expect outcome.exit_code == 2 and outcome.stdout == ""
    expect outcome.stderr.ends_with("in a cycle: summary, prune, upload\n")
  })
}

fn skipped(name: Str, start: Int, end: Int) -> CommandResult {
  CommandResult { stdout: "{name}: skipped {start}-01-01T00:00:00Z to {end}-01-01T00:00:00Z\n" }
}

fn expect_refusal(command: Str, exit_code: Int, words: Str) {
  outcome = run_command(command)
  expect outcome.exit_code == exit_code and outcome.stdout == "" and outcome.stderr.contains(words)
}

fn with_failing_summary(scene: fn()) {
  on_station(chain().reversed(), () => {
    write_file(
      progress_file("summary"),
      `{"status": {"failed": "exited with 1"}, "attempts": 4, "turn": 4}`,
    )
    scene()
  })
}

test "skipping the bad period frees the whole chain" {
  with_failing_summary(() => {
    expect run_command("skip summary 1980-01-01T00:00:00Z") == skipped("summary", 1980, 2000)
    expect run_command("run --for 1m") == CommandResult {
      stdout: done("upload", 1980, 2000) + both(2000, 2020) + done("prune", 1980, 2020),
    }

    expect_refusal("skip summary 2020-01-01T00:00:00Z", 1, "not skipped")
  })
}

test "a short period that joins two schedules is skipped by itself" {
  on_station([once("beacon", from: 1985)], () => {
    write_file(
      progress_file("beacon"),
      `{"done_until": "2000-01-01T00:00:00Z", "status": "idle", "attempts": 0, "turn": 1}`,
    )
    expect run_command("skip beacon 2000-01-01T00:00:00Z") == skipped("beacon", 2000, 2005)
    expect run_command("run --for 1m") == CommandResult { stdout: done("beacon", 2005, 2025) }
  })
}

test "the middle of a period, a misspelled job and a jump each stop a skip" {
  with_failing_summary(() => {
    expect_refusal("skip summary 1990-01-01T00:00:00Z", 1, "not skipped")
    expect_refusal("skip sumary 1980-01-01T00:00:00Z", 2, "sumary")
    move_clock(5h)
    expect_refusal("skip summary 1980-01-01T00:00:00Z", 3, "confirm")
  })
}

fn with_summary_done_until(done_until: Str, scene: fn()) {
  on_station([job("summary"), once("prune", ["summary"]), once("beacon")], () => {
    write_file(
      progress_file("summary"),
      `{"status": "idle", "attempts": 0, "turn": 1, "done_until": ` + done_until + "}",
    )
    scene()
  })
}

test "a job with a number in `done_until` runs nothing, releases nothing and can't be skipped" {
  with_summary_done_until(each("946684800", "946684800000", "1799366400", "0", "-1.5e3"), () => {
    outcome = run_command("run --for 1m")
    expect outcome.exit_code == 1 and outcome.stderr.contains("damaged")
    expect outcome.stdout == done("beacon", 1980, 2020)
    expect_refusal("skip summary 1980-01-01T00:00:00Z", 1, "not skipped")
  })
}

test "a time in `done_until` is believed, and null starts the job at `from`" {
  (done_until, first) = each((`"2000-01-01T00:00:00Z"`, 2000), ("null", 1980))
  with_summary_done_until(done_until, () => {
    again = if first == 1980 { done("summary", 1980, 2000) } else { "" }
    expect run_command("run --for 1m") == CommandResult {
      stdout: done("beacon", 1980, 2020)
        + again
        + done("summary", 2000, 2020)
        + done("prune", 1980, 2020),
    }
  })
}

const unconfirmed = """
  The clock has never been confirmed, so no job runs.
  Set the clock if it's wrong, then run `chores confirm TIME` with the real time.


  """

test "a period's start and end are printed with their fraction of a second" {
  overdue = Entry { ..job("summary"), from: "1980-01-01T00:00:00.5Z" }
  not_due = Entry { ..job("survey"), from: "2030-01-01T00:00:00.25Z" }
  on_new_station([overdue, not_due], () => {
    listing = """
      JOB      OWED  SINCE                   NEEDS  STATUS
      summary     2  1980-01-01T00:00:00.5Z    30s  held
      survey      0  -                           -  next due 2050-01-01T00:00:00.25Z

      """
    expect run_command("report") == CommandResult { exit_code: 3, stdout: unconfirmed + listing }

    expect run_command("confirm 2027-03-01T09:00:00Z").exit_code == 0
    expect run_command("skip summary 1980-01-01T00:00:00.5Z") == CommandResult {
      stdout: "summary: skipped 1980-01-01T00:00:00.5Z to 2000-01-01T00:00:00.5Z\n",
    }

    expect run_command("run --for 1m") == CommandResult {
      stdout: "summary: done 2000-01-01T00:00:00.5Z to 2020-01-01T00:00:00.5Z\n",
    }
  })
}

test "NEEDS is the true sum, even if no Duration could hold it" {
  on_new_station([Entry { ..job("summary"), time_limit: "10000000d" }], () => {
    listing = """
      JOB      OWED  SINCE                     NEEDS  STATUS
      summary     2  1980-01-01T00:00:00Z  20000000d  held

      """
    expect run_command("report") == CommandResult { exit_code: 3, stdout: unconfirmed + listing }
  })
}
