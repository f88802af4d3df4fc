import json
import server/scenarios {
  CommandResult, move_clock, run_command, set_disk_fault, start_command, wait, write_file,
}
import ./calls { pause_at_each_file_operation }
import ./decades { long_catch_up, long_run_once }
import ./entries { Entry, hourly, jobs_file, prune, summary, upload }
import ./layout { jobs_path, progress_file }
import ./station { Observer, Work, on_new_station, on_station, reboot }

with scenarios, Work = Observer {}

fn two_jobs() -> List<Entry> { [hourly("log", "catch_up"), hourly("sync", "run_once")] }

fn last_rows(exit_code: Int) -> List<Text> {
  outcome = run_command("report")
  expect outcome.exit_code == exit_code
  outcome.stdout.lines().last_items(2).map(line => line.words().list().join(" "))
}

test "lists what's owed, and runs nothing" {
  on_station(two_jobs(), () => {
    expect run_command("report") == CommandResult {
      stdout: """
        The clock says 2027-03-01T09:00:00Z, and is trusted.

        JOB   OWED  SINCE                 NEEDS  STATUS
        log      3  2027-03-01T06:00:00Z    45s  ready
        sync     3  2027-03-01T06:00:00Z    15s  ready

        """,
    }

    expect Work.runs.is_empty()
  })
}

test "shows a job that keeps failing, and one that's up to date" {
  on_station(two_jobs(), () => {
    Work.broken = Set.of(["log"])
    for _ in 0..2 { expect run_command("run --for 5m").exit_code == 1 }
    expect last_rows(0) == [
      "log 3 2027-03-01T06:00:00Z 45s ready; attempt 2 exited with 1",
      "sync 0 - - next due 2027-03-01T10:00:00Z",
    ]
  })
}

test "attempts are counted from the latest success" {
  on_station(two_jobs(), () => {
    expect run_command("run --for 15s").exit_code == 0
    Work.broken = Set.of(["log"])
    expect run_command("run --for 5m").exit_code == 1
    expect last_rows(0)[0] == "log 2 2027-03-01T07:00:00Z 30s ready; attempt 1 exited with 1"
  })
}

test "a job that finishes during the report isn't called interrupted" {
  on_station([hourly("sync", "run_once")], () => {
    _ = start_command("run --for 5m")
    wait(9s)
    (rows, _) = pause_at_each_file_operation(80, () => last_rows(0), _ => wait(2s))
    expect rows[1] is "sync 3 2027-03-01T06:00:00Z 15s running"
      | "sync 0 - - next due 2027-03-01T10:00:00Z"
  })
}

test "tells a running job from one that a power cut interrupted" {
  on_station(two_jobs(), () => {
    _ = start_command("run --for 5m")
    wait(5s)
    expect last_rows(0)[0] == "log 3 2027-03-01T06:00:00Z 45s running"
    reboot(1m)
    expect last_rows(0)[0] == "log 3 2027-03-01T06:00:00Z 45s ready; attempt 1 was interrupted"
  })
}

test "shows what a confirmation would release" {
  on_station(two_jobs(), () => {
    reboot(240h)
    expect run_command("report").stdout.starts_with(
      "The clock says 2027-03-11T09:00:00Z, but uptime only accounts for 2027-03-01T09:00:00Z."
    )
    expect last_rows(3)
      == ["log 243 2027-03-01T06:00:00Z 1h45s held", "sync 4 2027-03-01T06:00:00Z 15s ready"]
  })
}

test "what was owed is still listed when the machine wakes in the past" {
  on_station(two_jobs(), () => {
    reboot(24h * 365 * -57)
    expect last_rows(3)
      == ["log 3 2027-03-01T06:00:00Z 45s held", "sync 3 2027-03-01T06:00:00Z 15s ready"]
  })
}

test "every job is held before the first confirmation" {
  on_new_station(two_jobs(), () => {
    expect last_rows(3)
      == ["log 3 2027-03-01T06:00:00Z 45s held", "sync 3 2027-03-01T06:00:00Z 15s held"]
  })
}

test "goes on past a full disk and a damaged file" {
  on_station(two_jobs(), () => {
    write_file(progress_file("log"), "")
    set_disk_fault(:full)
    rows = last_rows(1)
    expect rows[0].starts_with("log ? ? ?") and rows[0].contains("is damaged")
    expect rows[1] == "sync 3 2027-03-01T06:00:00Z 15s held"
  })
}

// `upload` waits for `summary`, and `prune` for both.
fn chain() -> List<Entry> {
  [summary(), upload(), prune(["upload", "summary", "upload"])]
}

test "names just the jobs that keep back the oldest period, in the order of `after`" {
  on_station(chain(), () => {
    expect last_rows(0) == [
      "upload 3 2027-03-01T06:00:00Z 45s waiting for summary",
      "prune 3 2027-03-01T06:00:00Z 15s waiting for upload, summary",
    ]

    expect run_command("run --for 15s").exit_code == 0
    expect last_rows(0) == [
      "upload 3 2027-03-01T06:00:00Z 45s ready",
      "prune 3 2027-03-01T06:00:00Z 15s waiting for upload",
    ]

    // A job that can run in part is ready.
    expect run_command("run --for 15s").exit_code == 0
    expect last_rows(0) == [
      "upload 2 2027-03-01T07:00:00Z 30s waiting for summary",
      "prune 3 2027-03-01T06:00:00Z 15s ready",
    ]

    // And one that owes nothing isn't waiting.
    expect run_command("run --for 5m").exit_code == 0
    expect last_rows(0)[1] == "prune 0 - - next due 2027-03-01T10:00:00Z"
  })
}

test "a job that's held isn't called waiting" {
  on_new_station(chain(), () => {
    expect last_rows(3)
      == ["upload 3 2027-03-01T06:00:00Z 45s held", "prune 3 2027-03-01T06:00:00Z 15s held"]
  })
}

test "a job that's running isn't called waiting, and one that waits shows its last attempt" {
  on_station([hourly("upload", "catch_up")], () => {
    _ = start_command("run --for 5m")
    wait(5s)
    write_file(jobs_path, jobs_file(chain()))
    expect last_rows(0)[0] == "upload 3 2027-03-01T06:00:00Z 45s running"
    reboot(1m)
    expect last_rows(0)[0]
      == "upload 3 2027-03-01T06:00:00Z 45s waiting for summary; attempt 1 was interrupted"
  })
}

test "a job waits for one whose progress is damaged" {
  on_station(chain(), () => {
    expect run_command("run --for 30s").exit_code == 0
    write_file(progress_file("summary"), "")
    expect last_rows(1)[1] == "prune 3 2027-03-01T06:00:00Z 15s waiting for summary"
  })
}

test "the clock's own messages keep whole seconds" {
  on_station(two_jobs(), () => {
    move_clock(1h + 500ms)
    expect run_command("report").stdout.starts_with(
      "The clock says 2027-03-01T10:00:00Z, but uptime only accounts for 2027-03-01T09:00:00Z."
    )
    expect run_command("confirm 2027-03-01T09:00:00Z").stderr.contains("2027-03-01T10:00:00Z")
  })
}

// Any time before the station's first call, and any length of time that a jobs file may give.
type Past = Moment where it <= Moment.from_seconds(1_800_000_000)
type Span = Duration where it >= 1s

fn drawn_job(from: Past, period: Span, time_limit: Span) -> Entry {
  Entry {
    ..hourly("log", "catch_up"),
    from: "{from}",
    period: "{period.micros()}us",
    time_limit: "{time_limit.micros()}us",
  }
}

fn log_row() -> List<Text> { last_rows(0)[1].words().map(word => copy word) }

fn read_time(text: Str) -> Moment { json.decode<Moment>(json.quote(text)) }

test "every start and end that's printed is exact, and skip takes SINCE" (
  from: Past,
  period: Span,
) {
  on_station([drawn_job(from, period, 15s)], () => {
    row = log_row()
    if row[1] == "0" {
      expect read_time(row[6]) == from + period
      return
    }

    expect read_time(row[2]) == from
    skipped = run_command("skip -- log {row[2]}").stdout
    [_, "skipped", start, "to", end] = skipped.words().list() else panic("{row[2]} was refused")
    expect start == row[2] and read_time(end) == from + period
  })
}

test "NEEDS adds up any limits, to the second" (from: Past, period: Span, time_limit: Span) {
  on_station([drawn_job(from, period, time_limit)], () => {
    row = log_row()
    owed = row[1].to_int() else panic("not a count")
    if owed == 0 { return }

    var seconds = i128(0), number = i128(0)
    for character in row[3].chars {
      if character.to_digit(10) is some(digit) {
        number = number * 10 + digit
      } else {
        unit = match character {
          'd' => 86_400
          'h' => 3600
          'm' => 60
          else => 1
        }

        seconds += replace(edit number, 0) * unit
      }
    }

    expect seconds == i128(time_limit.micros()) * owed / 1_000_000
  })
}

const unconfirmed = """
  The clock has never been confirmed, so no job runs.
  Set the clock if it's wrong, then run `chores confirm TIME` with the real time.


  """

test "a job that's held still shows its last attempt" {
  sending = Entry { ..long_run_once("upload"), time_limit: "90s" }
  on_new_station([Entry { ..long_catch_up("summary"), time_limit: "5s" }, sending], () => {
    write_file(
      progress_file("summary"),
      `{"done_until": "2000-01-01T00:00:00Z", "status": {"failed": "exited with 7"}, `
        + `"attempts": 4, "turn": 5}`,
    )
    write_file(progress_file("upload"), `{"status": "started", "attempts": 2, "turn": 6}`)
    listing = """
      JOB      OWED  SINCE                 NEEDS  STATUS
      summary     1  2000-01-01T00:00:00Z     5s  held; attempt 4 exited with 7
      upload      2  1980-01-01T00:00:00Z  1m30s  held; attempt 2 was interrupted

      """
    expect run_command("report") == CommandResult { exit_code: 3, stdout: unconfirmed + listing }
  })
}

test "a period's start and end are printed with their fraction of a second" {
  overdue = Entry { ..long_catch_up("summary"), from: "1980-01-01T00:00:00.5Z" }
  not_due = Entry { ..long_catch_up("survey"), from: "2030-01-01T00:00:00.25Z" }
  on_new_station([overdue, not_due], () => {
    listing = """
      JOB      OWED  SINCE                   NEEDS  STATUS
      summary     2  1980-01-01T00:00:00.5Z    30s  held
      survey      0  -                           -  next due 2050-01-01T00:00:00.25Z

      """
    expect run_command("report") == CommandResult { exit_code: 3, stdout: unconfirmed + listing }

    expect run_command("confirm 2027-03-01T09:00:00Z").exit_code == 0
    expect run_command("skip summary 1980-01-01T00:00:00.5Z") == CommandResult {
      stdout: "summary: skipped 1980-01-01T00:00:00.5Z to 2000-01-01T00:00:00.5Z\n",
    }

    expect run_command("run --for 1m") == CommandResult {
      stdout: "summary: done 2000-01-01T00:00:00.5Z to 2020-01-01T00:00:00.5Z\n",
    }
  })
}

test "NEEDS is the true sum, even if no Duration could hold it" {
  on_new_station([Entry { ..long_catch_up("summary"), time_limit: "10000000d" }], () => {
    listing = """
      JOB      OWED  SINCE                     NEEDS  STATUS
      summary     2  1980-01-01T00:00:00Z  20000000d  held

      """
    expect run_command("report") == CommandResult { exit_code: 3, stdout: unconfirmed + listing }
  })
}
