// What runs when the saved state is damaged, or has been edited by hand.
import json
import server/scenarios { CommandResult, run_command, write_file }
import ./calls { expect_error, offer }
import ./decades { done, long_catch_up, long_run_once }
import ./entries { hourly, one_of_each }
import ./layout { anchor_file, progress_file, work_folder }
import ./station { Observer, Work, on_station }

with scenarios, Work = Observer {}

test "a damaged record of the time stops everything, until a confirmation replaces it" {
  on_station(one_of_each(), () => {
    damaged = each("", `{"boot_id": "earlier", "uptime": 60, "counted": 1803891600}`)
    write_file(anchor_file, damaged)
    expect offer(1).is_empty()
    expect_error("run --for 1m", 1, "damaged")
    expect run_command("confirm 2027-03-01T09:00:00Z").exit_code == 0
    expect offer(0).size == 5
  })
}

test "a job whose folder can't be used is reported once, and doesn't stop the others" {
  on_station([hourly("log", "catch_up"), hourly("sync", "run_once")], () => {
    write_file(work_folder("log"), "not a folder")
    outcome = run_command("run --for {each(5m, 15s)}")
    expect outcome.exit_code == 1 and outcome.stderr.count("chores: log:") == 1
    expect Work.runs == ["sync 03-01T06 03-01T09"]
  })
}

test "a job whose progress is damaged doesn't start over, or stop the others" {
  on_station([hourly("log", "catch_up"), hourly("sync", "run_once")], () => {
    write_file(progress_file("log"), "")
    outcome = run_command("run --for 5m")
    expect outcome.exit_code == 1 and outcome.stderr.contains("is damaged")
    expect Work.runs == ["sync 03-01T06 03-01T09"]
  })
}

fn with_summary_done_until(done_until: Str, scene: fn()) {
  jobs = [long_catch_up("summary"), long_run_once("prune", ["summary"]), long_run_once("beacon")]
  on_station(jobs, () => {
    write_file(
      progress_file("summary"),
      `{"status": "idle", "attempts": 0, "turn": 1, "done_until": ` + done_until + "}",
    )
    scene()
  })
}

test "a job with a number in `done_until` runs nothing, releases nothing and can't be skipped" {
  with_summary_done_until(each("946684800", "946684800000", "1799366400", "0", "-1.5e3"), () => {
    outcome = run_command("run --for 1m")
    expect outcome.exit_code == 1 and outcome.stderr.contains("damaged")
    expect outcome.stdout == done("beacon", 1980, 2020)
    expect_error("skip summary 1980-01-01T00:00:00Z", 1, "not skipped")
  })
}

test "a time in `done_until` is believed, and null starts the job at `from`" {
  (done_until, first) = each((`"2000-01-01T00:00:00Z"`, 2000), ("null", 1980))
  with_summary_done_until(done_until, () => {
    again = if first == 1980 { done("summary", 1980, 2000) } else { "" }
    expect run_command("run --for 1m") == CommandResult {
      stdout: done("beacon", 1980, 2020)
        + again
        + done("summary", 2000, 2020)
        + done("prune", 1980, 2020),
    }
  })
}

fn write_counts(job: Str, attempts: Size, turn: Size) {
  record = json.object().put("status", "idle").put("attempts", attempts).put("turn", turn)
  write_file(progress_file(job), record.finish())
}

test "the largest counts stop no job" {
  on_station(one_of_each(), () => {
    largest = 72_057_594_037_927_936
    (attempts, turn) = each((largest, largest), (largest, 1), (0, largest))
    write_counts("prune", attempts, turn)
    expect run_command("run --for 5m").exit_code == 0
    expect Work.runs[..3]
      == ["log 03-01T06 03-01T07", "sync 03-01T06 03-01T09", "prune 03-01T06 03-01T09"]

    // What was saved can be read back.
    expect run_command("run --for 5m") == CommandResult {}
  })
}
