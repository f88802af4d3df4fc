// Giving up a period.
import sim
import tasks
import server/scenarios {
  CommandResult, main_host, move_clock, read_file, run_command, start_command, wait, write_file,
}
import ./calls { expect_error, pause_at_each_file_operation, runs }
import ./decades { both_done, done, long_chain, long_run_once }
import ./entries { Entry, hourly, jobs_file, summary, upload }
import ./layout { anchor_file, jobs_path, log_file, progress_file }
import ./station { Observer, Work, on_new_station, on_station, reboot }

with scenarios, Work = Observer {}

const skip_first = "skip summary 2027-03-01T06:00:00Z"
const first_skipped = "summary: skipped 2027-03-01T06:00:00Z to 2027-03-01T07:00:00Z\n"
const all_runs: List<Text> = ["summary 06 07", "summary 07 08", "summary 08 09"]

fn last_row() -> Text {
  run_command("report").stdout.lines().last_items(1)[0].words().list().join(" ")
}

fn not_skipped(why: Str) -> CommandResult {
  CommandResult { exit_code: 1, stderr: "chores: summary: not skipped: {why}\n" }
}

fn oldest_is(start: Str) -> CommandResult {
  not_skipped("only the oldest owed period can be given up, and that starts at {start}")
}

test "a skip starts nothing, releases those that wait, and lets the job go on" {
  on_station([summary(), upload()], () => {
    expect run_command(each(skip_first, "skip summary 2027-03-01T19:00:00+13:00"))
      == CommandResult { stdout: first_skipped }
    expect Work.runs.is_empty()

    Work.broken = Set.of(["summary"])
    expect run_command("run --for 5m").exit_code == 1
    expect runs() == ["summary 07 08", "upload 06 07"]
  })
}

test "a run-once job loses just one period" {
  on_station([hourly("summary", "run_once")], () => {
    expect run_command(skip_first) == CommandResult { stdout: first_skipped }
    expect run_command("run --for 5m").exit_code == 0
    expect runs() == ["summary 07 09"]
  })
}

test "a job that's waiting can be skipped, and waits on for its next period" {
  on_station([summary(), upload()], () => {
    if each(false, true) { write_file(progress_file("summary"), "") }
    expect run_command("skip upload 2027-03-01T06:00:00Z").exit_code == 0
    expect last_row() == "upload 2 2027-03-01T07:00:00Z 30s waiting for summary"
  })
}

test "the period and its attempts leave the report, and the turn and the log stay" {
  on_station([summary()], () => {
    status = each(`{"failed":"exited with 1"}`, `"started"`)
    write_file(progress_file("summary"), `{"attempts":4,"turn":7,"status":` + status + "}")
    write_file(log_file("summary"), "no readings")
    expect last_row().contains("attempt 4")

    expect run_command(skip_first).exit_code == 0
    expect last_row() == "summary 2 2027-03-01T07:00:00Z 30s ready"
    expect read_file(progress_file("summary")) is some(saved)
      and saved.contains(`"attempts":0,"turn":7`)
    expect read_file(log_file("summary")) == "no readings"
  })
}

test "nothing is skipped for any time but the start of the oldest owed period" {
  on_station([hourly("summary", each("catch_up", "run_once"))], () => {
    at = each("05:00:00", "06:00:00.000001", "06:30:00", "07:00:00", "08:00:00", "09:00:00")
    expect run_command("skip summary 2027-03-01T{at}Z") == oldest_is("2027-03-01T06:00:00Z")
    expect read_file(progress_file("summary")) is none
  })
}

test "a skip that's repeated gives up no second period" {
  on_station([summary()], () => {
    expect run_command(skip_first).exit_code == 0
    saved = read_file(progress_file("summary"))
    expect run_command(skip_first) == oldest_is("2027-03-01T07:00:00Z")
    expect read_file(progress_file("summary")) == saved
  })
}

test "a period can't be skipped until it has ended" {
  on_station([Entry { ..summary(), period: "3h1m" }], () => {
    expect run_command(skip_first) == not_skipped("the job owes no period")
    wait(1m)
    expect run_command(skip_first).exit_code == 0
  })
}

test "a skip of the wrong period gives the right start exactly, so that it can be copied" {
  on_station([Entry { ..summary(), from: "2027-03-01T06:00:00.125Z" }], () => {
    expect run_command(skip_first) == oldest_is("2027-03-01T06:00:00.125Z")
    expect run_command("skip summary 2027-03-01T06:00:00.125Z").exit_code == 0
  })
}

test "a job that's running isn't skipped, and its command goes on" {
  on_station([summary()], () => {
    caller = start_command("run --for 15s")
    wait(1s)
    expect run_command(skip_first) == not_skipped("another caller is working on the job")
    expect caller.wait_for_exit(1m) == 0 and caller.stdout().starts_with("summary: done")
  })
}

test "a clock that needs attention gets run's message, even if the progress is damaged" {
  on_new_station([summary()], () => {
    trouble = each("unconfirmed", "ahead", "behind", "disputed")
    if trouble != "unconfirmed" { _ = run_command("confirm 2027-03-01T09:00:00Z") }
    if trouble == "ahead" { move_clock(5h) }
    if trouble == "behind" { move_clock(-1h) }
    if trouble == "disputed" { _ = run_command("confirm 2027-03-01T08:00:00Z") }
    message = run_command("run --for 0s").stderr

    if each(false, true) { write_file(progress_file("summary"), "") }
    saved = read_file(progress_file("summary"))
    expect run_command(skip_first) == CommandResult { exit_code: 3, stderr: message }
    expect read_file(progress_file("summary")) == saved
  })
}

test "a jump that only a skip has seen doesn't pass for a shutdown" {
  on_station([summary()], () => {
    has_jumped = each(false, true)
    if has_jumped { move_clock(5h) }
    _ = run_command("skip summary 2000-01-01T00:00:00Z")
    reboot(1h)
    expect run_command(skip_first).exit_code == if has_jumped { 3 } else { 0 }
  })
}

test "damaged state is left as it is" {
  on_station([summary()], () => {
    file = each(progress_file("summary"), anchor_file)
    write_file(file, "[")
    outcome = run_command(skip_first)
    expect outcome.exit_code == 1 and outcome.stdout == ""
    expect outcome.stderr.contains("not skipped") and outcome.stderr.contains("is damaged")
    expect read_file(file) == "["
  })
}

test "an unknown job, an unreadable time or a mistake in the jobs exits with 2" {
  on_station([summary()], () => {
    expect run_command("skip sumary 2027-03-01T06:00:00Z") == CommandResult {
      exit_code: 2,
      stderr: "chores: /etc/chores.json has no job named \"sumary\"\n",
    }

    expect run_command("skip summary yesterday").exit_code == 2
    write_file(jobs_path, jobs_file([Entry { ..summary(), after: ["upload"] }, upload()]))
    expect run_command(skip_first).exit_code == 2
    expect read_file(progress_file("summary")) is none
  })
}

test "however skips and callers interleave, a period is run or skipped, and just once" {
  set_time_limit(120s)
  on_station([summary()], () => {
    commands: List<Text> = [skip_first, "run --for 1h", skip_first, "run --for 1h"]
    outcomes = simulate(only: [], () => tasks.map_index(4, at => run_command(commands[at])))
    expect run_command("run --for 1h").exit_code == 0

    skips = outcomes.count(outcome => outcome.stdout == first_skipped)
    expect skips <= 1 and runs() == all_runs[skips..]
  })
}

test "wherever a skip and a caller overtake one another, just one of them gets the period" {
  set_time_limit(120s)
  on_station([summary()], () => {
    (slow, quick) = each((skip_first, "run --for 15s"), ("run --for 15s", skip_first))
    (first, second) =
      pause_at_each_file_operation(200, () => run_command(slow), _ => run_command(quick))

    expect run_command("run --for 5m").exit_code == 0
    was_skipped = first.stdout == first_skipped or second?.stdout == first_skipped
    expect runs() == all_runs[if was_skipped { 1 } else { 0 }..]
  })
}

test "after a kill, a power cut or a bad disk, a skip that was announced still stands" {
  set_time_limit(120s)
  on_station([summary()], () => {
    told = simulate(() => run_command(skip_first)).stdout
    expect Work.runs.is_empty()

    reboot(1m)
    expect run_command("run --for 5m").exit_code == 0
    expect runs() == all_runs[1..] or (told == "" and runs() == all_runs)
  })
}

test "a skip outlasts a power cut, whatever a caller that was killed had left unsynced" {
  set_time_limit(120s)
  on_station([summary()], () => {
    _ = pause_at_each_file_operation(150, () => run_command(skip_first), id => sim.kill(id))

    again = run_command(skip_first)
    if again == oldest_is("2027-03-01T07:00:00Z") { return }
    expect again.stdout == first_skipped
    reboot(1m)
    expect run_command("run --for 5m").exit_code == 0
    expect runs() == all_runs[1..]
  })
}

// Skips the first period on a disk that `damage` has set to fail, and then mends the disk. Returns
// the outcome, and whether the period is gone.
fn skip_on_bad_disk(damage: concurrent fn(edit system.FakeDisk)) -> (CommandResult, Bool) {
  main_host().edit_disk(disk => damage(edit disk))
  outcome = run_command(skip_first)
  main_host().edit_disk(disk => {
    disk.failing_calls = []
    disk.syncs_before_failure = none
  })

  if outcome.stderr.starts_with("chores: /etc/chores.json:") {
    expect outcome.exit_code == 2
  } else if outcome.exit_code != 0 {
    expect outcome.exit_code == 1 and outcome.stdout == ""
    expect outcome.stderr.contains("not skipped")
  }

  (outcome, last_row().starts_with("summary 2 "))
}

test "whichever one call of the disk fails, the period is gone just if it says so" {
  on_station([summary()], () => {
    call = each(0..=200)
    (outcome, is_gone) = skip_on_bad_disk(disk => { disk.failing_calls = [call] })
    if call == 200 { expect outcome.exit_code == 0 }
    expect is_gone == (outcome.exit_code == 0)
  })
}

test "a disk that stops syncing can leave a skip unsafe, but never without a warning" {
  on_station([summary()], () => {
    syncs = each(0..=20)
    (outcome, is_gone) = skip_on_bad_disk(disk => { disk.syncs_before_failure = syncs })
    if syncs == 20 { expect outcome.exit_code == 0 }  // So no sync was left out.
    expect is_gone == (outcome.exit_code == 0 or outcome.stderr.contains("not skipped for certain"))
  })
}

fn skipped(name: Str, start: Int, end: Int) -> CommandResult {
  CommandResult { stdout: "{name}: skipped {start}-01-01T00:00:00Z to {end}-01-01T00:00:00Z\n" }
}

fn with_failing_summary(scene: fn()) {
  on_station(long_chain().reversed(), () => {
    write_file(
      progress_file("summary"),
      `{"status": {"failed": "exited with 1"}, "attempts": 4, "turn": 4}`,
    )
    scene()
  })
}

test "skipping the bad period frees the whole chain" {
  with_failing_summary(() => {
    expect run_command("skip summary 1980-01-01T00:00:00Z") == skipped("summary", 1980, 2000)
    expect run_command("run --for 1m") == CommandResult {
      stdout: done("upload", 1980, 2000) + both_done(2000, 2020) + done("prune", 1980, 2020),
    }

    expect_error("skip summary 2020-01-01T00:00:00Z", 1, "not skipped")
  })
}

test "a short period that joins two schedules is skipped by itself" {
  on_station([long_run_once("beacon", from: 1985)], () => {
    write_file(
      progress_file("beacon"),
      `{"done_until": "2000-01-01T00:00:00Z", "status": "idle", "attempts": 0, "turn": 1}`,
    )
    expect run_command("skip beacon 2000-01-01T00:00:00Z") == skipped("beacon", 2000, 2005)
    expect run_command("run --for 1m") == CommandResult { stdout: done("beacon", 2005, 2025) }
  })
}

test "the middle of a period, a misspelled job and a jump each stop a skip" {
  with_failing_summary(() => {
    expect_error("skip summary 1990-01-01T00:00:00Z", 1, "not skipped")
    expect_error("skip sumary 1980-01-01T00:00:00Z", 2, "sumary")
    move_clock(5h)
    expect_error("skip summary 1980-01-01T00:00:00Z", 3, "confirm")
  })
}
