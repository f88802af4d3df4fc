// What runs after a confirmation has been refused.
import server/scenarios {
  main_host, move_clock, read_file, run_command, start_command, wait, write_file,
}
import ./calls { clock, offer }
import ./entries { one_of_each }
import ./layout { anchor_file, refusal_file }
import ./station { Observer, Work, on_new_station, on_station, reboot }

with scenarios, Work = Observer {}

fn dispute_clock() {
  outcome = run_command("confirm 2026-01-02T00:00:00Z")
  expect outcome.exit_code == 1 and outcome.stdout == ""
  expect outcome.stderr.starts_with("chores: not confirmed")
}

fn confirm_clock() { expect run_command("confirm {clock()}").exit_code == 0 }

test "a date that was believed starts no catch-up or deletion once it's disputed" {
  on_station(one_of_each(), () => {
    reboot(48h)
    expect run_command("run --for 0s").exit_code == 0
    dispute_clock()
    expect offer(3) == ["sync 03-01T06 03-03T09"]
  })
}

test "nothing but a confirmation ends a dispute" {
  on_station(one_of_each(), () => {
    dispute_clock()
    expect offer(3) == ["sync 03-01T06 03-01T09"]
    wait(1h, jumps: 1)
    expect offer(3) == ["sync 03-01T09 03-01T10"]
    reboot(2h)
    expect offer(3) == ["sync 03-01T10 03-01T12"]
    for change in [-1h, 1h] {
      move_clock(change)
      expect offer(3).is_empty()
    }

    confirm_clock()
    reboot(2h)
    expect offer(0).has("prune 03-01T06 03-01T14")
  })
}

test "a caller that's at work finishes its command, and then starts only other jobs" {
  on_station(one_of_each(), () => {
    caller = start_command("run --for 5m")
    wait(5s)
    dispute_clock()
    expect caller.wait_for_exit(5m) == 3
    expect caller.stdout().starts_with("log: done") and caller.stderr().contains("refused")
    expect Work.runs == ["log 03-01T06 03-01T07", "sync 03-01T06 03-01T09"]
  })
}

test "run and report tell of a refusal, whatever else is known of the clock" {
  on_new_station(one_of_each(), () => {
    if each(true, false) { confirm_clock() }
    dispute_clock()
    move_clock(each(0s, -1h, 1h))

    ran = run_command("run --for 0s")
    expect ran.exit_code == 3 and ran.stderr.contains("refused")

    report = run_command("report")
    expect report.exit_code == 3 and report.stdout.contains("refused")
    expect not report.stdout.contains("trusted")
    expect report.stdout.lines().last_items(3)[..2].all(row => row.ends_with("held"))
  })
}

test "a refusal is remembered on a full disk" {
  on_station(one_of_each(), () => {
    room = main_host().edit_disk(disk => replace(edit disk.free_bytes, 0))
    dispute_clock()
    main_host().edit_disk(disk => { disk.free_bytes = room })
    expect offer(3) == ["sync 03-01T06 03-01T09"]
  })
}

test "a refusal is remembered while the record of the time is damaged" {
  on_station(one_of_each(), () => {
    record = read_file(anchor_file) else panic("it was confirmed")
    write_file(anchor_file, "")
    dispute_clock()
    write_file(anchor_file, record)
    expect offer(3) == ["sync 03-01T06 03-01T09"]
  })
}

test "a refusal that can't be saved says so" {
  on_station(one_of_each(), () => {
    main_host().edit_disk(disk => { disk.denied = [refusal_file] })
    outcome = run_command("confirm 2026-01-02T00:00:00Z")
    expect outcome.exit_code == 1 and outcome.stderr.starts_with("chores: not confirmed")
    expect outcome.stderr.contains("the refusal couldn't be saved")
  })
}

test "after a kill, a power cut or a bad disk, a refusal that was announced still stands" {
  set_time_limit(120s)
  on_station(one_of_each(), () => {
    told = simulate(() => run_command("confirm 2026-01-02T00:00:00Z")).stderr
    reboot(1m)
    if told.contains("not confirmed") and not told.contains("couldn't be saved") {
      expect offer(3) == ["sync 03-01T06 03-01T09"]
    }
  })
}

test "a write that fails can't part a refusal from the warning that it wasn't saved" {
  on_station(one_of_each(), () => {
    main_host().edit_disk(disk => { disk.denied = [refusal_file] })
    told = simulate(only: [:error], () => run_command("confirm 2026-01-02T00:00:00Z")).stderr
    expect told.contains("not confirmed") == told.contains("couldn't be saved")
  })
}

test "a time that can't be read holds nothing" {
  on_station(one_of_each(), () => {
    reboot(1h)
    outcome = run_command("confirm yesterday")
    expect outcome.exit_code == 2 and outcome.stderr.contains("TIME")
    expect offer(0).size == 6
  })
}
