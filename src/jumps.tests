// What runs when the machine is switched off, and when its clock jumps.
import server/scenarios { move_clock, run_command, start_command, wait, write_file }
import ./calls { expect_error, offer }
import ./entries { jobs_file, one_of_each }
import ./layout { anchor_file, jobs_path }
import ./station { Observer, Work, on_new_station, on_station, reboot, suspend }

with scenarios, Work = Observer {}

const year = 24h * 365

fn with_nothing_owed(scene: fn()) {
  on_station(one_of_each(), () => {
    expect offer(0).size == 5
    scene()
  })
}

test "nothing runs until the clock is first confirmed" {
  on_new_station(one_of_each(), () => { expect offer(3).is_empty() })
}

test "nothing is repeated when the clock moves back, even if that's confirmed" {
  with_nothing_owed(() => {
    if each(false, true) { reboot(-2h) } else { move_clock(-2h) }
    expect offer(3).is_empty()
    expect run_command("confirm 2027-03-01T07:00:00Z").exit_code == 0
    for _ in 0..3 {
      expect offer(0).is_empty()
      wait(1h, jumps: 1)
    }

    expect offer(0).sorted()
      == ["log 03-01T09 03-01T10", "prune 03-01T09 03-01T10", "sync 03-01T09 03-01T10"]
  })
}

test "a short shutdown is caught up without a confirmation" {
  with_nothing_owed(() => {
    reboot(2h)
    expect offer(0) == [
      "prune 03-01T09 03-01T11",
      "sync 03-01T09 03-01T11",
      "log 03-01T09 03-01T10",
      "log 03-01T10 03-01T11",
    ]
  })
}

test "a machine that had been on for a long time is trusted after a reboot" {
  with_nothing_owed(() => {
    wait(2h, jumps: 1)
    expect offer(0).size == 4
    reboot(1m)
    expect offer(0).is_empty()
  })
}

test "after a long shutdown, catch-up and deletion wait for a confirmation" {
  with_nothing_owed(() => {
    reboot(24h * 20)
    expect offer(3) == ["sync 03-01T09 03-01T10"]
    expect offer(3).is_empty()

    expect run_command("confirm 2027-03-21T09:00:00Z").exit_code == 0
    expect offer(0)[..3]
      == ["prune 03-01T09 03-21T09", "log 03-01T09 03-01T10", "sync 03-01T10 03-21T09"]
  })
}

test "after a sleep that seems to last a year, catch-up and deletion wait for a confirmation" {
  with_nothing_owed(() => {
    suspend(year)
    expect offer(3) == ["sync 03-01T09 03-01T10"]
    expect offer(3).is_empty()

    expect run_command("confirm 2028-02-29T09:00:00Z").exit_code == 0
    expect offer(0).has("prune 03-01T09 02-29T09")
  })
}

test "time awake needs no confirmation, however long, and nor does a short sleep after it" {
  with_nothing_owed(() => {
    if each(false, true) { reboot(1m) }
    wait(240h, jumps: 1)
    suspend(72h)
    expect offer(0).has("prune 03-01T09 03-14T09")
  })
}

test "a refused confirmation counts a short sleep, and leaves out a long one" {
  with_nothing_owed(() => {
    (length, end) = each((5h, "03-01T14"), (year, "03-01T10"))
    suspend(length)
    expect run_command("confirm 2027-03-01T09:00:00Z").exit_code == 1
    expect offer(3) == ["sync 03-01T09 {end}"]
  })
}

test "a refused confirmation that can't use the jobs file counts no sleep" {
  with_nothing_owed(() => {
    suspend(5h)
    expect run_command("--jobs none.json confirm 2027-03-01T09:00:00Z").exit_code == 1
    expect offer(3) == ["sync 03-01T09 03-01T10"]
  })
}

test "the jobs file says how long a shutdown may be" {
  with_nothing_owed(() => {
    // Both shutdowns would get the opposite verdict from the default of 3 days.
    (longest, shutdown, is_believed) = each(("1h", 2h, false), ("5d", 100h, true))
    write_file(jobs_path, jobs_file(one_of_each(), longest))
    reboot(shutdown)

    exit_code = if is_believed { 0 } else { 3 }
    if each(false, true) { expect run_command("report").exit_code == exit_code }
    expect offer(exit_code).has("log 03-01T09 03-01T10") == is_believed
  })
}

test "a reboot doesn't pass a jump off as a shutdown" {
  with_nothing_owed(() => {
    move_clock(5h)
    expect offer(3) == ["sync 03-01T09 03-01T10"]
    reboot(1m)
    expect offer(3).is_empty()
  })
}

test "a jump that's found on waking isn't released by losing some of its lead" {
  with_nothing_owed(() => {
    (lead, loss) = each((72h + 6m, 2m), (24h * 20, 24h * 18))
    reboot(lead)
    expect offer(3) == ["sync 03-01T09 03-01T10"]
    if each(false, true) { reboot(-loss) } else { move_clock(-loss) }
    expect offer(3).is_empty()
  })
}

test "no shutdown explains a lead once the clock has been found behind" {
  with_nothing_owed(() => {
    if each(true, false) { reboot(-10m) } else { move_clock(-10m) }
    expect run_command("report").exit_code == 3
    if each(false, true) { reboot(48h) } else { move_clock(48h) }
    expect offer(3) == ["sync 03-01T09 03-01T10"]

    expect run_command("confirm 2027-03-03T08:50:00Z").exit_code == 0
    expect offer(0).has("prune 03-01T09 03-03T08")
  })
}

test "a record that an older version saved on waking behind allows for no shutdown" {
  on_station(one_of_each(), () => {
    woke_behind = each(true, false)
    write_file(
      anchor_file,
      `{"boot_id": "earlier", "uptime": 60, "counted": "2027-03-01T07:00:00Z", `
        + `"has_unmeasured_shutdown": `
        + "{woke_behind}"
        + `, "has_jumped": false}`,
    )
    reboot(2h)
    if woke_behind {
      expect offer(3) == ["sync 03-01T06 03-01T08"]
      expect_error("run --for 1m", 3, "held")
    } else {
      expect offer(0).has("prune 03-01T06 03-01T11")
    }
  })
}

test "after a jump is put back or confirmed, an ordinary shutdown holds nothing" {
  with_nothing_owed(() => {
    move_clock(5h)
    expect offer(3) == ["sync 03-01T09 03-01T10"]
    if each(false, true) {
      expect run_command("confirm 2027-03-01T14:00:00Z").exit_code == 0
    } else {
      move_clock(-5h)
      expect offer(0).is_empty()
    }

    reboot(2h)
    expect offer(0).has("log 03-01T09 03-01T10")
  })
}

test "a visit to the wrong year does no lasting harm" {
  with_nothing_owed(() => {
    reboot(year * 70)
    expect offer(3) == ["sync 03-01T09 03-01T10"]
    move_clock(year * -70)
    wait(2h, jumps: 1)
    expect offer(0).sorted() == [
      "log 03-01T09 03-01T10",
      "log 03-01T10 03-01T11",
      "prune 03-01T09 03-01T11",
      "sync 03-01T10 03-01T11",
    ]
  })
}

test "with a dead clock battery, harmless jobs carry on by uptime" {
  with_nothing_owed(() => {
    reboot(year * -57)
    expect offer(3).is_empty()
    wait(1h, jumps: 1)
    expect offer(3) == ["sync 03-01T09 03-01T10"]
  })
}

test "a jump during one command holds the next" {
  on_station(one_of_each(), () => {
    caller = start_command("run --for 5m")
    wait(5s)
    move_clock(year)
    expect caller.wait_for_exit(5m) == 3
    expect Work.runs == ["log 03-01T06 03-01T07", "sync 03-01T06 03-01T10"]
  })
}

test "a jump is remembered by a confirmation that's refused" {
  with_nothing_owed(() => {
    if each(false, true) { reboot(48h) } else { move_clock(48h) }
    expect run_command("confirm 2027-03-01T09:00:00Z").exit_code == 1
    reboot(1m)
    expect offer(3) == ["sync 03-01T09 03-01T10"]
  })
}

test "a jump during a command is remembered by a caller that a shutdown stops" {
  on_station(one_of_each(), () => {
    caller = start_command("run --for 5m")
    wait(5s)
    move_clock(48h)
    caller.signal(:term)
    expect caller.wait_for_exit(5s) == 143
    reboot(1m)
    expect offer(3) == ["sync 03-01T06 03-01T10"]
  })
}
