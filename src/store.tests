import system { FakeDisk }
import ./schedule { Period }

with Fs, Disk, FileInfo, FileControl = FakeDisk.new()

fn state() -> Store { Store { folder: "state" } }

test "a claim keeps others from that job alone, until it's dropped" {
  first = state().try_claim("a")
  expect state().try_claim("a") is none
  expect state().try_claim("b") is not none
  expect first is not none

  _ = take first
  expect state().try_claim("a") is not none
}

test "progress reads back as it was saved" {
  var record = state().progress_of("a")
  record.complete(Period { start: Moment.epoch(), end: Moment.epoch() + 1h + 1us })
  record.start(7)
  record.note_failure("no signal")

  held = state().try_claim("a") else panic("nobody else has it")
  held.save(record)
  expect state().progress_of("a") == record
}

test "damaged progress isn't taken for a new job" {
  Fs.files["state/jobs/a/progress.json"] = each("", `{}`, `{"done_until":"2027-`).bytes
  expect state().progress_of("a") fails Damaged { .. }
}

test "reads the files that the first version saved" {
  record = json.decode_strict<Progress>(
    `{"done_until":"2027-01-08T05:38:49.000Z","status":"idle","attempts":0,"turn":3}`
  )
  expect record.done_until == Moment.from_seconds(1_799_386_729) and record.turn == 3

  // This was saved on waking far ahead, and its jump still stands.
  var anchor = json.decode_strict<Anchor>(
    `{"boot_id":"a","uptime":126.508735,"counted":"2027-01-08T05:38:50.334843Z",`
      + `"has_unmeasured_shutdown":true,"has_jumped":true}`
  )
  next_day = trust.Reading {
    boot_id: "a",
    uptime: 3m,
    awake: 3m,
    clock: Moment.from_seconds(1_799_473_129),
  }

  expect anchor.judge(next_day, Allowance.for_shutdown_or_sleep(72h)).verdict == :ahead
}
