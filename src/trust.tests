const day = 24h
const start = Moment.from_seconds(1_800_000_000)

// The clock was confirmed at `start`, an hour into boot "a".
fn confirmed() -> Anchor {
  Anchor { boot_id: "a", uptime: 1h, awake: 1h, counted: start }
}

fn Anchor.sees(
  edit self,
  boot_id: Str,
  uptime: Duration,
  since_start: Duration,
  asleep: Duration = 0s,
) -> Verdict {
  reading = Reading { boot_id, uptime, awake: uptime - asleep, clock: start + since_start }
  @judge(reading, Allowance.for_shutdown_or_sleep(day * 3)).verdict
}

test "a confirmation has to agree with the clock" {
  reading = Reading { boot_id: "a", uptime: 1h, awake: 1h, clock: start }
  expect confirm(reading, start + each(-5m, 0s, 5m)) == confirmed()
  expect confirm(reading, start + each(-301s, 301s)) is none
}

test "within a boot, the clock has to keep pace with uptime" {
  var anchor = confirmed()
  expect anchor.sees("a", 1h, 5m) == :trusted
  expect anchor.sees("a", 1h, 301s) == :ahead
  expect anchor.sees("a", 1h, -5m) == :trusted
  expect anchor.sees("a", 1h, -301s) == :behind
  expect anchor.sees("a", day * 400 + 1h, day * 400) == :trusted
}

test "small steps add up to a jump" {
  var anchor = confirmed()
  expect anchor.sees("a", 2h, 1h + 4m) == :trusted
  expect anchor.sees("a", 3h, 2h + 8m) == :ahead
}

test "a short shutdown is believed, but explains nothing after that" {
  var anchor = confirmed()
  expect anchor.sees("b", 2h, day * 2) == :trusted
  expect anchor.sees("b", 3h, day * 2 + 1h) == :trusted
  expect anchor.sees("b", 3h, day * 2 + 2h) == :ahead
}

test "the new boot's uptime doesn't count as time switched off" {
  var anchor = confirmed()
  (excess, expected) = each((5m, Verdict.trusted), (301s, Verdict.ahead))
  expect anchor.sees("b", day * 10, day * 13 + excess) == expected
}

test "neither waiting nor a reboot confirms a jump" {
  var anchor = confirmed()
  expect anchor.sees("a", 1h, day) == :ahead
  expect anchor.sees("a", day * 30 + 1h, day * 31) == :ahead
  expect anchor.sees("b", 1m, day * 31 + 2m) == :ahead
  expect anchor.sees("c", 1m, day * -9000) == :behind
  expect anchor.sees("d", 1m, day * 31 + 9m) == :ahead
}

test "once a jump is put right, the next shutdown is believed" {
  var anchor = confirmed()
  expect anchor.sees("a", 1h, day) == :ahead
  expect anchor.sees("a", 2h, 1h) == :trusted
  expect anchor.sees("b", 1m, day) == :trusted
}

test "a machine that wakes in the past is trusted only once it's at the counted time" {
  var anchor = confirmed()
  expect anchor.sees("b", 1m, day * -9000) == :behind
  expect anchor.sees("b", 2m, each(day, 2m + 301s)) == :ahead
  expect anchor.sees("b", 3m, 3m + 5m) == :trusted
  expect anchor.sees("c", 1m, day) == :trusted
}

test "a machine that wakes in the future is trusted only once it's put all the way back" {
  var anchor = confirmed()
  expect anchor.sees("b", 1m, day * 9000) == :ahead
  expect anchor.sees("b", 2m, day) == :ahead
  expect anchor.sees("b", 3m, 3m) == :trusted
}

test "uptime is counted across boots while the clock is wrong" {
  var anchor = confirmed()
  for boot_id in ["b", "c", "d"] { expect anchor.sees(boot_id, 2h, day * -9000) == :behind }
  expect anchor.counted == start + 6h
}

test "a sleep counts up to the longest shutdown plus 5 minutes, before or after a reboot" {
  var anchor = confirmed()
  (boot_id, awake) = each(("a", 1h), ("b", 0s))
  (asleep, expected) = each((day * 3 + 5m, Verdict.trusted), (day * 3 + 5m + 1us, Verdict.ahead))
  expect anchor.sees(boot_id, awake + asleep, asleep, asleep) == expected
  expect anchor.counted == if expected is :trusted { start + asleep } else { start }
}

test "a short sleep excuses no other lead, and isn't added to those after the check" {
  var anchor = confirmed()
  expect anchor.sees("a", day * 2 + 1h, day * 2, asleep: day * 2) == :trusted
  expect anchor.sees("a", day * 4 + 1h, day * 4, asleep: day * 4) == :trusted
  expect anchor.sees("a", day * 5 + 1h, day * 5 + 301s, asleep: day * 5) == :ahead
}

test "no shutdown explains what's left of a long sleep's lead" {
  var anchor = confirmed()
  expect anchor.sees("b", day * 4, day * 2, asleep: day * 4) == :ahead
}

test "a record that doesn't say how long the machine was awake takes it all for a sleep" {
  var anchor = Anchor { ..confirmed(), awake: none }
  (later, expected) = each((day * 3, Verdict.trusted), (day * 4, Verdict.ahead))
  expect anchor.sees("a", 1h + later, later) == expected
}
