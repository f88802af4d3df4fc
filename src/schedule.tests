fn at(hour: Int) -> Moment { Moment.epoch() + 1h * hour }
fn hours(start: Int, end: Int) -> Period { Period { start: at(start), end: at(end) } }
fn daily(missed: Missed) -> Schedule { Schedule { from: at(6), length: 24h, missed } }

test "a period is owed from the instant that it ends" {
  schedule = daily(each(Missed.all))
  expect schedule.next_owed(none, at(-100)) is none
  expect schedule.next_owed(none, at(30) - 1us) is none
  expect schedule.next_owed(none, at(30)) == hours(6, 30)
}

test "a catch-up job takes the oldest period, and a run-once job takes them all" {
  expect daily(:catch_up).next_owed(at(30), at(110)) == hours(30, 54)
  expect daily(:run_once).next_owed(at(30), at(110)) == hours(30, 102)
}

test "nothing is owed when the clock moves back" {
  expect daily(each(Missed.all)).next_owed(at(102), at(each(0, 30, 101, 102))) is none
}

test "after a change of schedule, a short period joins the old one to the new" {
  expect daily(:catch_up).next_owed(at(40), at(110)) == hours(40, 54)
}

test "a later `from` gives up the periods before it" {
  expect daily(:catch_up).next_owed(at(-42), at(110)) == hours(6, 30)
}

test "matches a walk through every hour" (from: u8, step: u8, done: u8?, now: u8) {
  length = Int(step) % 30 + 1
  schedule = Schedule { from: at(from), length: 1h * length, missed: :catch_up }

  var expected = List<Period>(), start = Int(max(from, done else 0))
  for hour in 0..=Int(now) {
    if hour > start and (hour - from) % length == 0 {
      expected.push(hours(start, hour))
      start = hour
    }
  }

  var done_until = done.map(hour => at(hour))
  expect schedule.count_owed(done_until, at(now)) == expected.size
  for period in expected {
    expect schedule.next_owed(done_until, at(now)) == period
    done_until = period.end
  }

  expect schedule.next_owed(done_until, at(now)) is none
}
