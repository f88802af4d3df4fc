import ./schedule { Missed }
import ./trust { Verdict }

fn at(hour: Int) -> Moment { Moment.epoch() + 1h * hour }

// An hourly job is done until hour 10, and uptime says that it's hour 13.
fn next_end(missed: Missed, deletes: Bool, verdict: Verdict, clock: Int) -> Moment? {
  hourly = Schedule { from: at(0), length: 1h, missed }
  job = Job { name: "a", schedule: hourly, time_limit: 1m, deletes, command: "true" }
  judgment = Judgment { verdict, clock: at(clock), counted: at(13) }
  job.next_period(at(10), Finding { judgment, is_disputed: false })?.end
}

test "a clock that's ahead holds catch-up and deletion jobs" {
  expect next_end(:catch_up, each(false, true), :ahead, 9000) is none
  expect next_end(:run_once, true, :ahead, 9000) is none
}

test "a jump moves any other job on by just one period" {
  expect next_end(:run_once, false, :ahead, 9000) == at(14)
}

test "a clock that's behind allows catch-up and deletion only as far as it goes" {
  expect next_end(:catch_up, false, :behind, 1) is none
  expect next_end(:catch_up, false, :behind, 12) == at(11)
  expect next_end(:run_once, true, :behind, 1) is none
  expect next_end(:run_once, true, :behind, 12) == at(12)
}

test "any other job goes by uptime while the clock is behind" {
  expect next_end(:run_once, false, :behind, 1) == at(13)
}

// A 12-hourly job that's done until hour 0 waits for one that has reached this moment. It's
// hour 61.
fn end_after(missed: Missed, reached: Moment) -> Moment? {
  job = Job {
    name: "prune",
    schedule: Schedule { from: at(0), length: 12h, missed },
    time_limit: 1m,
    deletes: true,
    command: "true",
    after: [Prerequisite { name: "summary", from: at(-24) }],
  }

  var record = Progress.new()
  record.complete(Period { start: at(-24), end: reached })
  judgment = Judgment { verdict: :trusted, clock: at(61), counted: at(61) }
  finding = Finding { judgment, is_disputed: false }
  job.next_run(at(0), finding, Map.of_pairs([("summary", record)]))?.period.end
}

test "reaching the very end of a period is enough, and nothing less is" {
  missed = each(Missed.all)
  expect end_after(missed, at(12) - 1us) is none
  expect end_after(missed, at(12)) == at(12)
}

test "a job that waits keeps to its own periods, and to the clock" {
  expect end_after(:catch_up, at(48)) == at(12)
  expect end_after(:run_once, at(each(48, 59))) == at(48)
  expect end_after(:run_once, at(9000)) == at(60)
}
