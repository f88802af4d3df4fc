import ./schedule { Missed }
import ./trust { Verdict }

fn at(hour: Int) -> Moment { Moment.epoch() + 1h * hour }

// An hourly job is done until hour 10, and uptime says that it's hour 13.
fn next_end(missed: Missed, deletes: Bool, verdict: Verdict, clock: Int) -> Moment? {
  hourly = Schedule { from: at(0), length: 1h, missed }
  job = Job { name: "a", schedule: hourly, time_limit: 1m, deletes, command: "true" }
  judgment = Judgment { verdict, clock: at(clock), counted: at(13) }
  job.next_period(at(10), Finding { judgment, is_disputed: false })?.end
}

test "a clock that's ahead holds catch-up and deletion jobs" {
  expect next_end(:catch_up, each(false, true), :ahead, 9000) is none
  expect next_end(:run_once, true, :ahead, 9000) is none
}

test "a jump moves any other job on by just one period" {
  expect next_end(:run_once, false, :ahead, 9000) == at(14)
}

test "a clock that's behind allows catch-up and deletion only as far as it goes" {
  expect next_end(:catch_up, false, :behind, 1) is none
  expect next_end(:catch_up, false, :behind, 12) == at(11)
  expect next_end(:run_once, true, :behind, 1) is none
  expect next_end(:run_once, true, :behind, 12) == at(12)
}

test "any other job goes by uptime while the clock is behind" {
  expect next_end(:run_once, false, :behind, 1) == at(13)
}
