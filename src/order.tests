import ./jobs { Prerequisite }
import ./schedule { Schedule }

fn job(name: Name, after: [Name]) -> Job {
  from = Moment.epoch()
  Job {
    name,
    schedule: Schedule { from, length: 1h, missed: :catch_up },
    time_limit: 1m,
    deletes: false,
    command: "true",
    after: after.map(other => Prerequisite { name: other, from }),
  }
}

test "a cycle is found, with only its own jobs" {
  expect find_cycle([job("a", ["a"])]) == ["a"]

  cycle = [job("b", ["e", "c"]), job("c", ["d"]), job("d", ["b"])]
  expect find_cycle([job("a", ["b"])] + cycle + [job("e", [])]) == ["b", "c", "d"]
}

test "two ways to the same job aren't a cycle" {
  expect find_cycle([job("a", ["b", "c"]), job("b", ["d"]), job("c", ["d"]), job("d", [])]) is none
}
