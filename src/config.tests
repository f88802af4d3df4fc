const prune = `{"name": "prune", "from": "1970-01-01T06:00:00+05:00", "period": "7d", `
  + `"missed": "run_once", "deletes": true, "time_limit": "1m30s", "command": "rm old"}`

fn listing(entries: Str) -> Text { `{"jobs": [` + entries + "]}" }

fn problem_with(entries: Str) -> Text {
  _ = parse(listing(entries)) catch e { return "{e}" }
  "accepted"
}

test "reads a job" {
  weekly = Schedule { from: Moment.epoch() + 1h, length: 168h, missed: :run_once }
  job = Job { name: "prune", schedule: weekly, time_limit: 90s, deletes: true, command: "rm old" }
  expect parse(listing(prune)) == Config { longest_shutdown: 72h, jobs: [job] }
}

test "reads the longest shutdown" {
  expect parse(`{"longest_shutdown": "12h", "jobs": []}`).longest_shutdown == 12h
}

test "a mistake is refused, and its field is named" {
  (right, wrong, field) = each(
    ("prune", "../prune", "name"),
    ("prune", "", "name"),
    ("+05:00", "", "from"),
    ("7d", "0s", "period"),
    ("7d", "weekly", "period"),
    ("run_once", "never", "missed"),
    (`"deletes": true,`, "", "deletes"),
    ("1m30s", "-1m", "time_limit"),
    ("rm old", " ", "command"),
    ("rm old", `rm\u0000old`, "command"),
  )
  expect problem_with(prune.replace(right, wrong)).contains(field)
}

test "two jobs can't share a name" {
  expect problem_with("{prune}, {prune}").contains("can't have two jobs of one name")
}

test "an unknown field is refused, and its place is given" {
  expect problem_with(prune.replace(`"deletes"`, `"user": "root", "deletes"`))
    == `"jobs[0]": line 1: the name at column 104 isn't allowed here`
}

// Each pair is a job's name and what's inside its `after`.
fn waiting(entries: [(Str, Str)]) -> Text {
  entries
    .map(((name, after)) => { prune.replace(`"prune"`, "\"{name}\", \"after\": [{after}]") })
    .join(",")
}

test "a job waits for others wherever they're listed, and a repeated name counts once" {
  entries = waiting([("a", ""), ("b", `"prune", "a", "prune"`)])
  parsed = parse(listing("{entries}, {prune.replace("T06", "T09")}"))
  expect parsed.jobs[0].after.is_empty()
  expect parsed.jobs[1].after == [
    Prerequisite { name: "prune", from: Moment.epoch() + 4h },
    Prerequisite { name: "a", from: Moment.epoch() + 1h },
  ]
}

test "an unknown name in `after` is given" {
  name = each("sumary", "A", "../a", "")
  expect problem_with(waiting([("a", ""), ("b", "\"a\", \"{name}\"")]))
    == "b waits for \"{name}\", but no job has that name"
}
