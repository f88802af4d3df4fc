// A field's name, and its value in JSON, or none to leave it out.
type Field = (Str, Str?)

// Writes an entry for the jobs file, with some of its fields changed or added.
fn prune(changes: [Field] = []) -> Text {
  usual: List<Field> = [
    ("name", `"prune"`),
    ("from", `"1970-01-01T06:00:00+05:00"`),
    ("period", `"7d"`),
    ("missed", `"run_once"`),
    ("deletes", "true"),
    ("time_limit", `"1m30s"`),
    ("command", `"rm old"`),
  ]

  var fields = Map<Text, Text>()
  for (name, value) in usual + changes {
    if value is some(given) { fields[name] = given } else { fields.retain((key, _) => key != name) }
  }

  "\{" + fields.map((name, value) => "\"{name}\": {value}").join(", ") + "}"
}

fn listing(entries: Str) -> Text { `{"jobs": [` + entries + "]}" }

fn problem_with(entries: Str) -> Text {
  _ = parse(listing(entries)) catch e { return "{e}" }
  "accepted"
}

test "reads a job" {
  weekly = Schedule { from: Moment.epoch() + 1h, length: 168h, missed: :run_once }
  job = Job { name: "prune", schedule: weekly, time_limit: 90s, deletes: true, command: "rm old" }
  expect parse(listing(prune())) == Config { longest_shutdown: 72h, jobs: [job] }
}

test "reads the longest shutdown" {
  expect parse(`{"longest_shutdown": "12h", "jobs": []}`).longest_shutdown == 12h
}

test "a mistake is refused, and its field is named" {
  mistake: Field = each(
    ("name", `"../prune"`),
    ("name", `""`),
    ("from", `"1970-01-01T06:00:00"`),
    ("period", `"0s"`),
    ("period", `"weekly"`),
    ("missed", `"never"`),
    ("deletes", none),
    ("time_limit", `"-1m"`),
    ("command", `" "`),
    ("command", `"rm\u0000old"`),
  )
  expect problem_with(prune([mistake])).contains(mistake.0)
}

test "two jobs can't share a name" {
  expect problem_with("{prune()}, {prune()}").contains("can't have two jobs of one name")
}

test "an unknown field is refused, and its place is given" {
  expect problem_with(prune([("user", `"root"`)]))
    == `"jobs[0]": line 1: the name at column 165 isn't allowed here`
}

// Each pair is a job's name and what's inside its `after`.
fn waiting(entries: [(Str, Str)]) -> Text {
  entries.map(((name, after)) => prune([("name", "\"{name}\""), ("after", "[{after}]")])).join(",")
}

test "a job waits for others wherever they're listed, and a repeated name counts once" {
  entries = waiting([("a", ""), ("b", `"prune", "a", "prune"`)])
  later = prune([("from", `"1970-01-01T09:00:00+05:00"`)])
  parsed = parse(listing("{entries}, {later}"))
  expect parsed.jobs[0].after.is_empty()
  expect parsed.jobs[1].after == [
    Prerequisite { name: "prune", from: Moment.epoch() + 4h },
    Prerequisite { name: "a", from: Moment.epoch() + 1h },
  ]
}

test "an unknown name in `after` is given" {
  name = each("sumary", "A", "../a", "")
  expect problem_with(waiting([("a", ""), ("b", "\"a\", \"{name}\"")]))
    == "b waits for \"{name}\", but no job has that name"
}

test "a cycle is refused, with its jobs" {
  expect problem_with(waiting([("a", `"b"`), ("b", `"a"`), ("c", `"a"`)]))
    == "these jobs wait for themselves, in a cycle: a, b"
}
