// Generated sets of jobs that wait for one another, judged by a model of the rules. Times are whole
// hours of one day.
import server/scenarios { run_command, wait }
import ./entries { Entry, at_hour, hourly }
import ./station { Observer, Work, on_station }

with scenarios, Work = Observer {}

type Id = a | b | c | d
type Hour = Int where 2 <= it <= 9
type Hours = Int where 1 <= it <= 3

// `is_listed_early` moves the job up the jobs file.
data Draft { from: Hour, hours: Hours, runs_once: Bool, after: List<Id>, is_listed_early: Bool }

type Room = Int where 1 <= it <= 4

// A skip names an hour, or else the one that its job has reached.
data Skip { id: Id, hour: Hour? }
type Skips = List<Skip> where it.size <= 2

// A call follows some skips. It has room for so many commands, or else for all.
data Call { is_an_hour_later: Bool, skips: Skips = [], room: Room?, only: Id?, broken: Id? }
type Calls = List<Call> where it.size <= 4

data Chore { id: Id, draft: Draft, after: List<Id>, reached: Int }
type Model { chores: List<Chore>, now: Int = 9 }

// A job waits only for earlier letters, so that there's no cycle.
fn Model.new(drafts: [Draft]) -> Model {
  chores = Id.all.map(id => {
    draft = drafts[Int(id)]
    after = if id is :a {
      List<Id>()
    } else {
      draft.after.map(other => Id.all[Int(other) % Int(id)])
    }

    Chore { id, draft, after, reached: draft.from }
  })

  Model { chores }
}

fn Chore.entry(self) -> Entry {
  Entry {
    ..hourly(@id.name, if @draft.runs_once { "run_once" } else { "catch_up" }),
    from: at_hour(@draft.from),
    period: "{@draft.hours}h",
    after: @after.map(other => Text(other.name)),
  }
}

fn Model.behind(self, chore: Chore, end: Int) -> List<Id> {
  Set.of(chore.after).keys().filter(other => @chores[Int(other)].reached < end)
}

// Returns the end of each period that's owed.
fn Model.owed(self, chore: Chore) -> List<Int> {
  var ends = List<Int>(), end = chore.reached + chore.draft.hours
  while end <= @now {
    ends.push(end)
    end += chore.draft.hours
  }

  ends
}

// Returns where the job's next run would end, and whether it would be partial.
fn Model.next(self, id: Id) -> (Int, Bool)? {
  chore = @chores[Int(id)]
  owed = @owed(chore)
  released = owed.filter(end => @behind(chore, end).is_empty())
  if chore.draft.runs_once {
    (try released.last(), released.size < owed.size)
  } else {
    (try released.first(), false)
  }
}

fn Model.needs(self, goal: Id, id: Id) -> Bool {
  goal == id or @chores[Int(goal)].after.any(other => @needs(other, id))
}

fn Model.check_skip(edit self, skip: Skip) {
  chore = @chores[Int(skip.id)]
  start = skip.hour else chore.reached
  Work.runs = []
  outcome = run_command("skip {skip.id.name} {at_hour(start)}")
  expect Work.runs.is_empty()

  if start == chore.reached and @owed(chore).first() is some(end) {
    line = "{skip.id.name}: skipped {at_hour(start)} to {at_hour(end)}\n"
    expect outcome.exit_code == 0 and outcome.stdout == line
    @chores[Int(skip.id)].reached = end
  } else {
    expect outcome.exit_code == 1 and outcome.stderr.contains("not skipped")
  }
}

fn Model.check_call(edit self, call: Call) {
  Work.runs = []
  Work.broken = Set.of(Id.all.filter(id => call.broken == id).map(id => Text(id.name)))
  offer = call.room.map(room => 10s * room + 9s) else 1h
  only = call.only.map(goal => "--only {goal.name}") else ""
  outcome = run_command("run --for {offer} {only}")

  var open = Id.all.filter(id => @needs(call.only else id, id)), has_failed = false
  for line in Work.runs {
    id = Id.from_name(line[..1]) else panic("not a job")
    expect open.has(id)
    (end, is_partial) = @next(id) else panic("{line} had to wait")
    start = @chores[Int(id)].reached
    expect line == "{id.name} 03-01T{start.zero_pad(2)} 03-01T{end.zero_pad(2)}"
    if is_partial {
      expect open.all(other => @next(other) is not some((_, false)))
    }

    if call.broken == id {
      open.retain(other => other != id)
      has_failed = true
    } else {
      @chores[Int(id)].reached = end
    }
  }

  // It leaves only when its time is up or nothing more may start.
  expect call.room == Work.runs.size or open.all(id => @next(id) is none)
  expect outcome.exit_code == if has_failed { 1 } else { 0 }
  expect outcome.stderr.lines().size == if has_failed { 1 } else { 0 }
}

fn Model.check_report(self) {
  rows = run_command("report").stdout.lines().map(line => line.words().list().join(" "))
  for chore in @chores {
    row = rows.first_where(line => line.starts_with("{chore.id.name} ")) else panic("no row")
    words = row.cut(';').0.words().list()
    owed = @owed(chore)
    expect words[1].to_int() == owed.size

    oldest = owed.first() else continue
    behind = @behind(chore, oldest).map(other => other.name).join(", ")
    expect words[4..].join(" ") == if behind.is_empty() { "ready" } else { "waiting for {behind}" }
  }
}

test "the rules on waiting hold for any jobs and calls" (drafts: [Draft; 4], calls: Calls) {
  set_time_limit(120s)
  var model = Model(drafts)
  listed = model.chores.sorted_by(chore => not chore.draft.is_listed_early)
  on_station(listed.map(chore => chore.entry()), () => {
    for call in calls + [Call { is_an_hour_later: false, room: none, only: none, broken: none }] {
      if call.is_an_hour_later {
        wait(1h, jumps: 1)
        model.now += 1
      }

      for skip in call.skips { model.check_skip(skip) }
      model.check_report()
      model.check_call(call)
    }
  })
}
