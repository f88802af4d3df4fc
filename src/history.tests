// Generated histories of the station, judged by a model of the rules in NOTES.md.
import time
import server/scenarios { move_clock, run_command, start_command, wait, write_file }
import ./calls { clock }
import ./entries { jobs_file, one_of_each }
import ./layout { jobs_path }
import ./station { Observer, Work, on_station, reboot, suspend }

with scenarios, Work = Observer {}

const longest_shutdown = 6h
const names: List<Text> = ["log", "prune", "sync"]

// These are whole hours, so the model can ignore the tolerance of 5 minutes.
table Change | by: Duration {
  far_back   | -9h
  back       | -2h
  forward    | 2h
  far_ahead  | 9h
}

// Two short sleeps add up to more than `longest_shutdown`.
table Sleep | length: Duration {
  short     | 4h
  long      | 9h
}

type Event =
  | nothing
  | idle
  | set_clock(Change)
  | shutdown(Change)
  | sleep(Sleep)
  | confirmation
  | refusal
  | fault
  | repair

// Each event may be followed by a call, or else nobody sees it until later.
type Call = nobody | report | run | run_until_power_cut | skip
type History = List<(Event, Call)> where it.size <= 10

type Model {
  // How much the clock has gained that no uptime accounts for.
  lead: Duration = 0s,
  // How long the machine has been on since its last call.
  unseen: Duration = 0s,
  // How much of that it has slept through.
  slept: Duration = 0s,
  is_after_shutdown: Bool = false,
  is_in_doubt: Bool = false,
  is_disputed: Bool = false,
  // The hour up to which each job has succeeded.
  done: Map<Text, Int> = Map.of(names, name => (copy name, 6)),
}

// Hours are counted from the start of March.
fn hour_of(at: Moment) -> Int { (at - parse_time("2027-03-01T00:00:00Z")) / 1h }
fn parse_time(text: Str) -> Moment { time.parse(text) else panic("not a time") }

fn Model.shut_down(edit self, clock_change: Duration) {
  reboot(clock_change)
  @lead += clock_change + replace(edit @unseen, 0s)
  @slept = 0s
  if not @is_in_doubt { @is_after_shutdown = true }
}

fn Model.trust_clock(edit self) { self = Model { done: @done, is_disputed: @is_disputed } }

fn Model.apply(edit self, event: Event) {
  match event {
    :nothing => {}
    :idle => {
      wait(1h, jumps: 1)
      @unseen += 1h
    }
    :set_clock(change) => {
      move_clock(change.by)
      @lead += change.by
    }
    :shutdown(change) => @shut_down(change.by)
    :sleep(sleep) => {
      suspend(sleep.length)
      @unseen += sleep.length
      @slept += sleep.length
    }
    :confirmation => {
      expect run_command("confirm {clock()}").exit_code == 0
      @is_disputed = false
      @trust_clock()
    }
    :refusal => {
      expect run_command("confirm {clock() - 1h}").exit_code == 1
      @is_disputed = true
      @is_after_shutdown = false
      _ = @look_at_clock()
    }
    :fault => Work.broken = Set.of(["log", "sync"])
    :repair => Work.broken = Set()
  }
}

// Returns whether a caller should trust the clock now, and whether it should find it ahead.
fn Model.look_at_clock(edit self) -> (Bool, Bool) {
  if @slept > longest_shutdown {
    @lead += @slept
    @is_after_shutdown = false
  }

  @unseen = 0s
  @slept = 0s
  is_ahead = @lead > if @is_after_shutdown { longest_shutdown } else { 0s }
  is_trusted = @lead >= 0s and not is_ahead
  if is_trusted {
    @trust_clock()
  } else {
    @is_in_doubt = true
    @is_after_shutdown = false
  }

  (is_trusted, is_ahead)
}

fn Model.check_runs(edit self, is_ahead: Bool, was_cut_short: Bool) {
  for line in Work.runs {
    [name, from, to] = line.words().list() else panic("not a run")
    start = hour_of(parse_time("2027-{from}:00:00Z"))
    end = hour_of(parse_time("2027-{to}:00:00Z"))

    // Nothing is repeated, left out or out of order.
    expect start == @done[name] and end > start
    if name == "log" { expect end == start + 1 }
    if name != "sync" {
      expect not is_ahead and not @is_disputed and end <= hour_of(clock())
    }

    if not was_cut_short and not Work.broken.has(name) { @done[name] = end }
  }
}

fn Model.check_report(self, report: Str, is_ahead: Bool) {
  by_clock = hour_of(clock())
  by_uptime = hour_of(clock() - @lead)
  for line in report.lines().last_items(names.size) {
    [name, owed, _, _, status, ..] = line.words().list() else panic("not a row")

    // A period that uptime shows to have ended is owed, whatever the clock says.
    ended = if is_ahead and name == "sync" { by_uptime + 1 } else { max(by_clock, by_uptime) }
    expect owed.to_int() == max(ended - @done[name], 0)

    must_wait = name != "sync" and (is_ahead or @is_disputed or by_clock <= @done[name])
    if owed != "0" {
      expect status.starts_with(if must_wait { "held" } else { "ready" })
    }
  }
}

// Tries to give up the next period of each job.
fn Model.check_skips(edit self, needs_attention: Bool) {
  for name in names {
    start = parse_time("2027-03-01T00:00:00Z") + 1h * @done[name]
    exit_code = if needs_attention { 3 } else if @done[name] < hour_of(clock()) { 0 } else { 1 }
    expect run_command("skip {name} {start}").exit_code == exit_code
    if exit_code == 0 { @done[name] += 1 }
  }

  expect Work.runs.is_empty()
}

fn Model.check(edit self, call: Call) {
  if call is :nobody { return }
  (is_trusted, is_ahead) = @look_at_clock()
  exit_code = if is_trusted and not @is_disputed { 0 } else { 3 }
  Work.runs = []
  match call {
    :nobody | :report => {
      outcome = run_command("report")
      expect outcome.exit_code == exit_code
      expect outcome.stdout.contains("refused") == @is_disputed
      @check_report(outcome.stdout, is_ahead)
    }
    :run => {
      began = hour_of(clock())
      outcome = run_command("run --for 1h")
      has_failed = Work.runs.any(line => Work.broken.has(line.cut(' ').0))
      expect outcome.exit_code == if has_failed { 1 } else { exit_code }
      expect outcome.stderr.contains("refused") == @is_disputed
      @check_runs(is_ahead, was_cut_short: false)

      // Running nothing would keep every rule, so the work also has to get done.
      if is_trusted {
        free = names.filter(name => name == "sync" or not @is_disputed)
        expect free.all(name => Work.broken.has(name) or @done[name] >= began)
      }
    }
    :run_until_power_cut => {
      _ = start_command("run --for 1h")
      wait(5s)
      @shut_down(0s)
      @check_runs(is_ahead, was_cut_short: true)
    }
    :skip => @check_skips(needs_attention: exit_code == 3)
  }
}

fn check_history(history: [(Event, Call)]) {
  on_station([], () => {
    write_file(jobs_path, jobs_file(one_of_each(), "{longest_shutdown}"))

    var model = Model {}
    for (event, call) in history {
      model.apply(event)
      model.check(call)
    }

    // Whatever has happened, a confirmation lets every job catch up.
    model.apply(:repair)
    model.apply(:confirmation)
    model.check(:run)
  })
}

test "the rules hold through any history of shutdowns, sleeps, jumps and faults" (
  history: History,
) {
  set_time_limit(120s)
  check_history(history)
}

test "the rules hold through any history that begins with a refusal" (history: History) {
  set_time_limit(120s)
  opening: History = [(:refusal, :nobody)]
  check_history(opening + history)
}
