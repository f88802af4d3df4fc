// Reads the technician's list of jobs, and refuses one that has any mistake.
//
// The search for a cycle isn't proved free of panics, so a module that says `must not panic` can't
// import this one.
import io
import json { Json }
import system
import time
import ./jobs { Job, Name, Prerequisite }
import ./order
import ./schedule { Length, Missed, Schedule }
import ./trust { Allowance, Limit }

// Only `parse` makes one, so every name in an `after` is a job's, and there's no cycle.
pub type Config { pub readonly longest_shutdown: Limit, pub readonly jobs: List<Job> }

// What an ordinary check of the clock allows for.
pub fn Config.allowance(self) -> Allowance { Allowance.for_shutdown_or_sleep(@longest_shutdown) }

pub fn Config.names(self) -> Set<Name> { Set.of(@jobs.map(job => copy job.name)) }

// A length of time as a person writes it, such as "90s" or "7d".
data Span { length: Length }

Span is Shown {
  fn text(self) -> Text { time.format_duration(@length) }
}

Span is FromText {
  misfit = "must be a second or more, written like 90s, 5m, 1h30m or 7d"
  fn read(text: Str) -> Span? {
    Span { length: try Length.of(try time.parse_duration(text)) }
  }
}

type ShellLine = Text where not it.is_blank() and not it.has('\0'), "can't be blank or hold a NUL"

// `missed` and `deletes` have no defaults, since they decide what a wrong date may start.
data Entry {
  name: Name,
  from: Moment,
  period: Span,
  missed: Missed,
  deletes: Bool,
  time_limit: Span,
  command: ShellLine,
  after: List<Text> = [],
}

type Entries = List<Entry>
  where Set.of(it.map(entry => copy entry.name)).size == it.size, "can't have two jobs of one name"

data ConfigFile is Json { longest_shutdown: Span = Span { length: 72h }, jobs: Entries }

// A name in a job's `after` that no job has.
data UnknownJob { waiter: Name, name: Text }

UnknownJob is Shown {
  fn text(self) -> LogLine {
    system.unquoted_line("{@waiter} waits for \"{@name}\", but no job has that name")
  }
}

data Cycle { names: List<Name> }

Cycle is Shown {
  fn text(self) -> LogLine {
    system.unquoted_line("these jobs wait for themselves, in a cycle: {@names.join(", ")}")
  }
}

// The jobs file can't be read, has a mistake, or lacks a job that was asked for.
pub data BadJobs { message: Text }

pub fn load(file: Path) -> Config {
  contents = io.read(file) catch e { fail BadJobs { message: "{e.unquoted()}" } }
  parse(contents) catch e { fail BadJobs { message: "{file.display()}: {e}" } }
}

fn parse(contents: [u8]) -> Config {
  (listed, longest_shutdown) = decode(contents)
  if order.find_cycle(listed) is some(names) { fail Cycle { names } }
  Config { longest_shutdown, jobs: listed }
}

fn decode(contents: [u8]) -> (List<Job>, Limit) {
  claim never panics

  file = json.decode_strict<ConfigFile>(contents)
  known = Map.of(
    file.jobs,
    entry => (Text(entry.name), Prerequisite { name: entry.name, from: entry.from }),
  )
  (file.jobs.map(entry => job_of(entry, known)), file.longest_shutdown.length)
}

fn job_of(entry: Entry, known: Map<Text, Prerequisite>) -> Job {
  var after = List<Prerequisite>()
  for name in Set.of(entry.after) {
    after.push(known.get(name) else fail UnknownJob { waiter: entry.name, name })
  }

  Job {
    name: entry.name,
    schedule: Schedule { from: entry.from, length: entry.period.length, missed: entry.missed },
    time_limit: entry.time_limit.length,
    deletes: entry.deletes,
    command: entry.command,
    after,
  }
}
