// Jobs for the simulated station, whose clock starts at 2027-03-01 09:00.
import json { Json }

// A job as the technician writes it. To vary one, write `Entry { ..summary(), period: "3h" }`.
pub data Entry {
  name: Text,
  from: Text,
  period: Text,
  missed: Text,
  deletes: Bool,
  time_limit: Text,
  after: List<Text>,
  command: Text = "work",
}

data JobsFile is Json { longest_shutdown: Text, jobs: List<Entry> }

pub fn jobs_file(jobs: [Entry], longest_shutdown: Str = "3d") -> Text {
  json.encode(JobsFile { longest_shutdown, jobs })
}

// An hour of the station's first day.
pub fn at_hour(hour: Int) -> Text { "2027-03-01T{hour.zero_pad(2)}:00:00Z" }

// An hourly job, which owes three periods when the test starts.
pub fn hourly(
  name: Str,
  missed: Str,
  deletes: Bool = false,
  time_limit: Str = "15s",
  after: [Text] = [],
) -> Entry {
  Entry { name, from: at_hour(6), period: "1h", missed, deletes, time_limit, after }
}

pub fn summary() -> Entry { hourly("summary", "catch_up") }
pub fn upload() -> Entry { hourly("upload", "catch_up", after: ["summary"]) }
pub fn prune(after: [Text]) -> Entry { hourly("prune", "run_once", deletes: true, after: after) }

pub fn one_of_each() -> List<Entry> {
  [hourly("log", "catch_up"), prune([]), hourly("sync", "run_once")]
}
