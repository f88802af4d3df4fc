// Jobs whose periods are 20 years long, so that two are owed, and the lines that they print.
import ./entries { Entry, hourly }

pub fn long_catch_up(name: Str, after: [Text] = [], from: Int = 1980) -> Entry {
  Entry { ..hourly(name, "catch_up"), from: new_year(from), period: "7305d", after }
}

// Only `prune` deletes.
pub fn long_run_once(name: Str, after: [Text] = [], from: Int = 1980) -> Entry {
  Entry { ..long_catch_up(name, after, from), missed: "run_once", deletes: name == "prune" }
}

pub fn long_chain() -> List<Entry> {
  [
    long_run_once("prune", ["summary", "upload"]),
    long_catch_up("upload", ["summary"]),
    long_catch_up("summary"),
  ]
}

pub fn done(name: Str, start: Int, end: Int) -> Text {
  "{name}: done {new_year(start)} to {new_year(end)}\n"
}

pub fn both_done(start: Int, end: Int) -> Text {
  done("summary", start, end) + done("upload", start, end)
}

fn new_year(year: Int) -> Text { "{year}-01-01T00:00:00Z" }
