// Writes periods, lengths of time and the state of the clock, for people to read.
import ./schedule { Period }
import ./timestamp
import ./trust { Finding }

// The clock's own messages keep to whole seconds.
pub fn clock_time(at: Moment) -> Text { timestamp.exact(at.round_down(1s)) }

expect clock_time(Moment.from_ms(61_999)) == "1970-01-01T00:01:01Z"

// Writes `count` times `length`, in whole seconds. That may be more than a Duration can hold.
pub fn total(length: Duration, count: Int) -> Text {
  var words = "", rest = i128(length.micros()) * count / 1_000_000
  for (seconds, letter) in [(86_400, "d"), (3600, "h"), (60, "m"), (1, "s")] {
    if rest >= seconds { words.add("{rest / seconds}{letter}") }
    rest %= seconds
  }

  if words.is_empty() { "0s" } else { words }
}

expect total(49h + 5s, 1) == "2d1h5s"
expect total(1.5s, 3) == "4s"

pub fn period(span: Period) -> Text {
  "{timestamp.exact(span.start)} to {timestamp.exact(span.end)}"
}

pub fn clock(finding: Finding) -> Text {
  if not finding.needs_attention() { return verdict(finding) }

  var lines: List<Text> = [verdict(finding)]
  if finding.is_disputed {
    lines.push(
      "A confirmation was refused. Catch-up and deletion jobs are held until one succeeds."
    )
  } else if finding.judgment?.verdict == :ahead {
    lines.push("Catch-up and deletion jobs are held.")
  } else if finding.judgment?.verdict == :behind {
    lines.push("Catch-up and deletion jobs go no further than the clock.")
  }

  lines.push("Set the clock if it's wrong, then run `chores confirm TIME` with the real time.")
  lines.join("\n")
}

fn verdict(finding: Finding) -> Text {
  seen = finding.judgment else return "The clock has never been confirmed, so no job runs."
  says = "The clock says {clock_time(seen.clock)}"
  match seen.verdict {
    :trusted if finding.is_disputed => "{says}, but that's disputed."
    :trusted => "{says}, and is trusted."
    :ahead => "{says}, but uptime only accounts for {clock_time(seen.counted)}."
    :behind => "{says}, but by uptime it's at least {clock_time(seen.counted)}."
  }
}
