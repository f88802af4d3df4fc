// Writes times, and the state of the clock, for people to read.
import time
import ./schedule { Period }
import ./trust { Finding }

pub fn moment(at: Moment) -> Text { time.Timestamp.of(at.round_down(1s)).text() }

expect moment(Moment.from_ms(61_999)) == "1970-01-01T00:01:01Z"

pub fn duration(length: Duration) -> Text {
  var words = "", rest = length
  for (unit, letter) in [(24h, "d"), (1h, "h"), (1m, "m"), (1s, "s")] {
    if rest >= unit { words.add("{rest / unit}{letter}") }
    rest -= rest.round_down(unit)
  }

  if words.is_empty() { "0s" } else { words }
}

expect duration(49h + 5s) == "2d1h5s"

pub fn period(span: Period) -> Text { "{moment(span.start)} to {moment(span.end)}" }

pub fn clock(finding: Finding) -> Text {
  if not finding.needs_attention() { return verdict(finding) }

  var lines: List<Text> = [verdict(finding)]
  if finding.is_disputed {
    lines.push(
      "A confirmation was refused. Catch-up and deletion jobs are held until one succeeds."
    )
  } else if finding.judgment?.verdict == :ahead {
    lines.push("Catch-up and deletion jobs are held.")
  } else if finding.judgment?.verdict == :behind {
    lines.push("Catch-up and deletion jobs go no further than the clock.")
  }

  lines.push("Set the clock if it's wrong, then run `chores confirm TIME` with the real time.")
  lines.join("\n")
}

fn verdict(finding: Finding) -> Text {
  seen = finding.judgment else return "The clock has never been confirmed, so no job runs."
  says = "The clock says {moment(seen.clock)}"
  match seen.verdict {
    :trusted if finding.is_disputed => "{says}, but that's disputed."
    :trusted => "{says}, and is trusted."
    :ahead => "{says}, but uptime only accounts for {moment(seen.counted)}."
    :behind => "{says}, but by uptime it's at least {moment(seen.counted)}."
  }
}
