// The one form of a period's start or end. Commands get it in CHORE_START and CHORE_END, and `skip`
// is given it back from the report, so changing it would break people's scripts.
import time

// Writes RFC 3339 in UTC, with any fraction of a second.
pub fn exact(at: Moment) -> Text {
  // A Timestamp leaves out a fraction of zero, but has only the years 0 to 9999.
  stamp = time.Timestamp.of(at)
  if stamp.moment() == at { stamp.text() } else { "{at}" }
}

expect exact(Moment.from_ms(61_500)) == "1970-01-01T00:01:01.5Z"
