// Writes times for people to read.
import time

pub fn moment(at: Moment) -> Text { time.Timestamp.of(at.round_down(1s)).text() }

expect moment(Moment.from_ms(61_999)) == "1970-01-01T00:01:01Z"
