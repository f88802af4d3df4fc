// Decides whether to believe the system's clock.
//
// Uptime can't be set, so the last trusted time plus the uptime since then gives a second clock,
// the *counted* time. It misses only the time that the machine was off, or on with no caller to
// note it before a shutdown.
import json { Json }
import time

// How far the clock may be from the counted time, as after a small correction by NTP.
pub const tolerance = 5m

// How long a shutdown may seem to have lasted, and still be believed.
pub type Allowance = Duration where it >= 0s

// What the machine says at one instant.
pub data Reading { boot_id: Text, uptime: Duration, clock: Moment }

pub type Verdict = trusted | behind | ahead

pub data Judgment { verdict: Verdict, clock: Moment, counted: Moment }

// What a check finds.
pub data Finding {
  // This is none if the clock has never been confirmed.
  judgment: Judgment?,
  // A confirmation has been refused, and none has succeeded since.
  is_disputed: Bool,
}

pub fn Finding.needs_attention(self) -> Bool { @is_disputed or @judgment?.verdict != :trusted }

// What callers remember about the time. It was `counted` at this `uptime` of this boot.
pub type Anchor {
  boot_id: Text,
  uptime: time.Seconds,
  counted: Moment,
  // There has been a shutdown, whose length no trusted clock has told us yet.
  has_unmeasured_shutdown: Bool = false,
  // The clock has been found ahead or behind, and hasn't been trusted since.
  is_in_doubt: Bool = false,
}

pub Anchor is Json {
  is_saved = true
  is_in_doubt as "has_jumped"
}

// Trusts the clock, if it agrees with the time that a person has read from another source.
pub fn confirm(reading: Reading, stated: Moment) -> Anchor? {
  claim (result is not none) == ((reading.clock - stated).abs() <= 5m)
  claim if result is some(anchor) { counted_time(anchor, reading) == reading.clock }

  if (reading.clock - stated).abs() > tolerance { return none }
  Anchor { boot_id: reading.boot_id, uptime: reading.uptime, counted: reading.clock }
}

// Judges a reading, and moves the anchor up to it.
pub fn Anchor.judge(edit self, reading: Reading, longest_shutdown: Allowance) -> Judgment {
  claim result.clock == reading.clock

  // A lead over the counted time is a jump, unless a shutdown can explain it.
  spec lead = reading.clock - counted_time(old self, reading)
  spec was_on = old (reading.boot_id == @boot_id and not @has_unmeasured_shutdown)
  claim if lead > longest_shutdown + 5m { result.verdict is :ahead }
  claim if lead > 5m and was_on { result.verdict is :ahead }
  claim if lead < -5m { result.verdict is :behind }
  claim if lead.abs() <= 5m { result.verdict is :trusted }

  // A doubted clock never leaks into the counted time, and small steps don't add up unseen.
  claim if was_on or result.verdict is not :trusted { @counted == counted_time(old self, reading) }

  // A shutdown's allowance is used up once the clock is trusted.
  claim if result.verdict is :trusted { not @has_unmeasured_shutdown }

  // The next count goes on from this one.
  claim result.counted == @counted and counted_time(self, reading) == @counted

  // A shutdown stays unmeasured only if the clock was doubted. Older versions saved no other sign
  // of waking behind.
  was_trusted = not @is_in_doubt and not @has_unmeasured_shutdown

  if reading.boot_id != @boot_id { @has_unmeasured_shutdown = true }
  @counted = @count_to(reading)
  @boot_id = reading.boot_id
  @uptime = reading.uptime

  // Once the clock is in doubt, no shutdown can explain a lead.
  allowance = if was_trusted and @has_unmeasured_shutdown { longest_shutdown } else { 0s }
  verdict = verdict_on(reading.clock - @counted, allowance)
  @is_in_doubt = verdict is not :trusted
  if verdict is :trusted and @has_unmeasured_shutdown {
    @counted = reading.clock
    @has_unmeasured_shutdown = false
  }

  Judgment { verdict, clock: reading.clock, counted: @counted }
}

fn Anchor.count_to(self, reading: Reading) -> Moment {
  @counted + if reading.boot_id == @boot_id { reading.uptime - @uptime } else { reading.uptime }
}

fn verdict_on(lead: Duration, allowance: Duration) -> Verdict {
  if lead > allowance + tolerance { :ahead } else if lead < -tolerance { :behind } else { :trusted }
}

// The last counted time, plus the time that the machine is known to have been on since. The claims
// use this and not `count_to`, so that a slip there can't change what they say.
spec fn counted_time(anchor: Anchor, reading: Reading) -> Moment {
  already_counted = if reading.boot_id == anchor.boot_id { anchor.uptime } else { 0s }
  anchor.counted + (reading.uptime - already_counted)
}

pub spec fn judged(start: Anchor, reading: Reading, longest: Allowance) -> (Anchor, Judgment) {
  var anchor = start
  judgment = anchor.judge(reading, longest)
  (anchor, judgment)
}

// Linux can't report anything near these limits, beyond which a sum of times would be clamped.
spec fn is_possible(reading: Reading) -> Bool {
  year = 24h * 365
  0s <= reading.uptime <= year * 1000 and (reading.clock - Moment.epoch()).abs() <= year * 10_000
}

// This lemma and the next say what a jump is from the machine's readings alone, with no count.
// Within a boot, the clock has to keep pace with uptime, whatever another caller saw in between.
pub proof fn a_jump_within_a_boot(
  first: Reading,
  between: Reading,
  last: Reading,
  longest: Allowance,
) {
  require is_possible(first), is_possible(between), is_possible(last)
  require first.boot_id == between.boot_id, between.boot_id == last.boot_id
  claim if confirm(first, first.clock) is some(confirmed) {
    (anchor, _) = judged(confirmed, between, longest)
    (_, seen) = judged(anchor, last, longest)
    gain = (last.clock - first.clock) - (last.uptime - first.uptime)
    (seen.verdict is :ahead) == (gain > 5m) and (seen.verdict is :behind) == (gain < -5m)
  }
}

// Across a shutdown, what matters is how long the machine seems to have been off.
pub proof fn a_jump_across_a_shutdown(first: Reading, next: Reading, longest: Allowance) {
  require is_possible(first), is_possible(next), first.boot_id != next.boot_id
  claim if confirm(first, first.clock) is some(confirmed) {
    (_, seen) = judged(confirmed, next, longest)
    time_off = (next.clock - next.uptime) - first.clock
    (seen.verdict is :ahead) == (time_off > longest + 5m)
      and (seen.verdict is :behind) == (time_off < -5m)
  }
}

// Once the clock is trusted, nothing from before is held against it: a shutdown of a believable
// length needs no confirmation.
pub proof fn a_jump_is_forgotten(start: Anchor, first: Reading, next: Reading, longest: Allowance) {
  claim {
    (anchor, before) = judged(start, first, longest)
    (_, after) = judged(anchor, next, longest)
    time_off = next.clock - counted_time(anchor, next)
    is_ordinary = next.boot_id != first.boot_id and 0s <= time_off <= longest
    if before.verdict is :trusted and is_ordinary { after.verdict is :trusted }
  }
}

// Until one of these checks finds the clock within 5 minutes of the counted time, each finds it
// ahead or behind, however long a shutdown it would allow.
spec fn stays_in_doubt(anchor: Anchor, checks: [(Reading, Allowance)]) -> Bool {
  (reading, longest) = checks.first() else return true
  lead = reading.clock - counted_time(anchor, reading)
  if lead.abs() <= 5m { return true }

  (next, seen) = judged(anchor, reading, longest)
  is_doubted = if lead > 5m { seen.verdict is :ahead } else { seen.verdict is :behind }
  is_doubted and stays_in_doubt(next, checks[1..])
}

// Once the clock has been found ahead or behind, no shutdown explains a lead. Whatever the clock
// and the boot identity do next, the doubt stands until the clock is back at the counted time.
pub proof fn a_doubt_stands(
  start: Anchor,
  first: Reading,
  longest: Allowance,
  later: [(Reading, Allowance)],
) {
  claim {
    (anchor, seen) = judged(start, first, longest)
    if seen.verdict is not :trusted { stays_in_doubt(anchor, later) }
  }

  if later.first() is some((next, allowed)) {
    a_doubt_stands(judged(start, first, longest).0, next, allowed, later[1..])
  }
}
