// Decides whether to believe the system's clock.
//
// Uptime can't be set, so the last trusted time plus the uptime since then gives a second clock,
// the *counted* time. It misses only the time that the machine was off, or on with no caller to
// note it before a shutdown. But Linux may take the length of a sleep from the hardware clock, so a
// sleep that's too long to believe is left out too.
import json { Json }
import time

// How far the clock may be from the counted time, as after a small correction by NTP.
pub const tolerance = 5m

pub type Limit = Duration where it >= 0s

// How long a check lets a shutdown and a sleep seem to have lasted, on top of the tolerance.
pub data Allowance { shutdown: Limit, sleep: Limit }

pub fn Allowance.for_shutdown_or_sleep(longest: Limit) -> Allowance {
  Allowance { shutdown: longest, sleep: longest }
}

pub fn Allowance.for_sleep_only(longest: Limit) -> Allowance {
  Allowance { shutdown: 0s, sleep: longest }
}

pub fn Allowance.for_nothing() -> Allowance { Allowance { shutdown: 0s, sleep: 0s } }

// What the machine says at one instant. `awake` is the part of the uptime that it didn't sleep.
pub data Reading { boot_id: Text, uptime: Duration, awake: Duration, clock: Moment }

pub type Verdict = trusted | behind | ahead

pub data Judgment { verdict: Verdict, clock: Moment, counted: Moment }

// What a check finds.
pub data Finding {
  // This is none if the clock has never been confirmed.
  judgment: Judgment?,
  // A confirmation has been refused, and none has succeeded since.
  is_disputed: Bool,
}

pub fn Finding.needs_attention(self) -> Bool { @is_disputed or @judgment?.verdict != :trusted }

// What callers remember about the time. It was `counted` at this `uptime` of this boot.
pub type Anchor {
  boot_id: Text,
  uptime: time.Seconds,
  awake: time.Seconds? = none,
  counted: Moment,
  // There has been a shutdown, whose length no trusted clock has told us yet.
  has_unmeasured_shutdown: Bool = false,
  // The clock has been found ahead or behind, and hasn't been trusted since.
  is_in_doubt: Bool = false,
}

pub Anchor is Json {
  is_saved = true

  // At first this was set only for a clock that was ahead. It keeps the name that it had then, so
  // that a jump which an older version saved still stands.
  is_in_doubt as "has_jumped"
}

// Whether the last check trusted the clock. Older versions didn't set `is_in_doubt` on waking
// behind, but they did leave the shutdown unmeasured, which a trusted clock never does.
fn Anchor.was_trusted(self) -> Bool { not @is_in_doubt and not @has_unmeasured_shutdown }

// Older versions didn't save `awake`, so all the time since their check may have been a sleep.
fn Anchor.time_awake_until(self, reading: Reading) -> Duration {
  if @awake is some(earlier) { reading.awake - earlier } else { 0s }
}

// Trusts the clock, if it agrees with the time that a person has read from another source.
pub fn confirm(reading: Reading, stated: Moment) -> Anchor? {
  claim (result is not none) == ((reading.clock - stated).abs() <= 5m)
  claim if result is some(anchor) { anchor.is_at(reading) and anchor.counted == reading.clock }

  if (reading.clock - stated).abs() > tolerance { return none }
  Anchor {
    boot_id: reading.boot_id,
    uptime: reading.uptime,
    awake: reading.awake,
    counted: reading.clock,
  }
}

// Judges a reading, and moves the anchor up to it.
pub fn Anchor.judge(edit self, reading: Reading, allowance: Allowance) -> Judgment {
  claim result.clock == reading.clock

  // A lead over the counted time is a jump, unless a shutdown can explain it.
  spec expected = counted_time(old self, reading, allowance)
  spec lead = reading.clock - expected
  spec was_on = old (reading.boot_id == @boot_id and not @has_unmeasured_shutdown)
  claim if lead > allowance.shutdown + 5m { result.verdict is :ahead }
  claim if lead > 5m and was_on { result.verdict is :ahead }
  claim if lead < -5m { result.verdict is :behind }
  claim if lead.abs() <= 5m { result.verdict is :trusted }

  // A doubted clock never leaks into the counted time, and small steps don't add up unseen.
  claim if was_on or result.verdict is not :trusted { @counted == expected }

  // A shutdown's allowance is used up once the clock is trusted.
  claim if result.verdict is :trusted { not @has_unmeasured_shutdown }

  // The next count goes on from this one.
  claim result.counted == @counted and @is_at(reading)

  elapsed = @time_until(reading)
  by_uptime = @counted + elapsed.time_to_count(allowance)
  excused = if @shutdown_excuses_lead(elapsed, allowance) { allowance.shutdown } else { 0s }
  verdict = verdict_on(reading.clock - by_uptime, excused)

  // Only a trusted clock can say how long the machine was off.
  is_trusted = verdict is :trusted
  has_been_off = elapsed.has_shutdown or @has_unmeasured_shutdown
  self = Anchor {
    boot_id: reading.boot_id,
    uptime: reading.uptime,
    awake: reading.awake,
    counted: if has_been_off and is_trusted { reading.clock } else { by_uptime },
    has_unmeasured_shutdown: has_been_off and not is_trusted,
    is_in_doubt: not is_trusted,
  }

  Judgment { verdict, clock: reading.clock, counted: @counted }
}

// What the machine is known to have done since the anchor. `awake` is a part of `on`.
data Elapsed { has_shutdown: Bool, on: Duration, awake: Duration }

fn Anchor.time_until(self, reading: Reading) -> Elapsed {
  if reading.boot_id == @boot_id {
    Elapsed { has_shutdown: false, on: reading.uptime - @uptime, awake: @time_awake_until(reading) }
  } else {
    Elapsed { has_shutdown: true, on: reading.uptime, awake: reading.awake }
  }
}

fn Elapsed.has_long_sleep(self, allowance: Allowance) -> Bool {
  @on - @awake > allowance.sleep + tolerance
}

fn Elapsed.time_to_count(self, allowance: Allowance) -> Duration {
  if @has_long_sleep(allowance) { @awake } else { @on }
}

// A shutdown excuses a lead only if the clock was trusted before it, and no long sleep followed it.
fn Anchor.shutdown_excuses_lead(self, elapsed: Elapsed, allowance: Allowance) -> Bool {
  elapsed.has_shutdown and @was_trusted() and not elapsed.has_long_sleep(allowance)
}

fn verdict_on(lead: Duration, excused: Duration) -> Verdict {
  if lead > excused + tolerance { :ahead } else if lead < -tolerance { :behind } else { :trusted }
}

// The last counted time, plus the time that the machine is known to have been on since, without a
// sleep that's over 5 minutes longer than is allowed for. The claims use this and not `time_until`,
// so that a slip there can't change what they say.
spec fn counted_time(anchor: Anchor, reading: Reading, allowance: Allowance) -> Moment {
  is_same_boot = reading.boot_id == anchor.boot_id
  on = reading.uptime - if is_same_boot { anchor.uptime } else { 0s }
  awake = reading.awake - if is_same_boot { anchor.awake else reading.awake } else { 0s }
  anchor.counted + if on - awake > allowance.sleep + 5m { awake } else { on }
}

spec fn Anchor.is_at(self, reading: Reading) -> Bool {
  @boot_id == reading.boot_id and @uptime == reading.uptime and @awake == reading.awake
}

pub spec fn judged(start: Anchor, reading: Reading, allowance: Allowance) -> (Anchor, Judgment) {
  var anchor = start
  judgment = anchor.judge(reading, allowance)
  (anchor, judgment)
}

// Linux can't report anything near these limits, beyond which a sum of times would be clamped.
spec fn is_possible(reading: Reading) -> Bool {
  year = 24h * 365
  0s <= reading.awake <= reading.uptime <= year * 1000
    and (reading.clock - Moment.epoch()).abs() <= year * 10_000
}

// The time that the machine has slept between two readings, as far as the later one's boot knows.
spec fn time_asleep(first: Reading, next: Reading) -> Duration {
  before = if first.boot_id == next.boot_id { first.uptime - first.awake } else { 0s }
  (next.uptime - next.awake) - before
}

// This lemma and the next two say what a jump is from the machine's readings alone, with no count.
// Within a boot, the clock has to keep pace with uptime, whatever another caller saw in between,
// however long it's awake, and through any sleep of a believable length.
pub proof fn a_jump_within_a_boot(
  first: Reading,
  between: Reading,
  last: Reading,
  allowance: Allowance,
) {
  require is_possible(first), is_possible(between), is_possible(last)
  require first.boot_id == between.boot_id, between.boot_id == last.boot_id
  require time_asleep(first, between) <= allowance.sleep + 5m,
    time_asleep(between, last) <= allowance.sleep + 5m
  claim if confirm(first, first.clock) is some(confirmed) {
    (anchor, _) = judged(confirmed, between, allowance)
    (_, seen) = judged(anchor, last, allowance)
    gain = (last.clock - first.clock) - (last.uptime - first.uptime)
    (seen.verdict is :ahead) == (gain > 5m) and (seen.verdict is :behind) == (gain < -5m)
  }
}

// Across a shutdown, what matters is how long the machine seems to have been off.
pub proof fn a_jump_across_a_shutdown(first: Reading, next: Reading, allowance: Allowance) {
  require is_possible(first), is_possible(next), first.boot_id != next.boot_id
  require time_asleep(first, next) <= allowance.sleep + 5m
  claim if confirm(first, first.clock) is some(confirmed) {
    (_, seen) = judged(confirmed, next, allowance)
    time_off = (next.clock - next.uptime) - first.clock
    (seen.verdict is :ahead) == (time_off > allowance.shutdown + 5m)
      and (seen.verdict is :behind) == (time_off < -5m)
  }
}

// A longer sleep explains nothing, and nor does a shutdown before it. The clock is ahead if it has
// gained on the time awake. The earlier check may have found anything.
pub proof fn a_jump_in_a_long_sleep(
  start: Anchor,
  first: Reading,
  next: Reading,
  earlier: Allowance,
  allowance: Allowance,
) {
  require is_possible(first), is_possible(next), time_asleep(first, next) > allowance.sleep + 5m
  claim {
    (anchor, before) = judged(start, first, earlier)
    (_, seen) = judged(anchor, next, allowance)
    awake = next.awake - if first.boot_id == next.boot_id { first.awake } else { 0s }
    (seen.verdict is :ahead) == (next.clock - before.counted - awake > 5m)
  }
}

// Once the clock is trusted, nothing from before is held against it: a shutdown of a believable
// length needs no confirmation, unless a long sleep follows it.
pub proof fn a_jump_is_forgotten(
  start: Anchor,
  first: Reading,
  next: Reading,
  earlier: Allowance,
  allowance: Allowance,
) {
  claim {
    (anchor, before) = judged(start, first, earlier)
    (_, after) = judged(anchor, next, allowance)
    time_off = next.clock - counted_time(anchor, next, allowance)
    is_ordinary = next.boot_id != first.boot_id
      and 0s <= time_off <= allowance.shutdown
      and time_asleep(first, next) <= allowance.sleep + 5m
    if before.verdict is :trusted and is_ordinary { after.verdict is :trusted }
  }
}

// Until one of these checks finds the clock within 5 minutes of the counted time, each finds it
// ahead or behind, however long a shutdown it would allow.
spec fn stays_in_doubt(anchor: Anchor, checks: [(Reading, Allowance)]) -> Bool {
  (reading, allowance) = checks.first() else return true
  lead = reading.clock - counted_time(anchor, reading, allowance)
  if lead.abs() <= 5m { return true }

  (next, seen) = judged(anchor, reading, allowance)
  is_doubted = if lead > 5m { seen.verdict is :ahead } else { seen.verdict is :behind }
  is_doubted and stays_in_doubt(next, checks[1..])
}

// Once the clock has been found ahead or behind, no shutdown explains a lead. Whatever the clock
// and the boot identity do next, the doubt stands until the clock is back at the counted time.
pub proof fn a_doubt_stands(
  start: Anchor,
  first: Reading,
  allowance: Allowance,
  later: [(Reading, Allowance)],
) {
  claim {
    (anchor, seen) = judged(start, first, allowance)
    if seen.verdict is not :trusted { stays_in_doubt(anchor, later) }
  }

  if later.first() is some((next, next_allowance)) {
    a_doubt_stands(judged(start, first, allowance).0, next, next_allowance, later[1..])
  }
}
