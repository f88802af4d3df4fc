#!/bin/sh
# Tries the real locks and signals.
set -e
. "$(dirname "$0")/helpers.sh"

# Eight callers share 100 periods.
one_job 100 1m <<'END'
mkdir busy || exit 1
echo "$CHORE_START" >> "$HERE/starts"
rmdir busy
END
callers=
for _ in $(seq 8); do
  chores run --for 5m > /dev/null &
  callers="$callers $!"
done
for caller in $callers; do wait "$caller"; done
sort -cu starts
[ "$(wc -l < starts)" = 100 ] || die "$(wc -l < starts) periods ran"

# A command is warned when its caller dies. A worker that ignores the warning, and has left the
# process group and closed the lock, is still covered by the lock until it's killed.
for signal in TERM KILL; do
  rm -f worker warned
  one_job 1 1m <<'END'
trap 'touch "$HERE/warned"' TERM
setsid sh -c 'trap "" TERM; echo $$ > "$HERE/worker"; exec sleep 60' 3<&- &
wait
END
  "$PROGRAM" --jobs jobs.json --state state run --for 2m 2> /dev/null &
  caller=$!
  await test -s worker
  kill -s $signal $caller
  flock -w 30 state/jobs/log true
  if kill -0 "$(cat worker)" 2> /dev/null; then die "after $signal, the worker outlived the lock"; fi
  [ -e warned ] || die "after $signal, the command got no SIGTERM"
  wait $caller || true

  echo true > job.sh
  exits 0 chores run --for 2m
  has out 'log: done'
done

# Skips race callers for 100 periods, and each is either run or skipped.
: > starts
one_job 100 1m <<'END'
echo "$CHORE_START" >> "$HERE/starts"
END
oldest() { chores report | awk '$1 == "log" && $2 > 0 { print $3 }'; }
while start=$(oldest) && [ -n "$start" ]; do
  chores run --for 1m > /dev/null &
  chores skip log "$start" >> skips 2> out || has out 'not skipped'
  wait $!
done
cut -d ' ' -f 3 skips | sort - starts > periods
sort -cu periods
[ "$(wc -l < periods)" = 100 ] || die "$(wc -l < periods) periods were run or skipped"

# Time spent waiting for the clock's lock comes out of the offer.
echo true | one_job 1 3s
flock state/clock sh -c 'touch locked; sleep 5' &
await test -e locked
exits 0 chores run --for 3s
[ ! -s out ] || die "after its offer had run out: $(cat out)"
wait
exits 0 chores run --for 1m
has out 'log: done'

# Linux drops a terminal's stop signals in an orphaned process group, and timeout makes one that
# isn't.
start_caller() {
  rm -f caller
  timeout -s KILL 20 sh -c 'echo $$ > caller; exec "$@"' sh \
    "$PROGRAM" --jobs jobs.json --state state "$@" > out 9<&- &
  await test -s caller
}

# A caller that's waiting for the clock's lock sleeps about every millisecond.
is_waiting() { awk '/^voluntary_ctxt_switches/ { exit $2 < 200 }' "/proc/$1/status"; }

# No signal that a terminal can suspend with stops a caller that holds a job.
for signal in TSTP TTIN TTOU; do
  rm -f worker go
  one_job 1 1m <<'END'
echo $$ > "$HERE/worker"
until [ -e "$HERE/go" ]; do sleep 0.1; done
END
  start_caller run --for 2m
  await test -s worker
  kill -s $signal "$(cat caller)"
  touch go
  wait $! || die "a caller with a job didn't finish after SIG$signal"
  has out 'log: done'

  # Nor any caller that uses the clock's lock. Suspended with that, it would stop every job.
  echo true | one_job 1 1m
  start=$(oldest)
  for action in report "confirm $(utc now)" "run --for 0s" "skip log $start"; do
    exec 9< state/clock
    flock 9
    start_caller $action
    await is_waiting "$(cat caller)"
    kill -s $signal "$(cat caller)"
    exec 9<&-
    wait $! || die "$action didn't finish after SIG$signal"
  done
done
