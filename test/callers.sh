#!/bin/sh
# Tries the real locks, with callers that race or are killed.
set -e
. "$(dirname "$0")/helpers.sh"

# Eight callers share 100 periods.
one_job 100 1m <<'END'
mkdir busy || exit 1
echo "$CHORE_START" >> "$HERE/starts"
rmdir busy
END
callers=
for _ in $(seq 8); do
  chores run --for 5m > /dev/null &
  callers="$callers $!"
done
for caller in $callers; do wait "$caller"; done
sort -cu starts
[ "$(wc -l < starts)" = 100 ] || die "$(wc -l < starts) periods ran"

# A command is warned when its caller dies. A worker that ignores the warning, and has left the
# process group and closed the lock, is still covered by the lock until it's killed.
for signal in TERM KILL; do
  rm -f worker warned
  one_job 1 1m <<'END'
trap 'touch "$HERE/warned"' TERM
setsid sh -c 'trap "" TERM; echo $$ > "$HERE/worker"; exec sleep 60' 3<&- &
wait
END
  "$PROGRAM" --jobs jobs.json --state state run --for 2m 2> /dev/null &
  caller=$!
  await test -s worker
  kill -s $signal $caller
  flock -w 30 $job_folder true
  if kill -0 "$(cat worker)" 2> /dev/null; then die "after $signal, the worker outlived the lock"; fi
  [ -e warned ] || die "after $signal, the command got no SIGTERM"
  wait $caller || true

  echo true > job.sh
  exits 0 chores run --for 2m
  has out 'log: done'
done

# Skips race callers for 100 periods, and each is either run or skipped.
: > starts
one_job 100 1m <<'END'
echo "$CHORE_START" >> "$HERE/starts"
END
while start=$(oldest) && [ -n "$start" ]; do
  chores run --for 1m > /dev/null &
  chores skip log "$start" >> skips 2> out || has out 'not skipped'
  wait $!
done
cut -d ' ' -f 3 skips | sort - starts > periods
sort -cu periods
[ "$(wc -l < periods)" = 100 ] || die "$(wc -l < periods) periods were run or skipped"

# Time spent waiting for the clock's lock comes out of the offer.
echo true | one_job 1 3s
flock $clock_folder sh -c 'touch locked; sleep 5' &
await test -e locked
exits 0 chores run --for 3s
[ ! -s out ] || die "after its offer had run out: $(cat out)"
wait
exits 0 chores run --for 1m
has out 'log: done'
