#!/bin/sh
# Real callers share a long chain of jobs, each of which waits for the one before it.
set -e
. "$(dirname "$0")/helpers.sh"

# chain AFTER: lists the jobs, last first. Each owes three periods, and j0 waits for AFTER. A command
# fails unless the job before it has dealt with its period.
from=$(utc "3 hours ago")
chain() {
  entry='{"name": "j%s", "from": "%s", "period": "1h", "missed": "catch_up", "deletes": false,
    "time_limit": "30s", "after": [%s], "command": "%s && mkdir $CHORE_END"}'
  echo '{"jobs": ['
  for n in $(seq 99 -1 1); do
    printf "$entry," $n "$from" "\"j$((n - 1))\"" "test -d ../../j$((n - 1))/work/\$CHORE_END"
  done
  printf "$entry]}" 0 "$from" "$1" true
}

chain '"j99"' > jobs.json
exits 0 chores confirm "$(utc now)"
exits 2 chores run --for 5m
has out cycle
[ "$(grep -o 'j[0-9]\+' out | sort -u | wc -l)" -ge 100 ] || die "not the whole cycle: $(cat out)"

chain '' > jobs.json
exits 0 chores report
has out 'waiting for j98'

exits 0 chores run --for 5m --only j9
[ "$(wc -l < out)" = 30 ] || die "--only ran $(wc -l < out) periods"

callers=
for n in 1 2 3 4; do
  chores run --for 5m > "caller$n" &
  callers="$callers $!"
done
for caller in $callers; do wait "$caller"; done
[ "$(cat caller? | wc -l)" = 270 ] || die "$(cat caller? | wc -l) periods ran"
