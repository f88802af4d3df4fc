#!/bin/sh
# Runs real jobs that wait for others. First, several callers share a long chain of them.
set -e
. "$(dirname "$0")/helpers.sh"

# chain AFTER: lists the jobs, last first. Each owes three periods, and j0 waits for AFTER. A command
# fails unless the job before it has dealt with its period.
from=$(utc "3 hours ago")
chain() {
  entry='{"name": "j%s", "from": "%s", "period": "1h", "missed": "catch_up", "deletes": false,
    "time_limit": "30s", "after": [%s], "command": "%s && mkdir $CHORE_END"}'
  echo '{"jobs": ['
  for n in $(seq 99 -1 1); do
    printf "$entry," $n "$from" "\"j$((n - 1))\"" "test -d ../../j$((n - 1))/work/\$CHORE_END"
  done
  printf "$entry]}" 0 "$from" "$1" true
}

chain '"j99"' > jobs.json
exits 0 chores confirm "$(utc now)"
exits 2 chores run --for 5m
has out cycle
[ "$(grep -o 'j[0-9]\+' out | sort -u | wc -l)" -ge 100 ] || die "not the whole cycle: $(cat out)"

chain '' > jobs.json
exits 0 chores report
has out 'waiting for j98'

exits 0 chores run --for 5m --only j9
[ "$(wc -l < out)" = 30 ] || die "--only ran $(wc -l < out) periods"

callers=
for n in 1 2 3 4; do
  chores run --for 5m > "caller$n" &
  callers="$callers $!"
done
for caller in $callers; do wait "$caller"; done
[ "$(cat caller? | wc -l)" = 270 ] || die "$(cat caller? | wc -l) periods ran"

# long_job NAME MISSED DELETES LIMIT COMMAND [AFTER]: prints a job that owes two periods of 20 years.
long_job() {
  printf '{"name": "%s", "from": "1980-01-01T00:00:00Z", "period": "7305d", "missed": "%s",
    "deletes": %s, "time_limit": "%s", "command": "%s", "after": [%s]}' "$@"
}

# releases_nothing COMMAND LIMIT ERROR: the command's shell exits with 0, but it still fails. So
# `prune` doesn't run, while `beacon` does, with its name and period in its variables.
releases_nothing() {
  cat > jobs.json <<END
{"jobs": [$(long_job summary catch_up false "$2" "$1"),
  $(long_job prune run_once true 30s true '"summary"'),
  $(long_job beacon run_once false 30s 'echo $CHORE_NAME $CHORE_START $CHORE_END')]}
END
  rm -rf state/jobs
  exits 1 chores run --for 5m
  has out "$3"
  [ "$(grep ': done' out)" = 'beacon: done 1980-01-01T00:00:00Z to 2020-01-01T00:00:00Z' ] ||
    die "more or less than the beacon ran: $(cat out)"
  has state/jobs/beacon/output.log 'beacon 1980-01-01T00:00:00Z 2020-01-01T00:00:00Z'
}

releases_nothing "trap 'exit 0' TERM; sleep 30 & wait" 1s 'was stopped at its time limit'
releases_nothing 'sleep 30 &' 30s 'left processes running'
