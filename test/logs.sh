#!/bin/sh
# Runs real commands that print a lot.
set -e
. "$(dirname "$0")/helpers.sh"

seq 3000000 | tail -c 1048576 > end
is_cut() { cmp end $log || die "after $1, the log has $(wc -c < $log) bytes"; }

# ends_by COMMAND CODE LIMIT
ends_by() {
  echo "seq 3000000; $1" | one_job 1 "$3"
  exits "$2" chores run --for 2m
  is_cut "$1"
}

ends_by true 0 1m
ends_by 'exit 7' 1 1m
ends_by 'kill -s KILL $$' 1 1m
ends_by 'sleep 60' 1 3s
ends_by 'setsid sleep 60 &' 1 1m

# A worker that prints until it's killed can't add to the log after the cut.
one_job 1 1m <<'END'
seq 3000000
setsid sh -c 'trap "" TERM; touch "$HERE/ready"; while :; do echo warning; done' &
wait
END
"$PROGRAM" --jobs jobs.json --state state run --for 2m 2> /dev/null &
caller=$!
await test -e ready
kill -s TERM $caller
exits 143 wait $caller
flock -w 30 $job_folder true
[ "$(wc -c < $log)" = 1048576 ] || die "after a signal, the log has $(wc -c < $log) bytes"
has $job_folder/progress.json 'was stopped with its caller'

# Both streams count.
echo 'head -c 3000000 /dev/zero; echo END >&2' | one_job 1 1m
exits 0 chores run --for 2m
[ "$(wc -c < $log) $(tail -c 4 $log)" = '1048576 END' ] || die "the log doesn't end with END"

# A command may have done away with its log.
for replace in true mkdir mkfifo; do
  echo "seq 3000000; rm ../output.log; $replace ../output.log" | one_job 1 1m
  exits 0 chores run --for 2m
  has out 'log: done'
done
