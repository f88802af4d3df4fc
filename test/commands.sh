#!/bin/sh
# Runs real commands that succeed, fail, hang and leave processes behind.
set -e
. "$(dirname "$0")/helpers.sh"

one_job 1 1m <<'END'
echo "$CHORE_NAME has $(($(date -d "$CHORE_END" +%s) - $(date -d "$CHORE_START" +%s))) s"
echo "input: [$(cat)]" >&2
touch made
END
echo "the caller's" | exits 0 chores run --for 2m
has $log 'log has 3600 s'
has $log 'input: []'
[ -e $job_folder/work/made ]

# The log has only the latest command's output.
echo 'echo "$CHORE_START"' | one_job 2 1m
exits 0 chores run --for 5m
[ "$(wc -l < $log)" = 1 ] || die "the log has: $(cat $log)"

echo 'exit 7' | one_job 1 1m
exits 1 chores run --for 2m
has out 'exited with 7'

# Exiting with 0 when it's told to stop isn't a success, and ignoring that doesn't help.
for handler in 'exit 0' ''; do
  echo "trap '$handler' TERM; sleep 60 & wait" | one_job 1 1s
  exits 1 chores run --for 2m
  has out 'was stopped at its time limit'
done

echo 'setsid sleep 60 &' | one_job 1 1m
exits 1 chores run --for 2m
has out 'left processes running'

# They're left alone for a full second first. File times may be up to 10 ms out.
one_job 1 1m <<'END'
sh -c 'trap ": > warned" TERM; touch ready; sleep 60 & wait' &
until [ -e ready ]; do sleep 0.1; done
touch exited
END
exits 1 chores run --for 2m
made_at() { date -r "$job_folder/work/$1" +%s%3N; }
waited=$(($(made_at warned) - $(made_at exited)))
[ $waited -ge 990 ] || die "a leftover process was stopped after $waited ms"

# Starting again through env leaves no trace in a command's signals or variables.
echo 'grep -q "SigBlk:.0*$" /proc/self/status && ! env | grep CHORES_' | one_job 1 1m
exits 0 chores run --for 2m

# It keeps the caller's descriptors, and arguments that aren't UTF-8.
odd=$(printf 'state \377')
echo true | one_job 1 1m
mv state "$odd"
exits 0 "$PROGRAM" --jobs /dev/fd/7 --state "$odd" run --for 2m 7< jobs.json
has out 'log: done'

# If env can't start the program, as when its path looks like a variable, chores goes on as it is.
mkdir a=b
cp "$PROGRAM" a=b/chores
echo true | one_job 1 1m
exits 0 a=b/chores --jobs jobs.json --state state run --for 2m
has out 'log: done'
