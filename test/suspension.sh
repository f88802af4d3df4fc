#!/bin/sh
# Tries to suspend callers: first by a terminal's signals, and then in a real terminal.
set -e
. "$(dirname "$0")/helpers.sh"

# Linux drops a terminal's stop signals in an orphaned process group, and timeout makes one that
# isn't.
start_caller() {
  rm -f caller
  timeout -s KILL 20 sh -c 'echo $$ > caller; exec "$@"' sh \
    "$PROGRAM" --jobs jobs.json --state state "$@" > out 9<&- &
  await test -s caller
}

# A caller that's waiting for the clock's lock sleeps about every millisecond.
is_waiting() { awk '/^voluntary_ctxt_switches/ { exit $2 < 200 }' "/proc/$1/status"; }

# No signal that a terminal can suspend with stops a caller that holds a job.
for signal in TSTP TTIN TTOU; do
  rm -f worker go
  one_job 1 1m <<'END'
echo $$ > "$HERE/worker"
until [ -e "$HERE/go" ]; do sleep 0.1; done
END
  start_caller run --for 2m
  await test -s worker
  kill -s $signal "$(cat caller)"
  touch go
  wait $! || die "a caller with a job didn't finish after SIG$signal"
  has out 'log: done'

  # Nor any caller that uses the clock's lock. Suspended with that, it would stop every job.
  echo true | one_job 1 1m
  start=$(oldest)
  for action in report "confirm $(utc now)" "run --for 0s" "skip log $start"; do
    exec 9< $clock_folder
    flock 9
    start_caller $action
    await is_waiting "$(cat caller)"
    kill -s $signal "$(cat caller)"
    exec 9<&-
    wait $! || die "$action didn't finish after SIG$signal"
  done
done

# Enters `sh wake.sh &` in an interactive bash, which stays until `log_out`.
wake_in_terminal() {
  rm -f leave
  cat > login.sh <<'END'
sh wake.sh &
echo $! > waker
for _ in $(seq 600); do [ -e leave ] || sleep 0.1; done
kill -s KILL %1
END
  env --default-signal SHELL=/bin/sh \
    script -qc 'bash --norc -ic ". ./login.sh"' /dev/null < /dev/null > screen &
}

log_out() { touch leave; wait; }
trap log_out EXIT

is_suspended() { grep -q '^State:.T' "/proc/$1/status"; }

# The command is stopped at its limit, and the next caller gets the job, while wake.sh is suspended.
check_time_limit() {
  one_job 1 2s <<'END'
touch "$HERE/started"
sleep 8
touch "$HERE/finished"
END
  rm -f started
  wake_in_terminal
  await test -e started
  flock -w 7 $job_folder true || die "the job is still locked, after: $(cat wake.sh)"
  is_suspended "$(cat waker)" || die "wake.sh wasn't suspended"
  [ ! -e finished ] || die "the command ran to its end"
  exits 0 chores report
  has out 'ready; attempt 1 was stopped at its time limit'

  echo true > job.sh
  exits 0 chores run --for 1m
  has out 'log: done'
  log_out
}

# write_wake_script LAUNCHER ACTION: wake.sh calls chores, and acts once the command has started.
write_wake_script() {
  cat > wake.sh <<END
$1 "$PROGRAM" --jobs jobs.json --state state run --for 1m &
until [ -e started ]; do sleep 0.1; done
$2
END
}

for action in 'read answer' 'stty -echo'; do
  write_wake_script '' "$action"
  check_time_limit
done

# No program can keep SIGSTOP off, so README.md advises a session of its own.
write_wake_script setsid 'kill -s STOP 0'
check_time_limit

# That also helps where env can't block the terminal's signals.
write_wake_script 'CHORES_RESTARTED=1 setsid' 'read answer'
check_time_limit

# A command still can't use its caller's terminal.
echo '"$PROGRAM" --jobs jobs.json --state state run --for 1m 2> out; touch ended' > wake.sh
for action in 'read answer' 'stty -echo'; do
  echo "$action < /dev/tty" | one_job 1 2s
  rm -f ended
  wake_in_terminal
  await test -e ended
  has out 'it needed the terminal'
  log_out
done
