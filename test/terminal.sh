#!/bin/sh
# Calls from scripts that a real terminal suspends.
set -e
. "$(dirname "$0")/helpers.sh"

# Enters `sh wake.sh &` in an interactive bash, which stays until `log_out`.
wake_in_terminal() {
  rm -f leave
  cat > login.sh <<'END'
sh wake.sh &
echo $! > waker
for _ in $(seq 600); do [ -e leave ] || sleep 0.1; done
kill -s KILL %1
END
  env --default-signal SHELL=/bin/sh \
    script -qc 'bash --norc -ic ". ./login.sh"' /dev/null < /dev/null > screen &
}

log_out() { touch leave; wait; }
trap log_out EXIT

is_suspended() { grep -q '^State:.T' "/proc/$1/status"; }

# The command is stopped at its limit, and the next caller gets the job, while wake.sh is suspended.
check_time_limit() {
  one_job 1 2s <<'END'
touch "$HERE/started"
sleep 8
touch "$HERE/finished"
END
  rm -f started
  wake_in_terminal
  await test -e started
  flock -w 7 state/jobs/log true || die "the job is still locked, after: $(cat wake.sh)"
  is_suspended "$(cat waker)" || die "wake.sh wasn't suspended"
  [ ! -e finished ] || die "the command ran to its end"
  exits 0 chores report
  has out 'ready; attempt 1 was stopped at its time limit'

  echo true > job.sh
  exits 0 chores run --for 1m
  has out 'log: done'
  log_out
}

# write_wake_script LAUNCHER ACTION: wake.sh calls chores, and acts once the command has started.
write_wake_script() {
  cat > wake.sh <<END
$1 "$PROGRAM" --jobs jobs.json --state state run --for 1m &
until [ -e started ]; do sleep 0.1; done
$2
END
}

for action in 'read answer' 'stty -echo'; do
  write_wake_script '' "$action"
  check_time_limit
done

# No program can keep SIGSTOP off, so README.md advises a session of its own.
write_wake_script setsid 'kill -s STOP 0'
check_time_limit

# That also helps where env can't block the terminal's signals.
write_wake_script 'CHORES_RESTARTED=1 setsid' 'read answer'
check_time_limit

# A command still can't use its caller's terminal.
echo '"$PROGRAM" --jobs jobs.json --state state run --for 1m 2> out; touch ended' > wake.sh
for action in 'read answer' 'stty -echo'; do
  echo "$action < /dev/tty" | one_job 1 2s
  rm -f ended
  wake_in_terminal
  await test -e ended
  has out 'it needed the terminal'
  log_out
done
