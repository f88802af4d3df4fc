# Shared by the scripts here, which each run the built program, $PROGRAM, in an empty folder.

chores() { "$PROGRAM" --jobs jobs.json --state state "$@"; }

clock_folder=state/clock
anchor=$clock_folder/anchor.json

# These belong to the job that `one_job` lists. Each folder is also a lock.
job_folder=state/jobs/log
log=$job_folder/output.log

# Prints a time that date(1) understands, such as "3 hours ago", in RFC 3339.
utc() { date -u -d "$1" +%Y-%m-%dT%H:%M:%SZ; }

die() { echo "$*"; exit 1; }

# Runs a command with its output in the file `out`, and checks its exit code.
exits() {
  wanted=$1
  shift
  code=0
  "$@" > out 2>&1 || code=$?
  [ "$code" = "$wanted" ] || die "$*: exited with $code, not $wanted: $(cat out)"
}

has() { grep -qF -- "$2" "$1" || die "no '$2' in $1: $(cat "$1")"; }

# Commands start in a folder of their own, and find the script's files by this.
export HERE="$PWD"

# one_job HOURS LIMIT: lists one hourly catch-up job, `log`, which owes that many periods. Its
# script comes from standard input.
one_job() {
  cat > job.sh
  cat > jobs.json <<END
{"jobs": [{"name": "log", "from": "$(utc "$1 hours ago")", "period": "1h", "missed": "catch_up",
  "deletes": false, "time_limit": "$2", "command": ". \"\$HERE/job.sh\""}]}
END
  rm -rf state
  exits 0 chores confirm "$(utc now)"
}

# Prints the start of the oldest period that `log` owes, if any.
oldest() { chores report | awk '$1 == "log" && $2 > 0 { print $3 }'; }

# Waits up to 30 s for a command to succeed.
await() {
  for _ in $(seq 300); do
    if "$@"; then return; fi
    sleep 0.1
  done
  die "gave up waiting for: $*"
}
