# Shared by the scripts here, which each run the built program, $PROGRAM, in an empty folder.

chores() { "$PROGRAM" --state state "$@"; }

# Prints a time that date(1) understands, such as "3 hours ago", in RFC 3339.
utc() { date -u -d "$1" +%Y-%m-%dT%H:%M:%SZ; }

die() { echo "$*"; exit 1; }

# Runs a command with its output in the file `out`, and checks its exit code.
exits() {
  wanted=$1
  shift
  code=0
  "$@" > out 2>&1 || code=$?
  [ "$code" = "$wanted" ] || die "$*: exited with $code, not $wanted: $(cat out)"
}

has() { grep -qF -- "$2" "$1" || die "no '$2' in $1: $(cat "$1")"; }
