#!/bin/sh
# Checks the clock against the real kernel's boot identity and uptime.
set -e
. "$(dirname "$0")/helpers.sh"

anchor=state/clock/anchor.json

exits 1 chores confirm "$(utc '1 hour ago')"
exits 0 chores confirm "$(utc now)"
has $anchor "$(cat /proc/sys/kernel/random/boot_id)"

# A test can't set the clock or reboot, so it rewrites what the program remembers.
# last_trusted BOOT_ID UPTIME WHEN
last_trusted() {
  echo "{\"boot_id\": \"$1\", \"uptime\": $2, \"counted\": \"$(utc "$3")\"}" > $anchor
}
uptime=$(cut -d. -f1 /proc/uptime)

echo true | one_job 2 1m
last_trusted "$(cat /proc/sys/kernel/random/boot_id)" 0 "$uptime seconds ago"
exits 0 chores report
last_trusted "$(cat /proc/sys/kernel/random/boot_id)" 0 "$((uptime + 3600)) seconds ago"
exits 3 chores report
last_trusted earlier 0 "$((uptime + 3600)) seconds ago"
exits 0 chores report

last_trusted earlier 0 "$((uptime + 30 * 86400)) seconds ago"
exits 3 chores run --for 5m
exits 3 chores report
has out '2m  held'

exits 0 chores confirm "$(utc now)"
exits 0 chores run --for 5m
exits 0 chores report
has out 'next due'
