#!/bin/sh
# Checks the clock against the real kernel's boot identity and uptime.
set -e
. "$(dirname "$0")/helpers.sh"

exits 1 chores confirm "$(utc '1 hour ago')"
exits 0 chores confirm "$(utc now)"
has $anchor "$(cat /proc/sys/kernel/random/boot_id)"

# A test can't set the clock or reboot, so it rewrites what the program remembers.
# last_trusted BOOT_ID UPTIME WHEN [AWAKE]
last_trusted() {
  printf '{"boot_id": "%s", "uptime": %s, "awake": %s, "counted": "%s"}' \
    "$1" "$2" "${4:-$2}" "$(utc "$3")" > $anchor
}
uptime=$(cut -d. -f1 /proc/uptime)

echo true | one_job 2 1m
last_trusted "$(cat /proc/sys/kernel/random/boot_id)" 0 "$uptime seconds ago"
exits 0 chores report
last_trusted "$(cat /proc/sys/kernel/random/boot_id)" 0 "$((uptime + 3600)) seconds ago"
exits 3 chores report
last_trusted earlier 0 "$((uptime + 3600)) seconds ago"
exits 0 chores report

# Ten days awake are believed, and ten days asleep aren't.
gap=$((10 * 86400))
last_trusted "$(cat /proc/sys/kernel/random/boot_id)" -$gap "$((uptime + gap)) seconds ago"
exits 0 chores report
last_trusted "$(cat /proc/sys/kernel/random/boot_id)" -$gap "$((uptime + gap)) seconds ago" 0
exits 3 chores report

# The time awake is the kernel's, and doesn't start again with each caller.
saved_awake() { sed 's/.*"awake":\([0-9]*\).*/\1/' $anchor; }
earlier=$(saved_awake)
sleep 2
exits 3 chores report
[ "$(saved_awake)" -ge $((earlier + 2)) ] || die "awake went from $earlier to $(saved_awake)"

last_trusted earlier 0 "$((uptime + 30 * 86400)) seconds ago"
exits 3 chores run --for 5m
exits 3 chores report
has out '2m  held'

exits 0 chores confirm "$(utc now)"
exits 0 chores run --for 5m
exits 0 chores report
has out 'next due'
