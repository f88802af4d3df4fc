#!/bin/sh
# Checks the clock against the real kernel's boot identity and uptime.
set -e
. "$(dirname "$0")/helpers.sh"

anchor=state/clock/anchor.json

exits 1 chores confirm "$(utc '1 hour ago')"
exits 0 chores confirm "$(utc now)"
has $anchor "$(cat /proc/sys/kernel/random/boot_id)"
