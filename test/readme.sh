#!/bin/sh
# Runs the example in README.md as it's written, and checks what README.md says of it.
set -e
. "$(dirname "$0")/helpers.sh"

sed -n '/^```sh$/,/^```$/p' "$(dirname "$0")/../README.md" | grep -v '^```' > example.sh
mkdir programs empty
ln -s "$PROGRAM" programs/chores
exits 0 env -C empty PATH="$HERE/programs:$PATH" sh -e "$HERE/example.sh"

# If midnight passes during the example, a fourth day is owed.
days=$(ls empty/state/jobs/summary/work | wc -l)
[ "$days" = 3 ] || [ "$days $(date -u +%H)" = '4 00' ] || die "$days summaries: $(cat out)"
[ "$(grep -c '^summary: done' out) $(grep -c '^prune: done' out)" = "$days 1" ] || die "$(cat out)"
has out 'waiting for summary'
