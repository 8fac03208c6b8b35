#!/bin/sh
# Runs of README.md's example of saving take turns.
. test/shared/callers.sh

new_caller saving "$(readme_block '## Save and restore' stet)"
stet needs src/main.stet --fix
stet build

# Starts $1 runs together, and prints what they said, sorted.
run_together() {
  { for _ in $(seq "$1"); do tmp/main || echo "Exit code $?" & done; wait; } | sort
}

before=$(date +%s)
expect_same "$(run_together 2)" "$(printf '%s\n' Neon Sugar)"
after=$(date +%s)

third=$(tmp/main)
until=$(echo "$third" | sed -n 's/^Nothing until \(.*\)\.$/\1/p')
neon=$(($(date -d "$until" +%s) - 3600))
[ "$before" -le "$neon" ] && [ "$neon" -le "$after" ] ||
  { echo "That isn't an hour after Neon: $third"; exit 1; }
