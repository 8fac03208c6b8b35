#!/bin/sh
# Runs of README.md's example of saving take turns.
. test/shared/projects.sh

new_caller saving "$(readme_block '## Save and restore' stet)"
allow "$(readme_block '## Save and restore' text)"
stet build

# Starts $1 runs together, and prints what they said, sorted.
run_together() {
  { for _ in $(seq "$1"); do tmp/main || echo "Exit code $?" & done; wait; } | sort
}

before=$(date +%s)
expect_same "$(run_together 2)" "$(printf '%s\n' Neon Sugar)"
after=$(date +%s)

third=$(tmp/main)
until=$(echo "$third" | sed -n 's/^Nothing until \(.*\)\.$/\1/p')
neon=$(($(date -d "$until" +%s) - 3600))
[ "$before" -le "$neon" ] && [ "$neon" -le "$after" ] ||
  { echo "That isn't an hour after Neon: $third"; exit 1; }

# However many start together, and whatever the save holds, they say what they would one at a time.
# The time is left out, since it depends on when Neon played.
for earlier in 0 1 2; do
  for together in 2 3 8 20; do
    rm station.queue
    in_turn=$(for _ in $(seq $((earlier + together))); do tmp/main; done | sort)
    rm station.queue
    at_once=$({ for _ in $(seq "$earlier"); do tmp/main; done; run_together "$together"; } | sort)
    expect_same "$(echo "$at_once" | sed 's/until .*//')" "$(echo "$in_turn" | sed 's/until .*//')"
  done
done
