#!/bin/sh
# README.md's examples print what it says. They're read from the page, so there's no copy to drift.
. test/shared/projects.sh

expect_run_prints() {
  printed=$(stet run)
  expect_same "$printed" "$1"
}

# Writes the first example, with the lines from under the heading $1 just before its loop.
add_to_first_example() {
  readme_block "$1" stet | sed 's/^/  /' > "$scratch/lines"
  readme_block '## Getting started' stet | sed "/var now = /r $scratch/lines" > src/main.stet
}

new_caller 'the first example' "$(readme_block '## Getting started' stet)"
expect_run_prints "$(readme_block '## Getting started' text)"

add_to_first_example '## List and withdraw'
expect_same "$(stet run | tail -n 3)" "$(printf '%s\n' 'Canceled: Glass, Sugar' Neon 'Blue Hour')"

add_to_first_example '## Requests'
expect_run_prints "$(readme_block '## Requests' text)"

# The example of saving is given a clock that stands still, and then one that's an hour later.
new_caller 'the example of saving' "$(readme_block '## Save and restore' stet)"
allow "$(readme_block '## Save and restore' text)"
sed -i 's/Clock.now()/Moment.epoch()/' src/main.stet
expect_run_prints Neon
expect_run_prints Sugar
expect_run_prints 'Nothing until 1970-01-01T01:00:00.000Z.'
sed -i 's/Moment.epoch()/& + 1h/' src/main.stet
expect_run_prints Glass
