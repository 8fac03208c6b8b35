#!/bin/sh
# README.md's campaign sends a million mails in seconds, though recipients repeat.
. test/shared/projects.sh

new_caller campaign "$(readme_block '## A large campaign' stet)"
stet build

# Sends $1 mails, where the awk expression $2 gives the recipient of mail n, counting from 0. Each
# has to go once, after that recipient's earlier ones, and at least 24 hours after the last of them.
check_campaign() {
  echo "$1 mails to $2"
  awk "BEGIN { srand(1); for (n = 0; n < $1; n++) print ($2) }" > recipients
  timeout 60 tmp/main < recipients > sent || { echo "It failed, or took over a minute."; exit 1; }
  awk -v count="$1" '
    function fail(why) { print why ": " $0; has_failed = 1; exit 1 }
    NR == FNR { unsent[NR] = $0; next }
    { time = $1; line = $2; to = $3 }
    !(line in unsent) || unsent[line] != to { fail("Sent twice, or to the wrong recipient") }
    to in last_time && time - last_time[to] < 86400 { fail("Sent too soon") }
    line < last_line[to] { fail("Sent out of order") }
    { delete unsent[line]; last_time[to] = time; last_line[to] = line; sent++ }
    END { if (!has_failed && sent != count) fail("Only " sent " were sent") }
  ' recipients sent
}

# The last of each hundred is a repeat of the first.
check_campaign 1000000 'n % 100 == 99 ? n - 99 : n'

# It's as quick wherever the repeats fall, and however many each recipient has.
check_campaign 200000 'int(rand() * 100000)'
check_campaign 200000 'int(200000 ^ rand())'
check_campaign 200000 'n % 100000'
check_campaign 200000 'int(n / 4)'
check_campaign 200000 'n % 100 == 0 ? 0 : n'
check_campaign 0 n
