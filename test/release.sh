#!/bin/sh
# A new project that only pushes an Int is proved and released. slow/callers.sh tries larger ones.
. test/shared/projects.sh

new_caller 'one Int' 'import local/spacing { Policy, Queue }

fn main() {
  var queue = Queue<Int>.new(Policy {})
  queue.push(1, ["a"])
  Console.print("{queue.size()}")
}'
prove_and_release
expect_same "$(out/main)" 1
