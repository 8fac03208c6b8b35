#!/bin/sh
# Programs that use the package are proved and released, each in a new project. A caller proves the
# package's claims again for its own type of item, and `stet add` leaves out proofs/found/. So a
# proof that only just passes here can fail there. If one does, give it a step or a lemma.
#
# Run this from the package's folder, after any change to its code or its proofs.
. test/shared/projects.sh

new_caller 'the first example' "$(readme_block '## Getting started' stet)"
prove_and_release
expect_same "$(out/main)" "$(readme_block '## Getting started' text)"

new_caller 'the example of saving' "$(readme_block '## Save and restore' stet)"
allow "$(readme_block '## Save and restore' text)"
stet accept
prove_and_release
expect_same "$(out/main && out/main)" "$(printf '%s\n' Neon Sugar)"

new_caller 'the large campaign' "$(readme_block '## A large campaign' stet)"
prove_and_release
expect_same "$(printf '%s\n' ann ann bo | out/main)" "$(printf '%s\n' '0 1 ann' '0 3 bo' '86400 2 ann')"

new_caller 'the demo' "$(sed 's|^import spacing|import local/spacing|' "$package/demo/main.stet")"
prove_and_release
expect_same "$(out/main | tail -n 1)" '0:32  Encore by Ada (pop)'

new_caller 'every call' 'import bytes { Bytes }
import local/spacing { Count, Mix, Period, Policy, Queue, Rule }

data Order { name: Text, parts: List<Int> = [], weight: F64? = none }
Order is Bytes { is_saved = true }

fn main() {
  limit = Count.of(5) else panic("5 is positive")
  hour = Period.of(1h) else panic("an hour is positive")
  rules: List<Rule> = [
    Rule.gap(hour, :prefix("to:")),
    Rule.rate(limit, :tag("red"), per: hour),
    Rule.at_most(1, :tag("red"), in_any: 2).soft(),
  ]

  var queue = Queue<Order>.new(Policy { rules, mix: Mix.any() })
  queue.set_policy(Policy { rules, mix: Mix.new(2, [("red", 1)]), max_slip: 9 })
  for name in ["car", "van", "bus"] { queue.push(Order { name }, ["red", "to:{name}"]) }
  requested = queue.request((order, _) => order.name == "bus")
  withdrawn = queue.withdraw((_, tags) => tags.has("to:van"))
  Console.print("{requested} requested, {withdrawn.size} withdrawn, {queue.size()} left")
  if queue.next(Moment.epoch() + 9h) is :item(order) { Console.print(order.name) }
  queue.correct_time(Moment.epoch())
  queue = Queue<Order>.restore(queue.save())
  for each in queue.waiting() { Console.print("{each.item.name} has {each.passes} pass") }
  if queue.next(Moment.epoch(), :relax_or_spacer) is :relaxed(_, breaches) {
    Console.print("{breaches[0]}")
  }
}'
stet accept
prove_and_release
expect_same "$(out/main)" '1 requested, 1 withdrawn, 2 left
bus
car has 1 pass
more than 1 of red in 2 releases'
