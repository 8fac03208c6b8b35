// Setting a policy whose rules are unchanged takes no longer as releases pile up.
import random { Rng }
import spacing { Mix, Policy, Queue, Rule }

// Sends a million items a hundred at a time, and calls `prepare` before each batch. Returns how
// long that took, and panics as soon as it's over the limit.
fn time_campaign(policy: Policy, limit: Duration, prepare: fn(edit Queue<Int>, Int)) -> Duration {
  started = Clock.monotonic()
  var queue = Queue<Int>.new(policy), sent = 0
  for batch in 0..10_000 {
    prepare(edit queue, batch)
    for number in batch * 100..(batch + 1) * 100 { queue.push(number, ["to:{number}"]) }
    while queue.next(Moment.epoch() + batch * 1s) is :item(_) { sent += 1 }
    if Clock.monotonic() - started > limit { panic("only {sent} items were sent in {limit}") }
  }

  if sent != 1_000_000 { panic("{sent} items were sent") }
  Clock.monotonic() - started
}

fn check_campaign() {
  policy = Policy { rules: [Rule.gap(24h, :prefix("to:"))] }

  // The margin is for a busy machine. A visit to every release takes over ten times as long.
  limit = 4 * time_campaign(policy, 5m, (edit _, _) => {})
  _ = time_campaign(policy, limit, (edit queue, _) => queue.set_policy(policy))
  _ = time_campaign(policy, limit, (edit queue, batch) => {
    queue.set_policy(Policy { ..policy, max_passes: 10 + batch % 2 })
  })
}

// Each of these counts every release in `check_drawn_policies`.
const lasting_rules: List<Rule> = [
  Rule.gap(24h, :prefix("to:")),
  Rule.at_most(1, :prefix("to:"), in_any: 1_000_000).soft(),
  Rule.rate(1_000_000, :tag("mail"), per: 1h).soft(),
  Rule.at_most(1_000_000, :tag("mail"), in_any: 1_000_000),
]

fn draw_limit(edit rng: Rng) -> Int? {
  if rng.below(2) == 0 { none } else { 1 + rng.below(9) }
}

fn draw_policy(edit rng: Rng, rules: [Rule]) -> Policy {
  Policy {
    rules,
    mix: Mix.new(9, [("mail", rng.below(10))]),
    max_catch_up: draw_limit(edit rng),
    max_passes: draw_limit(edit rng),
    max_passes_by_tag: List.filled_by(rng.below(3), at => ("kind:{at}", Size(rng.below(9)))),
    max_slip: draw_limit(edit rng),
  }
}

// Makes some releases, and then times 10,000 more, each under a new policy with the same rules.
fn time_changes(rules: [Rule], seed: Int, earlier_releases: Int, limit: Duration) -> Duration {
  var queue = Queue<Int>.new(Policy { rules }), rng = random.new(seed)
  for number in 0..earlier_releases { send(edit queue, number) }
  started = Clock.monotonic()
  for count in 0..10_000 {
    queue.set_policy(draw_policy(edit rng, rules))
    send(edit queue, earlier_releases + count)
    if Clock.monotonic() - started > limit { panic("only {count} policies were set in {limit}") }
  }

  Clock.monotonic() - started
}

fn send(edit queue: Queue<Int>, number: Int) {
  queue.push(number, ["mail", "to:{number}"])
  if queue.next(Moment.epoch()) != :item(number) { panic("{number} wasn't sent") }
}

// Tries each kind of rule, while every other field of the policy changes.
fn check_drawn_policies() {
  for seed, rules in lasting_rules.map(rule => List.filled(1, rule)) + [lasting_rules] {
    limit = 1s + 4 * time_changes(rules, seed, earlier_releases: 0, limit: 5m)
    _ = time_changes(rules, seed, earlier_releases: 200_000, limit: limit)
  }
}

fn main() {
  check_drawn_policies()
  check_campaign()
}
