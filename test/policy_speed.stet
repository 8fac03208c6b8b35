// Setting a policy whose rules are unchanged takes no longer as releases pile up.
import spacing { Policy, Queue, Rule }

// Sends a million items a hundred at a time, and calls `prepare` before each batch. Returns how
// long that took, and panics as soon as it's over the limit.
fn time_campaign(policy: Policy, limit: Duration, prepare: fn(edit Queue<Int>, Int)) -> Duration {
  started = Clock.monotonic()
  var queue = Queue<Int>.new(policy), sent = 0
  for batch in 0..10_000 {
    prepare(edit queue, batch)
    for number in batch * 100..(batch + 1) * 100 { queue.push(number, ["to:{number}"]) }
    while queue.next(Moment.epoch() + batch * 1s) is :item(_) { sent += 1 }
    if Clock.monotonic() - started > limit { panic("only {sent} items were sent in {limit}") }
  }

  if sent != 1_000_000 { panic("{sent} items were sent") }
  Clock.monotonic() - started
}

fn main() {
  policy = Policy { rules: [Rule.gap(24h, :prefix("to:"))] }

  // The margin is for a busy machine. A visit to every release takes over ten times as long.
  limit = 4 * time_campaign(policy, 5m, (edit _, _) => {})
  _ = time_campaign(policy, limit, (edit queue, _) => queue.set_policy(policy))
  _ = time_campaign(policy, limit, (edit queue, batch) => {
    queue.set_policy(Policy { ..policy, max_passes: 10 + batch % 2 })
  })
}
