// Compares the queue with a slow model, which is written from SPEC.md and NOTES.md and calls none
// of the package's code. It keeps every release, and tries every waiting item at every step.
import random { Rng }
import spacing { Breach, Count, Fallback, Mix, Policy, Queue, Rule, Scope, Step, Window }

const all_tags: List<Text> = ["a", "b", "x:1", "x:2"]

// Every window is at most this many releases or minutes long.
const longest_window = 6

data Waiting { id: Int, tags: Set<Text>, passes: Int = 0 }
data Released { tags: Set<Text>, time: Moment, is_spacer: Bool = false }

data Model {
  rules: List<Rule>,
  out_of: Int,
  shares: List<(Text, Int)>,
  max_catch_up: Count?,
  max_passes: Size?,
  max_passes_by_tag: List<(Text, Size)>,
  waiting: List<Waiting> = [],
  log: List<Released> = [],
}

// The rules that would be broken if the item came after this log.
fn Model.breaches(self, log: [Released], item: Waiting, time: Moment) -> List<Breach> {
  var breaches = List<Breach>()
  for rule in @rules {
    for tag in all_tags {
      is_covered = match rule.scope {
        :tag(name) => tag == name
        :prefix(start) => tag.starts_with(start)
      }

      others = match rule.window {
        :releases(count) => log.last_items(count - 1).count(past => past.tags.has(tag))
        :time(period) => log.count(past => past.tags.has(tag) and past.time + period > time)
      }

      if is_covered and item.tags.has(tag) and others + 1 > rule.limit {
        breaches.push(Breach { rule, tag })
      }
    }
  }

  breaches
}

fn Model.is_due(self, item: Waiting) -> Bool {
  own = @max_passes_by_tag.filter(((tag, _)) => item.tags.has(tag)).map(((_, most)) => most).min()
  (own else @max_passes) is some(most) and item.passes >= most
}

fn Model.may_go(self, log: [Released], item: Waiting, time: Moment, may_relax: Bool) -> Bool {
  @breaches(log, item, time).all(breach => breach.rule.is_soft and (may_relax or @is_due(item)))
}

// The sum of the squared differences between each tag's count and its target, after this item.
fn Model.distance(self, item: Waiting) -> Int {
  @shares.sum(((tag, share)) => {
    change = if item.tags.has(tag) { @out_of - share } else { -share }
    (@surplus(tag, share) + change).pow(2)
  })
}

// How far a tag is ahead of its target, times out_of.
fn Model.surplus(self, tag: Str, share: Int) -> Int {
  var count = 0, total = 0, written_off = 0
  for past in @log.filter(released => not released.is_spacer) {
    total += 1
    if past.tags.has(tag) { count += 1 }
    limit = @max_catch_up else continue
    surplus = count * @out_of - total * share - written_off
    written_off += surplus.sign() * max(surplus.abs() - limit * @out_of, 0)
  }

  count * @out_of - total * share - written_off
}

fn Model.next(edit self, now: Moment, fallback: Fallback) -> Step<Int> {
  if @waiting.is_empty() { return :empty }

  time = max(now, @log.last()?.time else now)
  may_relax = fallback is :relax | :relax_or_spacer
  candidates = @waiting.filter(item => @may_go(@log, item, time, may_relax))
  choice = candidates.first_where(item => @is_due(item))
    else candidates.min_by(item => (@breaches(@log, item, time).size, @distance(item), item.id))

  if choice is some(chosen) {
    breaches = @breaches(@log, chosen, time)
    @waiting.retain(item => item.id != chosen.id)
    for edit item in @waiting {
      if item.id < chosen.id { item.passes += 1 }
    }

    @log.push(Released { tags: chosen.tags, time })
    return if breaches.is_empty() { :item(chosen.id) } else { :relaxed(chosen.id, breaches) }
  }

  // Nothing can go, so try each later minute, after as many spacers as could matter.
  spacer = Released { tags: Set(), time, is_spacer: true }
  spacers = if fallback is :spacer | :relax_or_spacer { longest_window } else { 0 }
  padded = @log + List.filled(spacers, spacer)
  for minutes in 0..=longest_window {
    later = time + minutes * 1m
    if not @waiting.any(item => @may_go(padded, item, later, may_relax)) { continue }
    if minutes > 0 { return :wait(later) }
    @log.push(spacer)
    return :spacer
  }

  :blocked
}

fn random_tag(edit rng: Rng) -> Text { all_tags[rng.below(all_tags.size)] }

fn random_rule(edit rng: Rng) -> Rule {
  scope: Scope = if rng.below(3) == 0 { :prefix("x:") } else { :tag(random_tag(edit rng)) }
  length = 1 + rng.below(longest_window)
  window: Window = if rng.below(2) == 0 { :releases(length) } else { :time(length * 1m) }
  Rule { limit: 1 + rng.below(3), scope, window, is_soft: rng.below(2) == 0 }
}

fn random_model(edit rng: Rng) -> Model {
  out_of = 1 + rng.below(7)
  Model {
    rules: List.filled_by(rng.below(5), _ => random_rule(edit rng)),
    out_of,
    shares: all_tags.filter(_ => rng.below(2) == 0).map(tag => (copy tag, rng.below(out_of + 1))),
    max_catch_up: if rng.below(2) == 0 { none } else { 1 + rng.below(3) },
    max_passes: if rng.below(4) == 0 { none } else { rng.below(9) },
    max_passes_by_tag: List.filled_by(
      rng.below(3),
      _ => (random_tag(edit rng), Size(rng.below(9))),
    ),
  }
}

fn queue_for(model: Model) -> Queue<Int> {
  Queue.new(Policy {
    rules: model.rules,
    mix: Mix.new(model.out_of, model.shares),
    max_catch_up: model.max_catch_up,
    max_passes: model.max_passes,
    max_passes_by_tag: model.max_passes_by_tag,
  })
}

// Runs both through the same random steps, and returns the queue's answers.
fn compare(seed: Int) -> List<Step<Int>> {
  var rng = random.new(seed), answers = List<Step<Int>>(), now = Moment.epoch()
  var model = random_model(edit rng)
  var queue = queue_for(model)
  push_chance = 2 + rng.below(4)
  for id in 0..150 {
    if rng.below(10) < push_chance {
      tags = List.filled_by(rng.below(4), _ => random_tag(edit rng))
      queue.push(id, tags)
      model.waiting.push(Waiting { id, tags: Set.of(tags) })
    } else {
      // The clock is sometimes set back.
      if rng.below(4) == 0 { now += (rng.below(6) - 2) * 1m }
      fallback = Fallback.all[rng.below(Fallback.all.size)]
      answer = queue.next(now, fallback)
      expect answer == model.next(now, fallback)
      answers.push(answer)
    }

    expect queue.size() == model.waiting.size
  }

  answers
}

test "the queue gives the same answers as the model" (seed: Int) { _ = compare(seed) }

test "the comparison reaches every kind of answer" {
  answers = List.filled_by(100, seed => compare(seed)).flat_map(run => run)
  expect answers.count(answer => answer is :item(_)) > 50
  expect answers.count(answer => answer is :relaxed(_, _)) > 50
  expect answers.count(answer => answer is :spacer) > 50
  expect answers.count(answer => answer is :wait(_)) > 50
  expect answers.count(answer => answer is :blocked) > 50
  expect answers.count(answer => answer is :empty) > 50
}
