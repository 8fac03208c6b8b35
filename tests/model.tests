// Compares the queue with a slow model, which is written from SPEC.md and NOTES.md and calls none
// of the package's code. It keeps every release, and tries every waiting item at every step.
import random { Rng }
import spacing { Breach, Count, Fallback, Mix, Policy, Queue, Rule, Scope, Step, Window }

const forever = Duration.from_ms(Int.max_value())

data Waiting { id: Int, tags: Set<Text>, passes: Int = 0 }
data Released { tags: Set<Text>, time: Moment, is_spacer: Bool = false }

data Model {
  // Every tag that an item can have, in order.
  tags: List<Text>,
  rules: List<Rule>,
  out_of: Int,
  shares: List<(Text, Int)>,
  max_catch_up: Count?,
  max_passes: Size?,
  max_passes_by_tag: List<(Text, Size)>,
  waiting: List<Waiting> = [],
  log: List<Released> = [],
}

// The rules that an item with every tag would break, if it came after this many spacers.
fn Model.limits_reached(self, spacers: Int, time: Moment) -> List<Breach> {
  var breaches = List<Breach>()
  for rule in @rules {
    for tag in @tags {
      is_covered = match rule.scope {
        :tag(name) => tag == name
        :prefix(start) => tag.starts_with(start)
      }

      if not is_covered { continue }
      others = match rule.window {
        :releases(count) =>
          @log.last_items(max(count - 1 - spacers, 0)).count(past => past.tags.has(tag))
        :time(period) => @log.count(past => time - past.time < period and past.tags.has(tag))
      }

      if others + 1 > rule.limit { breaches.push(Breach { rule, tag }) }
    }
  }

  breaches
}

fn Waiting.breaches(self, reached: [Breach]) -> List<Breach> {
  reached.filter(breach => @tags.has(breach.tag))
}

fn Model.is_due(self, item: Waiting) -> Bool {
  own = @max_passes_by_tag.filter(((tag, _)) => item.tags.has(tag)).map(((_, most)) => most).min()
  (own else @max_passes) is some(most) and item.passes >= most
}

fn Model.may_go(self, reached: [Breach], item: Waiting, may_relax: Bool) -> Bool {
  item.breaches(reached).all(breach => breach.rule.is_soft and (may_relax or @is_due(item)))
}

fn Model.may_any_go(self, spacers: Int, time: Moment, may_relax: Bool) -> Bool {
  reached = @limits_reached(spacers, time)
  @waiting.any(item => @may_go(reached, item, may_relax))
}

// The sum of the squared differences between each tag's count and its target, after this item.
fn Model.distance(self, surpluses: [Int], item: Waiting) -> i128 {
  var total: i128 = 0
  for at, (tag, share) in @shares {
    difference = i128(surpluses[at]) + if item.tags.has(tag) { @out_of - share } else { -share }
    total += difference * difference
  }

  total
}

// How far a tag is ahead of its target, times out_of.
fn Model.surplus(self, tag: Str, share: Int) -> Int {
  var count = 0, total = 0, written_off = 0
  for past in @log.filter(released => not released.is_spacer) {
    total += 1
    if past.tags.has(tag) { count += 1 }
    limit = @max_catch_up else continue
    surplus = count * @out_of - total * share - written_off
    written_off += surplus.sign() * max(surplus.abs() - limit * @out_of, 0)
  }

  count * @out_of - total * share - written_off
}

fn Model.next(edit self, now: Moment, fallback: Fallback) -> Step<Int> {
  if @waiting.is_empty() { return :empty }

  time = max(now, @log.last()?.time else now)
  may_relax = fallback is :relax | :relax_or_spacer
  reached = @limits_reached(0, time)
  surpluses = @shares.map(((tag, share)) => @surplus(tag, share))
  candidates = @waiting.filter(item => @may_go(reached, item, may_relax))
  choice = candidates.first_where(item => @is_due(item)) else candidates.min_by(
    item => (item.breaches(reached).size, @distance(surpluses, item), item.id)
  )

  if choice is some(chosen) {
    breaches = chosen.breaches(reached)
    @waiting.retain(item => item.id != chosen.id)
    for edit item in @waiting {
      if item.id < chosen.id { item.passes += 1 }
    }

    @log.push(Released { tags: chosen.tags, time })
    return if breaches.is_empty() { :item(chosen.id) } else { :relaxed(chosen.id, breaches) }
  }

  // Nothing can go, so look ahead, past as many spacers as could matter.
  spacers = if fallback is :spacer | :relax_or_spacer { Int.max_value() } else { 0 }
  if @may_any_go(spacers, time, may_relax) {
    @log.push(Released { tags: Set(), time, is_spacer: true })
    return :spacer
  }

  // Time only takes releases out of a window, so the end of the wait can be found by halving.
  var too_soon = time, enough = time + forever
  if not @may_any_go(spacers, enough, may_relax) { return :blocked }
  while enough - too_soon > 1us {
    middle = too_soon + (enough - too_soon) / 2
    if @may_any_go(spacers, middle, may_relax) { enough = middle } else { too_soon = middle }
  }

  :wait(enough)
}

// What a run's policy and calls are drawn from.
data Scale {
  calls: Int,
  tags: List<Text>,
  prefixes: List<Text>,
  most_tags_on_item: Int,
  most_rules: Int,
  limits: List<Int>,
  lengths: List<Int>,
  periods: List<Duration>,
  wholes: List<Int>,
  catch_ups: List<Int>,
  maximums: List<Int>,
  clock_steps: List<Duration>,
}

fn from_to(low: Int, high: Int) -> List<Int> { List.filled_by(high - low + 1, at => low + at) }

// With few values, ties and clashes are common.
const small = Scale {
  calls: 150,
  tags: ["a", "b", "x:1", "x:2"],
  prefixes: ["x:"],
  most_tags_on_item: 3,
  most_rules: 4,
  limits: from_to(1, 3),
  lengths: from_to(1, 6),
  periods: from_to(1, 6).map(minutes => minutes * 1m),
  wholes: from_to(1, 7),
  catch_ups: from_to(1, 3),
  maximums: from_to(0, 8),
  clock_steps: from_to(-2, 3).map(minutes => minutes * 1m),
}

fn pick<T: Copy>(edit rng: Rng, choices: [T]) -> T { choices[rng.below(choices.size)] }

fn Scale.rule(self, edit rng: Rng) -> Rule {
  scope: Scope = if rng.below(3) == 0 {
    :prefix(pick(edit rng, @prefixes))
  } else {
    :tag(pick(edit rng, @tags))
  }

  window: Window = if rng.below(2) == 0 {
    :releases(pick(edit rng, @lengths))
  } else {
    :time(pick(edit rng, @periods))
  }

  Rule { limit: pick(edit rng, @limits), scope, window, is_soft: rng.below(2) == 0 }
}

fn Scale.model(self, edit rng: Rng) -> Model {
  out_of = pick(edit rng, @wholes)
  Model {
    tags: @tags.sorted(),
    rules: List.filled_by(rng.below(@most_rules + 1), _ => @rule(edit rng)),
    out_of,
    shares: @tags.filter(_ => rng.below(2) == 0).map(tag => (copy tag, rng.below(out_of + 1))),
    max_catch_up: if rng.below(2) == 0 { none } else { pick(edit rng, @catch_ups) },
    max_passes: if rng.below(4) == 0 { none } else { pick(edit rng, @maximums) },
    max_passes_by_tag: List.filled_by(
      rng.below(3),
      _ => (pick(edit rng, @tags), Size(pick(edit rng, @maximums))),
    ),
  }
}

// The model reads a rule's fields, and the queue gets the rule as a caller would ask for it.
fn ask_for(rule: Rule) -> Rule {
  hard = match rule.window {
    :releases(count) => Rule.at_most(rule.limit, rule.scope, in_any: count)
    :time(period) if rule.limit == 1 => Rule.gap(period, rule.scope)
    :time(period) => Rule.rate(rule.limit, rule.scope, per: period)
  }

  if rule.is_soft { hard.soft() } else { hard }
}

fn queue_for(model: Model) -> Queue<Int> {
  Queue.new(Policy {
    rules: model.rules.map(ask_for),
    mix: Mix.new(model.out_of, model.shares),
    max_catch_up: model.max_catch_up,
    max_passes: model.max_passes,
    max_passes_by_tag: model.max_passes_by_tag,
  })
}

// Runs both through the same random steps, and returns the queue's answers.
fn compare(scale: Scale, seed: Int) -> List<Step<Int>> {
  var rng = random.new(seed), answers = List<Step<Int>>(), now = Moment.epoch()
  var model = scale.model(edit rng)
  var queue = queue_for(model)
  push_chance = 2 + rng.below(4)
  for id in 0..scale.calls {
    if rng.below(10) < push_chance {
      tags = List.filled_by(rng.below(scale.most_tags_on_item + 1), _ => pick(edit rng, scale.tags))
      queue.push(id, tags)
      model.waiting.push(Waiting { id, tags: Set.of(tags) })
    } else {
      // The clock is sometimes set back.
      if rng.below(4) == 0 { now += pick(edit rng, scale.clock_steps) }
      fallback = pick(edit rng, Fallback.all)
      answer = queue.next(now, fallback)
      expect answer == model.next(now, fallback)
      answers.push(answer)
    }

    expect queue.size() == model.waiting.size
  }

  answers
}

test "the queue gives the same answers as the model" (seed: Int) { _ = compare(small, seed) }

test "the comparison reaches every kind of answer" {
  answers = List.filled_by(100, seed => compare(small, seed)).flat_map(run => run)
  expect answers.count(answer => answer is :item(_)) > 50
  expect answers.count(answer => answer is :relaxed(_, _)) > 50
  expect answers.count(answer => answer is :spacer) > 50
  expect answers.count(answer => answer is :wait(_)) > 50
  expect answers.count(answer => answer is :blocked) > 50
  expect answers.count(answer => answer is :empty) > 50
}
