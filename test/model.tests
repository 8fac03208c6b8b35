// Compares the queue with a slow model, which is written from SPEC.md, README.md and NOTES.md and
// calls none of the package's code. It keeps every release, and tries every waiting item at every
// step.
import random { Rng }
import spacing { Breach, Count, Fallback, Mix, Policy, Queue, Rule, Scope, Step, Window }

const forever = Duration.from_ms(Int.max_value())

data Waiting { id: Int, tags: Set<Text>, passes: Int = 0, is_requested: Bool = false }
data Released { tags: Set<Text>, time: Moment, is_spacer: Bool = false }

data Model {
  // Every tag that an item can have, in order.
  tags: List<Text>,
  rules: List<Rule>,
  out_of: Int,
  shares: List<(Text, Int)>,
  max_catch_up: Count?,
  max_passes: Size?,
  max_passes_by_tag: List<(Text, Size)>,
  max_slip: Size?,
  waiting: List<Waiting> = [],
  log: List<Released> = [],
  // How many releases came before this policy, and the surpluses that it took over.
  earlier_releases: Int = 0,
  carried: Map<Text, Int> = Map(),
}

fn is_covered(tag: Str, rule: Rule) -> Bool {
  match rule.scope {
    :tag(name) => tag == name
    :prefix(start) => tag.starts_with(start)
  }
}

// The rules that an item with every tag would break, if it came after this many spacers.
fn Model.limits_reached(self, spacers: Int, time: Moment) -> List<Breach> {
  var breaches = List<Breach>()
  for rule in @rules {
    for tag in @tags {
      if not is_covered(tag, rule) { continue }
      others = match rule.window {
        :releases(count) =>
          @log.last_items(max(count - 1 - spacers, 0)).count(past => past.tags.has(tag))
        :time(period) => @log.count(past => time - past.time < period and past.tags.has(tag))
      }

      if others + 1 > rule.limit { breaches.push(Breach { rule, tag }) }
    }
  }

  breaches
}

fn Waiting.breaches(self, reached: [Breach]) -> List<Breach> {
  reached.filter(breach => @tags.has(breach.tag))
}

// One that's beyond the limit, after a change of policy, counts as at it.
fn Model.is_at_limit(self, item: Waiting) -> Bool {
  @max_slip is some(most) and item.passes >= most
}

// The waiting items, less those that arrived after one that's at the limit.
fn Model.not_held_back(self) -> [Waiting] {
  at = @waiting.find_where(item => @is_at_limit(item)) else return @waiting
  @waiting[..at + 1]
}

fn Model.is_due(self, item: Waiting) -> Bool {
  if @is_at_limit(item) { return true }
  own = @max_passes_by_tag.filter(((tag, _)) => item.tags.has(tag)).map(((_, most)) => most).min()
  (own else @max_passes) is some(most) and item.passes >= most
}

fn Model.may_go(self, reached: [Breach], item: Waiting, may_relax: Bool) -> Bool {
  item.breaches(reached).all(breach => breach.rule.is_soft and (may_relax or @is_due(item)))
}

fn Model.may_any_go(self, spacers: Int, time: Moment, may_relax: Bool) -> Bool {
  reached = @limits_reached(spacers, time)
  @not_held_back().any(item => @may_go(reached, item, may_relax))
}

// The sum of the squared differences between each tag's count and its target, after this item.
fn Model.distance(self, surpluses: [Int], item: Waiting) -> i128 {
  var total: i128 = 0
  for at, (tag, share) in @shares {
    difference = i128(surpluses[at]) + if item.tags.has(tag) { @out_of - share } else { -share }
    total += difference * difference
  }

  total
}

// How far a tag is ahead of its target, times out_of.
fn Model.surplus(self, tag: Str, share: Int) -> Int {
  bound = @max_catch_up?.checked_mul(@out_of)
  var surplus = @carried.get(tag) else 0
  for past in @log[@earlier_releases..].filter(released => not released.is_spacer) {
    is_served = past.tags.has(tag)
    if is_served and bound is some(most) and -surplus > most { surplus = -most }
    surplus += if is_served { @out_of - share } else { -share }
    if bound is some(most) and surplus > most { surplus = most }
  }

  surplus
}

// The waiting items that have the same tags as this one, which is among them.
fn Model.twins(self, item: Waiting) -> List<Waiting> {
  @waiting.filter(other => other.tags == item.tags)
}

// The oldest requested item that can go. If they're all behind older twins, it's the first of those
// that the oldest is behind.
fn Model.choose_for_request(self, candidates: [Waiting]) -> Waiting? {
  requests = candidates.filter(item => item.is_requested)
  request = try (requests.first_where(item => @twins(item)[0].id == item.id) else requests.first())
  @twins(request)[0]
}

fn Model.next(edit self, now: Moment, fallback: Fallback) -> Step<Int> {
  if @waiting.is_empty() { return :empty }

  time = max(now, @log.last()?.time else now)
  may_relax = fallback is :relax | :relax_or_spacer
  reached = @limits_reached(0, time)
  surpluses = @shares.map(((tag, share)) => @surplus(tag, share))
  candidates = @not_held_back().filter(item => @may_go(reached, item, may_relax))
  fewest = candidates.map(item => item.breaches(reached).size).min()
  mildest = candidates.filter(item => item.breaches(reached).size == fewest)
  choice = candidates.first_where(item => @is_due(item))
    else @choose_for_request(mildest)
    else mildest.min_by(item => (@distance(surpluses, item), item.id))

  if choice is some(chosen) {
    breaches = chosen.breaches(reached)
    @waiting.retain(item => item.id != chosen.id)
    for edit item in @waiting {
      if item.id < chosen.id { item.passes += 1 }
    }

    @log.push(Released { tags: chosen.tags, time })
    return if breaches.is_empty() { :item(chosen.id) } else { :relaxed(chosen.id, breaches) }
  }

  // Nothing can go, so look ahead, past as many spacers as could matter.
  spacers = if fallback is :spacer | :relax_or_spacer { Int.max_value() } else { 0 }
  if @may_any_go(spacers, time, may_relax) {
    @log.push(Released { tags: Set(), time, is_spacer: true })
    return :spacer
  }

  // Time only takes releases out of a window, so the end of the wait can be found by halving.
  var too_soon = time, enough = time + forever
  if not @may_any_go(spacers, enough, may_relax) { return :blocked }
  while enough - too_soon > 1us {
    middle = too_soon + (enough - too_soon) / 2
    if @may_any_go(spacers, middle, may_relax) { enough = middle } else { too_soon = middle }
  }

  :wait(enough)
}

fn Model.withdraw(edit self, is_unwanted: fn(Waiting) -> Bool) -> List<Int> {
  ids = @waiting.filter(is_unwanted).map(item => item.id)
  @waiting.retain(item => not ids.has(item.id))
  ids
}

fn Model.request(edit self, is_wanted: fn(Waiting) -> Bool) -> Int {
  for edit item in @waiting {
    if is_wanted(item) { item.is_requested = true }
  }

  @waiting.count(is_wanted)
}

// Whether a rule would count this tag of the release at `at` against a next release, at the time of
// the last one.
fn Model.carries_over(self, at: Int, tag: Str) -> Bool {
  @rules.any(
    rule => is_covered(tag, rule) and match rule.window {
      :releases(count) => @log.size - at <= count - 1
      :time(period) => @log[@log.size - 1].time - @log[at].time < period
    }
  )
}

// Takes the policy of `fresh`, which has no items or releases.
fn Model.set_policy(edit self, fresh: Model) {
  var next = Model { ..fresh, waiting: @waiting, log: @log, earlier_releases: @log.size }
  for at, edit past in next.log { past.tags.retain(tag => @carries_over(at, tag)) }
  for (tag, share) in next.shares {
    (_, old_share) = @shares.first_where(((other, _)) => other == tag) else continue
    if i128(share) * @out_of != i128(old_share) * next.out_of { continue }
    scaled = i128(@surplus(tag, old_share)) * next.out_of
    expect scaled % @out_of == 0
    var surplus = scaled / @out_of
    if next.max_catch_up is some(most) { surplus = min(surplus, i128(most) * next.out_of) }
    next.carried[tag] = Int(surplus)
  }

  self = next
}

fn Model.correct_time(edit self, true_time: Moment) {
  last = @log.last() else return
  if last.time <= true_time { return }

  @set_policy(self)
  for edit past in @log {
    if past.time > true_time { past.time = true_time }
  }
}

// What a run's policy and calls are drawn from.
data Scale {
  calls: Int,
  tags: List<Text>,
  prefixes: List<Text>,
  most_tags_on_item: Int,
  most_rules: Int,
  limits: List<Int>,
  lengths: List<Int>,
  periods: List<Duration>,
  wholes: List<Int>,
  catch_ups: List<Int>,
  maximums: List<Int>,
  clock_steps: List<Duration>,
  // How late the caller may wake up, when it's told to wait.
  wake_errors: List<Duration> = [],
}

fn from_to(low: Int, high: Int) -> List<Int> { List.filled_by(high - low + 1, at => low + at) }

// With few values, ties and clashes are common.
const small = Scale {
  calls: 150,
  tags: ["a", "b", "x:1", "x:2"],
  prefixes: ["x:"],
  most_tags_on_item: 3,
  most_rules: 4,
  limits: from_to(1, 3),
  lengths: from_to(1, 6),
  periods: from_to(1, 6).map(minutes => minutes * 1m),
  wholes: from_to(1, 7),
  catch_ups: from_to(1, 3),
  maximums: from_to(0, 8),
  clock_steps: from_to(-2, 3).map(minutes => minutes * 1m),
}

const common_tags: List<Text> = ["a", "b", "x:1"]

const odd_tags: List<Text> = [
  "",
  "A",
  "a ",
  "ab",
  "x",
  "x:",
  "x:10",
  "x:2",
  "y:x:1",
  "é",
  "e\u{301}",
  "日本",
]

// Long runs and long windows, uneven times, and tags and prefixes that are easy to confuse. A few
// tags are common enough to reach a high limit.
const large = Scale {
  calls: 1200,
  tags: odd_tags + common_tags + common_tags + common_tags,
  prefixes: ["", "a", "x:", "x:1", "e", "日"],
  most_tags_on_item: 6,
  most_rules: 8,
  limits: from_to(1, 4) + from_to(1, 40),
  lengths: from_to(1, 300),
  periods: [1us, 999us, 1001us, 1s - 1us, 1.5s, 59s + 7us, 1m, 10m + 1us, 1h, 25h],
  wholes: [10, 12, 97, 100, 1_000_003],
  catch_ups: from_to(1, 30),
  maximums: from_to(0, 20) + from_to(0, 300),
  clock_steps: [-1m, -1s, -1us, 1us, 998us, 1ms, 333ms, 1s, 7s + 13us, 1m],
  wake_errors: [-1us, 0s, 1us],
}

// The ends of each range. A whole stops at 2^48, so that the model's squares fit in 128 bits.
const extreme = Scale {
  ..small,
  limits: [1, 1, 2, Int.max_value()],
  lengths: [1, 2, 1 << 32, Int.max_value()],
  periods: [1us, forever / 4, forever / 2, forever - 1us, forever],
  wholes: [1, 1 << 32, 1 << 48],
  catch_ups: [1, 2, Int.max_value()],
  maximums: [0, 1, 2, 1 << 56],
  clock_steps: [-forever, -forever / 4, -1us, 1us, forever / 4, forever],
  wake_errors: [-1us, 0s],
}

fn pick<T: Copy>(edit rng: Rng, choices: [T]) -> T { choices[rng.below(choices.size)] }

fn Scale.rule(self, edit rng: Rng) -> Rule {
  scope: Scope = if rng.below(3) == 0 {
    :prefix(pick(edit rng, @prefixes))
  } else {
    :tag(pick(edit rng, @tags))
  }

  window: Window = if rng.below(2) == 0 {
    :releases(pick(edit rng, @lengths))
  } else {
    :time(pick(edit rng, @periods))
  }

  Rule { limit: pick(edit rng, @limits), scope, window, is_soft: rng.below(2) == 0 }
}

fn Scale.model(self, edit rng: Rng) -> Model {
  tags = Set.of(@tags).keys().sorted()
  out_of = pick(edit rng, @wholes)
  Model {
    tags,
    rules: List.filled_by(rng.below(@most_rules + 1), _ => @rule(edit rng)),
    out_of,
    shares: tags.filter(_ => rng.below(2) == 0).map(tag => (copy tag, rng.below(out_of + 1))),
    max_catch_up: if rng.below(2) == 0 { none } else { pick(edit rng, @catch_ups) },
    max_passes: if rng.below(4) == 0 { none } else { pick(edit rng, @maximums) },
    max_passes_by_tag: List.filled_by(
      rng.below(3),
      _ => (pick(edit rng, @tags), Size(pick(edit rng, @maximums))),
    ),
    max_slip: if rng.below(2) == 0 { none } else { pick(edit rng, @maximums) },
  }
}

// A policy to follow this one. It often keeps some of the rules, and some shares' fractions under
// another whole, which a policy drawn afresh seldom would.
fn Scale.successor(self, edit rng: Rng, model: Model) -> Model {
  var next = @model(edit rng)
  next.rules = (model.rules.filter(_ => rng.below(2) == 0) + next.rules).first_items(@most_rules)
  out_of = pick(edit rng, [
    next.out_of,
    model.out_of,
    model.out_of * 2,
    model.out_of * 3 / 2,
    model.out_of / 2,
  ])
  if not 1 <= out_of <= 1 << 48 { return next }

  next.out_of = out_of
  next.shares = next.shares.map(((tag, _)) => (copy tag, rng.below(out_of + 1)))
  for (tag, share) in model.shares {
    if rng.below(4) == 0 { continue }
    next.shares.retain(((other, _)) => other != tag)
    next.shares.push((tag, Int(i128(share) * out_of / model.out_of)))
  }

  next
}

// The model reads a rule's fields, and the queue gets the rule as a caller would ask for it.
fn ask_for(rule: Rule) -> Rule {
  hard = match rule.window {
    :releases(count) => Rule.at_most(rule.limit, rule.scope, in_any: count)
    :time(period) if rule.limit == 1 => Rule.gap(period, rule.scope)
    :time(period) => Rule.rate(rule.limit, rule.scope, per: period)
  }

  if rule.is_soft { hard.soft() } else { hard }
}

fn policy_of(model: Model) -> Policy {
  Policy {
    rules: model.rules.map(ask_for),
    mix: Mix.new(model.out_of, model.shares),
    max_catch_up: model.max_catch_up,
    max_passes: model.max_passes,
    max_passes_by_tag: model.max_passes_by_tag,
    max_slip: model.max_slip,
  }
}

fn expect_same_list(queue: Queue<Int>, model: Model) {
  expect queue.waiting().map(waiting => (Int(waiting.item), copy waiting.tags, Int(waiting.passes)))
    == model.waiting.map(item => (item.id, item.tags.keys().sorted(), item.passes))
  expect queue.waiting().map(waiting => waiting.is_requested)
    == model.waiting.map(item => item.is_requested)
}

fn withdraw_some(scale: Scale, edit rng: Rng, edit queue: Queue<Int>, edit model: Model) {
  one_in = 1 + rng.below(4)
  tag = pick(edit rng, scale.tags)
  has_tag = rng.below(2) == 0
  expect queue.withdraw((id, tags) => id % one_in == 0 and tags.has(tag) == has_tag)
    == model.withdraw(item => item.id % one_in == 0 and item.tags.has(tag) == has_tag)
}

fn request_some(scale: Scale, edit rng: Rng, edit queue: Queue<Int>, edit model: Model) {
  one_in = 1 + rng.below(8)
  tag = pick(edit rng, scale.tags)
  has_tag = rng.below(2) == 0
  expect queue.request((id, tags) => id % one_in == 0 and tags.has(tag) == has_tag)
    == model.request(item => item.id % one_in == 0 and item.tags.has(tag) == has_tag)
}

// A time at or near that of a recent release, or of the clock.
fn Scale.true_time(self, edit rng: Rng, model: Model, now: Moment) -> Moment {
  near = pick(edit rng, model.log.last_items(1 + rng.below(40)).map(past => past.time) + [now])
  if rng.below(3) == 0 { near } else { near + pick(edit rng, @clock_steps) }
}

// Anything that can happen to a queue between its pushes and releases.
type Interruption = withdrawal | request | new_policy | correction | same_policy | restore

fn interrupt(
  interruption: Interruption,
  scale: Scale,
  edit rng: Rng,
  edit queue: Queue<Int>,
  edit model: Model,
  edit now: Moment,
) {
  match interruption {
    :withdrawal => withdraw_some(scale, edit rng, edit queue, edit model)
    :request => request_some(scale, edit rng, edit queue, edit model)
    :new_policy => {
      model.set_policy(scale.successor(edit rng, model))
      queue.set_policy(policy_of(model))
    }
    :correction => {
      now = scale.true_time(edit rng, model, now)
      queue.correct_time(now)
      model.correct_time(now)
    }
    // The model isn't told of the rest, since they should change no answer.
    :same_policy => queue.set_policy(policy_of(model))
    :restore => {
      save = queue.save()
      queue = Queue<Int>.restore(save)
      expect queue.save() == save
    }
  }

  expect_same_list(queue, model)
}

// Runs both through the same random steps, and returns the queue's answers. Each interruption comes
// about as many times as it's listed.
fn compare(scale: Scale, seed: Int, interruptions: [Interruption] = []) -> List<Step<Int>> {
  var rng = random.new(seed), answers = List<Step<Int>>(), now = Moment.epoch()
  var model = scale.model(edit rng)
  var queue = Queue<Int>.new(policy_of(model))
  push_chance = 2 + rng.below(4)
  for id in 0..scale.calls {
    while interruptions.get(rng.below(scale.calls)) is some(interruption) {
      interrupt(interruption, scale, edit rng, edit queue, edit model, edit now)
    }

    if rng.below(10) < push_chance {
      tags = List.filled_by(rng.below(scale.most_tags_on_item + 1), _ => pick(edit rng, scale.tags))
      queue.push(id, tags)
      model.waiting.push(Waiting { id, tags: Set.of(tags) })
    } else {
      // The clock is sometimes set back.
      if rng.below(4) == 0 { now += pick(edit rng, scale.clock_steps) }
      fallback = pick(edit rng, Fallback.all)
      answer = queue.next(now, fallback)
      expect answer == model.next(now, fallback)
      if answer is :wait(until) and rng.choice(scale.wake_errors) is some(error) {
        now = until + error
      }

      answers.push(answer)
    }

    expect queue.size() == model.waiting.size
    if id % 25 == 0 { expect_same_list(queue, model) }
  }

  answers
}

const upkeep: List<Interruption> = [:withdrawal, :new_policy, :same_policy, :restore, :restore]

fn times(count: Int, interruptions: [Interruption]) -> List<Interruption> {
  interruptions.flat_map(interruption => List.filled(count, interruption))
}

test "the queue gives the same answers as the model" (seed: Int) {
  set_time_limit(120s)
  (scale, interruptions): (Scale, List<Interruption>) = each(
    (small, []),
    (small, times(2, upkeep)),
    (small, times(10, upkeep)),
    (small, times(30, [:request])),
    (small, times(10, [:correction])),
    (small, times(4, upkeep) + times(20, [:request])),
    (small, times(4, upkeep) + times(10, [:request]) + times(20, [:correction])),
    (large, []),
    (large, times(4, upkeep)),
    (large, times(2, upkeep) + times(30, [:request])),
    (large, times(2, upkeep) + times(10, [:request]) + times(15, [:correction])),
    (extreme, []),
    (extreme, times(2, upkeep)),
    (extreme, times(10, upkeep)),
    (extreme, times(2, upkeep) + times(20, [:request])),
    (extreme, times(2, upkeep) + times(10, [:request]) + times(20, [:correction])),
  )

  _ = compare(scale, seed, interruptions)
}

fn answers_at(scale: Scale, runs: Int) -> List<Step<Int>> {
  List.filled_by(runs, seed => compare(scale, seed)).flat_map(run => run)
}

fn expect_every_kind(answers: [Step<Int>]) {
  expect answers.count(answer => answer is :item(_)) > 50
  expect answers.count(answer => answer is :relaxed(_, _)) > 50
  expect answers.count(answer => answer is :spacer) > 50
  expect answers.count(answer => answer is :wait(_)) > 50
  expect answers.count(answer => answer is :blocked) > 50
  expect answers.count(answer => answer is :empty) > 50
}

test "the comparison reaches every kind of answer" {
  expect_every_kind(answers_at(small, 100))
  expect_every_kind(answers_at(extreme, 400))
}

test "large runs reach high limits, long windows and uneven waits" {
  set_time_limit(120s)
  answers = answers_at(large, 40)
  expect_every_kind(answers)
  broken =
    answers.flat_map(answer => if answer is :relaxed(_, breaches) { copy breaches } else { [] })
  expect broken.count(breach => breach.rule.limit > 20) > 50
  expect broken.count(breach => breach.rule.window is :releases(count) and count > 200) > 50
  expect answers.count(answer => answer is :wait(until) and until.micros() % 1000 != 0) > 50
}
