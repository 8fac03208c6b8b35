// Short ways for a test to build a policy and a queue, and to read the answers as words.
import spacing { Count, Fallback, Mix, Period, Policy, Queue, Rule }

pub const start = Moment.epoch()

pub fn apart(tag: Str) -> Rule { Rule.at_most(1, :tag(tag), in_any: 2) }

pub fn gaps(period: Period, tags: Str) -> Policy {
  Policy { rules: tags.words().map(tag => Rule.gap(period, :tag(tag))) }
}

pub fn only(tag: Str) -> Mix { Mix.new(1, [(tag, 1)]) }

pub fn a_and_b(out_of: Count, a: Int, b: Int) -> Mix { Mix.new(out_of, [("a", a), ("b", b)]) }

// The names of a run of items with one tag, as in "a3 a4 a5".
pub fn numbered(tag: Str, first: Int, last: Int) -> Text {
  List.filled_by(last - first + 1, at => "{tag}{first + at}").join(" ")
}

// An item's tags are the letters in its name, so "ab1" has the tags "a" and "b".
pub fn push_all(edit queue: Queue<Text>, names: Str) {
  for name in names.words() {
    queue.push(name, name.char_list().filter(c => not c.is_digit()).map(c => "{c}"))
  }
}

pub fn queue_of(take policy: Policy, names: Str) -> Queue<Text> {
  var queue = Queue<Text>.new(policy)
  push_all(edit queue, names)
  queue
}

// Takes steps until the queue can't go on, and describes each one in a word. "a1!a" broke a soft
// rule for the tag "a", and "_" is a spacer.
pub fn drain(edit queue: Queue<Text>, now: Moment = start, fallback: Fallback = :relax) -> Text {
  var words = List<Text>()
  loop {
    match queue.next(now, fallback) {
      :item(name) => words.push(name)
      :relaxed(name, breaches) =>
        words.push("{name}!{breaches.map(breach => breach.tag).join("!")}")
      :spacer => words.push("_")
      :wait(until) => return (words + ["until:{(until - start) / 1m}m"]).join(" ")
      :blocked => return (words + ["blocked"]).join(" ")
      :empty => return words.join(" ")
    }
  }
}

pub fn order(take policy: Policy, names: Str, fallback: Fallback = :relax) -> Text {
  var queue = queue_of(policy, names)
  drain(edit queue, start, fallback)
}

// Each waiting item with its passes, as in "a2:3 a4:2".
pub fn listed(queue: Queue<Text>) -> Text {
  queue.waiting().map(waiting => "{waiting.item}:{waiting.passes}").join(" ")
}

pub fn requested(queue: Queue<Text>) -> Text {
  queue.waiting().filter(each => each.is_requested).map(each => copy each.item).join(" ")
}

pub fn withdraw_all(edit queue: Queue<Text>, names: Str) -> Text {
  queue.withdraw((name, _) => names.words().has(name)).join(" ")
}

pub fn request_all(edit queue: Queue<Text>, names: Str) -> Size {
  queue.request((name, _) => names.words().has(name))
}

pub fn restored(queue: Queue<Text>) -> Queue<Text> { Queue<Text>.restore(queue.save()) }
