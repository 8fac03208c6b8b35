# spacing

This Stet package is a queue that keeps similar items apart. It suits a playlist that shouldn't repeat an
artist, an assembly line that can't fit two sunroofs in a row, or a campaign that mustn't mail anyone
twice in a day.

You give each item some tags. You set spacing rules, such as an hour between songs by one artist, and a
target mix, such as two pop songs for each jazz song. Each time that you ask, the queue *releases* the
item that the rules permit and that keeps the mix closest to your target. If there's none, it tells you
to wait, asks for a *spacer* such as a jingle, or breaks a rule that you've marked as *soft*. It can also
limit how far an item slips from its turn.

## Getting started
Make a project, and add this package to it:

```sh
stet new radio tool empty
cd radio
stet add PATH/TO/THIS/FOLDER local/spacing
```

Replace what's in src/main.stet with this program:

```stet
import local/spacing { Mix, Policy, Queue, Rule }

fn main() {
  var queue = Queue<Text>.new(Policy {
    rules: [Rule.gap(1h, :prefix("artist:")), Rule.at_most(2, :tag("slow"), in_any: 5).soft()],
    mix: Mix.new(3, [("pop", 2), ("jazz", 1)]),
    max_catch_up: 3,
    max_passes: 10,
  })

  queue.push("Neon", ["artist:Ada", "pop"])
  queue.push("Glass", ["artist:Ada", "pop", "slow"])
  queue.push("Sugar", ["artist:Bix", "pop"])
  queue.push("Blue Hour", ["artist:Cole", "jazz", "slow"])

  // This plans ahead on a clock of its own. A live program passes Clock.now(), and sleeps to wait.
  var now = Moment.epoch()
  loop {
    match queue.next(now) {
      :item(song) => Console.print(song)
      :relaxed(song, breaches) => Console.print("{song}, despite {breaches}")
      :spacer => Console.print("(jingle)")
      :wait(until) => {
        Console.print("(wait until {until})")
        now = until
      }
      :blocked => {
        Console.print("The rules leave no place for the last {queue.size()}.")
        break
      }
      :empty => break
    }
  }
}
```

Run it with `stet run`. Ada's second song has to wait an hour, so it prints:

```text
Neon
Blue Hour
Sugar
(wait until 1970-01-01T01:00:00.000Z)
Glass
```

To ship your program, run `stet release`, which writes out/main. Your first `stet release` or
`stet prove` can take about a minute, since it repeats some of the package's proofs for your type of
item. You write no proofs yourself.

## What's proved
Stet proves these for every policy and every series of calls that return.

- **A hard rule is never broken.** No release puts more of a tag in a window than the policy in force
  allows, counting all the earlier releases that have [carried over](#change-the-policy).
- **A release reports every soft rule that it breaks,** and no other.
- **Items with identical tags are released in the order that they arrived.** An item waits until it's
  released or withdrawn, and none is lost or repeated.
- **An item that has been passed over its maximum number of times is *due*, and goes as soon as the hard
  rules allow,** unless an older due item goes first or holds it back. If no hard rule is about it, it's
  never passed again. Nor is any item that has reached the firm limit, `max_slip`.
- **Every answer of `next` follows the order in [What goes next](#what-goes-next),** and a wait is exact
  to the microsecond.
- **Spacers and waits come to an end.** A run of spacers is shorter than the longest `in_any` in a rule,
  and a wait ends no longer after the last release than the longest period in a rule.
- **The mix is counted exactly.** Every tag starts level, and an item's release moves its shortfall or
  excess by just what its share and `max_catch_up` say. No release writes off what a kind is owed while it
  goes unserved. Just after it's served, it's owed at most `max_catch_up` items, if that's set.
- **The other calls change just what this page says.** That covers `push`, `set_policy`, `correct_time`,
  `withdraw` and `request`, and what the last two return. `waiting` and `size` tell the truth about the
  waiting items. The calls that make a rule give it the meaning in [its table](#the-policy), and `Mix.new`
  keeps your shares. It refuses a list exactly if a share is negative or over the whole, or a tag repeats.

The proofs have these limits:
- Items are chosen one release at a time, so it isn't proved that
  [the target is met](#where-the-mix-falls-short), or that the whole order is the best there is.
- The times are [the ones that you give](#correct-a-wrong-time). The queue can't tell when an item was
  really played or sent.
- A restored queue keeps these rules from the state that it starts in. That this is the state which was
  saved is only tested. It is proved that a save is refused if it's cut short or has any one byte changed.
- Which items `withdraw` and `request` pick is proved for a test that only looks, and has no effects.
- The proofs here are for queues of Int. The queue only looks inside an item to save it.

## What's only tested
- Calls return, and don't panic. Indexes, overflow and the ranges of a policy's numbers are checked at
  run time.
- A save can be restored, even one from an earlier version, and the restored queue answers as the saved
  one would have. Other bytes with the right checksum are refused, unless they describe a working queue.
- Old releases are forgotten. A save doesn't grow with them, and the queue keeps at most twice as much of
  them as the rules' windows have ever held at once.
- Giving a queue the policy that it has changes no answer.
- `withdraw` and `request` ask your test once about each item, in arrival order.
- The mix is met exactly in each round, if it's all that the policy sets, its shares add up, each item
  has one kind and there's plenty of each.
- With `max_catch_up`, kinds that have shares and compete under one rule all keep being served.
- This page's programs do what it says, and a program that imports the package can be proved and released.
- The large campaign takes under a minute, and setting a policy with the same rules takes no longer as
  releases pile up. Other speeds are only measured by hand.

The defaults of a policy and of the fallback are only tested too. So are the order of the breaches in a
report, which reason `Mix.new` gives for a refusal, and the wording of both.

## The policy
An item is *passed over* each time that one which arrived after it is released first. Older items and
spacers don't count. Every field of a `Policy` is optional.

| Field | What it sets |
|-|-|
| `rules` | The spacing rules, below. |
| `mix` | `Mix.new(10, [("pop", 6), ("jazz", 3)])` asks for 6 pop and 3 jazz in every 10 items, not counting spacers. Tags may overlap, so the shares needn't add up. |
| `max_catch_up` | How many items of a tag's excess are remembered, and of its shortfall when an item with that tag is released. Until then the shortfall keeps growing. Without it nothing is written off, so a kind that was missing for long comes back in a bunch. |
| `max_passes` | An item's *maximum*. Once it has been passed over this many times, it's *due*. |
| `max_passes_by_tag` | Other maximums for the items with certain tags, as in `[("urgent", 0)]`. If several apply, the lowest does. |
| `max_slip` | A [firm limit](#how-far-an-item-can-slip) on how many times any item is passed over. 0 means strict arrival order. |

| Rule | Meaning |
|-|-|
| `Rule.at_most(2, scope, in_any: 5)` | At most two in any five releases in a row, spacers included. |
| `Rule.rate(100, scope, per: 1h)` | At most a hundred in any hour. |
| `Rule.gap(1h, scope)` | At least an hour between repeats. |

A scope is `:tag("slow")`, or `:prefix("artist:")` to limit each tag that starts that way separately.
A rule is hard unless you add `.soft()`.

A rule's numbers, a mix's whole and `max_catch_up` have to be positive, and a maximum or `max_slip`
can't be negative, or the program panics. So check numbers from outside with `Count.of(n)`,
`Period.of(duration)` and, for those last two, `Size.of(n)`.

## What goes next
`queue.next(now, fallback)` gives `:empty` if nothing is waiting, and otherwise the first of these that
there is. A fallback is `:relax` (the default), `:spacer`, `:relax_or_spacer` or `:wait`, and can differ
from call to call.

1. The oldest due item that the hard rules allow goes, even if it breaks soft ones.
2. An item that all the rules permit goes. It's the one that a [request](#requests) calls for, or else the
   one that leaves the mix closest to target, and the oldest if there's a tie.
3. If the fallback relaxes, the item goes that has the fewest breaches of soft rules, and none of hard
   ones. A tie is settled as in 2.
4. If the fallback has spacers, and spacers alone would free an item, the answer is `:spacer`.
5. `:wait(until)` gives the first time at which one of the above is possible. Ask again sooner if you
   push or withdraw an item, change the policy or correct the time.
6. `:blocked` means that time won't help. The items need another arrival, fallback or policy, or a
   withdrawal.

An item that's [held back by one at `max_slip`](#how-far-an-item-can-slip) has no part in any of these.

A released item comes as `:item(item)`, or as `:relaxed(item, breaches)` with each soft rule and tag that
it breaks. `:wait`, `:blocked` and `:empty` leave the queue as it was.

**The queue doesn't look ahead,** so it can block, or need a spacer, where another order would have
fitted. With at most 1 `a` in any 2, a queue of `b a a` blocks after `b a`, though `a b a` fits.

## How far an item can slip
**Without `max_slip`, there's no limit** to how many others go first while a hard rule forbids a due item.
- With a hard `Rule.gap(1h, …)`, it's passed by whatever else is released in that hour.
- With two hard-limited tags, it can wait for as long as other items keep one or the other at its
  limit. Take at most 1 `a` in any 2, at most 1 `b` in any 2 and `max_passes: 3`. Push `a`, then an
  item with both tags, then 500 that alternate `b` and `a`. All 500 go before the second item, and
  even then it needs a spacer or an item with neither tag.

Where the maximum matters more than a rule does, make that rule soft, since a due item breaks those.

**Set `max_slip` for a firm limit.** Once an item has been passed that many times, nothing that arrived
after it is released until it has gone, not even a due or requested item, and no fallback changes that.
The item is due, whatever its maximum, so it breaks soft rules if it has to. If several are at the limit,
the oldest holds back the rest.

The limit is on passes, and not on time. Its cost is that the queue stands idle while a hard rule forbids
that item, though others could go.
- Under a rule of time, everything behind it waits, for up to the rule's whole period.
- Under `Rule.at_most`, it takes spacers. **With a fallback that has none, such as the default, the
  answer is `:blocked`, and another arrival won't help.** Ask again with `:spacer` or `:relax_or_spacer`.

To pay that less often, set `max_passes` lower than `max_slip`. An item is then due early, and takes
the first place that the hard rules leave it, while others still flow. Only one that finds no such
place before `max_slip` stops the queue. A maximum at or above `max_slip` makes no item due any sooner.

This is one run of 1,000 cars, with five hard-limited options, 30 cars waiting and `max_passes: 10`:

| `max_slip` | unset | 40 | 20 | 10 | 0 |
|-|-|-|-|-|-|
| Most times that a car was passed | 124 | 40 | 20 | 10 | 0 |
| Spacers | 160 | 197 | 286 | 394 | 912 |

## Where the mix falls short
- **`max_passes` bunches input that arrives sorted by kind.** Ask for 1 `a` and 1 `b` in 2, and push 100
  `a` and then 100 `b`. With no maximum, they alternate to the end. With `max_passes: 10`, every `a` that's
  left is due after ten pairs, so 90 `a` go in a row, and then 90 `b`. Interleave such input before you
  push it, or leave the maximum out.
- **Without `max_catch_up`, a kind can be shut out** if a rule keeps it and another one short of their
  shares, so set it if the rules may not meet the mix. **Scarce places aren't shared in exact
  proportion either way.** Give `a` and `b` both the tag `ad`, allow 1 `ad` in any 5, and the first 200
  ads are these:

  | Asked for, in 10 | Without `max_catch_up` | With `max_catch_up: 3` |
  |-|-|-|
  | 3 `a`, 2 `b` | 150 `a`, 50 `b` | 101 `a`, 99 `b` |
  | 3 `a`, 1 `b` | 200 `a`, no `b` | 152 `a`, 48 `b` |

- **A share of 0 isn't a ban,** since the mix never holds an item back when there's nothing better.
  Without `max_catch_up`, the kinds that are waiting split a missing kind's places evenly. Ask for 4 `a`,
  6 `b` and 0 `z` in 10, and with no `b`, 3 in 10 are `z`.

## List and withdraw
`queue.size()` counts the waiting items, `waiting` lists them, and `withdraw` removes and returns those
that meet your test. Try these lines before the loop in the first example:

```stet
for each in queue.waiting() { Console.print("{each.item} {each.tags}: {each.passes} passes") }
canceled = queue.withdraw((song, tags) => song == "Glass" or tags.has("artist:Bix"))
Console.print("Canceled: {canceled.join(", ")}")
```

Both calls go in arrival order, and show an item's tags sorted, with no repeats. The list from
`waiting` borrows from the queue, so copy what you need from it before you change the queue.

A withdrawal isn't a release. It passes nothing, fills no place, and counts toward no rule or mix.
Withdrawing an item at `max_slip` frees what it alone held back.

## Requests
`request` marks the waiting items that meet your test, so that they go early, and `waiting` shows that
as `is_requested`. Put these lines before the loop in the first example:

```stet
count = queue.request((song, _tags) => song == "Sugar")
Console.print("{count} requested")
```

It then prints:

```text
1 requested
Sugar
Blue Hour
Neon
(wait until 1970-01-01T01:00:00.000Z)
Glass
```

`request` returns how many items met your test, counting any that were already requested. It releases
nothing, and changes no item's tags, place or passes. Requesting an item twice is the same as once, and
items that arrive later aren't covered. A request lasts until its item is released or withdrawn.

- **A requested item goes as soon as it can, whatever the mix.** Of several that can go, the oldest goes
  first. Like any release, it passes the older items, and counts toward the rules and the mix.
- **It's no reason to break a rule,** even a soft one. While a rule holds it back, others go on.
- **A stream of requests can keep other items waiting.** Set a maximum to stop that, as due items go first.
- **It doesn't overtake older items with identical tags. They go early to make way for it,** whatever
  the mix, though they aren't listed as requested. Any requested item that can go at once comes before
  that, and then the queue makes way for the oldest request that the rules permit. Push `b`, `a`, `a`, `a`
  and request the last, and all three `a` go before `b`. To let an item go alone, push it with a tag of
  its own, which [costs time](#speed).
- **Without a maximum, a request can wait behind any number of items, even with no hard rule.** With an
  empty policy, push two `a` and then 500 `b`, and request all but the first `a`. Each `b` can go at once,
  so the oldest request goes last of all. With `max_passes: 3`, both `a` go after three `b`.

## Save and restore
The queue touches no clock or file, and a new queue knows nothing of earlier releases. To carry on after
a restart, keep the bytes from `queue.save()`. They hold the policy too, and a queue that's restored
from them answers every call as the one that was saved would have.

```stet
import bytes { Bytes }
import io
import local/spacing { Policy, Queue, Rule }

data Song { title: Text }
Song is Bytes { is_saved = true }

fn open_queue() -> Queue<Song> {
  save = io.read("station.queue") catch e {
    if e.reason is not :missing { fail e }
    var queue = Queue<Song>.new(Policy { rules: [Rule.gap(1h, :prefix("artist:"))] })
    queue.push(Song { title: "Neon" }, ["artist:Ada"])
    queue.push(Song { title: "Glass" }, ["artist:Ada"])
    queue.push(Song { title: "Sugar" }, ["artist:Bix"])
    return queue
  }

  Queue<Song>.restore(save)
}

fn main() {
  // Other runs wait here until this one ends. Don't lock the save itself, since saving replaces it.
  _lock = io.lock("station.lock")
  var queue = open_queue()
  step = queue.next(Clock.now())

  // Saving first means that a crash may skip a song, but can't make the queue forget one that played.
  io.save("station.queue", queue.save())
  match step {
    :item(song) | :relaxed(song, _) => Console.print(song.title)
    :wait(until) => Console.print("Nothing until {until}.")
    :spacer | :blocked | :empty => Console.print("Nothing to play.")
  }
}
```

Each run plays one song: Neon, then Sugar, and Glass once an hour has passed since Neon. The example needs
access to its two files, so add this line under `limits src/main.stet` in your package.stet:

```text
  may edit station.lock, station.queue
```

Before you release a program that saves a queue, run `stet accept`, which records the types that it saves.

- **Only one program at a time may work from a save.** Two that restore the same save both release the
  same item, despite any hard rule, and the queue can't tell. So hold a lock from before you read the
  save until you've written it for the last time, as the example does.
- `save` and `restore` need items that can be written as bytes, such as Int, Text or a type of yours
  that `is Bytes`. `is_saved = true` lets a later version of your type upgrade the items in old saves.
- `restore` fails with a `RestoreError`. It's `:damaged` if the bytes aren't a save, or were cut short
  or changed. It's `:incompatible` if they're intact but can't be read, as when the items don't fit your
  type. The checksum is against accidents, and won't stop a forger.
- `save` only fails, with `TooDeep`, if your type contains itself and an item nests too deeply for
  Stet's bytes, which allow 256 levels.
- A save holds the waiting items and their requests, the mix's balance and the releases that a rule
  still counts.
- A save from before there were requests opens with nothing requested. That version of the package
  can't read a newer save that has items waiting.

## Change the policy
You can call `queue.set_policy(policy)` at any time.

- **Waiting items** keep their order, passes and requests, and are due by the new maximums. One that's
  already beyond the new `max_slip` counts as at that limit, and isn't passed again.
- **Earlier releases** carry over tag by tag. One carries over for a tag exactly if an old rule about
  that tag, hard or soft, would count it against a next release at the time of the last one, item or
  spacer. The rest are forgotten for good. **So at first a longer window, or a rule on a new tag, sees
  only that much.** If you raise a gap from one hour to three, an artist who played two hours before the
  last release may play again at once. To avoid that, add a rule with the longer window well ahead, and a
  limit too high to reach. What carries over may already exceed a new rule, which limits only later releases.
- **The mix.** A tag whose share is the same fraction as before keeps its shortfall or excess exactly,
  and any other starts level. An excess beyond the new `max_catch_up` is cut at once, and a shortfall
  when its tag is served.

## Correct a wrong time
The queue believes the times that you give `next`, and takes one before the last release as the time of
that release. So after a release with the clock ten years ahead, a gap of an hour ends in ten years and
an hour, even through a restore or a new policy. Once the clock is right, say so:

```stet
queue.correct_time(Clock.now())
```

- If nothing has been released, or the last item or spacer isn't later than that time, nothing changes.
- Otherwise earlier releases carry over just as at a [change of policy](#change-the-policy). Each that's
  later than the true time, the last one included, then counts as made at the true time, even if that
  crowds more into a window than a rule allows.
- It releases nothing, and leaves the releases' places, the waiting items, their passes and requests,
  and the mix as they were.

**What the wrong time made the queue forget stays forgotten.** With a gap of an hour, say that Ada plays
at 12:00, and then Bix with the clock ten years ahead. Correct the time at 12:05, and Bix waits until
13:05, but Ada may play again at once, since her release had left its window.

The queue believes this time too, and one that's too early shortens gaps. So make the call when you know
that the clock is right, and not before every `next`.

## Speed
**The times on this page depend on the machine.** On another one, the releases in bench/main.stet took
two to four times as long. To measure yours, run `stet build bench/main.stet -o tmp/bench` in this
package's folder, and then `tmp/bench`.

Each call of `next` looks at every different tag set that's waiting, so don't give each item a tag that
no rule needs. In bench/main.stet, a release takes about 1 µs with a million items in 10 sets, 30 µs
with 1,000 sets, and 150 µs when each of 20,000 items has its own. `max_slip` adds up to a fifth.

With a million numbers waiting in 10 sets, `save`, `restore`, `waiting`, `withdraw` and `request` each
take about 0.2 s or less. They visit every item, so withdraw or request many in one call.

`set_policy` visits no item. If its `rules` are the same as before, and in the same order, it takes no
longer as releases pile up. **Changing the rules costs more,** since that visits every release that the
queue remembers: about 35 ms for a million. A `correct_time` that changes anything visits them too.

- **Push a large campaign in batches** if each recipient has a tag. All at once, 10,000 take about 1 s
  and 40,000 take 35 s. A hundred at a time, a million take 2 s, but the mix and the rules then only
  choose among those hundred.
- **Batches alone aren't enough if recipients repeat.** Each repeat that waits out its gap is one more
  tag set, so with 1 in 100 repeated, that million takes over 8 minutes. The next section avoids that.
- **Keep `rules` and `max_passes_by_tag` short,** since each set may be checked against all of both.
  With 1,000 sets, a rule for each took 25 times as long as one `:prefix` rule, and a maximum for each
  took 2 ms a release.

## A large campaign
If each recipient has a tag, keep the repeats out of the queue until they can go. Send everyone's first
mail, then the second ones, and so on, and empty the queue before you push the next batch. This program
reads a recipient from each line of its input, and prints when to send each mail, at up to a hundred a
second. A million mails take about 4 s, with or without repeats.

```stet
import error
import io
import local/spacing { Policy, Queue, Rule }

// A recipient's first mail is in round 1, their second in round 2, and so on.
data Mail { line: Int, to: Text, round: Int }

fn read_mails() -> List<Mail> {
  input = io.read_stdin().into_text() else fail error.other("the input isn't UTF-8")
  var mails = List<Mail>(), counts = Map<Text, Int>()
  for at, to in input.lines() {
    counts.increment(to)
    mails.push(Mail { line: at + 1, to, round: counts[to] })
  }

  mails
}

fn main() {
  var queue = Queue<Mail>.new(Policy { rules: [Rule.gap(24h, :prefix("to:"))] })
  var mails = read_mails()
  mails.sort_by_int(mail => mail.round)

  // This plans ahead on a clock of its own. A live program passes Clock.now(), and sleeps to wait.
  var now = Moment.epoch()
  for batch in mails.chunks(100) {
    for mail in batch { queue.push(mail, ["to:{mail.to}"]) }
    loop {
      match queue.next(now) {
        :item(mail) | :relaxed(mail, _) => Console.print("{now.seconds()} {mail.line} {mail.to}")
        :wait(until) => now = until
        :spacer | :blocked => panic("the only rule is a gap, which time always clears")
        :empty => break
      }
    }

    now += 1s
  }
}
```

The queue still enforces the gap, and the rounds only save time. While one batch waits, so do those
behind it. That can hold up first mails too, by up to the gap, if the queue remembers an earlier
campaign. To go on instead, [withdraw](#list-and-withdraw) what's held, and push it again in batches
before the next round.

## Working on the package
| Where | What's there |
|-|-|
| spacing.stet | It has the policy, the queue and the choice of what goes next. Start reading here. |
| rules.stet, history.stet | They have the spacing rules, and the earlier releases that those count. |
| mix.stet | It has the target mix, and how far each tag is from it. |
| backlog.stet, lane.stet | They have the waiting items, in a lane for each set of tags. |
| saving.stet, backlog_saving.stet, envelope.stet | They have the form of a save, and its checksum. |
| promises.stet, backlog_promises.stet, releases.stet | They define the terms that the claims use. The other files define theirs at the end. |
| laws.stet | It states what each kind of hard rule guarantees. The other claims stand with the function or the type that they're about. |
| proofs/ | It has the lemmas that help to prove the claims. |
| demo/, bench/ | They have a longer show, which `stet run demo/main.stet` plans, and the benchmark. |

A new test belongs in one of these places:
- A test of the queue goes in the .tests file for its topic in test/, and those share test/helpers.tests.
- A test of one module's insides goes beside that module, as history.tests does.
- A new rule or call also goes in test/model.tests. That compares every answer with a slow model, on
  small, large and extreme random policies. Most runs are interrupted by requests, withdrawals, new
  policies, corrected times or restores. Keep the model, like the claims' terms, apart from the code that
  it checks.
- A check of a built program is a script in test/, or in slow/ if it takes over a minute. The scripts read
  this page's examples from the page itself.

After a change, run `stet prove --thorough` and `stet test --thorough --scripts`. If you changed the code
or the proofs, run slow/callers.sh too. It takes a few minutes to prove and release this page's programs,
the demo and one that makes every call, each in a new project.
