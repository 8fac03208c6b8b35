# spacing

A release queue, written in Stet, that keeps similar items apart. You tag each item, and set spacing
rules and a target mix. The queue hands out the permitted item that keeps the mix closest to target,
and can [limit how far an item slips](#how-far-an-item-can-slip) from its turn. It suits playlists,
assembly lines and campaigns. A queue can be [saved](#save-and-restore), given a
[new policy](#change-the-policy), told the [true time](#correct-a-wrong-time) and have items
[withdrawn](#list-and-withdraw) or [requested](#requests).

Add it to a program with `stet add PATH/TO/THIS/FOLDER local/spacing`. Your first `stet prove` or
`stet release` then takes about a minute, since it proves some of the package's claims again for your
type of item. You write no proofs. If the release asks for `stet accept`, as it does when you save a
queue, run that first.

```stet
import local/spacing { Mix, Policy, Queue, Rule }

fn main() {
  var queue = Queue<Text>.new(Policy {
    rules: [
      Rule.gap(1h, :prefix("artist:")),
      Rule.at_most(2, :tag("slow"), in_any: 5).soft(),
    ],
    mix: Mix.new(3, [("pop", 2), ("jazz", 1)]),
    max_catch_up: 3,
    max_passes: 10,
  })

  queue.push("Neon", ["artist:Ada", "pop"])
  queue.push("Glass", ["artist:Ada", "pop", "slow"])
  queue.push("Sugar", ["artist:Bix", "pop"])
  queue.push("Blue Hour", ["artist:Cole", "jazz", "slow"])

  // This plans ahead on a clock of its own. A live program passes Clock.now(), and sleeps to wait.
  var now = Moment.epoch()
  loop {
    match queue.next(now) {
      :item(song) => Console.print(song)
      :relaxed(song, breaches) => Console.print("{song}, despite {breaches}")
      :spacer => Console.print("(jingle)")
      :wait(until) => {
        Console.print("(wait until {until})")
        now = until
      }
      :blocked => {
        Console.print("The rules leave no place for the last {queue.size()}.")
        break
      }
      :empty => break
    }
  }
}
```

That prints:

```text
Neon
Blue Hour
Sugar
(wait until 1970-01-01T01:00:00.000Z)
Glass
```

demo/main.stet plans a longer show. Build it with `stet build demo/main.stet -o tmp/demo`, and run `tmp/demo`.

## The policy
Every field is optional.

| Field | What it sets |
|-|-|
| `rules` | The spacing rules, below. |
| `mix` | `Mix.new(10, [("pop", 6), ("jazz", 3)])` asks for 6 pop and 3 jazz in every 10 items. Tags may overlap, so the shares needn't add up. |
| `max_catch_up` | How many items of a tag's excess are remembered, and of its shortfall when an item with that tag is released. Until then the shortfall keeps growing. Without it nothing is written off, so a kind that was missing for long comes back in a bunch. |
| `max_passes` | How many later arrivals may be released ahead of an item before it's *due*, and goes as soon as the hard rules allow. |
| `max_passes_by_tag` | Other maximums for the items with certain tags, as in `[("urgent", 0)]`. If several apply, the lowest does. |
| `max_slip` | A firm limit on how many later arrivals are released ahead of any item. An item at that limit is due, and holds back all that arrived after it. 0 means strict arrival order. It [costs spacers and waits](#how-far-an-item-can-slip). |

| Rule | Meaning |
|-|-|
| `Rule.at_most(2, scope, in_any: 5)` | At most two in any five releases in a row, spacers included. |
| `Rule.rate(100, scope, per: 1h)` | At most a hundred in any hour. |
| `Rule.gap(1h, scope)` | At least an hour between repeats. |

A scope is `:tag("slow")`, or `:prefix("artist:")` to limit each tag that starts that way separately.
A rule is hard unless you add `.soft()`.

A rule's numbers, a mix's whole and `max_catch_up` have to be positive, and a maximum or `max_slip`
can't be negative, or the program panics. So check numbers from outside with `Count.of(n)`,
`Period.of(duration)` and, for those last two, `Size.of(n)`.

## What goes next
`queue.next(now, fallback)` gives the first of these that there is. A fallback is `:relax` (the
default), `:spacer`, `:relax_or_spacer` or `:wait`, and can differ from call to call.

1. The oldest due item that the hard rules allow, even if it breaks soft ones.
2. Of the items that all the rules allow, the one that a [request](#requests) calls for, or else the one
   that leaves the mix closest to target.
3. If the fallback relaxes, the item with the fewest breaches of soft rules, and none of hard ones. A tie
   is settled as in 2.
4. If the fallback has spacers, and spacers alone would free an item, `:spacer`.
5. `:wait(until)`, with the first time at which one of the above is possible. Ask again sooner if you
   push or withdraw an item, change the policy or correct the time.
6. `:blocked`, if time won't help. The items stay queued, and need another arrival, fallback or policy,
   or a withdrawal.

While an item is at `max_slip`, the answer is the one that it would get if it were the only item
waiting, so another arrival changes nothing. If several are at that limit, the oldest decides.

An item that breaks a soft rule comes as `:relaxed(item, breaches)`, with each rule and tag. With
nothing waiting, the answer is `:empty`.

## Save and restore
The queue touches no clock or file, and a new queue knows nothing of earlier releases. To carry on after
a restart, keep the bytes from `queue.save()`. They hold the policy too, and a queue that's restored
from them answers every call as the one that was saved would have.

```stet
import bytes { Bytes }
import io
import local/spacing { Policy, Queue, Rule }

data Song { title: Text }
Song is Bytes { is_saved = true }

fn open_queue() -> Queue<Song> {
  save = io.read("station.queue") catch e {
    if e.reason is not :missing { fail e }
    var queue = Queue<Song>.new(Policy { rules: [Rule.gap(1h, :prefix("artist:"))] })
    queue.push(Song { title: "Neon" }, ["artist:Ada"])
    queue.push(Song { title: "Glass" }, ["artist:Ada"])
    queue.push(Song { title: "Sugar" }, ["artist:Bix"])
    return queue
  }

  Queue<Song>.restore(save)
}

fn main() {
  // Other runs wait here until this one ends. Don't lock the save itself, since saving replaces it.
  _lock = io.lock("station.lock")
  var queue = open_queue()
  step = queue.next(Clock.now())

  // Saving first means that a crash may skip a song, but can't make the queue forget one that played.
  io.save("station.queue", queue.save())
  match step {
    :item(song) | :relaxed(song, _) => Console.print(song.title)
    :wait(until) => Console.print("Nothing until {until}.")
    :spacer | :blocked | :empty => Console.print("Nothing to play.")
  }
}
```

Each run plays one song: Neon, then Sugar, and Glass once an hour has passed since Neon. The example needs
access to its two files, so add this line under `limits src/main.stet` in your package.stet:

```text
  may edit station.lock, station.queue
```

- **Only one program at a time may work from a save.** Two that restore the same save both release the
  same item, despite any hard rule, and the queue can't tell. So hold a lock from before you read the
  save until you've written it for the last time, as the example does.
- `save` and `restore` need items that can be written as bytes, such as Int, Text or a type of yours
  that `is Bytes`. `is_saved = true` lets a later version of your type upgrade the items in old saves.
- `restore` fails with a `RestoreError`. It's `:damaged` if the bytes aren't a save, or were cut short
  or changed. It's `:incompatible` if they're intact but can't be read, as when the items don't fit your
  type. The checksum is against accidents, and won't stop a forger.
- `save` only fails, with `TooDeep`, if your type contains itself and an item nests too deeply for
  Stet's bytes, which allow 256 levels.
- A save holds the waiting items and their requests, the mix's balance and the releases that a rule
  still counts. It doesn't grow with the older ones.
- A save from before there were requests opens with nothing requested. That version of the package
  can't read a newer save that has items waiting.

## Change the policy
`queue.set_policy(policy)` can be called at any time. Giving a queue the policy that it has changes no
answer.

- **Waiting items** keep their order, passes and requests, and are due by the new maximums. One that's
  already beyond the new `max_slip` counts as at that limit, and isn't passed again.
- **Earlier releases** carry over tag by tag. One carries over for a tag exactly if an old rule about
  that tag, hard or soft, would count it against a next release at the time of the last one, item or
  spacer. The rest are forgotten for good. **So at first a longer window, or a rule on a new tag, sees
  only that much.** If you raise a gap from one hour to three, an artist who played two hours before the
  last release may play again at once. To avoid that, add a rule with the longer window well ahead, and a
  limit too high to reach.
- What carries over may already exceed a new rule. The rule applies to the releases that follow.
- **The mix.** A tag whose share is the same fraction as before keeps its shortfall or excess exactly,
  and any other starts level. An excess beyond the new `max_catch_up` is cut at once, and a shortfall
  when its tag is served.

## Correct a wrong time
The queue believes the times that you give `next`, and takes one before the last release as the time of
that release. So after a release with the clock ten years ahead, a gap of an hour ends in ten years and
an hour, even through a restore or a new policy. Once the clock is right, say so:

```stet
queue.correct_time(Clock.now())
```

- If nothing has been released, or the last item or spacer isn't later than that time, nothing changes.
- Otherwise earlier releases carry over just as at a [change of policy](#change-the-policy). Each that's
  later than the true time, the last one included, then counts as made at the true time.
- It releases nothing, and leaves the releases' places, the waiting items, their passes and requests,
  and the mix as they were.

**What the wrong time made the queue forget stays forgotten.** With a gap of an hour, say that Ada plays
at 12:00, and then Bix with the clock ten years ahead. Correct the time at 12:05, and Bix waits until
13:05, but Ada may play again at once, since her release had left its window.

The queue believes this time too, and one that's too early shortens gaps. So make the call when you know
that the clock is right, and not before every `next`.

## List and withdraw
```stet
for each in queue.waiting() { Console.print("{each.item.title} {each.tags}: {each.passes} passes") }
canceled = queue.withdraw((song, tags) => song.title == "Glass" or tags.has("artist:Bix"))
```

Both give the items in arrival order, and show an item's tags sorted, with no repeats. The list from
`waiting` borrows from the queue, so copy what you need from it before you change the queue.

`withdraw` asks your test once about each waiting item, in arrival order. A withdrawal isn't a
release. It passes nothing, fills no place, and counts toward no rule or mix. Withdrawing an item at
`max_slip` frees what it alone held back.

## Requests
```stet
count = queue.request((song, _tags) => song == "Sugar")
Console.print("{count} requested")
for each in queue.waiting() {
  if each.is_requested { Console.print("Coming up: {each.item}") }
}
```

Put that before the loop in the first example, and it prints:

```text
1 requested
Coming up: Sugar
Sugar
Blue Hour
Neon
(wait until 1970-01-01T01:00:00.000Z)
Glass
```

`request` asks your test once about each waiting item, in arrival order, and returns how many met it,
counting any that were already requested. It releases nothing, and changes no item's tags, place or
passes. Requesting an item twice is the same as once, and items that arrive later aren't covered. A
request lasts until its item is released or withdrawn, through saves and new policies.

- **A requested item goes as soon as it can, whatever the mix.** Of several that can go, the oldest goes
  first. Like any release, it passes the older items, and counts toward the rules and the mix.
- **It's no reason to break a rule,** even a soft one. While a rule holds it back, others go on. If the
  fallback has to relax, the fewest breaches come first, then a request, and then the mix.
- **Due items still go first,** and it doesn't pass an item at `max_slip`. So set a maximum if a stream
  of requests mustn't keep other items waiting.
- **It doesn't overtake older items with identical tags. They go early to make way for it,** whatever
  the mix, though they aren't listed as requested. Any requested item that can go at once comes before
  that, and then the oldest request is cleared first. Push `b`, `a`, `a`, `a` and request the last, and
  all three `a` go before `b`. To let an item go alone, push it with a tag of its own, which
  [costs time](#speed).

## Speed
Each call of `next` looks at every different tag set that's waiting, so don't give each item a tag that
no rule needs. In bench/main.stet, a release takes about 1 µs with a million items in 10 sets, 30 µs
with 1,000 sets, and 150 µs when each of 20,000 items has its own. `max_slip` adds up to a fifth.

With a million numbers waiting in 10 sets, `save`, `restore`, `waiting`, `withdraw` and `request` each
take about 0.2 s or less. They visit every item, so withdraw or request many in one call.

`set_policy` visits no item. If its `rules` are the same as before, and in the same order, it takes no
longer as releases pile up. **Changing the rules costs more,** since that visits every release that the
queue remembers: about 35 ms for a million. A `correct_time` that changes anything visits them too.

- **Push a large campaign in batches** if each recipient has a tag. All at once, 10,000 take about 1 s
  and 40,000 take 35 s. A hundred at a time, a million take 2 s, but the mix and the rules then only
  choose among those hundred.
- **Batches alone aren't enough if recipients repeat.** Each repeat that waits out its gap is one more
  tag set, so with 1 in 100 repeated, that million takes over 8 minutes.
  [Send the repeats last](#a-large-campaign) instead.
- **Keep `rules` and `max_passes_by_tag` short,** since each set may be checked against all of both.
  With 1,000 sets, a rule for each took 25 times as long as one `:prefix` rule, and a maximum for each
  took 2 ms a release.

## A large campaign
If each recipient has a tag, keep the repeats out of the queue until they can go. Send everyone's first
mail, then the second ones, and so on, and empty the queue before you push the next batch. This program
reads a recipient from each line of its input, and prints when to send each mail, at up to a hundred a
second. A million mails take about 4 s, with or without repeats.

```stet
import error
import io
import local/spacing { Policy, Queue, Rule }

// A recipient's first mail is in round 1, their second in round 2, and so on.
data Mail { line: Int, to: Text, round: Int }

fn read_mails() -> List<Mail> {
  input = io.read_stdin().into_text() else fail error.other("the input isn't UTF-8")
  var mails = List<Mail>(), counts = Map<Text, Int>()
  for at, to in input.lines() {
    counts.increment(to)
    mails.push(Mail { line: at + 1, to, round: counts[to] })
  }

  mails
}

fn main() {
  var queue = Queue<Mail>.new(Policy { rules: [Rule.gap(24h, :prefix("to:"))] })
  var mails = read_mails()
  mails.sort_by_int(mail => mail.round)

  // This plans ahead on a clock of its own. A live program passes Clock.now(), and sleeps to wait.
  var now = Moment.epoch()
  for batch in mails.chunks(100) {
    for mail in batch { queue.push(mail, ["to:{mail.to}"]) }
    loop {
      match queue.next(now) {
        :item(mail) | :relaxed(mail, _) => Console.print("{now.seconds()} {mail.line} {mail.to}")
        :wait(until) => now = until
        :spacer | :blocked => panic("the only rule is a gap, which time always clears")
        :empty => break
      }
    }

    now += 1s
  }
}
```

The queue still enforces the gap, and the rounds only save time. While one batch waits, so do those
behind it. That can hold up first mails too, by up to the gap, if the queue remembers an earlier
campaign. To go on instead, [withdraw](#list-and-withdraw) what's held, and push it again in batches
before the next round.

## How far an item can slip
An item that no hard rule is about is never passed over once it has reached its maximum. For
other items, the maximum only says when they're due. **Without `max_slip`, there's no limit** to how
many others go first while a hard rule forbids a due item.

- With a hard `Rule.gap(1h, …)`, it's passed by whatever else is released in that hour.
- With two hard-limited tags, it can wait for as long as other items keep one or the other at its
  limit. Take at most 1 `a` in any 2, at most 1 `b` in any 2 and `max_passes: 3`. Push `a`, then an
  item with both tags, then 500 that alternate `b` and `a`. All 500 go before the second item, and
  even then it needs a spacer or an item with neither tag.

Where the maximum matters more than a rule does, make that rule soft, since a due item breaks those.

**Set `max_slip` for a firm limit.** Once an item has been passed that many times, nothing that arrived
after it is released until it has gone, not even an item that's due, and no fallback changes that. The
item is due, whatever its maximum, so it breaks soft rules if it has to. It never breaks a hard one.

The cost is that the queue stands idle while a hard rule forbids that item, though others could go.
- Under a rule of time, everything behind it waits, for up to the rule's whole period.
- Under `Rule.at_most`, it takes spacers. **With a fallback that has none, such as the default, the
  answer is `:blocked`, and another arrival won't help.** Ask again with `:spacer` or `:relax_or_spacer`.

To pay that less often, set `max_passes` lower than `max_slip`. An item is then due early, and takes
the first place that the hard rules leave it, while others still flow. Only one that finds no such
place before `max_slip` stops the queue. A maximum at or above `max_slip` makes no item due any sooner.

This is one run of 1,000 cars, with five hard-limited options, 30 cars waiting and `max_passes: 10`:

| `max_slip` | unset | 40 | 20 | 10 | 0 |
|-|-|-|-|-|-|
| Most times that a car was passed | 124 | 40 | 20 | 10 | 0 |
| Spacers | 160 | 197 | 286 | 394 | 912 |

## Where the mix falls short
- **Without `max_catch_up`, a kind can be shut out** if a rule keeps it and another one short of their
  shares, so set it if the rules may not meet the mix. **Scarce places aren't shared in exact
  proportion either way.** Give `a` and `b` both the tag `ad`, allow 1 `ad` in any 5, and the first 200
  ads are these:

  | Asked for, in 10 | Without `max_catch_up` | With `max_catch_up: 3` |
  |-|-|-|
  | 3 `a`, 2 `b` | 150 `a`, 50 `b` | 101 `a`, 99 `b` |
  | 3 `a`, 1 `b` | 200 `a`, no `b` | 152 `a`, 48 `b` |

- **A share of 0 isn't a ban.** Without `max_catch_up`, the kinds that are waiting split a missing
  kind's places evenly. Ask for 4 `a`, 6 `b` and 0 `z` in 10, and with no `b`, 3 in 10 are `z`.

## What's proved
These hold for every policy and every series of calls that return. promises.stet and laws.stet state
them, mix.stet has the distance from a target mix and what's written off, and releases.stet has which
releases carry over. A restored queue keeps them too, from the state that it starts in. That it starts
with the saved queue's policy, items, passes, requests, earlier releases and mix is only tested.

**Rules**
- No release leaves a window, of releases or of time, with more of one of its tags than a hard rule of
  the policy in force allows, counting all that has carried over.
  `Rule.at_most`, `Rule.rate` and `Rule.gap` each give a hard rule with the meaning in the table
  above, and `.soft()` changes nothing but that it's soft.
- A release reports every rule that it breaks, and no other.

**Slipping**
- With `max_slip`, an item that has been passed over that many times or more isn't passed again,
  whatever its tags, the rules and the fallbacks. Below, that counts as a hard rule: an item at the limit
  is due, and the ones that arrived after it aren't allowed, and have no say in a spacer, a wait or a
  block.
- An item that no hard spacing rule is about is never passed over once it has reached its maximum.

**Catching up**
- In a new queue no tag is ahead of its share or behind it. An item's release moves each tag's shortfall
  or excess by exactly what its share and `max_catch_up` say, even one that carried over from an earlier
  policy or a save. A spacer moves none.
- No release writes off any of what a kind is owed while it goes unserved. Just after it's served, it's
  owed at most `max_catch_up` items, if that's set.

**New policies, corrected times, lists, withdrawals, requests and saves**
- A new policy leaves the waiting items and their order, passes and requests alone. Earlier releases and
  the mix carry over exactly [as described above](#change-the-policy).
- `correct_time` changes exactly [what's described above](#correct-a-wrong-time), and leaves no release
  later than the true time.
- `waiting` gives every waiting item once, in arrival order, with its tags, its true passes and whether
  it's requested.
- `withdraw` removes exactly the items that meet your test, and returns them in arrival order. It changes
  nothing else, not even the other items' passes.
- `request` marks exactly the items that meet your test, and returns how many there are. It changes
  nothing else. An item arrives unrequested, and no push, release or withdrawal changes another item's
  request.
- A save that's cut short, or has any one byte changed, is refused. envelope.stet states that.

**Which item goes.** An item is *permitted* if every rule allows it, hard or soft.
- If the hard rules allow an item that's due, then it goes next, or an older one that's due does.
- Otherwise the oldest requested item goes that's permitted and has no item with identical tags ahead
  of it.
- Otherwise, if any requested item is permitted, the queue makes way for the oldest of those. The first
  item with tags identical to that one's goes.
- Otherwise, if any item is permitted, the one that leaves the mix closest to target goes, and the
  oldest if there's a tie. With `max_catch_up`, that's going by what hasn't been written off.
- Otherwise an item goes only if the fallback relaxes, and then one does if the hard rules allow any.
  It's the one with the fewest breaches, then the one that requests call for as above, then the best
  for the mix, then the oldest.
- Items with identical tags are released in the order that they arrived, requested or not. An item waits
  until it's released or withdrawn, and none is lost or repeated.
- `Mix.new` accepts exactly the lists with no share out of range and no tag twice, and keeps their
  shares. `size` is the number of items that are waiting.

**When none goes**
- There's a spacer exactly when the fallback has them, and spacers alone would free an item. A run of
  spacers is always shorter than the longest `in_any` in a rule.
- A wait ends at the first microsecond when an item or a spacer can go. That's never longer after the
  last release than the longest period in a rule.
- The answer is `:blocked` only if there's no such time, and `:empty` exactly when nothing is waiting.
  These and `:wait` leave the queue as it was.

**Where the proofs stop**
- Without `max_slip`, nothing limits how far an item slips while a hard rule forbids it, as
  [shown above](#how-far-an-item-can-slip). With it, the limit is on passes, and not on time.
- Times are the ones that you pass to `next`, except that one before the last release counts as the
  time of that release, and that `correct_time` moves the later ones back. That can crowd more into a
  window than a rule allows, and the rule then applies to the releases that follow. The queue can't tell
  when an item was really played or sent.
- Items are chosen one release at a time. That doesn't say that
  [the target is met](#where-the-mix-falls-short), or that the whole order is the best there is. With
  at most 1 `a` in any 2, a queue of `b a a` blocks after `b a`, though `a b a` would have fitted.
- Which items `withdraw` and `request` pick is proved for a test that only looks, and has no effects.
- The proofs here are for queues of Int. The queue only looks inside an item to save it.

## What's only tested
- That calls return, and don't panic. Indexes, overflow and the ranges of a policy's numbers are
  checked at run time.
- That a save can be restored, that the restored queue answers as the saved one would have, requests
  included, and that a save doesn't grow with old releases.
- That a save from before there were requests opens, with nothing requested.
- That other bytes with the right checksum are refused, unless they describe a working queue.
- That giving a queue the policy that it has changes no answer.
- That setting a policy with the same rules takes no longer as releases pile up.
- That a program which imports the package can be proved and released. test/release.sh tries a small
  one. slow/callers.sh tries this page's programs, the demo and one that makes every call. It takes
  minutes, so `stet test --scripts` leaves it out. Run it after any change to the code or the proofs.
- That runs of the example of saving take turns, and that the large campaign sends each mail once, in
  order for its recipient, with the gap kept and within a minute.
- That `withdraw` and `request` ask your test once about each item, in arrival order.
- That the mix is met exactly in each round, if it's all that the policy sets, its shares add up,
  each item has one kind and there's plenty of each.
- That with `max_catch_up`, kinds that have shares and compete under one rule all keep being served.
- That old releases are forgotten, so the queue keeps at most twice as much of them as the rules'
  windows have ever held at once.
- The defaults of a policy and of the fallback, the order of the breaches in a report, which reason
  `Mix.new` gives for a refusal, and the wording of both.

test/model.tests also compares every answer with a slow model, on random policies of three sizes:
small ones with many ties; large ones with 15 tags, limits up to 40, windows up to 300 releases and
times to the microsecond; and ones at the ends of each range. Some runs are interrupted by
requests, withdrawals, new policies, corrected times and restores, and the model isn't told of the
restores. Other speeds are only measured by hand.
