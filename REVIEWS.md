# Reviews

## 2027-01-08, at e9191d5

### Bug: a program that imports the package can't be released
**Input.** Make a project with `stet new app tool`, and remove the starter's sample code and tests. Run
`stet add PATH/TO/THIS/FOLDER local/spacing`, put README.md's first example in src/main.stet, and run
`stet release`. This smaller program shows it too:

```stet
import local/spacing { Policy, Queue }

fn main() {
  var queue = Queue<Int>.new(Policy {})
  queue.push(1, ["a"])
  Console.print("{queue.size()}")
}
```

**The right answer** is a release. SPEC.md asks for a package that other programs import, and this is how
README.md says to use it. With the package at 048c484, before requests, both programs are released.

**What it did.** It exits with 1 and builds nothing. For README.md's example it prints:

```
deps/local.spacing/backlog.stet:66: not proved: the proof obligation on spacing.stet:145 isn't proved.
The search reached its limit where the function ends at spacing.stet:145.
  This is for `Queue.push<Text>`.
The release wasn't built.
```

All five callers that I tried failed at that line of `Queue.push`, each in a fresh project: the two above,
the smaller one with Text, README.md's example of saving, and the demo. The caller's `stet prove` fails
too, and `--thorough` helps neither command. Its `stet build` works, and the program then runs correctly.
Nothing here shows the failure: `stet prove` and `stet release` pass in this folder, and so does
`stet prove deps` in the caller's.

### For the owner to decide
README.md or NOTES.md names each of these, so they aren't bugs. I saw each one, and each could hurt a user.

1. **One wrong time can stop a queue for years.** Take a hard gap of an hour on `artist:`, and one release
   with the clock ten years ahead. An artist who played a minute ago by the true clock then plays again.
   After that each artist plays once, and the answer is a wait of ten years. Restoring a save and clearing
   the policy don't end that. It takes a new queue, which loses the passes and the mix's balance.
2. **A request can do nothing, or wreck the mix.** Push four items with no tags and request the fourth: the
   count is 1, and the answers are still 1, 2, 3, 4. With a mix of 1 `a` and 1 `b` in 2, push 1,000 of each
   and request the last `a`: all 1,000 `a` go before any `b`. This is the first question in NOTES.md.
3. **A change of policy can let a hard gap be missed.** With a gap of an hour, release an artist, set
   `Policy {}` and at once set the gap again. The artist repeats a minute later. Raising a gap from one hour
   to three, just after another release, let an artist repeat after two.
4. **Without `max_slip`, a due item can wait without limit.** In README.md's case of two hard-limited tags
   and `max_passes: 3`, it's passed 500 times, and then the answer is `:blocked`. Requesting it doesn't help.
5. **The default fallback can block while items remain.** Take at most 1 `a` in any 3 and `max_slip: 1`, and
   push two `a` and two plain items. The answers are 1, 3 and `:blocked`, though the rule allows 4. With at most
   1 `a` in any 2 and no `max_slip`, `b a a` blocks after `b a`, though `a b a` fits.
6. **The mix can shut a kind out, or serve one that wasn't wanted.** With 3 `a` and 1 `b` in 10, sharing a limit of
   1 in any 5, none of the first 200 is a `b`. With 4 `a`, 6 `b` and 0 `z` in 10 and no `b`, 300 of 1,000 are `z`.
7. **A tag for each recipient is slow.** Releasing 40,000 such items, pushed at once, took 24 s.
8. **A rollback can't open a newer save** that has items waiting, even with nothing requested.

### What else I tried, and found right
- Two queues given the same 2 million random calls, with many ties, new policies, requests and a clock that's
  sometimes set back. One was restored before every call, often given its own policy again, and given its tags
  reversed and repeated. No answer or list differed.
- Saves of optional, empty, tuple, float and 50 MB items, of items at each depth up to the limit and past it,
  and of saves inside a save. Items upgraded to a new version, also inside a list, a tuple or an optional. A save
  that's cut short, doubled, or read as another record. A save from 048c484, opened by this version.
- README.md's examples of a first queue, saving and requests, built in another project. They print what it says.
- Times, changing one thing at once: a million items with none, few or all requested (about 1 s each), saving a
  million counted releases (0.6 s), 100,000 tags on an item, and releases after a burst of a million tags or
  the withdrawal of a million tag sets, which were as fast as ever.

## 2027-01-08, a second review, at fc4c8fd
The bug above is still there: `stet release` of README.md's example of saving fails at `Queue.push<Song>`.

### Bug: setting the policy between batches makes a campaign take minutes
**Input.** This releases a million recipients a hundred at a time, as README.md advises, and sets the policy
before each batch, as a program that rereads its settings would. Build it with `stet build`.

```stet
import local/spacing { Policy, Queue, Rule }

fn main() {
  policy = Policy { rules: [Rule.gap(24h, :prefix("to:"))] }
  var queue = Queue<Int>.new(policy)
  for batch in 0..10_000 {
    queue.set_policy(policy)
    for i in 0..100 { queue.push(i, ["to:{batch * 100 + i}"]) }
    while queue.next(Moment.epoch() + batch * 1s) is :item(_) {}
  }
}
```

**The right answer** is a few seconds. README.md gives 2 s for such a campaign. It says that `set_policy` can
be called at any time, and all that it says of the cost is that it visits no items. No rule changes here, and
no more than 100 tag sets ever wait.

**What it did.** It took 81 s, against 1.3 s without the `set_policy` line. With `max_passes` changed between 10
and 11 at each batch, it took 121 s. The time grows with the square of the campaign: with a call before every
release, 10,000 recipients took 0.8 s, 20,000 took 3.3 s and 40,000 took 15 s. A call averaged about 10 ms in the
large runs, so a program that seldom sets its policy won't notice.

### For the owner to decide
These add to the list above. I saw each one, and no document rules it out.

1. **`max_passes` can bunch items that would otherwise alternate.** Take a mix of 1 `a` and 1 `b` in 2 and a
   soft limit of 1 in any 2 on each, and push 100 `a` and then 100 `b`. With a maximum too high to reach, they
   alternate with no breach. With `max_passes: 10`, every `a` falls due at once: after ten pairs come 90 `a` and
   then 90 `b`, with 178 breaches. SPEC.md calls for it, but README.md's first example has that maximum, and
   gives no warning about sorted input.
2. **Two runs of README.md's example of saving, started together, both play Neon.** That happened three times
   out of three. Nothing says that only one process may use a save at a time, so a campaign that copies the
   example could send twice, despite a hard gap.
3. **Batches don't keep a campaign fast if recipients repeat.** In the program above, remove `set_policy` and end
   the tag with `i % 99`, so that 1 in 100 is a repeat. It took 531 s. The repeats wait out their gap, so up to
   10,000 tag sets pile up, though each batch has only a hundred.
4. **A request can wait behind any number of others, with no hard rule.** With an empty policy, push two `a` and
   500 `b`, and request all but the first. The oldest requested item goes last of all. With soft limits of 1 in
   any 2 on `a` and on `b`, and an `a` just released, a requested `a+b` is passed by all of 500 unrequested
   items that alternate `b` and `a`.

### What else I tried, and found right
- A new model in Python, with exact fractions, against a caller built natively and as JavaScript. All 260,000
  answers and lists agreed. The runs had requests, withdrawals, new policies, restores, copies of the queue,
  a clock that's set back, wholes of up to 6 × 10^18, overlapping and empty prefixes, and empty, accented and emoji tags.
- The ticket's rule that nothing changes without requests: this version, 048c484 and that model agreed on
  240,000 answers.
- Four tasks that push, request, withdraw and release on one shared queue. Each of 20,000 items came out once.
- Saved items that are upgraded inside a variant, a Map, a Box and a Frozen. An Int's save is refused as Text, F64
  or a u8 that's too small. It opens as Duration, and a Text's as `List<Int>`, since Stet writes those alike.
- A caller that changes its item's type after `stet accept`. `stet check` refuses a renamed field, and a new
  version of a type that lacked `is_saved`. If the caller never ran `stet accept`, the latter can be restored
  without its upgrade.
- Times, changing one thing at once: a million releases under a rate of 1, 1,000 or 500,000 an hour (0.3 to
  0.5 s), and 100,000 releases with 10, 1,000 or 10,000 tags in the mix (0.1, 0.4 and 2.3 s).
