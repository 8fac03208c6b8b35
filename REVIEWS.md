# Reviews

## 2027-01-08, at e9191d5

### Bug: a program that imports the package can't be released
**Input.** Make a project with `stet new app tool`, and remove the starter's sample code and tests. Run
`stet add PATH/TO/THIS/FOLDER local/spacing`, put README.md's first example in src/main.stet, and run
`stet release`. This smaller program shows it too:

```stet
import local/spacing { Policy, Queue }

fn main() {
  var queue = Queue<Int>.new(Policy {})
  queue.push(1, ["a"])
  Console.print("{queue.size()}")
}
```

**The right answer** is a release. SPEC.md asks for a package that other programs import, and this is how
README.md says to use it. With the package at 048c484, before requests, both programs are released.

**What it did.** It exits with 1 and builds nothing. For README.md's example it prints:

```
deps/local.spacing/backlog.stet:66: not proved: the proof obligation on spacing.stet:145 isn't proved.
The search reached its limit where the function ends at spacing.stet:145.
  This is for `Queue.push<Text>`.
The release wasn't built.
```

All five callers that I tried failed at that line of `Queue.push`, each in a fresh project: the two above,
the smaller one with Text, README.md's example of saving, and the demo. The caller's `stet prove` fails
too, and `--thorough` helps neither command. Its `stet build` works, and the program then runs correctly.
Nothing here shows the failure: `stet prove` and `stet release` pass in this folder, and so does
`stet prove deps` in the caller's.

### For the owner to decide
README.md or NOTES.md names each of these, so they aren't bugs. I saw each one, and each could hurt a user.

1. **One wrong time can stop a queue for years.** Take a hard gap of an hour on `artist:`, and one release
   with the clock ten years ahead. An artist who played a minute ago by the true clock then plays again.
   After that each artist plays once, and the answer is a wait of ten years. Restoring a save and clearing
   the policy don't end that. It takes a new queue, which loses the passes and the mix's balance.
2. **A request can do nothing, or wreck the mix.** Push four items with no tags and request the fourth: the
   count is 1, and the answers are still 1, 2, 3, 4. With a mix of 1 `a` and 1 `b` in 2, push 1,000 of each
   and request the last `a`: all 1,000 `a` go before any `b`. This is the first question in NOTES.md.
3. **A change of policy can let a hard gap be missed.** With a gap of an hour, release an artist, set
   `Policy {}` and at once set the gap again. The artist repeats a minute later. Raising a gap from one hour
   to three, just after another release, let an artist repeat after two.
4. **Without `max_slip`, a due item can wait without limit.** In README.md's case of two hard-limited tags
   and `max_passes: 3`, it's passed 500 times, and then the answer is `:blocked`. Requesting it doesn't help.
5. **The default fallback can block while items remain.** Take at most 1 `a` in any 3 and `max_slip: 1`, and
   push two `a` and two plain items. The answers are 1, 3 and `:blocked`, though the rule allows 4. With at most
   1 `a` in any 2 and no `max_slip`, `b a a` blocks after `b a`, though `a b a` fits.
6. **The mix can shut a kind out, or serve one that wasn't wanted.** With 3 `a` and 1 `b` in 10, sharing a limit of
   1 in any 5, none of the first 200 is a `b`. With 4 `a`, 6 `b` and 0 `z` in 10 and no `b`, 300 of 1,000 are `z`.
7. **A tag for each recipient is slow.** Releasing 40,000 such items, pushed at once, took 24 s.
8. **A rollback can't open a newer save** that has items waiting, even with nothing requested.

### What else I tried, and found right
- Two queues given the same 2 million random calls, with many ties, new policies, requests and a clock that's
  sometimes set back. One was restored before every call, often given its own policy again, and given its tags
  reversed and repeated. No answer or list differed.
- Saves of optional, empty, tuple, float and 50 MB items, of items at each depth up to the limit and past it,
  and of saves inside a save. Items upgraded to a new version, also inside a list, a tuple or an optional. A save
  that's cut short, doubled, or read as another record. A save from 048c484, opened by this version.
- README.md's examples of a first queue, saving and requests, built in another project. They print what it says.
- Times, changing one thing at once: a million items with none, few or all requested (about 1 s each), saving a
  million counted releases (0.6 s), 100,000 tags on an item, and releases after a burst of a million tags or
  the withdrawal of a million tag sets, which were as fast as ever.
