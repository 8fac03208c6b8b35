# Notes

## Rules that must always hold
1. No release breaks a hard rule of the policy in force, counting all that has carried over, even for
   an item at `max_slip` or after I correct the time.
2. I'm told of every soft rule that a release breaks, and of none that it keeps.
3. An item that has been passed over its maximum number of times is due. It goes next as soon as the
   hard rules allow it. If several are due, the oldest goes first.
4. Items with identical tags are released in the order that they arrived, requested or not. Every item
   that I push is waiting, released or withdrawn, and only one of those.
5. Unless a due item can go, I get the oldest requested item that's permitted and has no item with
   identical tags ahead of it. Failing that, I get the first item ahead of the oldest request that only
   such items hold back. Failing that, I get the permitted item that keeps the mix closest to my target.
6. The queue only waits, emits a spacer or relaxes a rule for an item that isn't due when no item is
   permitted. A request is no reason to break a rule, even a soft one.
7. None of what a kind is owed is written off while it goes unserved, unless a new policy changes or
   drops its share.
8. With `max_slip` set, an item that has been passed over that many times, or more under an earlier
   policy, is never passed again, whatever its tags, the rules and the fallbacks. That counts as a hard
   rule in 3, 5 and 6: nothing that arrived after an item at the limit, requested or not, is allowed or
   permitted until that item is released or withdrawn.
9. Nothing but a release changes how often an item has been passed.
10. A restored queue answers every series of calls exactly as the one that was saved would have.
11. Making a request releases nothing, and changes no item's tags or place. A request lasts until its
    item is released or withdrawn.
12. Correcting the time releases nothing. It changes no release's place, no waiting item, and nothing of
    the mix.
13. A program that uses the package as README.md shows is proved and released with no work on proofs
    by me.

## Other rules
- Tags are compared byte for byte. Their order on an item doesn't matter, and nor do repeats.
- A rule that's broken for two tags is two breaches, and so is one that the policy lists twice.
- A tag's mix is measured over all the items released since its share became the fraction that it is,
  apart from what's written off. A tag with no share isn't measured, which differs from a share of 0.
- Closest to target means the least sum of squares of how many items each tag in the mix is ahead or
  behind.
- The choice of an item sees each tag's whole shortfall. With `max_catch_up`, a release then cuts the
  shortfalls of the item's own tags to that, counts the item, and cuts any tag's excess, in that order.
- If a wait would end after the last time that a Moment can hold, the answer is `:blocked`.
- The time of the last release outlasts a restore and a change of policy, even if no rule counts that
  release.
- Each change of policy forgets what the policy before it didn't count, even if nothing was released
  under that one.
- Thousands of different tag sets may wait at once. It needn't be fast with more.
