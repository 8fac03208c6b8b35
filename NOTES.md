# Notes

## Open questions
- **What counts as being passed over?** Here, an item is passed over each time that one which arrived
  after it is released first. Older items and spacers don't move it from its turn, so they don't count.
- **Is the maximum set for each item?** Here, it follows from an item's tags. If two items with
  identical tags had different maximums, the younger could be due while the older wasn't, and rules
  3 and 4 below couldn't both hold.
- **Should other items be held back for an overdue one?** Here, they aren't, since SPEC.md has the
  queue wait only when nothing is permitted. So an item with two restricted tags can be passed over
  for as long as other items keep one tag or the other at its hard limit, even forever
  (README.md has an example). That falls short of SPEC.md's "limiting how far any item slips". To
  limit it, the queue would have to refuse permitted items, against rules 5 and 6 below.
- **Over what period is the mix measured?** Here, over all the items released so far. So a kind
  that has been missing makes up its shortfall in a bunch, unless the policy sets `max_catch_up`.
- **Who gets the places of a kind that's missing?** Here, the other kinds split them evenly, even one
  whose share is 0. The alternative is to split them in proportion to the shares.
- **Should the queue look ahead?** Here, it doesn't, since SPEC.md picks one item at a time. So it can
  block, or need a spacer, where another order would have fitted every item.
- **Should a time far in the future be believed?** Here, it is. After one release at such a time, the
  rules of time stand still until the clock gets there, and the only way out is a new queue. The
  alternative is to follow the clock back, which could shorten a hard gap.
- **How many different tag sets have to wait at once?** Here, thousands. Every release looks at each
  set, so a campaign with a tag for each recipient takes quadratic time if it's pushed all at once
  (README.md has the figures). Avoiding that would take an index of the sets, and new proofs of
  which item goes.

## Rules that must always hold
1. A hard spacing rule is never broken.
2. I'm told of every soft rule that a release breaks, and of none that it keeps.
3. An item that has been passed over its maximum number of times goes next as soon as the hard rules
   allow it. If several are due, the oldest goes first.
4. Items with identical tags leave in the order that they arrived, and no item is lost or repeated.
5. Unless an item is due, I get the permitted item that keeps the mix closest to my target.
6. The queue only waits, emits a spacer or relaxes a rule for an item that isn't due when no item is
   permitted.
7. None of what a kind is owed is written off while it goes unserved.

## Other rules
- Closest to target means the least sum of squares of how many items each tag in the mix is ahead or
  behind. A tie goes to the item that arrived first.
- The choice of an item sees each tag's whole shortfall. With `max_catch_up`, a release then cuts the
  shortfalls of the item's own tags to that, counts the item, and cuts any tag's excess, in that order.
- Among items with equally few breaches, the mix decides, and then arrival. A rule that's broken for
  two tags is two breaches, and so is one that the policy lists twice.
- Spacers don't count toward the mix, and an empty queue never emits one.
- The mix never holds back an item, even one whose share is 0, when there's nothing better.
- Tags are compared byte for byte. Their order on an item doesn't matter, and nor do repeats.
- A time that's earlier than the last release counts as the time of that release, so setting the
  clock back never shortens a gap.
- If a wait would end after the last time that a Moment can hold, the answer is `:blocked`.
- A mix is refused if a share is negative or more than the whole, or if a tag has two shares.
