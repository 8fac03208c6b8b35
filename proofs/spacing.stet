// Lemmas for the queue's claims.

part of spacing

// A window that holds the new release holds nothing that the one which ends at it doesn't.
proof fn allowed_release_keeps_hard_rules(log: [Release], rules: [Rule], release: Release) {
  require keeps_hard_rules(log, rules)
  require every rule in rules {
    every tag in release.tags {
      rule.is_soft or not would_break(log, rule, tag, release.stamp)
    }
  }

  claim keeps_hard_rules(log + [release], rules)

  prove every rule in rules {
    every tag: Text {
      every end: Stamp {
        if is_no_later(release.stamp, end) {
          count_up_to(log, tag, rule.window, end)
            <= count_within(log, tag, rule.window, release.stamp)
        }
      }
    }
  }
}

// An item has been passed over at least as often as any that's behind it.
proof fn older_is_due_first(
  policy: Policy,
  tags: [Text],
  released: [Size],
  older: Int,
  younger: Int,
) {
  claim if older <= younger and policy.has_reached_maximum(tags, times_passed(younger, released)) {
    policy.has_reached_maximum(tags, times_passed(older, released))
  }

  prove if older <= younger {
    times_passed(younger, released) <= times_passed(older, released)
  }
}
