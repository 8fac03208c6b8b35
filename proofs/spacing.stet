// Lemmas for the queue's claims.

part of spacing

// A window that holds the new release holds nothing that the one which ends at it doesn't.
proof fn allowed_release_keeps_hard_rules(log: [Release], rules: [Rule], release: Release) {
  require keeps_hard_rules(log, rules)
  require every rule in rules {
    every tag in release.tags {
      rule.is_soft or not would_break(log, rule, tag, release.stamp)
    }
  }

  claim keeps_hard_rules(log + [release], rules)
}
