// Spacing rules, and what they mean.

pub type Count = Int where it >= 1
pub type Period = Duration where it > 0s

// The tags that a rule is about. A prefix stands for one rule for each tag that starts with it, so
// "artist:" keeps an artist apart from themselves, and not from other artists.
pub type Scope = tag(Text) | prefix(Text)

// A stretch of consecutive releases, in which spacers count too, or a stretch of time.
pub type Window = releases(Count) | time(Period)

// No window may have more than `limit` items with the same tag of this scope.
pub data Rule { limit: Count, scope: Scope, window: Window, is_soft: Bool = false }

// A soft rule that a release broke, and the tag that it broke it for.
pub data Breach { rule: Rule, tag: Text }

Breach is Shown {
  fn text(self) -> Text {
    window = match @rule.window {
      :releases(count) => count.with_noun("release", "releases")
      :time(period) => "{period}"
    }

    "more than {@rule.limit} of {@tag} in {window}"
  }
}

// At most `limit` items with the tag in any `in_any` releases in a row.
pub fn Rule.at_most(limit: Count, take scope: Scope, in_any: Count) -> Rule {
  claim result == Rule { limit, scope: old scope, window: :releases(in_any), is_soft: false }

  Rule { limit, scope, window: :releases(in_any) }
}

// At most `limit` items with the tag in any period of this length.
pub fn Rule.rate(limit: Count, take scope: Scope, per: Period) -> Rule {
  claim result == Rule { limit, scope: old scope, window: :time(per), is_soft: false }

  Rule { limit, scope, window: :time(per) }
}

// At least this long between two items with the tag.
pub fn Rule.gap(period: Period, take scope: Scope) -> Rule {
  claim result == Rule { limit: 1, scope: old scope, window: :time(period), is_soft: false }

  Rule.rate(1, scope, period)
}

// The same rule, but one that the queue may relax. A rule is hard unless it's made soft.
pub fn Rule.soft(take self) -> Rule {
  claim result.is_soft
  claim result.limit == old @limit and result.scope == old @scope and result.window == old @window

  Rule { ..self, is_soft: true }
}

pub fn Scope.covers(self, tag: Str) -> Bool {
  match self {
    :tag(name) => tag == name
    :prefix(start) => tag.starts_with(start)
  }
}
