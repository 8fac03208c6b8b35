// Spacing rules, and what they mean.

pub type Count = Int where it >= 1
pub type Period = Duration where it > 0s

// The tags that a rule is about. A prefix stands for one rule for each tag that starts with it, so
// "artist:" keeps an artist apart from themselves, and not from other artists.
pub type Scope = tag(Text) | prefix(Text)

// A stretch of consecutive releases, in which spacers count too, or a stretch of time.
pub type Window = releases(Count) | time(Period)

// No window may have more than `limit` items with the same tag of this scope.
pub data Rule { limit: Count, scope: Scope, window: Window }

// At most `limit` items with the tag in any `in_any` releases in a row.
pub fn Rule.at_most(limit: Count, take scope: Scope, in_any: Count) -> Rule {
  Rule { limit, scope, window: :releases(in_any) }
}

// At most `limit` items with the tag in any period of this length.
pub fn Rule.rate(limit: Count, take scope: Scope, per: Period) -> Rule {
  Rule { limit, scope, window: :time(per) }
}

// At least this long between two items with the tag.
pub fn Rule.gap(period: Period, take scope: Scope) -> Rule { Rule.rate(1, scope, period) }

pub fn Scope.covers(self, tag: Str) -> Bool {
  match self {
    :tag(name) => tag == name
    :prefix(start) => tag.starts_with(start)
  }
}
