test "a rule's numbers have to be positive" {
  expect Count.of(0) is none and Count.of(1) is not none
  expect Period.of(0s) is none and Period.of(1us) is not none
}

test "a tag matches only itself, and a prefix only the start of a tag" {
  expect Scope.tag("a").covers("a") and not Scope.tag("a").covers(each("", "A", "ab", "ba", " a"))
  expect Scope.prefix("by:").covers(each("by:", "by:ann"))
  expect not Scope.prefix("by:").covers(each("", "by", "By:ann", "not by:ann"))
}
