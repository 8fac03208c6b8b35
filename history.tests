fn History.stamp_count(self) -> Int { @stamps.values().sum(stamps => stamps.size) }

test "a long run of new tags needs no more memory than its windows hold" {
  var history =
    History.new([Rule.gap(1m, :prefix("to:")), Rule.at_most(5, :tag("mail"), in_any: 5)])
  for second in 0..5000 {
    history.record(["mail", "no rule:{second}", "to:{second}"], Moment.from_seconds(second))
    expect history.stamps.size < 200 and history.stamp_count() < 300
  }
}

test "mailings to many addresses each are forgotten once they leave the window" {
  // The window holds five mailings, which is 250 addresses.
  var history = History.new([Rule.gap(5m, :prefix("to:"))])
  for minute in 0..400 {
    history.record(List.filled_by(50, at => "to:{minute}.{at}"), Moment.epoch() + minute * 1m)
    expect history.stamp_count() <= 2 * 250
  }
}

test "a release is remembered for as long as its longest window" {
  var history = History.new([Rule.gap(1m, :tag("a")), Rule.at_most(1, :tag("a"), in_any: 1000)])
  history.record(["a"], Moment.epoch())
  for minute in 1..1000 {
    expect not history.allows(["a"], Moment.epoch() + minute * 1m, :all_rules)
    history.record(["b"], Moment.epoch() + minute * 1m)
  }

  expect history.allows(["a"], Moment.epoch() + 1000m, :all_rules)
}
