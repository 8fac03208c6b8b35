import bytes { Bytes }
import spacing { Mix, Policy, Queue, Rule, Step }

fn first_example() -> Queue<Text> {
  var queue = Queue<Text>.new(Policy {
    rules: [Rule.gap(1h, :prefix("artist:")), Rule.at_most(2, :tag("slow"), in_any: 5).soft()],
    mix: Mix.new(3, [("pop", 2), ("jazz", 1)]),
    max_catch_up: 3,
    max_passes: 10,
  })

  queue.push("Neon", ["artist:Ada", "pop"])
  queue.push("Glass", ["artist:Ada", "pop", "slow"])
  queue.push("Sugar", ["artist:Bix", "pop"])
  queue.push("Blue Hour", ["artist:Cole", "jazz", "slow"])
  queue
}

test "the example in README.md plays what it says" {
  var queue = first_example()
  start = Moment.epoch()
  for song in ["Neon", "Blue Hour", "Sugar"] { expect queue.next(start) == :item(song) }
  expect queue.next(start) == :wait(start + 1h)
  expect queue.next(start + 1h) == :item("Glass")
  expect queue.next(start + 1h) == :empty
}

test "the example of a request in README.md plays what it says" {
  var queue = first_example()
  expect queue.request((song, _tags) => song == "Sugar") == 1
  start = Moment.epoch()
  for song in ["Sugar", "Blue Hour", "Neon"] { expect queue.next(start) == :item(song) }
  expect queue.next(start + 1h) == :item("Glass")
}

data Song { title: Text }
Song is Bytes { is_saved = true }

fn run_once(edit save: List<u8>, now: Moment) -> Step<Song> {
  var queue = Queue<Song>.restore(save)
  step = queue.next(now)
  save = queue.save()
  step
}

test "the example of saving in README.md carries on from each run" {
  var queue = Queue<Song>.new(Policy { rules: [Rule.gap(1h, :prefix("artist:"))] })
  queue.push(Song { title: "Neon" }, ["artist:Ada"])
  queue.push(Song { title: "Glass" }, ["artist:Ada"])
  queue.push(Song { title: "Sugar" }, ["artist:Bix"])

  var save = queue.save()
  start = Moment.epoch()
  for title in ["Neon", "Sugar"] { expect run_once(edit save, start) == :item(Song { title }) }
  expect run_once(edit save, start) == :wait(start + 1h)
  expect run_once(edit save, start + 1h) == :item(Song { title: "Glass" })
}
