// Times how long it takes to fill and drain a queue, for backlogs of several shapes, and the calls
// that visit every waiting item.
import random
import spacing { Mix, Policy, Queue, Rule }

const genres: List<Text> = ["pop", "rock", "jazz", "folk"]

fn station_policy() -> Policy {
  Policy {
    rules: [Rule.gap(1h, :prefix("artist:")), Rule.at_most(2, :tag("pop"), in_any: 5).soft()],
    mix: Mix.new(10, [("pop", 4), ("rock", 3), ("jazz", 2), ("folk", 1)]),
    max_passes: 1000,
  }
}

fn filled_queue(songs: Int, artists: Int) -> Queue<Int> {
  var queue = Queue<Int>.new(station_policy()), rng = random.new(1)
  for song in 0..songs {
    artist = rng.below(artists)
    queue.push(song, ["artist:{artist}", genres[artist % genres.size]])
  }

  queue
}

fn time_backlog(songs: Int, artists: Int) {
  started = Clock.monotonic()
  var queue = filled_queue(songs, artists), now = Moment.epoch()
  loop {
    match queue.next(now) {
      :item(_) | :relaxed(_, _) | :spacer => now += 3m
      :wait(until) => now = until
      :blocked => panic("the only hard rule is a gap, which time always clears")
      :empty => break
    }
  }

  elapsed = Clock.monotonic() - started
  Console.print("{songs} songs by {artists} artists: {elapsed.ms()} ms")
}

fn timed<T: Owned, E>(name: Str, call: fn() -> T fails E) -> T fails E {
  started = Clock.monotonic()
  answer = call()
  Console.print("  {name}: {(Clock.monotonic() - started).ms()} ms")
  answer
}

fn time_upkeep(songs: Int, artists: Int) {
  Console.print("With {songs} songs by {artists} artists waiting:")
  var queue = filled_queue(songs, artists)
  _ = timed("waiting", () => queue.waiting().size)
  _ = timed("request a third", () => queue.request((song, _) => song % 3 == 0))
  save = timed("save", () => queue.save())
  queue = timed("restore", () => Queue<Int>.restore(save))
  timed("set_policy", () => queue.set_policy(Policy { ..station_policy(), max_slip: 2000 }))
  _ = timed("withdraw one", () => queue.withdraw((song, _) => song == 1))
  _ = timed("withdraw half", () => queue.withdraw((song, _) => song % 2 == 0))
}

fn main() {
  time_backlog(1_000_000, 10)
  time_backlog(100_000, 1000)
  time_backlog(20_000, 1_000_000_000)
  time_upkeep(1_000_000, 10)
  time_upkeep(1_000_000, 20_000)
}
