// Times how long it takes to fill and drain a queue, for backlogs of several shapes.
import random
import spacing { Mix, Policy, Queue, Rule }

const genres: List<Text> = ["pop", "rock", "jazz", "folk"]

fn time_backlog(songs: Int, artists: Int) {
  var rng = random.new(1), now = Moment.epoch()
  var queue = Queue<Int>.new(Policy {
    rules: [Rule.gap(1h, :prefix("artist:")), Rule.at_most(2, :tag("pop"), in_any: 5).soft()],
    mix: Mix.new(10, [("pop", 4), ("rock", 3), ("jazz", 2), ("folk", 1)]),
    max_passes: 1000,
  })

  started = Clock.monotonic()
  for song in 0..songs {
    artist = rng.below(artists)
    queue.push(song, ["artist:{artist}", genres[artist % genres.size]])
  }

  loop {
    match queue.next(now) {
      :item(_) | :relaxed(_, _) | :spacer => now += 3m
      :wait(until) => now = until
      :blocked => panic("the only hard rule is a gap, which time always clears")
      :empty => break
    }
  }

  elapsed = Clock.monotonic() - started
  Console.print("{songs} songs by {artists} artists: {elapsed.ms()} ms")
}

fn main() {
  time_backlog(1_000_000, 10)
  time_backlog(100_000, 1000)
  time_backlog(20_000, 1_000_000_000)
}
