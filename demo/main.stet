// Plans a radio show from a pile of songs, which arrived with similar ones bunched together.
import spacing { Mix, Policy, Queue, Rule }

data Song { title: Text, artist: Text, genre: Text, is_slow: Bool = false }

const arrivals: List<Song> = [
  Song { title: "Neon", artist: "Ada", genre: "pop" },
  Song { title: "Glass", artist: "Ada", genre: "pop", is_slow: true },
  Song { title: "Encore", artist: "Ada", genre: "pop" },
  Song { title: "Hayride", artist: "Elm", genre: "folk" },
  Song { title: "Sugar", artist: "Bix", genre: "pop" },
  Song { title: "Embers", artist: "Bix", genre: "pop", is_slow: true },
  Song { title: "Blue Hour", artist: "Cole", genre: "jazz", is_slow: true },
  Song { title: "Last Tram", artist: "Dee", genre: "jazz", is_slow: true },
]

fn station_policy() -> Policy {
  Policy {
    rules: [
      Rule.at_most(1, :prefix("artist:"), in_any: 4),
      Rule.gap(15m, :prefix("artist:")),
      Rule.at_most(1, :tag("slow"), in_any: 2).soft(),
    ],
    mix: Mix.new(3, [("pop", 2), ("jazz", 1)]),
    max_passes: 3,
  }
}

fn tags_of(song: Song) -> List<Text> {
  var tags: List<Text> = ["artist:{song.artist}", song.genre]
  if song.is_slow { tags.push("slow") }
  tags
}

fn describe(song: Song) -> Text { "{song.title} by {song.artist} ({song.genre})" }

fn main() {
  var queue = Queue<Song>.new(station_policy())
  for song in arrivals { queue.push(song, tags_of(song)) }

  // This only plans the show, so it moves its own clock. A live one would pass Clock.now().
  start = Moment.epoch()
  var now = start
  loop {
    minute = ((now - start) / 1m).zero_pad(2)
    match queue.next(now, :relax_or_spacer) {
      :item(song) => {
        Console.print("0:{minute}  {describe(song)}")
        now += 4m
      }
      :relaxed(song, breaches) => {
        Console.print("0:{minute}  {describe(song)}")
        for breach in breaches { Console.print("        relaxed: {breach}") }
        now += 4m
      }
      :spacer => {
        Console.print("0:{minute}  jingle")
        now += 1m
      }
      :wait(until) => {
        Console.print("0:{minute}  the host talks")
        now = until
      }
      :blocked | :empty => break
    }
  }
}
