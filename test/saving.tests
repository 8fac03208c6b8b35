// Saving and restoring: what a save keeps, damaged saves, a caller's own types, and old saves.
// This imports the package by its path, since forging a save takes the private module envelope.
import bytes { Bytes }
import codec
import ../envelope
import ../spacing { Mix, Policy, Queue, Rule, Step }
import ./helpers { a_and_b, apart, drain, gaps, only, push_all, queue_of, restored, start }

test "a gap outlasts a restart, though nothing was waiting" {
  var queue = queue_of(gaps(1h, "a"), "a1")
  expect drain(edit queue) == "a1"
  queue = restored(queue)
  push_all(edit queue, "a2 3")
  expect drain(edit queue, start + 10m) == "3 until:60m"
  expect drain(edit queue, start + 1h) == "a2"
}

test "the time of the last release outlasts a restart and a new policy, though no rule counts it" {
  var queue = queue_of(Policy {}, "1")
  expect drain(edit queue, start + 5h) == "1"
  queue = restored(queue)
  queue.set_policy(gaps(1h, "a"))
  push_all(edit queue, "a2 a3")
  expect drain(edit queue, start) == "a2 until:360m"
}

fn expect_damage_is_refused(save: [u8]) {
  var changed = copy save
  for at, byte in save {
    expect Queue<Text>.restore(save[..at]) fails :damaged
    for change in 1..=255 {
      changed[at] = byte ^ u8(change)
      expect Queue<Text>.restore(changed) fails :damaged
    }

    changed[at] = byte
  }
}

test "a queue can be restored before every call, and no save that's damaged is accepted" {
  policy = Policy { rules: [apart("a"), apart("b")], max_slip: 3 }
  var queue = queue_of(policy, "a1 ab2 b3 a4 b5 a6 b7 a8")
  for word in "a1 b3 a4 b5 _ ab2 _ a6 b7 a8 empty".words() {
    expect_damage_is_refused(queue.save())
    queue = restored(queue)
    expected: Step<Text> = match word {
      "_" => :spacer
      "empty" => :empty
      else => :item(word)
    }

    expect queue.next(start, :spacer) == expected
  }
}

test "bytes that aren't a save are refused, even with the right checksum" (other: List<u8>) {
  expect Queue<Text>.restore(other) fails :damaged
  expect Queue<Text>.restore(envelope.wrap(other)) fails :incompatible
}

test "a save that's changed and given a new checksum is refused, or else makes a working queue" {
  policy = Policy {
    rules: [apart("a"), Rule.gap(1h, :tag("b"))],
    mix: a_and_b(4, 2, 1),
    max_catch_up: 2,
  }

  var queue = queue_of(policy, "b1 ab2 3 b4 a5 6 b7")
  expect drain(edit queue) == "3 ab2 6 a5 until:60m"
  contents = copy (envelope.unwrap(queue.save()) else panic("a save is intact"))
  for at in 0..contents.size {
    for byte in 0..=255 {
      var changed = copy contents
      changed[at] = u8(byte)
      var forged = Queue<Text>.restore(envelope.wrap(changed)) catch :incompatible { continue }
      _ = forged.next(start + 2h, :relax_or_spacer)
      forged.set_policy(Policy {})
      waiting = forged.waiting().map(each => copy each.item).join(" ")
      expect drain(edit forged) == waiting
    }
  }
}

test "a save doesn't grow with the releases that have left every window" {
  var queue = Queue<Text>.new(Policy {
    rules: [Rule.gap(1h, :prefix("to:")), Rule.at_most(5, :tag("a"), in_any: 5)],
    mix: only("a"),
  })

  var sizes = Set<Int>()
  for minute in 0..2000 {
    queue.push("mail", ["a", "no rule:{minute.zero_pad(4)}", "to:{minute.zero_pad(4)}"])
    if minute >= 60 { sizes.add(queue.save().size) }
    expect queue.next(start + 500_000h + minute * 1m) == :item("mail")
  }

  expect sizes.size == 1
}

data Song is Bytes { title: Text, length: Duration, rating: F64? = none }

test "a caller's own records are saved" {
  songs = [Song { title: "Neon", length: 3m, rating: 4.5 }, Song { title: "", length: 0s }]
  var queue = Queue<Song>.new(Policy {})
  for song in songs { queue.push(song, [song.title]) }
  queue = Queue<Song>.restore(queue.save())
  for song in songs { expect queue.next(start) == :item(song) }
}

test "a save of another type of item is refused" {
  var queue = Queue<Int>.new(Policy {})
  queue.push(7, [])
  expect Queue<Song>.restore(queue.save()) fails :incompatible
}

data OrderV1 { dollars: u32 }
OrderV1 is Bytes { is_saved = true }

data Order { cents: Int }

Order is Bytes {
  is_saved = true
  version = 2
  fn upgrade(take old: OrderV1) -> Order { Order { cents: Int(old.dollars) * 100 } }
}

test "an item that an earlier version of its type saved is upgraded, once" {
  var earlier = Queue<OrderV1>.new(Policy {})
  earlier.push(OrderV1 { dollars: 3 }, [])
  var queue = Queue<Order>.restore(earlier.save())
  queue = Queue<Order>.restore(queue.save())
  expect queue.next(start) == :item(Order { cents: 300 })
}

unique type Voucher { number: Int }

Voucher is Bytes

Voucher is StandIn {
  fn stand_in(self) -> Int { @number }
  fn from_stand_in(take number: Int) -> Voucher? { Voucher { number } }
}

test "an item that's saved needn't be one that can be copied" {
  var queue = Queue<Voucher>.new(Policy {})
  queue.push(Voucher { number: 7 }, [])
  queue = Queue<Voucher>.restore(queue.save())
  expect queue.next(start) is :item(voucher) and voucher.number == 7
}

data Assembly is Bytes { parts: List<Assembly> = [] }

fn nested(depth: Int) -> Assembly {
  var assembly = Assembly {}
  for _ in 0..depth { assembly = Assembly { parts: [assembly] } }
  assembly
}

test "an item may nest, and one that's too deep to be read back isn't saved" {
  var queue = Queue<Assembly>.new(Policy {})
  queue.push(nested(20), [])
  queue = Queue<Assembly>.restore(queue.save())
  expect queue.next(start) == :item(nested(20))
  queue.push(nested(300), [])
  expect queue.save() fails TooDeep {}
}

fn sample() -> Queue<Text> {
  var queue = Queue<Text>.new(Policy {
    rules: [Rule.gap(1h, :prefix("a")), Rule.at_most(1, :tag("b"), in_any: 3).soft()],
    mix: Mix.new(6, [("a", 2), ("b", 3)]),
    max_catch_up: 2,
    max_passes: 4,
    max_passes_by_tag: [("c", 0)],
    max_slip: 5,
  })

  for at, tag in ["a", "a", "c", "b", "b", "a", "c", "b"] { queue.push("{tag}{at + 1}", [tag]) }
  for minute in 0..4 { _ = queue.next(start + minute * 1m) }
  queue
}

// What `sample().save()` gave when saving was added. Users have such saves, so don't regenerate it.
const first_save: List<Text> = [
  "960000000000000084bf34646dac6ea9c88628252f272b37a155ee8ca49f02a204af16c14d0973eeebc1d8c6",
  "1b00a493d6c18fad41610001c1646d03c164bc41620101046162416300824285e9b9066441610241620305a2",
  "03b61fd8c699cb6141621b000e2707006141611b0095ba0a00644161214162258283e5abed62614161614162",
  "a40260b032d2030001010100000142613242623542613642623825dc608c",
]

test "a save from the first version still opens" {
  save = codec.from_hex(first_save.join("")) else panic("the sample is in hex")
  expect Queue<Text>.restore(save).save() == sample().save()
  expect Queue<Text>.restore(save).waiting().all(waiting => not waiting.is_requested)
}

// The same with b8 requested, as the version with requests saved it. Don't regenerate this either.
const save_with_request: List<Text> = [
  "9c0000000000000084bf34646dac6ea9c88628252f272b37a155ee8ca49f02a204af16c14d0973eeebc1d8c6",
  "1b00a493d6c18fad41610001c1646d03c164bc41620101046162416300824285e9b9066441610241620305a2",
  "03b61fd8c699cb6141621b000e2707006141611b0095ba0a00644161214162258283e5abed62614161614162",
  "a40360b032d25ffc03000001010001000000010142613242623542613642623810b7d318",
]

test "a save from the version with requests still opens" {
  save = codec.from_hex(save_with_request.join("")) else panic("the sample is in hex")
  var queue = sample()
  expect queue.request((name, _) => name == "b8") == 1
  expect Queue<Text>.restore(save).save() == queue.save()
}
