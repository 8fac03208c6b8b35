// Saves a queue as bytes, and restores it. A save holds only what can affect a later answer. It has
// no running count of arrivals or releases, since only their order and spacing matter.

part of spacing

pub type RestoreError =
  // The bytes aren't a save, or have been cut short or changed.
  | damaged
  // The bytes are intact, but hold something else, such as another type of item.
  | incompatible

RestoreError is Shown {
  fn text(self) -> Text {
    match self {
      :damaged => "the bytes aren't a saved queue, or are damaged"
      :incompatible => "the save isn't of a queue that this program can read"
    }
  }
}

// In a save, this is followed by each waiting item, in order of arrival. They're written one by one
// so that they needn't be copied.
data Saved is Bytes {
  policy: Policy,
  backlog: SavedBacklog,
  releases: List<SavedRelease>,
  surpluses: Map<Text, i128>,
}

// The queue and its policy as bytes, for `Queue.restore`. It only fails if an item's type contains
// itself, and the item nests too deeply to be read back.
pub fn Queue.save<Item: Owned + Bytes<Anywhere>>(self) -> List<u8> fails TooDeep {
  claim if succeeds { envelope.unwrap(result) is not none }

  waiting = @waiting()
  var contents = bytes.encode(Saved {
    policy: @policy,
    backlog: SavedBacklog.of(waiting),
    releases: @history.save(),
    surpluses: @balance.save(),
  })

  for each in waiting { bytes.encode_deep_to<Item>(each.item, edit contents) }
  envelope.wrap(contents)
}

// A queue that answers every series of calls as the one that was saved would have.
pub fn Queue.restore<Item: Owned + Bytes<Anywhere>>(save: [u8]) -> Queue<Item> fails RestoreError {
  claim if envelope.unwrap(save) is none { fails }
  claim if succeeds { result.is_at_outset() }

  contents = envelope.unwrap(save) else fail :damaged
  Queue<Item>.read(contents) else fail :incompatible
}

fn Queue.read<Item: Owned + Bytes<Anywhere>>(contents: [u8]) -> Queue<Item>? {
  var at = 0, items = List<Item>()
  saved = try bytes.try_decode_at<Saved>(contents, edit at)
  for _ in saved.backlog.entries { items.push(try bytes.try_decode_at<Item>(contents, edit at)) }
  if at != contents.size { return none }

  policy = saved.policy
  backlog = try Backlog.restore(saved.backlog, items)
  history = try History.restore(policy.rules, saved.releases)
  balance = try Balance.restore(policy.mix, policy.max_catch_up, saved.surpluses)
  spec outset = Outset { position: history.log.size, released: backlog.released }
  Queue { policy, backlog, history, balance, outset: proof_only(outset) }
}
