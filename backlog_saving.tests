fn can_restore(take entries: List<SavedEntry>) -> Bool {
  items = entries.map(_ => 0)
  Backlog<Int>.restore(SavedBacklog { tag_sets: [["a"], ["b"]], entries }, items) is not none
}

test "a save that no backlog could have made is refused" {
  older = SavedEntry { tag_set: 0, passes: 2 }
  expect can_restore([older, SavedEntry { tag_set: each(0, 1), passes: each(0, 2) }])
  expect not can_restore([older, SavedEntry { tag_set: each(0, 1), passes: 3 }])
  expect not can_restore([older, SavedEntry { tag_set: 2, passes: 0 }])
  expect not can_restore([SavedEntry { tag_set: 0, passes: Size.largest() }])
}
