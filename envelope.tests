test "what's wrapped comes back, unless it's cut short, added to or changed" (
  contents: List<u8>,
  change: u8,
) {
  wrapped = wrap(contents)
  expect unwrap(wrapped) == contents
  expect unwrap(wrapped + [change]) is none
  for at in 0..wrapped.size {
    expect unwrap(wrapped[..at]) is none
    var changed = copy wrapped
    changed[at] ^= change
    expect (unwrap(changed) is none) == (change != 0)
  }
}

test "a file of zeros isn't an envelope" { expect unwrap(List.filled(each(0..40), u8(0))) is none }
