import system { FakeLog, FakeStdout }

test "the show keeps artists apart, and owns up to its run of slow songs" {
  var stdout = FakeStdout.new()
  code = with Console = edit stdout, Log = FakeLog.new() { main() }
  expect code == 0
  expect stdout.out.utf8_lossy().lines() == [
    "0:00  Neon by Ada (pop)",
    "0:04  Blue Hour by Cole (jazz)",
    "0:08  Sugar by Bix (pop)",
    "0:12  Hayride by Elm (folk)",
    "0:16  Glass by Ada (pop)",
    "0:20  Last Tram by Dee (jazz)",
    "        relaxed: more than 1 of slow in 2 releases",
    "0:24  Embers by Bix (pop)",
    "        relaxed: more than 1 of slow in 2 releases",
    "0:28  the host talks",
    "0:31  jingle",
    "0:32  Encore by Ada (pop)",
  ]
}
