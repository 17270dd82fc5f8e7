import system { FakeLog, FakeStdout }

// The checksums are written out, because a change to them would part old consoles from new ones.
test "every console sees the same battle" {
  var stdout = FakeStdout.new()
  code = with Console = edit stdout, Log = FakeLog.new() { main() }
  expect code == 0
  expect stdout.out.utf8_lossy().lines() == [
    "frame  checksum          radar            events",
    "1      69a70095b66e4d42  Gull Tern Heron",
    "2      245b783dd1c1f598  Gull Tern Heron  Heron sinks",
    "3      4aa11cc0668dbf7d  Gull Tern Heron  Gull sinks",
    "4      4ada3ac1ffb262cc  Tern             checkpoint, notice for Gull, notice for Heron",
    "5      38f6f14148327b30  Tern",
    "6      d486709c7c47f045  Tern             Tern sinks",
    "7      8e48a6299c6464cb  Tern",
    "8      d3dd43908d04c5d1                   checkpoint, notice for Tern",
    "",
    "The console with 64 bytes ran out of memory, and left.",
    "The console with 256 bytes stayed in step, with 14665 private collections.",
    "The console with 20000 bytes stayed in step, with 128 private collections.",
    "The console with 4000000 bytes stayed in step, with 4 private collections.",
  ]
}
