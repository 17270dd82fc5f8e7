fn digest_of(words: [u64]) -> u64 {
  var digest = Digest.new()
  for word in words { digest.add(word) }
  digest.finish()
}

test "changing any bit of one word changes the digest" (
  before: List<u64>,
  word: u64,
  after: List<u64>,
) {
  original = digest_of(before + [word] + after)
  for bit in 0..64 {
    expect digest_of(before + [word ^ (u64(1) << bit)] + after) != original
  }
}

test "it doesn't matter where a series is cut into pieces" (pieces: List<List<u64>>) {
  var digest = Digest.new()
  for piece in pieces { digest.add_scrambled(piece.map(word => scrambled(word))) }
  expect digest.finish() == digest_of(pieces.flatten())
}
