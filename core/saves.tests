// Forges saves that have a correct seal. tests/loading.tests has damaged ones.

// Object 1 has a strong link to 5, a weak one to 6, and a number. Entries 0 and 2 are vacant.
data Forgery {
  version: Int = 1,
  roots: List<Int> = [9, 4],
  entries: List<Int> = [0, 0, 2, 1, 0, 0, 9, 1],
  vacant: List<Int> = [2, 0],
  watches: List<Int> = [3, 2],
  waiting: List<Int> = [1, -7, 0, 3, 8, 6],
  object_words: Int = 6,
  objects: List<Int> = [2 + (1 << 32), 4 * 5, 4 * 6 + 1, -1, 0, 0],
}

fn Forgery.bytes(self) -> List<u8> {
  var bytes = copy "lockstep".bytes
  tables = @roots + @entries + @vacant + @watches + @waiting
  for word in [@version] + tables + [@object_words] + @objects { bytes.put_le_i64(word) }
  seal(edit bytes)
  bytes
}

fn expect_refusal(forgery: Forgery) { expect Save.read(forgery.bytes()) fails BadSave {} }

fn with_link(word: Int) -> Forgery { Forgery { objects: [3, 4 * 5, 4 * 6 + 1, word, 0, 0] } }

test "a sound forgery is accepted" {
  bytes = each(Forgery {}, with_link(0), with_link(4), with_link(4 * 6 + 1)).bytes()
  save = Save.read(bytes)
  expect save.objects.size() == 6 and save.roots.vacant == [2, 0]
  expect save.watches.waiting.map(watch => watch.tag) == [-7, 8]
}

test "an unknown version is refused" { expect_refusal(Forgery { version: each(-1, 0, 2, 257) }) }

test "other first letters are refused, and so are spare bytes under the seal" {
  var bytes = Forgery {}.bytes()
  bytes.truncate(bytes.size - 8)
  spare = each(0..=8)
  if spare == 0 { bytes[7] = 'P' } else { bytes.grow_by(spare, 0) }
  seal(edit bytes)
  expect Save.read(bytes) fails BadSave {}
}

test "a count that the bytes don't bear out is refused, however large it is" {
  count = each(Int.min_value(), -1, 0, 5, 7, 1 << 31, 1 << 32, 1 << 61, Int.max_value())
  expect_refusal(Forgery { roots: [1 << 62, count] })
  expect_refusal(Forgery { watches: [1 << 62, count] })
  expect_refusal(Forgery { object_words: count })
}

test "up to 2^62 roots and watches may have been made" {
  _ = Save.read(Forgery { roots: [1 << 62, 4], watches: [1 << 62, 2] }.bytes())
  made = each(-1, 2, (1 << 62) + 1, Int.max_value())
  expect_refusal(Forgery { roots: [made, 4] })
  expect_refusal(Forgery { watches: [made, 2] })
}

test "a table can't have more entries than there have been roots" {
  entries: List<Int> = [0, 0, 2, 1, 0, 0, 3, 1]
  _ = Save.read(Forgery { roots: [4, 4], entries }.bytes())
  expect_refusal(Forgery { roots: [3, 4], entries })
}

test "a root needs a serial of its own, and an object" {
  expect_refusal(Forgery { entries: [0, 0, each(-1, 9, 10), 1, 0, 0, 9, 1] })
  expect_refusal(Forgery { entries: [0, 0, 2, each(-1, 0, 2, 4, 7, (1 << 32) + 1), 0, 0, 9, 1] })
}

test "a vacant entry has no object, and is listed once" {
  expect_refusal(Forgery { entries: [0, 1, 2, 1, 0, 0, 9, 1] })
  expect_refusal(Forgery { vacant: [2, each(-1, 1, 2, 4, 1 << 32)] })
}

test "watches are in order, and are on objects" {
  expect_refusal(Forgery { waiting: [each(-1, 0, 3, 4), -7, 0, 3, 8, 6] })
  expect_refusal(Forgery { waiting: [1, -7, each(-1, 2, 4, 7, 1 << 32), 3, 8, 6] })
}

test "an object can't run past the end" {
  header = each(1, 1 << 32, (1 << 32) - 1, -1, Int.min_value())
  expect_refusal(Forgery { objects: [2 + (1 << 32), 4 * 5, 4 * 6 + 1, -1, 0, header] })
}

test "a link is empty, or leads to the start of an object" {
  expect_refusal(with_link(each(-4, -1, 1, 2, 4 + 2, 4 + 3, 4 * 2, 4 * 7, 4 + (4 << 32))))
}

test "garbage is refused, even if it's watched or in a cycle" {
  expect_refusal(Forgery { objects: [2 + (1 << 32), 4 * 5, 0, -1, 0, 0] })
  expect_refusal(Forgery { object_words: 8, objects: Forgery {}.objects + [1, 4 * 7 + each(0, 1)] })
}
