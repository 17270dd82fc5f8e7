// Reads a save's words where they lie.

// The bytes aren't a save, or are one of a version that this release doesn't know.
pub data BadSave {}

BadSave is Shown {
  fn text(self) -> Text { "the save is damaged, or has an unknown version" }
}

pub type Row { bytes: [u8] }

pub fn Row.of(bytes: [u8]) -> Row fails BadSave {
  if bytes.size % 8 != 0 { fail BadSave {} }
  Row { bytes }
}

pub inline fn Row.size(self) -> Size { @bytes.size / 8 }

pub spec fn Row.word_at(self, index: Int) -> Int {
  opaque

  claim Int.min_value() <= result <= Int.max_value()

  if 0 <= index < @size() { Int.wrap(@bytes.load_le64(8 * index)) } else { 0 }
}

pub inline fn Row.at(self, index: Int) -> Int {
  require 0 <= index < @size()
  claim result == @word_at(index)

  Int.wrap(@bytes.load_le64(8 * index))
}

// Removes the words of the first `count` items. A count from a save goes through here before
// anything is allocated for it.
pub fn Row.take_items(edit self, count: Int, item_words: u8) -> Row fails BadSave {
  require item_words > 0
  claim if succeeds { result.size() == count * item_words }

  if not 0 <= count <= @size() / item_words { fail BadSave {} }
  taken = @bytes[..8 * count * item_words]
  @bytes = @bytes[taken.size..]
  Row { bytes: taken }
}

pub fn Row.next(edit self) -> Int fails BadSave { @take_items(1, item_words: 1).at(0) }
