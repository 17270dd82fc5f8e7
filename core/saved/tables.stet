// The roots and the watches in a save.
import ../layout { Address, nowhere }
import ./row { BadSave, Row }

// How many roots or watches have been made. The limit leaves room to go on counting.
type Made = Int where 0 <= it <= 1 << 62

// A vacant entry's serial is 0, and its object is `nowhere`.
pub data SavedRoot { serial: Int, object: Address }

pub type SavedRoots {
  pub readonly made: Made,
  pub readonly entries: List<SavedRoot>,
  // The one that was released last is last.
  pub readonly vacant: List<u32>,
}

pub data SavedWatch { serial: Int, tag: Int, target: Address }
pub type SavedWatches { pub readonly made: Made, pub readonly waiting: List<SavedWatch> }

fn address_in(word: Int) -> Address fails BadSave { u32.of(word) else fail BadSave {} }

pub fn SavedRoots.read(edit row: Row) -> SavedRoots fails BadSave {
  made = Made.of(row.next()) else fail BadSave {}
  size = row.next()
  if size > min(made, 1 << 32) { fail BadSave {} }

  words = row.take_items(size, item_words: 2)
  entries = List.filled_by(size, index => {
    (serial, object) = (words.at(2 * index), address_in(words.at(2 * index + 1)))
    if not 0 <= serial <= made or (serial == 0) != (object == nowhere) { fail BadSave {} }
    SavedRoot { serial, object }
  })

  if reuses_a_serial(entries) { fail BadSave {} }
  SavedRoots { made, entries, vacant: read_vacant(edit row, entries) }
}

// This sorts, since a forger could choose serials that collide in a Set.
fn reuses_a_serial(entries: [SavedRoot]) -> Bool {
  var serials = entries.map(entry => entry.serial)
  serials.sort_by_int(serial => serial)
  for at in 1..serials.size {
    if serials[at] > 0 and serials[at] == serials[at - 1] { return true }
  }

  false
}

// Each vacant entry has to be listed once.
fn read_vacant(edit row: Row, entries: [SavedRoot]) -> List<u32> fails BadSave {
  var is_due = entries.map(entry => entry.serial == 0), vacant = List<u32>()
  for _ in 0..entries.count(entry => entry.serial == 0) {
    index = u32.of(row.next()) else fail BadSave {}
    if index >= entries.size or not is_due[index] { fail BadSave {} }
    is_due[index] = false
    vacant.push(index)
  }

  vacant
}

pub fn SavedWatches.read(edit row: Row) -> SavedWatches fails BadSave {
  made = Made.of(row.next()) else fail BadSave {}
  size = row.next()
  words = row.take_items(size, item_words: 3)
  var waiting = List<SavedWatch>(), previous = 0
  for at in 0..size {
    (serial, tag) = (words.at(3 * at), words.at(3 * at + 1))
    if not previous < serial <= made { fail BadSave {} }
    waiting.push(SavedWatch { serial, tag, target: address_in(words.at(3 * at + 2)) })
    previous = serial
  }

  SavedWatches { made, waiting }
}
