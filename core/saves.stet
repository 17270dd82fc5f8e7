// The format of a saved heap. Later releases have to load it, so a change needs a new version.
//
// It's a row of little-endian 64-bit words, most of which are those that the checksum takes:
// - The letters "lockstep", and the version.
// - How many roots have been made, and how many entries their table has. Each entry is a serial and
//   an address, or two zeros if it's vacant. The vacant ones' indexes follow, in order of release.
// - How many watches have been made, and how many are waiting. Each of those is a serial, a tag and
//   an address, which is 0 if the object can't be observed.
// - How many words the observable objects take, and those words, oldest object first. An object is
//   its count of links plus 2^32 times its count of numbers, then its links, and then its numbers.
//   A link is 4 times an address, plus 1 if it's weak, or 0 if it's empty.
// - The CRC-64 of all the earlier bytes, which any change within one word alters.
//
// An address is 1 plus the words of the objects before it, so it's the same on every console.
import crc
import ./saved/objects { SavedObjects }
import ./saved/row { BadSave, Row }
import ./saved/tables { SavedRoots, SavedWatches }

const signature = "lockstep"
const version = 1

pub fn start() -> List<u8> {
  var bytes = copy signature.bytes
  bytes.put_le_i64(version)
  bytes
}

pub fn seal(edit bytes: List<u8>) { bytes.put_le64(crc.crc64(0, bytes)) }

// A save that has passed every check. It takes no console's size to tell, so they all agree.
pub type Save {
  pub readonly roots: SavedRoots,
  pub readonly watches: SavedWatches,
  pub readonly objects: SavedObjects,
}
  claim every root in @roots.entries { @objects.is_object(root.object) }
  claim every watch in @watches.waiting { @objects.is_object(watch.target) }
  claim @objects.are_linked_up_to(@objects.top) and @objects.has_no_garbage(@roots.entries)

// The seal only catches accidents, so this trusts nothing under it. It refuses all that a heap
// wouldn't write back, such as an object that can't be observed.
pub fn Save.read(bytes: [u8]) -> Save fails BadSave {
  claim never panics
  claim terminates

  seal_at = bytes.size - 8
  if seal_at < 0 or bytes.load_le64(seal_at) != crc.crc64(0, bytes[..seal_at]) { fail BadSave {} }
  var row = Row.of(bytes[..seal_at].strip_prefix(signature) else fail BadSave {})
  if row.next() != version { fail BadSave {} }

  roots = SavedRoots.read(edit row)
  watches = SavedWatches.read(edit row)
  objects = SavedObjects.read(edit row)
  is_sound = row.size() == 0
    and roots.entries.all(root => objects.has(root.object))
    and watches.waiting.all(watch => objects.has(watch.target))
    and objects.are_observable(roots.entries)
  if not is_sound { fail BadSave {} }
  Save { roots, watches, objects }
}
