// The objects in a save. They stay in its bytes, so checking them takes little memory.
import ../bits { clear_bit, has_bit, set_bit }
import ../layout { Address, Shape, first_address, high_half, low_half, nowhere }
import ./row { BadSave, Row }
import ./tables { SavedRoot }

// `starts` has a bit for each address up to `top`, which is set for `nowhere` and for each object.
pub type SavedObjects { row: Row, pub readonly top: Address, starts: List<u64> }

pub fn SavedObjects.size(self) -> Size { @row.size() }

pub inline fn SavedObjects.word(self, address: Int) -> Int { @row.at(address - first_address) }
pub inline fn SavedObjects.shape(self, object: Int) -> Shape { shape_in(@word(object)) }
pub inline fn SavedObjects.target(self, slot: Int) -> Address { u32(@word(slot) / 4) }
pub inline fn SavedObjects.is_weak(self, slot: Int) -> Bool { @word(slot) % 4 == 1 }

inline fn shape_in(header: Int) -> Shape {
  Shape { links: low_half(header), numbers: high_half(header) }
}

// Whether an object starts at this address, or it's `nowhere`.
pub inline fn SavedObjects.has(self, address: Int) -> Bool {
  0 <= address < @top and has_bit(@starts, address)
}

pub fn SavedObjects.read(edit rest: Row) -> SavedObjects fails BadSave {
  size = rest.next()
  row = rest.take_items(size, item_words: 1)
  top = u32.of(first_address + size) else fail BadSave {}

  var starts = List.filled(top / 64 + 1, u64(0)), object = Int(first_address)
  set_bit(edit starts, nowhere)
  while object < top {
    set_bit(edit starts, object)
    object += shape_in(row.at(object - first_address)).words()
  }

  if object > top { fail BadSave {} }
  objects = SavedObjects { row, top, starts }
  if not objects.has_sound_links() { fail BadSave {} }
  objects
}

// A link leads to an object, and only one that does can be weak.
inline fn SavedObjects.is_link(self, word: Int) -> Bool {
  word == 0 or word >= 4 and word % 4 <= 1 and @has(word / 4)
}

fn SavedObjects.has_sound_links(self) -> Bool {
  var object = Int(first_address)
  while object < @top {
    shape = @shape(object)
    for slot in object + 1..object + 1 + shape.links {
      if not @is_link(@word(slot)) { return false }
    }

    object += shape.words()
  }

  true
}

// Whether a chain of links leads to each object from these roots. It goes breadth first, so that
// the waits for memory overlap.
pub fn SavedObjects.are_observable(self, roots: [SavedRoot]) -> Bool {
  var unseen = copy @starts, found = List<Address>(), done = 0
  clear_bit(edit unseen, nowhere)
  for root in roots { find(root.object, edit unseen, edit found) }
  while done < found.size {
    first = Int(found[done]) + 1
    for slot in first..first + @shape(found[done]).links {
      find(@target(slot), edit unseen, edit found)
    }

    done += 1
  }

  unseen.all(bits => bits == 0)
}

inline fn find(object: Address, edit unseen: [u64], edit found: List<Address>) {
  if has_bit(unseen, object) {
    clear_bit(edit unseen, object)
    found.push(object)
  }
}
