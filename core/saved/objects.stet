// The objects in a save. They stay in its bytes, so checking them takes little memory.
import ../../ideal/objects { IdSet }
import ../bits { clear_bit, has_bit, is_set, set_bit }
import ../layout { Address, Shape, first_address, high_half, low_half, nowhere }
import ./row { BadSave, Row }
import ./tables { SavedRoot }

// `starts` has a bit for each address up to `top`, which is set for `nowhere` and for each object.
pub type SavedObjects { row: Row, pub readonly top: Address, starts: List<u64> }
  claim @top == first_address + @row.size() and @starts.size == @top / 64 + 1
  claim lie_end_to_end(@row, @starts, @top)

pub spec fn SavedObjects.is_object(self, address: Int) -> Bool { is_set(@starts, address) }

pub spec fn SavedObjects.word_at(self, address: Int) -> Int {
  @row.word_at(address - first_address)
}

pub spec fn SavedObjects.link_count(self, object: Int) -> Int { saved_link_count(@row, object) }
pub spec fn SavedObjects.number_count(self, object: Int) -> Int { saved_number_count(@row, object) }

pub spec fn SavedObjects.target_of(self, object: Int, index: Int) -> Int {
  opaque
  @word_at(object + 1 + index) / 4
}

pub spec fn SavedObjects.is_weak(self, object: Int, index: Int) -> Bool {
  opaque
  @word_at(object + 1 + index) % 4 == 1
}

pub spec fn SavedObjects.number(self, object: Int, index: Int) -> Int {
  opaque
  @word_at(object + 1 + @link_count(object) + index)
}

// A save's header has 32 bits for each count, unlike the one in memory.
spec fn saved_link_count(row: Row, object: Int) -> Int {
  opaque

  claim 0 <= result < 1 << 32

  low_half(row.word_at(object - first_address))
}

spec fn saved_number_count(row: Row, object: Int) -> Int {
  opaque

  claim 0 <= result < 1 << 32

  high_half(row.word_at(object - first_address))
}

// The objects before `end` fill the words up to there, and `starts` has just their addresses.
spec fn lie_end_to_end(row: Row, starts: [u64], end: Int) -> Bool {
  is_set(starts, nowhere)
    and (end == first_address or is_set(starts, first_address))
    and every object: Int {
      next = object + 1 + saved_link_count(row, object) + saved_number_count(row, object)
      if object != nowhere and is_set(starts, object) {
        next <= end
          and (next == end or is_set(starts, next))
          and every word in object + 1..next { not is_set(starts, word) }
      }
    }
}

// Each link of the objects before `end` is one that a heap could have written.
pub spec fn SavedObjects.are_linked_up_to(self, end: Int) -> Bool {
  every object in first_address..end {
    every index in 0..@link_count(object) {
      if @is_object(object) {
        @word_at(object + 1 + index) >= 0 and @is_object(@target_of(object, index))
      }
    }
  }
}

// The set has each root's object, and no link leads out of it.
pub spec fn SavedObjects.is_closed(self, addresses: IdSet, roots: [SavedRoot]) -> Bool {
  opaque
  (every root in roots { addresses.has(root.object) }) and every object in first_address..@top {
    every index in 0..@link_count(object) {
      if @is_object(object) and addresses.has(object) { addresses.has(@target_of(object, index)) }
    }
  }
}

// As in the ideal heap, a chain of links leads to an object when every closed set has it.
pub spec fn SavedObjects.reaches(self, object: Int, roots: [SavedRoot]) -> Bool {
  opaque
  every addresses: IdSet {
    if @is_closed(addresses, roots) { addresses.has(object) }
  }
}

pub spec fn SavedObjects.has_no_garbage(self, roots: [SavedRoot]) -> Bool {
  every object in first_address..@top {
    if @is_object(object) { @reaches(object, roots) }
  }
}

pub fn SavedObjects.size(self) -> Size { @row.size() }

pub inline fn SavedObjects.word(self, address: Int) -> Int {
  proved require first_address <= address < @top

  @row.at(address - first_address)
}

// Returns a link's target, and whether it's weak.
pub inline fn SavedObjects.link(self, object: Int, index: Int) -> (Address, Bool) {
  proved require object != nowhere and @is_object(object) and 0 <= index < @link_count(object)
  proved require @are_linked_up_to(@top)
  claim result.0 == @target_of(object, index) and result.1 == @is_weak(object, index)
  claim result.0 < @top and @is_object(result.0)

  word = @word(object + 1 + index)
  (u32(word / 4), word % 4 == 1)
}

pub inline fn SavedObjects.shape(self, object: Int) -> Shape {
  proved require first_address <= object < @top

  shape_in(@row, object)
}

inline fn shape_in(row: Row, object: Int) -> Shape {
  proved require first_address <= object <= row.size()
  claim result.links == saved_link_count(row, object)
    and result.numbers == saved_number_count(row, object)

  header = row.at(object - first_address)
  Shape { links: low_half(header), numbers: high_half(header) }
}

// Whether an object starts at this address, or it's `nowhere`.
pub inline fn SavedObjects.has(self, address: Int) -> Bool {
  claim result == @is_object(address)

  0 <= address < @top and has_bit(@starts, address)
}

pub fn SavedObjects.read(edit rest: Row) -> SavedObjects fails BadSave {
  claim if succeeds { result.are_linked_up_to(result.top) }

  size = rest.next()
  row = rest.take_items(size, item_words: 1)
  top = u32.of(first_address + size) else fail BadSave {}

  var starts = List.filled(top / 64 + 1, u64(0)), object = Int(first_address)
  set_bit(edit starts, nowhere)
  while object < top {
    invariant object >= first_address and lie_end_to_end(row, starts, object)

    set_bit(edit starts, object)
    object += shape_in(row, object).words()
  }

  if object > top { fail BadSave {} }
  objects = SavedObjects { row, top, starts }
  if not objects.has_sound_links() { fail BadSave {} }
  objects
}

// A link leads to an object, and only one that does can be weak.
inline fn SavedObjects.is_link(self, word: Int) -> Bool {
  word == 0 or word >= 4 and word % 4 <= 1 and @has(word / 4)
}

fn SavedObjects.has_sound_links(self) -> Bool {
  claim if result { @are_linked_up_to(@top) }

  var object = Int(first_address)
  while object < @top {
    invariant first_address <= object <= @top and (object == @top or @is_object(object))
    invariant @are_linked_up_to(object)  // The earlier objects have passed.

    shape = @shape(object)
    for slot in object + 1..object + 1 + shape.links {
      invariant every index in 0..slot - object - 1 {
        @word_at(object + 1 + index) >= 0 and @is_object(@target_of(object, index))
      }

      if not @is_link(@word(slot)) { return false }
    }

    object += shape.words()
  }

  true
}

// Whether a chain of links leads to each object from these roots. It goes breadth first, so that
// the waits for memory overlap.
pub fn SavedObjects.are_observable(self, roots: [SavedRoot]) -> Bool {
  proved require @are_linked_up_to(@top) and every root in roots { @is_object(root.object) }
  claim if result { @has_no_garbage(roots) }

  var unseen = copy @starts, found = List<Address>(), done = 0
  clear_bit(edit unseen, nowhere)
  for root in roots {
    invariant @is_on_track(unseen, found, roots)

    find(root.object, edit unseen, edit found)
  }

  spec total = count_set(unseen) + found.size
  while done < found.size {
    invariant done >= 0 and @is_on_track(unseen, found, roots)
    invariant count_set(unseen) + found.size == total
    decreases total - done

    object = Int(found[done])
    for index in 0..Int(@shape(object).links) {
      invariant done < found.size and @is_on_track(unseen, found, roots)
      invariant count_set(unseen) + found.size == total

      prove @reaches(@target_of(object, index), roots)
      find(@link(object, index).0, edit unseen, edit found)
    }

    done += 1
  }

  unseen.all(bits => bits == 0)
}

// Each object is either unseen or reached, and those that were found are reached.
spec fn SavedObjects.is_on_track(
  self,
  unseen: [u64],
  found: [Address],
  roots: [SavedRoot],
) -> Bool {
  unseen.size == @starts.size
    and not is_set(unseen, nowhere)
    and (every object in found {
      object != nowhere and @is_object(object) and @reaches(object, roots)
    })
    and every object in first_address..@top {
      if @is_object(object) { is_set(unseen, object) or @reaches(object, roots) }
    }
}

spec fn count_set(blocks: [u64]) -> Int {
  opaque

  claim 0 <= result <= 64 * blocks.size

  range_list(0, 64 * blocks.size).count(bit => is_set(blocks, bit))
}

inline fn find(object: Address, edit unseen: [u64], edit found: List<Address>) {
  proved require object < 64 * unseen.size
  claim count_set(unseen) + found.size == count_set(old unseen) + old found.size

  if has_bit(unseen, object) {
    clear_bit(edit unseen, object)
    found.push(object)
  }
}
