// A bit for each word of memory, which says whether the word is a weak link. An address fills a
// link's 32 bits, so there's no room for that in the link. An empty link is never weak.
import ./layout { Address, nowhere }
import ./marks { Marks }

// The blocks line up with those of Marks.
pub type WeakLinks { bits: List<u64> }

pub fn WeakLinks.new() -> WeakLinks { WeakLinks { bits: [0] } }

// Makes room for the words up to `end`.
pub fn WeakLinks.cover(edit self, end: Address) { @bits.grow_to(end / 64 + 1, 0) }

pub inline fn WeakLinks.has(self, slot: Size) -> Bool {
  ((@bits[slot / 64] >> (slot % 64)) & 1) == 1
}

pub inline fn WeakLinks.set(edit self, slot: Size, is_weak: Bool) {
  bit = u64(1) << (slot % 64)
  if is_weak { @bits[slot / 64] |= bit } else { @bits[slot / 64] &= ~bit }
}

// Empties each weak link in a marked object whose target isn't marked.
pub simd fn WeakLinks.clear_dead(edit self, edit links: [Address], marks: Marks) {
  for at, marked in marks.blocks {
    block = marks.origin / 64 + at
    each_bit(block, @bits[block] & marked, slot => {
      if not marks.has(links[slot]) {
        links[slot] = nowhere
        @set(slot, false)
      }
    })
  }
}

// Follows the links that move, and forgets those that are freed.
pub simd fn WeakLinks.relocate(edit self, marks: Marks) {
  for at, marked in marks.blocks {
    block = marks.origin / 64 + at
    if @bits[block] == 0 { continue }
    kept = replace(edit @bits[block], 0) & marked
    each_bit(block, kept, slot => @set(marks.destination(slot), true))
  }
}

inline fn each_bit(block: Size, bits: u64, visit: fn(Address)) {
  var rest = bits
  while rest != 0 {
    visit(u32(block * 64 + rest.trailing_zeros()))
    rest &= rest - 1
  }
}
