// A bit for each word of memory, which says whether the word is a weak link. An address fills a
// link's 32 bits, so there's no room for that in the link. An empty link is never weak.
import parallel
import ./bits { clear_bit, each_bit, has_bit, set_bit }
import ./layout { Address, nowhere }
import ./marks { Marks, stretch_blocks, stretch_words }

// The blocks line up with those of Marks.
pub type WeakLinks { blocks: List<u64> }

pub fn WeakLinks.new() -> WeakLinks { WeakLinks { blocks: [0] } }

// Makes room for the words up to `end`.
pub fn WeakLinks.cover(edit self, end: Address) { @blocks.grow_to(end / 64 + 1, 0) }

pub inline fn WeakLinks.has(self, slot: Size) -> Bool { has_bit(@blocks, slot) }

pub inline fn WeakLinks.set(edit self, slot: Size, is_weak: Bool) {
  if is_weak { set_bit(edit @blocks, slot) } else { clear_bit(edit @blocks, slot) }
}

// Calls `visit` with each weak link that's marked in a stretch.
pub inline fn WeakLinks.each_marked_in(self, stretch: Size, marks: Marks, visit: fn(Address)) {
  for at, marked in marks.blocks.chunk_up_to(stretch, stretch_blocks) {
    block = stretch * stretch_blocks + at
    each_bit(block, @blocks[block] & marked, slot => visit(u32(slot)))
  }
}

// Empties each weak link in a marked object whose target isn't marked.
pub simd fn WeakLinks.clear_dead(edit self, edit links: [Address], marks: Marks) {
  edit blocks = @blocks[..marks.blocks.size]
  parallel.each_index(marks.stretches(), stretch => {
    edit own_links = links.chunk_up_to(stretch, stretch_words)
    edit own_blocks = blocks.chunk_up_to(stretch, stretch_blocks)
    for block, marked in marks.blocks.chunk_up_to(stretch, stretch_blocks) {
      each_bit(block, own_blocks[block] & marked, slot => {
        if not marks.has(own_links[slot]) {
          own_links[slot] = nowhere
          clear_bit(edit own_blocks, slot)
        }
      })
    }
  })
}

// Follows the links that move, and forgets those that are freed.
pub simd fn WeakLinks.relocate(edit self, marks: Marks) {
  for at, marked in marks.blocks {
    block = marks.origin / 64 + at
    if @blocks[block] == 0 { continue }
    kept = replace(edit @blocks[block], 0) & marked
    each_bit(block, kept, slot => @set(marks.destination(u32(slot)), true))
  }
}
