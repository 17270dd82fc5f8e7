// A bit for each word of memory, which says whether the word is a weak link. An address fills a
// link's 32 bits, so there's no room for that in the link. An empty link is never weak.
import parallel
import ./bits { clear_bit, each_bit, has_bit, is_on, is_set, on_in_both, set_bit, take_lowest }
import ./layout { Address, nowhere }
import ./marks { Marks, early_words_stay, source_undoes_rank, stretch_blocks, stretch_words }

// The blocks line up with those of Marks.
pub type WeakLinks { blocks: List<u64> }

pub spec fn WeakLinks.is_weak(self, word: Int) -> Bool { is_set(@blocks, word) }

// How many words there are bits for.
pub spec fn WeakLinks.room(self) -> Int { 64 * @blocks.size }

pub fn WeakLinks.new() -> WeakLinks {
  claim every word: Int { not result.is_weak(word) }

  WeakLinks { blocks: [0] }
}

// Makes room for the words up to `end`.
pub fn WeakLinks.cover(edit self, end: Address) {
  claim @room() > end
  claim every word: Int { @is_weak(word) == (old self).is_weak(word) }

  @blocks.grow_to(end / 64 + 1, 0)
}

pub inline fn WeakLinks.has(self, slot: Size) -> Bool {
  claim result == @is_weak(slot)

  has_bit(@blocks, slot)
}

pub inline fn WeakLinks.set(edit self, slot: Size, is_weak: Bool) {
  require slot / 64 < @blocks.size
  claim every word: Int {
    @is_weak(word) == if word == slot { is_weak } else { (old self).is_weak(word) }
  }

  if is_weak { set_bit(edit @blocks, slot) } else { clear_bit(edit @blocks, slot) }
}

// Calls `visit` with each weak link that's marked in a stretch.
pub inline fn WeakLinks.each_marked_in(self, stretch: Size, marks: Marks, visit: fn(Address)) {
  for at, marked in marks.blocks.chunk_up_to(stretch, stretch_blocks) {
    block = stretch * stretch_blocks + at
    each_bit(block, @blocks[block] & marked, slot => visit(u32(slot)))
  }
}

// Whether `clear_dead` has to empty this word.
pub spec fn WeakLinks.is_dead(self, links: [Address], marks: Marks, word: Int) -> Bool {
  0 <= word < links.size
    and @is_weak(word)
    and marks.is_marked(word)
    and not marks.is_marked(links[word])
}

// Empties each weak link in a marked object whose target isn't marked.
pub simd fn WeakLinks.clear_dead(edit self, edit links: [Address], marks: Marks) {
  proved require marks.origin == 0
  proved require every word: Int {
    if @is_weak(word) { word < marks.end }
  }

  claim every word, link in links {
    link == if (old self).is_dead(old links, marks, word) { nowhere } else { (old links)[word] }
  }

  claim every word: Int {
    @is_weak(word) == ((old self).is_weak(word) and not (old self).is_dead(old links, marks, word))
  }

  spec before = self
  edit blocks = @blocks[..marks.blocks.size]
  parallel.each_index(marks.stretches(), stretch => {
    invariant every word, link in links {
      is_cleared = word < stretch * stretch_words and before.is_dead(old links, marks, word)
      link == if is_cleared { nowhere } else { (old links)[word] }
    }

    invariant every word in 0..64 * blocks.size {
      is_cleared = word < stretch * stretch_words and before.is_dead(old links, marks, word)
      is_set(blocks, word) == (before.is_weak(word) and not is_cleared)
    }

    clear_dead_in(
      edit links.chunk_up_to(stretch, stretch_words),
      edit blocks.chunk_up_to(stretch, stretch_blocks),
      stretch,
      marks,
    )
  })
}

// One stretch's links and weak bits.
spec data Part { stretch: Int, links: List<Address>, blocks: List<u64> }

spec fn Part.is_dead(self, slot: Int, marks: Marks) -> Bool {
  0 <= slot < @links.size
    and is_set(@blocks, slot)
    and marks.is_marked(@stretch * stretch_words + slot)
    and not marks.is_marked(@links[slot])
}

// The dead links among the slots that are done have been emptied, and nothing else has changed.
spec fn Part.becomes(
  self,
  links: [Address],
  blocks: [u64],
  marks: Marks,
  is_done: fn(Int) -> Bool,
) -> Bool {
  links.size == @links.size
    and (every slot, link in links {
      link == if is_done(slot) and @is_dead(slot, marks) { nowhere } else { @links[slot] }
    })
    and every slot: Int {
      is_set(blocks, slot)
        == (is_set(@blocks, slot) and not (is_done(slot) and @is_dead(slot, marks)))
    }
}

inline fn clear_dead_in(edit links: [Address], edit blocks: [u64], stretch: Size, marks: Marks) {
  spec before = Part { stretch, links: old links, blocks: old blocks }

  proved require marks.origin == 0
  proved require blocks.size <= min(stretch_blocks, marks.blocks.size - stretch * stretch_blocks)
  claim before.becomes(links, blocks, marks, _ => true)

  for block, marked in marks.blocks.chunk_up_to(stretch, stretch_blocks) {
    invariant before.becomes(links, blocks, marks, at => at < 64 * block)

    var rest = blocks[block] & marked
    proof on_in_both(blocks[block], marked)
    prove every at in 64 * block..64 * block + 64 {
      is_on(rest, at - 64 * block)
        == (is_set(blocks, at) and marks.is_marked(stretch * stretch_words + at))
    }

    while rest != 0 {
      invariant before.becomes(
        links,
        blocks,
        marks,
        at => at < 64 * block + 64 and not is_on(rest, at - 64 * block),
      )
      invariant every bit: Int {
        if is_on(rest, bit) {
          is_set(before.blocks, 64 * block + bit)
            and marks.is_marked(stretch * stretch_words + 64 * block + bit)
        }
      }

      slot = block * 64 + take_lowest(edit rest)
      if not marks.has(links[slot]) {
        links[slot] = nowhere
        clear_bit(edit blocks, slot)
      }
    }
  }
}

// Whether a weak link from before `limit` goes to this place.
spec fn WeakLinks.goes_to(self, place: Int, marks: Marks, limit: Int) -> Bool {
  0 <= place < marks.rank(marks.end)
    and marks.source(place) < limit
    and @is_weak(marks.source(place))
}

// Follows the links that move, and forgets those that are freed.
pub simd fn WeakLinks.relocate(edit self, marks: Marks) {
  proved require marks.is_planned()
  proved require every word: Int {
    if @is_weak(word) { word < marks.end }
  }

  claim every place: Int {
    @is_weak(place)
      == (0 <= place < marks.rank(marks.end) and (old self).is_weak(marks.source(place)))
  }

  proof source_undoes_rank(marks)
  prove every word in 0..marks.origin {
    marks.rank(word) == word and marks.source(word) == word and word < marks.rank(marks.end)
  } by {
    early_words_stay(marks, word)
  }

  for at, marked in marks.blocks {
    spec done = marks.origin + 64 * at

    invariant every place: Int {
      @is_weak(place)
        == if place < done {
          (old self).goes_to(place, marks, done)
        } else {
          (old self).is_weak(place)
        }
    }

    block = marks.origin / 64 + at
    bits = @blocks[block]
    prove every word in done..done + 64 { (old self).is_weak(word) == is_on(bits, word - done) }

    prove every word in done..done + 64 { marks.is_marked(word) == is_on(marked, word - done) }
    if bits == 0 { continue }

    @blocks[block] = 0
    var rest = bits & marked
    proof on_in_both(bits, marked)
    while rest != 0 {
      invariant every place: Int {
        @is_weak(place)
          == if place < done + 64 {
            (old self).goes_to(place, marks, done + 64)
              and not is_on(rest, marks.source(place) - done)
          } else {
            (old self).is_weak(place)
          }
      }

      invariant every bit: Int {
        if is_on(rest, bit) {
          (old self).is_weak(done + bit) and marks.is_marked(done + bit)
        }
      }

      slot = block * 64 + take_lowest(edit rest)
      @set(marks.destination(u32(slot)), true)
    }
  }
}
