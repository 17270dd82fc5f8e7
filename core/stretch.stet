// Marks one stretch of a large heap by itself, so that several cores can each take one. Objects
// that were born together mostly link to each other or to something that's already marked, so most
// of a large heap is marked this way.
import parallel
import ./bits { has_bit, is_on, is_set, set_bit, set_bits, take_lowest }
import ./graph { Graph }
import ./layout { Address, first_address }
import ./marks { Marks, stretch_blocks, stretch_words }
import ./places { words_of_object }
import ./weak { WeakLinks }
import ./words { Words }

// What a stretch can't mark by itself.
pub data Leftover {
  // Unmarked objects in other stretches that links lead to.
  outside: List<Address>,
  // An object that was reached, but is left unmarked because it ends in a later stretch.
  straddler: Address?,
}

pub spec fn Leftover.is_empty(self) -> Bool { @outside.size == 0 and @straddler is none }

// It has room for as many objects as a stretch usually leaves.
pub fn Leftover.new() -> Leftover {
  claim result.is_empty()

  var outside = List<Address>()
  outside.reserve_exact(128)
  Leftover { outside, straddler: none }
}

// What a sweep begins with. `seeds` is a bitmap of the headers to start from.
pub spec data Sweep { graph: Graph, marks: Marks, seeds: List<u64> }

pub spec fn Sweep.is_valid(self) -> Bool {
  @graph.is_valid() and @marks.start == first_address and every word: Int {
    if is_set(@seeds, word) { word > 0 and @marks.is_marked(word) and @graph.allows(word) }
  }
}

// In the next three, `bits` is a bitmap of the words from `origin` on, which a sweep has marked.
pub spec fn Sweep.has_taken_on(self, object: Int, bits: [u64], origin: Int) -> Bool {
  is_set(@seeds, object) or is_set(bits, object - origin) and not @marks.is_marked(object)
}

// Each new mark is in an allowed object, whose header is marked in the same stretch.
pub spec fn Sweep.stays_allowed(self, stretch: Int, bits: [u64], origin: Int) -> Bool {
  every word in stretch * stretch_words..(stretch + 1) * stretch_words {
    if is_set(bits, word - origin) and not @marks.is_marked(word) {
      object = @graph.object_of(word)
      word < @graph.top()
        and @graph.allows(object)
        and stretch * stretch_words <= object <= word
        and is_set(bits, object - origin)
    }
  }
}

// Each object that the stretch took on is marked and has had its links followed, or is left over.
pub spec fn Sweep.has_finished(
  self,
  stretch: Int,
  bits: [u64],
  origin: Int,
  leftover: Leftover,
) -> Bool {
  opaque
  (start, end) = (stretch * stretch_words, (stretch + 1) * stretch_words)
  @stays_allowed(stretch, bits, origin)
    and (every object in leftover.outside { @graph.allows(object) })
    and (if leftover.straddler is some(object) {
      max(start, 1) <= object < end and @graph.allows(object) and is_set(bits, object - origin)
    })
    and every word in 0..@graph.top() {
      (object, target) = (@graph.object_of(word), @graph.words.low_at(word))
      if start <= object < end
          and @has_taken_on(object, bits, origin)
          and not leftover.straddles(object) {
        start <= word < end
          and is_set(bits, word - origin)
          and if @graph.is_followed(word) {
            if start <= target < end {
              is_set(bits, target - origin)
            } else {
              @marks.is_marked(target) or leftover.outside.has(target)
            }
          }
      }
    }
}

pub spec fn Leftover.straddles(self, object: Int) -> Bool {
  @straddler is some(own) and own == object
}

// Marks each stretch from its objects in `crowd`, and leaves the marks there.
pub inline fn mark_stretches(
  edit crowd: [u64],
  marks: Marks,
  words: Words,
  weak: WeakLinks,
  follows_weak: Bool,
  sweep: ProofOnly<Sweep>,
) -> List<Leftover> {
  proved require sweep.is_valid()
    and sweep.marks == marks
    and sweep.graph.is_of(words, weak, follows_weak)
  proved require sweep.seeds == crowd
    and crowd.size == marks.blocks.size
    and marks.end == sweep.graph.top()
  claim result.size == marks.stretches()
  claim every stretch, leftover in result { sweep.has_finished(stretch, crowd, 0, leftover) }
  claim every block, bits in crowd {
    block < result.size * stretch_blocks or bits == sweep.seeds[block]
  }

  // The lists are made here because the other cores' allocators would each keep megabytes.
  var leftovers = List.filled_by(marks.stretches(), _ => Leftover.new())
  parallel.each_index(leftovers.size, stretch => {
    invariant every block, bits in crowd {
      block < stretch * stretch_blocks or bits == sweep.seeds[block]
    }

    invariant every earlier in 0..stretch {
      sweep.has_finished(earlier, crowd, 0, leftovers[earlier])
    }

    spec before = crowd
    edit own = crowd.chunk_up_to(stretch, stretch_blocks)
    mark_stretch(
      stretch,
      edit own,
      edit leftovers[stretch],
      marks,
      words,
      weak,
      follows_weak,
      sweep,
    )

    spec marked = own
    proof finished_anywhere(
      sweep,
      stretch,
      marked,
      stretch * stretch_blocks,
      crowd,
      leftovers[stretch],
    )
    prove every earlier in 0..stretch {
      sweep.has_finished(earlier, crowd, 0, leftovers[earlier])
    } by {
      finished_anywhere(sweep, earlier, before, 0, crowd, leftovers[earlier])
    }
  })

  leftovers
}

// `own` is the stretch's part of a bitmap. It comes with the headers to start from, which also have
// to be in `marks`, and is left with those and every other word of the stretch that's now marked.
inline fn mark_stretch(
  stretch: Size,
  edit own: [u64],
  edit leftover: Leftover,
  marks: Marks,
  words: Words,
  weak: WeakLinks,
  follows_weak: Bool,
  sweep: ProofOnly<Sweep>,
) {
  spec graph = sweep.graph

  proved require sweep.is_valid()
    and sweep.marks == marks
    and graph.is_of(words, weak, follows_weak)
  proved require leftover.is_empty() and marks.end == graph.top()
  proved require own.size == min(stretch_blocks, marks.blocks.size - stretch * stretch_blocks)
  proved require sweep.seeds.size == marks.blocks.size
  proved require every block, bits in own { bits == sweep.seeds[stretch * stretch_blocks + block] }
  claim sweep.has_finished(stretch, own, stretch * stretch_words, leftover)

  start = stretch * stretch_words
  prove every word in start..start + stretch_words {
    is_set(sweep.seeds, word) == is_set(own, word - start)
  }

  if own.all(bits => bits == 0) { return }

  var blocks = [u64(0); stretch_blocks]
  var pending = [u32(0); stretch_words], pending_count: Size = 0
  var far = [u32(0); stretch_words], far_count: Size = 0

  blocks[..own.size].copy_from(marks.blocks[start / 64..start / 64 + own.size])
  prove every word in start..start + stretch_words {
    is_set(blocks, word - start) == marks.is_marked(word)
  }

  push_bits(edit pending, edit pending_count, own)

  while pending_count > 0 {
    invariant sweep.stays_allowed(stretch, blocks, start) and leftover.outside.size == 0
    invariant every word in start..start + stretch_words {
      if marks.is_marked(word) { is_set(blocks, word - start) }
    }

    invariant every near: Int {
      if is_listed(pending, pending_count, near) { sweep.may_scan(start, blocks, start + near) }
    }

    invariant if leftover.straddler is some(large) {
      sweep.may_scan(start, blocks, large) and graph.object_of(start + stretch_words) == large
    }

    invariant every target: Int {
      if is_listed(far, far_count, target) { graph.allows(target) }
    }

    invariant every word in 0..graph.top() {
      holder = graph.object_of(word)
      if start <= holder < start + stretch_words and sweep.has_taken_on(holder, blocks, start) {
        leftover.straddles(holder)
          or is_listed(pending, pending_count, holder - start)
          or sweep.has_scanned(start, blocks, far, far_count, word)
      }
    }

    offset = Int(pop(pending, edit pending_count))
    object = start + offset
    prove sweep.may_scan(start, blocks, object)
    words.low.prefetch(object + 512)
    shape = words.shape(object)
    proof words_of_object(words.places, object)
    if offset + shape.words() > stretch_words {
      leftover.straddler = u32(object)
      continue
    }

    set_bits(edit blocks, offset, shape.words())
    spec (blocks_before, pending_before, count_before) = (blocks, pending, pending_count)
    spec (far_before, far_count_before) = (far, far_count)
    for index, target in words.low[object + 1..object + 1 + shape.links] {
      invariant every near: Int {
        is_new = is_set(blocks, near) and not is_set(blocks_before, near)
        (if is_set(blocks_before, near) { is_set(blocks, near) })
          and (if is_new { graph.allows(start + near) })
          and is_listed(pending, pending_count, near)
            == (is_new or is_listed(pending_before, count_before, near))
      }

      invariant every other: Int {
        if is_listed(far_before, far_count_before, other) { is_listed(far, far_count, other) }
      }

      invariant every word in object..object + 1 + index {
        sweep.has_scanned(start, blocks, far, far_count, word)
      }

      spec slot = object + 1 + index
      prove graph.object_of(slot) == object and graph.target(slot) == target
      prove graph.is_followed(slot) == (follows_weak or not weak.is_weak(slot))
      if not follows_weak and weak.has(object + 1 + index) { continue }
      near = Int(target) - start
      if not 0 <= near < stretch_words {
        marks.blocks.prefetch(target / 64)
        push(edit far, edit far_count, target)
      } else if not has_bit(blocks, near) {
        set_bit(edit blocks, near)
        push(edit pending, edit pending_count, u32(near))
      }
    }
  }

  // These marks are seldom in the cache. In a loop of their own, many are fetched at once.
  push_unmarked(edit leftover.outside, far, far_count, marks)
  own.copy_from(blocks[..own.size])
  prove every word in start..start + stretch_words {
    is_set(own, word - start) == is_set(blocks, word - start)
  }
}

spec fn Sweep.may_scan(self, start: Int, blocks: [u64], object: Int) -> Bool {
  object > 0 and @graph.allows(object) and is_set(blocks, object - start)
}

spec fn Sweep.has_scanned(
  self,
  start: Int,
  blocks: [u64],
  far: [u32],
  far_count: Int,
  word: Int,
) -> Bool {
  target = @graph.target(word)
  is_set(blocks, word - start)
    and if @graph.is_followed(word) {
      if start <= target < start + stretch_words {
        is_set(blocks, target - start)
      } else {
        is_listed(far, far_count, target)
      }
    }
}

// A stretch's lists of work are the first `count` items of an array, so they allocate nothing.
spec fn is_listed(items: [u32], count: Int, item: Int) -> Bool {
  opaque

  claim if result { count > 0 and 0 <= item < 1 << 32 }

  any at in 0..min(count, items.size) { items[at] == item }
}

inline fn push(edit items: [u32], edit count: Size, item: u32) {
  claim every other: Int {
    is_listed(items, count, other) == (other == item or is_listed(old items, old count, other))
  }

  items[count] = item
  count += 1
}

inline fn pop(items: [u32], edit count: Size) -> u32 {
  claim is_listed(items, old count, result)
  claim every other: Int {
    is_listed(items, old count, other) == (other == result or is_listed(items, count, other))
  }

  count -= 1
  items[count]
}

// The later blocks go first, so that objects are popped in nearly the order of their addresses.
inline fn push_bits(edit items: [u32], edit count: Size, blocks: [u64]) {
  proved require count == 0
  claim every item: Int { is_listed(items, count, item) == is_set(blocks, item) }

  for block, bits in reverse blocks {
    var rest = bits
    while rest != 0 {
      invariant every item: Int {
        is_listed(items, count, item)
          == (item >= 64 * block and is_set(blocks, item) and not is_on(rest, item - 64 * block))
      }

      invariant every bit: Int {
        if is_on(rest, bit) { is_set(blocks, 64 * block + bit) }
      }

      push(edit items, edit count, u32(block * 64 + take_lowest(edit rest)))
    }
  }
}

inline fn push_unmarked(edit outside: List<Address>, items: [u32], count: Size, marks: Marks) {
  proved require outside.size == 0 and marks.origin == 0
  claim every object in outside { is_listed(items, count, object) }
  claim every object: Address {
    if is_listed(items, count, object) { marks.is_marked(object) or outside.has(object) }
  }

  for target in items[..count] {
    if not has_bit(marks.blocks, target) { outside.push(target) }
  }
}

// Whether a stretch has finished only depends on its own blocks.
proof fn finished_anywhere(
  sweep: Sweep,
  stretch: Int,
  part: [u64],
  first_block: Int,
  whole: [u64],
  leftover: Leftover,
) {
  require sweep.has_finished(stretch, part, 64 * first_block, leftover),
    0 <= first_block <= stretch * stretch_blocks
  require every block in stretch * stretch_blocks..(stretch + 1) * stretch_blocks {
    whole.get(block) == part.get(block - first_block)
  }

  claim sweep.has_finished(stretch, whole, 0, leftover)
}
