// Marks one stretch of a large heap by itself, so that several cores can each take one. Objects
// that were born together mostly link to each other or to something that's already marked, so most
// of a heap is marked this way, in the order of its addresses.
import ./bits { bits_from, each_bit, has_bit, set_bit, set_bits }
import ./layout { Address }
import ./marks { Marks, stretch_blocks, stretch_words }
import ./words { Words }

pub data MarkedStretch {
  blocks: [u64; stretch_blocks],
  // Unmarked objects in other stretches that links lead to.
  outside: List<Address>,
  // An object that was reached, but is left unmarked because it ends in a later stretch.
  straddler: Address?,
}

// Starts from the words of the stretch that are marked, from `from` on. They have to be the headers
// of objects whose links haven't been followed, and the marks have to cover the whole heap.
pub inline fn mark_stretch(
  stretch: Size,
  from: Address,
  marks: Marks,
  words: Words,
  is_followed: fn(Size) -> Bool,
) -> MarkedStretch {
  start = stretch * stretch_words
  var blocks = [u64(0); stretch_blocks], straddler: Address? = none
  var pending = [u16(0); stretch_words], pending_count: Size = 0
  var far = [u32(0); stretch_words], far_count: Size = 0

  for block, bits in reverse marks.blocks.chunk_up_to(stretch, stretch_blocks) {
    blocks[block] = bits
    if start + 64 * block + 64 <= from { continue }
    each_bit(block, bits & bits_from(max(from - start - 64 * block, 0)), offset => {
      pending[pending_count] = u16(offset)
      pending_count += 1
    })
  }

  while pending_count > 0 {
    pending_count -= 1
    offset = Int(pending[pending_count])
    object = start + offset
    words.low.prefetch(object + 512)
    shape = words.shape(object)
    if offset + shape.words() > stretch_words {
      straddler = u32(object)
      continue
    }

    set_bits(edit blocks, offset, shape.words())
    for index, target in words.low[object + 1..object + 1 + shape.links] {
      if not is_followed(object + 1 + index) { continue }
      near = Int(target) - start
      if not 0 <= near < stretch_words {
        marks.blocks.prefetch(target / 64)
        far[far_count] = target
        far_count += 1
      } else if not has_bit(blocks, near) {
        set_bit(edit blocks, near)
        pending[pending_count] = u16(near)
        pending_count += 1
      }
    }
  }

  // These marks are seldom in the cache. In a loop of their own, many are fetched at once.
  outside = far[..far_count].filter(target => not has_bit(marks.blocks, target))
  MarkedStretch { blocks, outside, straddler }
}
