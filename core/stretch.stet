// Marks one stretch of a large heap by itself, so that several cores can each take one. Objects
// that were born together mostly link to each other or to something that's already marked, so most
// of a large heap is marked this way.
import ./bits { each_bit, has_bit, set_bit, set_bits }
import ./layout { Address }
import ./marks { Marks, stretch_blocks, stretch_words }
import ./words { Words }

// What a stretch can't mark by itself.
pub data Leftover {
  // Unmarked objects in other stretches that links lead to.
  outside: List<Address>,
  // An object that was reached, but is left unmarked because it ends in a later stretch.
  straddler: Address?,
}

// It has room for as many objects as a stretch usually leaves.
pub fn Leftover.new() -> Leftover {
  var outside = List<Address>()
  outside.reserve_exact(128)
  Leftover { outside, straddler: none }
}

// `own` is the stretch's part of a bitmap. It comes with the headers to start from, which also have
// to be in `marks`, and is left with those and every other word of the stretch that's now marked.
pub inline fn mark_stretch(
  stretch: Size,
  edit own: [u64],
  edit leftover: Leftover,
  marks: Marks,
  words: Words,
  is_followed: fn(Size) -> Bool,
) {
  if own.all(bits => bits == 0) { return }

  start = stretch * stretch_words
  var blocks = [u64(0); stretch_blocks]
  var pending = [u16(0); stretch_words], pending_count: Size = 0
  var far = [u32(0); stretch_words], far_count: Size = 0

  blocks[..own.size].copy_from(marks.blocks[start / 64..start / 64 + own.size])
  for block, bits in reverse own {
    each_bit(block, bits, offset => {
      pending[pending_count] = u16(offset)
      pending_count += 1
    })
  }

  while pending_count > 0 {
    pending_count -= 1
    offset = Int(pending[pending_count])
    object = start + offset
    words.low.prefetch(object + 512)
    shape = words.shape(object)
    if offset + shape.words() > stretch_words {
      leftover.straddler = u32(object)
      continue
    }

    set_bits(edit blocks, offset, shape.words())
    for index, target in words.low[object + 1..object + 1 + shape.links] {
      if not is_followed(object + 1 + index) { continue }
      near = Int(target) - start
      if not 0 <= near < stretch_words {
        marks.blocks.prefetch(target / 64)
        far[far_count] = target
        far_count += 1
      } else if not has_bit(blocks, near) {
        set_bit(edit blocks, near)
        pending[pending_count] = u16(near)
        pending_count += 1
      }
    }
  }

  // These marks are seldom in the cache. In a loop of their own, many are fetched at once.
  for target in far[..far_count] {
    if not has_bit(marks.blocks, target) { leftover.outside.push(target) }
  }

  own.copy_from(blocks[..own.size])
}
