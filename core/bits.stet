// Bitmaps in blocks of 64 bits, lowest bit first.

pub const all_ones = u64.max_value()

pub spec fn is_on(bits: u64, bit: Int) -> Bool {
  opaque
  0 <= bit < 64 and (bits >> bit) & 1 == 1
}

pub spec fn is_set(blocks: [u64], bit: Int) -> Bool {
  opaque

  claim if result { 0 <= bit < 64 * blocks.size }

  0 <= bit < 64 * blocks.size and is_on(blocks[bit / 64], bit % 64)
}

// The bits of a block from this one up.
pub inline fn bits_from(bit: Size) -> u64 { all_ones <<% (bit % 64) }

pub inline fn has_bit(blocks: [u64], bit: Size) -> Bool {
  claim result == is_set(blocks, bit)

  ((blocks[bit / 64] >> (bit % 64)) & 1) == 1
}

pub inline fn set_bit(edit blocks: [u64], bit: Size) {
  require bit / 64 < blocks.size
  claim every other: Int {
    is_set(blocks, other) == (other == bit or is_set(old blocks, other))
  }

  blocks[bit / 64] |= u64(1) << (bit % 64)
}

pub inline fn clear_bit(edit blocks: [u64], bit: Size) {
  require bit / 64 < blocks.size
  claim every other: Int {
    is_set(blocks, other) == (other != bit and is_set(old blocks, other))
  }

  blocks[bit / 64] &= ~(u64(1) << (bit % 64))
}

pub inline fn set_bits(edit blocks: [u64], first: Size, count: Size) {
  claim every bit: Int {
    is_set(blocks, bit) == (first <= bit < first + count or is_set(old blocks, bit))
  }

  if first % 64 + count < 64 {
    blocks[first / 64] |= ~bits_from(count) <<% (first % 64)
    return
  }

  last = first + count - 1
  for block in first / 64..last / 64 + 1 {
    invariant every bit: Int {
      is_set(blocks, bit) == (first <= bit <= last and bit < 64 * block or is_set(old blocks, bit))
    }

    from_first = if block == first / 64 { bits_from(first) } else { all_ones }
    blocks[block] |= if block == last / 64 {
      from_first & (all_ones >> (63 - last % 64))
    } else {
      from_first
    }
  }
}

// Clears each bit that's set in `others`.
pub inline fn clear_all(edit blocks: [u64], others: [u64]) {
  claim every bit: Int {
    is_set(blocks, bit) == (is_set(old blocks, bit) and not is_set(others, bit))
  }

  for block, bits in others { blocks[block] &= ~bits }
}

// Clears the lowest bit that's on, and returns its number.
pub inline fn take_lowest(edit bits: u64) -> Size {
  claim if old bits != 0 { result < 64 and is_on(old bits, result) }
  claim every bit: Int { is_on(bits, bit) == (bit != result and is_on(old bits, bit)) }

  lowest = bits.trailing_zeros()
  bits &= bits -% 1
  lowest
}

// Calls `visit` with the number of each bit that's set in `bits`, which is the block at `block`.
pub inline fn each_bit(block: Size, bits: u64, visit: fn(Size)) {
  var rest = bits
  while rest != 0 { visit(block * 64 + take_lowest(edit rest)) }
}

pub proof fn on_in_both(a: u64, b: u64) {
  claim every bit: Int { is_on(a & b, bit) == (is_on(a, bit) and is_on(b, bit)) }
}
