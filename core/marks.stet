// A bit for each word of memory, which says whether the word survives a collection.
//
// Survivors slide down and keep their order, so a word's new address follows from how many marked
// words are before it. Objects therefore need no mark bit or forwarding address of their own, and
// garbage is skipped 64 words at a time without being read.
import ./layout { Address, first_address, nowhere }

// Block n is the 64 words from 64 * n. Only the blocks that cover `start..end` mean anything.
pub type Marks {
  bits: List<u64>,
  // Where each block's first marked word goes.
  destinations: List<Address>,
  pub readonly start: Address,
  pub readonly end: Address,
}

const all_ones = u64.max_value()

pub fn Marks.new(words: Size) -> Marks {
  blocks = words / 64 + 1
  Marks {
    bits: List.filled(blocks, u64(0)),
    destinations: List.filled(blocks, u32(0)),
    start: 0,
    end: 0,
  }
}

// Begins again on the words in `start..end`, with none of them marked.
pub fn Marks.reset(edit self, start: Address, end: Address) {
  @bits[start / 64..end / 64 + 1].fill(0)
  @start = start
  @end = end
}

pub fn Marks.covers_whole_heap(self) -> Bool { @start <= first_address }

pub fn Marks.has(self, address: Address) -> Bool {
  ((@bits[address / 64] >> (address % 64)) & 1) == 1
}

// The marks of one block, in which any words before `start` count as marked.
pub inline fn Marks.block(self, block: Address) -> u64 {
  @bits[block] | if block == @start / 64 { ~(all_ones <<% (@start % 64)) } else { 0 }
}

pub fn Marks.add(edit self, address: Address) { @bits[address / 64] |= u64(1) << (address % 64) }

pub inline fn Marks.add_range(edit self, first: Address, words: Int) {
  require words > 0

  last = Int(first) + words - 1
  from_first = all_ones <<% (first % 64)
  up_to_last = all_ones >> (63 - last % 64)
  if first / 64 == last / 64 {
    @bits[first / 64] |= from_first & up_to_last
  } else {
    @bits[first / 64] |= from_first
    @bits[first / 64 + 1..last / 64].fill(all_ones)
    @bits[last / 64] |= up_to_last
  }
}

// Returns the first marked word at or after `from`, or `end` if there's none.
pub inline fn Marks.next(self, from: Address) -> Address {
  var block = from / 64
  var bits = @bits[block] & (all_ones <<% (from % 64))
  while bits == 0 {
    if block >= @end / 64 { return @end }
    block += 1
    bits = @bits[block]
  }

  u32(block * 64 + bits.trailing_zeros())
}

// Works out where the marked words go.
pub fn Marks.plan(edit self) {
  var next = @start
  for block in @start / 64..=@end / 64 {
    @destinations[block] = next
    next += u32(@bits[block].count_ones())
  }
}

// Returns where a marked word goes, once `plan` has run. Words before `start` stay where they are.
pub inline fn Marks.destination(self, address: Address) -> Address {
  if address < @start { return address }
  earlier = @bits[address / 64] & ~(all_ones <<% (address % 64))
  @destinations[address / 64] + u32(earlier.count_ones())
}

// Like `destination`, for an object that may not survive. It returns `nowhere` if it doesn't.
pub inline fn Marks.destination_if_kept(self, object: Address) -> Address {
  if object < @start or @has(object) { @destination(object) } else { nowhere }
}
