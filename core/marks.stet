// A bit for each word of memory, which says whether the word survives a collection.
//
// Survivors slide down and keep their order, so a word's new address follows from how many marked
// words are before it. Objects therefore need no mark bit or forwarding address of their own, and
// garbage is skipped 64 words at a time without being read.
import ./layout { Address, first_address, nowhere }

// The marks are for the words in `start..end`. All earlier words count as marked, `nowhere` among
// them, so a link can be looked up without a branch on what it leads to.
pub type Marks {
  pub readonly start: Address,
  pub readonly end: Address,
  // The word that the first bit is for. It's a multiple of 64, and is before `start`.
  pub readonly origin: Address,
  pub readonly blocks: List<u64>,
  // For each block of 64 words, how many marked words are between `origin` and it.
  counts: List<u32> = [],
}

const all_ones = u64.max_value()

inline fn bits_from(bit: Size) -> u64 { all_ones <<% (bit % 64) }

pub fn Marks.new(start: Address, end: Address) -> Marks {
  require first_address <= start <= end

  origin = (start - 1) / 64 * 64
  var blocks = List.filled((end - origin) / 64 + 1, u64(0))
  blocks[0] = all_ones >> (63 - (start - 1) % 64)
  Marks { start, end, origin, blocks }
}

pub fn Marks.covers_whole_heap(self) -> Bool { @start == first_address }

// Words before the origin share its bit.
inline fn Marks.bit_of(self, address: Address) -> Size { max(Int(address) - @origin, 0) }

pub inline fn Marks.has(self, address: Address) -> Bool {
  bit = @bit_of(address)
  ((@blocks[bit / 64] >> (bit % 64)) & 1) == 1
}

pub inline fn Marks.add(edit self, address: Address) {
  bit = @bit_of(address)
  @blocks[bit / 64] |= u64(1) << (bit % 64)
}

pub inline fn Marks.add_range(edit self, from: Address, words: Size) {
  require from >= @start, words > 0

  first = @bit_of(from)
  last = first + words - 1
  up_to_last = all_ones >> (63 - last % 64)
  if first / 64 == last / 64 {
    @blocks[first / 64] |= bits_from(first) & up_to_last
  } else {
    @blocks[first / 64] |= bits_from(first)
    @blocks[first / 64 + 1..last / 64].fill(all_ones)
    @blocks[last / 64] |= up_to_last
  }
}

// Calls `visit` with the start and end of each unbroken run of marked words in `from..to`.
pub inline fn Marks.each_run(self, from: Address, to: Address, visit: fn(Address, Address)) {
  var at = @next(from, to, is_marked: true)
  while at < to {
    end = @next(at, to, is_marked: false)
    visit(at, end)
    at = @next(end, to, is_marked: true)
  }
}

// Returns the first word in `from..to` that's marked or unmarked, or `to` if there's none.
inline fn Marks.next(self, from: Address, to: Address, is_marked: Bool) -> Address {
  flip = if is_marked { 0 } else { all_ones }
  (first, last) = (@bit_of(from), @bit_of(to))
  var block = first / 64
  var bits = (@blocks[block] ^ flip) & bits_from(first)
  while bits == 0 {
    if block >= last / 64 { return to }
    block += 1
    bits = @blocks[block] ^ flip
  }

  u32(min(@origin + block * 64 + bits.trailing_zeros(), to))
}

// Works out where the marked words go.
pub simd fn Marks.plan(edit self) {
  var counts = List.filled(@blocks.size, u32(0)), count: u32 = 0
  for block, bits in @blocks {
    counts[block] = count
    count += u32(bits.count_ones())
  }

  @counts = counts
}

// Returns where a marked word goes, once `plan` has run. Words before `start` stay where they are.
pub inline fn Marks.destination(self, address: Address) -> Address {
  bit = @bit_of(address)
  earlier = @blocks[bit / 64] & ~bits_from(bit)
  u32(Int(address) - bit + @counts[bit / 64] + earlier.count_ones())
}

// Like `destination`, for an object that may not survive. It returns `nowhere` if it doesn't.
pub inline fn Marks.destination_if_kept(self, object: Address) -> Address {
  if @has(object) { @destination(object) } else { nowhere }
}
