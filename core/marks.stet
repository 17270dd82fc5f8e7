// A bit for each word of memory, which says whether the word survives a collection.
//
// Survivors slide down and keep their order, so a word's new address follows from how many marked
// words are before it. Objects therefore need no mark bit or forwarding address of their own, and
// garbage is skipped 64 words at a time without being read.
import ./bits { all_ones, bits_from, clear_bit, has_bit, is_on, is_set, set_bit, set_bits }
import ./layout { Address, first_address, nowhere }
import ./places { Places }

part proofs/marks

// Which objects a collection looks at. The marks don't tell, since those of a young collection also
// cover the whole heap while no object is old.
pub type Scope = young | full

// The marks are for the words in `start..end`. All earlier words count as marked, `nowhere` among
// them, so a link can be looked up without a branch on what it leads to.
pub type Marks {
  pub readonly start: Address,
  pub readonly end: Address,
  // The word that the first bit is for. It's a multiple of 64, and is before `start`.
  pub readonly origin: Address,
  pub readonly blocks: List<u64>,
  // For each block of 64 words, how many marked words are between `origin` and it.
  counts: List<u32> = [],
  // For each stretch, the marked object that runs into it from before, or `nowhere`.
  pub readonly straddlers: List<Address>,
}
  claim @origin % 64 == 0 and @origin < @start <= @end and @start <= @origin + 64
  claim @blocks.size == (@end - @origin) / 64 + 1
  claim @straddlers.size == @blocks.size / stretch_blocks + 1
  claim every word in @origin..@start { is_set(@blocks, word - @origin) }

pub spec fn Marks.is_marked(self, word: Int) -> Bool {
  opaque

  claim if word < @start { result }

  word < @origin or is_set(@blocks, word - @origin)
}

// How many marked words are before this one, which is where it goes if it's marked itself.
pub spec fn Marks.rank(self, word: Int) -> Int {
  opaque

  claim 0 <= result <= max(word, 0)

  if word <= 0 { 0 } else { @rank(word - 1) + Int(@is_marked(word - 1)) }
}

// The marked word that goes to this place.
pub spec fn Marks.source(self, place: Int) -> Int {
  opaque

  claim if 0 <= place < @rank(@end) {
    place <= result < @end and @is_marked(result) and @rank(result) == place
  }

  @source_before(@end, place)
}

pub spec fn Marks.is_planned(self) -> Bool {
  opaque
  @counts.size == @blocks.size
    and every block, count in @counts { @origin + count == @rank(@origin + 64 * block) }
}

// Each marked object that runs into a stretch is recorded as its straddler.
pub spec fn Marks.knows_straddlers(self, places: Places) -> Bool {
  opaque
  if @start == first_address {
    every stretch, straddler in @straddlers {
      edge = stretch * stretch_words
      if straddler == nowhere {
        not @is_marked(edge) or places.object_of(edge) == edge
      } else {
        straddler == places.object_of(edge)
      }
    }
  }
}

// The marking is over: each object is either all marked or all unmarked, and has a destination.
pub spec fn Marks.is_finished(self, places: Places) -> Bool {
  opaque
  places.is_valid()
    and @end == places.top()
    and places.object_of(@start) == @start
    and @is_planned()
    and @knows_straddlers(places)
    and every word in 0..@end { @is_marked(word) == @is_marked(places.object_of(word)) }
}

// What each word is for, once the marked ones have moved.
pub spec fn Marks.moved(self, places: Places) -> Places {
  opaque

  claim result.top() == @rank(@end) and result.next_id == places.next_id
  claim every word in 0..result.top() { result.at(word) == places.at(@source(word)) }

  Places { ..places, list: range_list(0, @rank(@end)).map(word => places.at(@source(word))) }
}

// Work on a large heap is shared between cores in stretches of this size.
pub const stretch_blocks = 128
pub const stretch_words = 64 * stretch_blocks

pub fn Marks.new(start: Address, end: Address) -> Marks {
  require first_address <= start <= end
  claim result.start == start and result.end == end
  claim every word: Int { result.is_marked(word) == (word < start) }
  claim every straddler in result.straddlers { straddler == nowhere }

  origin = (start - 1) / 64 * 64
  var blocks = List.filled((end - origin) / 64 + 1, u64(0))
  blocks[0] = all_ones >> (63 - (start - 1) % 64)
  Marks {
    start,
    end,
    origin,
    blocks,
    straddlers: List.filled(blocks.size / stretch_blocks + 1, nowhere),
  }
}

pub fn Marks.covers_whole_heap(self) -> Bool { @start == first_address }

// Words before the origin share its bit.
inline fn Marks.bit_of(self, address: Address) -> Size { max(Int(address) - @origin, 0) }

pub inline fn Marks.has(self, address: Address) -> Bool {
  claim result == @is_marked(address)

  has_bit(@blocks, @bit_of(address))
}

pub inline fn Marks.add(edit self, address: Address) {
  claim every word: Int {
    @is_marked(word) == (word == address or (old self).is_marked(word))
  }

  set_bit(edit @blocks, @bit_of(address))
}

pub fn Marks.remove(edit self, address: Address) {
  require address >= @start
  claim every word: Int {
    @is_marked(word) == (word != address and (old self).is_marked(word))
  }

  clear_bit(edit @blocks, @bit_of(address))
}

pub inline fn Marks.add_object(edit self, object: Address, words: Size) {
  require object >= @start, words > 0
  claim every word: Int {
    @is_marked(word) == (object <= word < object + words or (old self).is_marked(word))
  }

  claim if @start == first_address {
    every stretch, straddler in @straddlers {
      runs_into = object < stretch * stretch_words < object + words
      straddler == if runs_into { object } else { (old @straddlers)[stretch] }
    }
  }

  first = @bit_of(object)
  set_bits(edit @blocks, first, words)
  if first % stretch_words + words > stretch_words {
    @straddlers[first / stretch_words + 1..(first + words - 1) / stretch_words + 1].fill(object)
  }
}

// The functions on stretches are for marks that cover the whole heap. Waking other cores takes
// about as long as working on a dozen stretches.
pub fn Marks.is_worth_sharing(self) -> Bool { @covers_whole_heap() and @stretches() > 12 }

pub fn Marks.stretches(self) -> Size { (@end - 1) / stretch_words + 1 }

pub fn Marks.bounds_of(self, stretch: Size) -> (Address, Address) {
  (u32(max(stretch * stretch_words, @start)), u32(min((stretch + 1) * stretch_words, @end)))
}

// Returns the object that has the first word of a stretch, if that word is marked.
pub fn Marks.first_object_in(self, stretch: Size) -> Address {
  if @straddlers[stretch] != nowhere { @straddlers[stretch] } else { @bounds_of(stretch).0 }
}

// An object that runs into a later stretch has to be marked by `add_object`, and not by this.
pub simd fn Marks.add_all(edit self, blocks: [u64]) {
  require blocks.size == @blocks.size
  claim every word: Int {
    @is_marked(word) == (is_set(blocks, word - @origin) or (old self).is_marked(word))
  }

  for at, bits in blocks { @blocks[at] |= bits }
}

// Calls `visit` with the start and end of each unbroken run of marked words in `from..to`.
pub inline fn Marks.each_run(self, from: Address, to: Address, visit: fn(Address, Address)) {
  var done = from
  while @first_run(done, to) is some((start, end)) {
    visit(start, end)
    done = end
  }
}

// Returns the start and end of the first of those runs.
pub inline fn Marks.first_run(self, from: Address, to: Address) -> (Address, Address)? {
  claim if @origin <= from <= to {
    if result is some((start, end)) {
      from <= start < end <= to
        and @is_marked(start)
        and (end == to or not @is_marked(end))
        and every word in from..end { @is_marked(word) == (word >= start) }
    } else {
      every word in from..to { not @is_marked(word) }
    }
  }

  first = @next(from, to, is_marked: true)
  if first >= to { return none }
  (first, @next(first, to, is_marked: false))
}

// Returns the first word in `from..to` that's marked or unmarked, or `to` if there's none.
inline fn Marks.next(self, from: Address, to: Address, is_marked: Bool) -> Address {
  claim if @origin <= from <= to {
    from <= result <= to
      and (result == to or @is_marked(result) == is_marked)
      and every word in from..result { @is_marked(word) != is_marked }
  }

  flip = if is_marked { 0 } else { all_ones }
  (first, last) = (@bit_of(from), @bit_of(to))
  var block = first / 64
  var bits = (@blocks[block] ^ flip) & bits_from(first)
  while bits == 0 {
    invariant first / 64 <= block < @blocks.size
    invariant every bit in 0..64 {
      is_on(bits, bit) == (64 * block + bit >= first and is_on(@blocks[block], bit) == is_marked)
    }

    if block >= last / 64 { return to }
    block += 1
    bits = @blocks[block] ^ flip
  }

  u32(min(@origin + block * 64 + bits.trailing_zeros(), to))
}

// Works out where the marked words go.
pub simd fn Marks.plan(edit self) {
  claim @is_planned()
  claim every word: Int { @is_marked(word) == (old self).is_marked(word) }

  var counts = List.filled(@blocks.size, u32(0)), count: u32 = 0
  for block, bits in @blocks {
    invariant @origin + count == @rank(@origin + 64 * block)

    proof rank_in_block(self, block, 64)
    counts[block] = count
    count += u32(bits.count_ones())
  }

  @counts = counts
}

// Returns where a marked word goes, once `plan` has run. Words before `start` stay where they are.
// It takes any other address up to `end` too, and returns the one just after the last marked word
// before it. So it also moves an edge between objects, such as the start of the young ones.
pub inline fn Marks.destination(self, address: Address) -> Address {
  claim if @is_planned() { result == @rank(address) }

  bit = @bit_of(address)
  earlier = @blocks[bit / 64] & ~bits_from(bit)
  proof rank_in_block(self, bit / 64, bit % 64)
  u32(Int(address) - bit + @counts[bit / 64] + earlier.count_ones())
}

// Like `destination`, for an object that may not survive. It returns `nowhere` if it doesn't.
pub inline fn Marks.destination_if_kept(self, object: Address) -> Address {
  if @has(object) { @destination(object) } else { nowhere }
}
