// Why counting bits gives a word's rank, and why ranks keep the marked words in order.
part of marks

pub proof fn early_words_stay(marks: Marks, word: Int) {
  require 0 <= word <= marks.start
  claim marks.rank(word) == word

  if word > 0 { early_words_stay(marks, word - 1) }
}

proof fn ranks_rise(marks: Marks, a: Int, b: Int) {
  require 0 <= a <= b
  claim marks.rank(a) <= marks.rank(b)
  claim if a < b and marks.is_marked(a) { marks.rank(a) < marks.rank(b) }

  if a < b { ranks_rise(marks, a, b - 1) }
}

// No two marked words go to the same place, and none overtakes another.
pub proof fn order_is_kept(marks: Marks) {
  claim every a: Int {
    every b: Int {
      if 0 <= a < b { marks.rank(a) + Int(marks.is_marked(a)) <= marks.rank(b) }
    }
  } by {
    if 0 <= a < b { ranks_rise(marks, a, b) }
  }
}

pub proof fn source_undoes_rank(marks: Marks) {
  claim every word in 0..marks.end {
    if marks.is_marked(word) {
      marks.rank(word) < marks.rank(marks.end) and marks.source(marks.rank(word)) == word
    }
  }

  order_is_kept(marks)
}

spec fn Marks.source_before(self, limit: Int, place: Int) -> Int {
  opaque

  claim if 0 <= place < @rank(limit) {
    place <= result < limit and @is_marked(result) and @rank(result) == place
  }

  if limit <= 0 or @rank(limit - 1) <= place { limit - 1 } else { @source_before(limit - 1, place) }
}

proof fn same_ranks(a: Marks, b: Marks, word: Int) {
  require a.origin == b.origin, a.blocks == b.blocks
  claim a.rank(word) == b.rank(word)

  if word > 0 { same_ranks(a, b, word - 1) }
}

spec fn ones_below(bits: u64, bit: Int) -> Int {
  require 0 <= bit <= 64

  if bit == 64 { bits.count_ones() } else { (bits & ~(all_ones <<% bit)).count_ones() }
}

proof fn one_more_bit(bits: u64, bit: Int) {
  require 0 <= bit < 64
  claim ones_below(bits, bit + 1) == ones_below(bits, bit) + Int(is_on(bits, bit))
}

proof fn rank_in_block(marks: Marks, block: Int, bit: Int) {
  require 0 <= block < marks.blocks.size, 0 <= bit <= 64
  claim marks.rank(marks.origin + 64 * block + bit)
    == marks.rank(marks.origin + 64 * block) + ones_below(marks.blocks[block], bit)

  if bit > 0 {
    rank_in_block(marks, block, bit - 1)
    one_more_bit(marks.blocks[block], bit - 1)
    prove marks.is_marked(marks.origin + 64 * block + bit - 1)
      == is_on(marks.blocks[block], bit - 1)
  }
}
