// Why counting bits gives a word's rank, and why ranks keep the marked words in order.
part of marks

pub proof fn early_words_stay(marks: Marks, word: Int) {
  require 0 <= word <= marks.start
  claim marks.rank(word) == word

  if word > 0 { early_words_stay(marks, word - 1) }
}

// No two marked words go to the same place, and none overtakes another.
pub proof fn order_is_kept(marks: Marks) {
  claim every a: Int {
    every b: Int {
      if 0 <= a < b { marks.rank(a) + Int(marks.is_marked(a)) <= marks.rank(b) }
    }
  }
}

pub proof fn source_undoes_rank(marks: Marks) {
  claim every word in 0..marks.end {
    if marks.is_marked(word) {
      marks.rank(word) < marks.rank(marks.end) and marks.source(marks.rank(word)) == word
    }
  }

  order_is_kept(marks)
}

spec fn Marks.source_before(self, limit: Int, place: Int) -> Int {
  opaque

  claim if 0 <= place < @rank(limit) {
    place <= result < limit and @is_marked(result) and @rank(result) == place
  }

  if limit <= 0 or @rank(limit - 1) <= place { limit - 1 } else { @source_before(limit - 1, place) }
}

spec fn ones_below(bits: u64, bit: Int) -> Int {
  require 0 <= bit <= 64

  if bit == 64 { bits.count_ones() } else { (bits & ~(all_ones <<% bit)).count_ones() }
}

proof fn one_more_bit(bits: u64, bit: Int) {
  require 0 <= bit < 64
  claim ones_below(bits, bit + 1) == ones_below(bits, bit) + Int(is_on(bits, bit))
}

proof fn rank_in_block(marks: Marks, block: Int, bit: Int) {
  require 0 <= block < marks.blocks.size, 0 <= bit <= 64
  claim marks.rank(marks.origin + 64 * block + bit)
    == marks.rank(marks.origin + 64 * block) + ones_below(marks.blocks[block], bit)

  if bit > 0 {
    rank_in_block(marks, block, bit - 1)
    one_more_bit(marks.blocks[block], bit - 1)
    prove marks.is_marked(marks.origin + 64 * block + bit - 1)
      == is_on(marks.blocks[block], bit - 1)
  }
}

pub proof fn run_moves_whole(marks: Marks, from: Int, to: Int) {
  require 0 <= from, every word in from..to { marks.is_marked(word) }
  claim every word in from..to + 1 { marks.rank(word) == marks.rank(from) + word - from }
}

pub proof fn object_moves_whole(marks: Marks, places: Places, word: Int, other: Int) {
  require marks.is_finished(places), 0 <= word < marks.end, marks.is_marked(word)
  require places.object_of(word) <= other < places.end_of(word)
  claim marks.is_marked(other) and marks.rank(other) == marks.rank(word) + other - word
  claim marks.rank(other) < marks.rank(marks.end) and marks.source(marks.rank(other)) == other

  source_undoes_rank(marks)
}

pub proof fn moved_is_valid(marks: Marks, places: Places) {
  require marks.is_finished(places)
  claim marks.moved(places).is_valid()

  moved = marks.moved(places)
  prove moved.top() > 0 and moved.at(0) == places.at(0) by {
    object_moves_whole(marks, places, 0, 0)
  }

  prove every word in 0..moved.top() {
    moved.object_of(word) == marks.rank(places.object_of(marks.source(word)))
      and moved.end_of(word) <= moved.top()
  } by {
    source = marks.source(word)
    object_moves_whole(marks, places, source, places.object_of(source))
    object_moves_whole(marks, places, source, places.end_of(source) - 1)
  }

  prove every word in 0..moved.top() {
    every other in moved.object_of(word)..moved.end_of(word) {
      marks.source(other) == marks.source(word) + other - word
    }
  } by {
    object_moves_whole(marks, places, marks.source(word), marks.source(word) + other - word)
  }
}

pub proof fn old_objects_stay(marks: Marks, places: Places) {
  require marks.is_finished(places)
  claim every word in 0..marks.start { marks.rank(word) == word and marks.source(word) == word }
  claim marks.start <= marks.rank(marks.end)
    and marks.moved(places).object_of(marks.start) == marks.start

  source_undoes_rank(marks)
}

// An address that's between two objects is still between two once they've moved.
pub proof fn edges_stay_edges(marks: Marks, places: Places, edge: Int) {
  require marks.is_finished(places), 0 <= edge <= marks.end, places.object_of(edge) == edge
  claim marks.moved(places).object_of(marks.rank(edge)) == marks.rank(edge)

  order_is_kept(marks)
}

pub proof fn unmarked_objects_go(marks: Marks, places: Places) {
  require marks.is_finished(places)
  claim every id in 0..places.next_id {
    if marks.moved(places).holds(id) { places.holds(id) }
  }

  claim every word in 0..marks.end {
    marks.moved(places).holds(places.id(word)) == marks.is_marked(word)
  }

  source_undoes_rank(marks)
  prove every word in 0..marks.end {
    if marks.is_marked(word) { marks.moved(places).id(marks.rank(word)) == places.id(word) }
  }
}
