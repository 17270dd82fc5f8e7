// How far a compaction has got, and why the objects are intact when it ends.
part of words

// No marked word in `from..to` is part of a wide object.
spec fn Words.is_narrow(self, from: Int, to: Int, marks: Marks) -> Bool {
  every word in max(from, marks.start)..min(to, marks.end) {
    if marks.is_marked(word) { not @is_in_wide(word) }
  }
}

spec fn Words.is_wide_only_in(self, stretches: [Bool], marks: Marks) -> Bool {
  stretches.size == marks.stretches() and every stretch, has_wide in stretches {
    has_wide or @is_narrow(stretch * stretch_words, (stretch + 1) * stretch_words, marks)
  }
}

// `run` has the words that start at `from`, with the links among its first `count` updated.
spec fn Words.is_relinked_up_to(self, run: [u32], from: Int, count: Int, marks: Marks) -> Bool {
  every index, low in run {
    low == if index < count { @relinked(from + index, marks) } else { @low_at(from + index) }
  }
}

// Each marked word before `limit` is at its destination, and no later high half has changed.
spec fn Words.has_slid(self, before: Words, marks: Marks, limit: Int) -> Bool {
  opaque
  (every word in 0..limit {
    if marks.is_marked(word) {
      @low_at(marks.rank(word)) == before.relinked(word, marks)
        and if before.is_in_wide(word) { @high_at(marks.rank(word)) == before.high_at(word) }
    }
  })
    and @high.size == before.high.size
    and every word, half in @high { word < limit or half == before.high[word] }
}

proof fn objects_are_intact(before: Words, slid: Words, now: Words, marks: Marks) {
  require before.is_valid(),
    marks.is_finished(before.places),
    slid.has_slid(before, marks, marks.end)
  require now.low == slid.low, now.high == slid.high, now.low.size == before.low.size
  require now.places == marks.moved(before.places)
  claim now.is_valid()
  claim every word in 0..now.places.top() {
    now.low_at(word) == before.relinked(marks.source(word), marks)
      and if now.places.is_number(word) {
        now.number_at(word) == before.number_at(marks.source(word))
      }
  }

  moved_is_valid(marks, before.places)
  prove every word in 0..now.places.top() {
    now.low_at(word) == before.relinked(marks.source(word), marks)
      and if before.is_in_wide(marks.source(word)) {
        now.high_at(word) == before.high_at(marks.source(word))
      }
  }

  prove every word in 0..now.places.top() {
    now.is_in_wide(word) == before.is_in_wide(marks.source(word))
  } by {
    source = marks.source(word)
    object_moves_whole(marks, before.places, source, before.places.object_of(source))
  }

  prove every object: Int {
    if now.places.is_object(object) { now.holds_counts(object) }
  } by {
    source = marks.source(object)
    prove before.holds_counts(source) and now.low_at(object) == before.low_at(source)
    if before.places.at(source).links > 0 {
      object_moves_whole(marks, before.places, source, source + 1)
    }
  }
}

pub proof fn only_links_changed(before: Words, now: Words) {
  require before.is_valid(), now.has_only_new_lows(before)
  require every word in 0..before.places.top() {
    before.places.is_link(word) or now.low_at(word) == before.low_at(word)
  }

  claim now.is_valid()
  claim every word: Int {
    if now.places.is_number(word) { now.number_at(word) == before.number_at(word) }
  }
}

pub spec fn Words.has_only_new_lows(self, before: Words) -> Bool {
  @places == before.places and @high == before.high and @low.size == before.low.size
}
