// Why a marking misses nothing, and marks nothing needless.
//
// An object is found once it's marked or in the crowd. A word is neglected if its object has been
// marked and isn't waiting, and yet the word isn't marked or its target hasn't been found. Each
// step finds more and neglects no more, so when nothing is waiting, the marks are complete.
part of tracer

pub spec fn Tracer.has_found(self, word: Int) -> Bool {
  @marks.is_marked(word) or is_set(@crowd, word)
}

spec fn Tracer.is_pending(self, object: Int) -> Bool {
  any at in 0..@pending.size { @pending[at] == object }
}

spec fn Tracer.is_waiting(self, object: Int) -> Bool {
  opaque
  @is_pending(object) or any at in 0..ring_size {
    @fetching[at] == object and (at + ring_size - @left % ring_size) % ring_size < @entered - @left
  }
}

pub spec fn Tracer.neglects(self, word: Int) -> Bool {
  opaque
  object = @graph.object_of(word)
  @marks.start <= word < @marks.end
    and @marks.is_marked(object)
    and not @is_waiting(object)
    and (not @marks.is_marked(word)
      or @graph.is_followed(word) and not @has_found(@graph.target(word)))
}

spec fn Tracer.is_set_up(self) -> Bool {
  @graph.is_valid()
    and @marks.end == @graph.top()
    and @graph.object_of(@marks.start) == @marks.start
    and @left <= @entered <= @left + ring_size
    and @crowd_size > 0
    and (@marks.start == first_address or @crowd_size == Int.max_value() and @crowd.size == 0)
    and (@crowd.size == @marks.blocks.size or @crowd.size == 0 and not @is_sweep_due)
}

// All that has been found is allowed.
pub spec fn Tracer.is_sound(self) -> Bool {
  opaque

  claim if result { @is_set_up() }

  @is_set_up()
    and @marks.knows_straddlers(@graph.words.places)
    and (every word: Int {
      if word >= @marks.start and @has_found(word) {
        @graph.allows(@graph.object_of(word)) and @has_found(@graph.object_of(word))
      }
    })
    and (every word: Int {
      if is_set(@crowd, word) and not @marks.is_marked(word) {
        @is_sweep_due and @graph.allows(word)
      }
    })
    and every object: Int {
      if @is_waiting(object) { object >= @marks.start and @graph.allows(object) }
    }
}

pub spec fn Tracer.is_on_track(self) -> Bool {
  @is_sound() and every word: Int { not @neglects(word) }
}

pub spec fn Tracer.follows(self, earlier: Tracer) -> Bool {
  @is_sound()
    and @graph == earlier.graph
    and @marks.start == earlier.marks.start
    and (every word: Int {
      if earlier.has_found(word) { @has_found(word) }
    })
    and every word: Int {
      if @neglects(word) { earlier.neglects(word) }
    }
}

pub spec fn Tracer.keeps_marks(self, earlier: Tracer) -> Bool {
  every word: Int {
    if earlier.marks.is_marked(word) { @marks.is_marked(word) }
  }
}

spec fn Tracer.has_followed(self, from: Int, to: Int) -> Bool {
  every word in from..to {
    if @graph.is_followed(word) { @has_found(@graph.target(word)) }
  }
}

spec fn Tracer.can_take(self, leftover: Leftover) -> Bool {
  (every object in leftover.outside { @graph.allows(object) })
    and if leftover.straddler is some(object) { object >= @marks.start and @graph.allows(object) }
}

spec fn Tracer.has_taken(self, leftover: Leftover) -> Bool {
  (every object in leftover.outside { @has_found(object) }) and every word: Int {
    if @neglects(word) { not leftover.straddles(@graph.object_of(word)) }
  }
}

// Taking the leftovers will see to this word.
spec fn Tracer.is_left_over(self, word: Int, leftovers: [Leftover]) -> Bool {
  object = @graph.object_of(word)
  stretch = object / stretch_words
  0 <= stretch < leftovers.size
    and (leftovers[stretch].straddles(object)
      or @marks.is_marked(word) and leftovers[stretch].outside.has(@graph.words.low_at(word)))
}

proof fn taking_neglects_one(before: Tracer, now: Tracer, taken: Address?) {
  require before.is_sound(), now.left <= now.entered <= now.left + ring_size
  require now == Tracer {
    ..before,
    pending: now.pending,
    fetching: now.fetching,
    entered: now.entered,
    left: now.left,
  }

  require if taken is some(object) { before.is_waiting(object) }
  require every other: Int {
    before.is_waiting(other) == (now.is_waiting(other) or taken is some(object) and object == other)
  }

  claim now.is_sound()
  claim if taken is some(object) { object >= now.marks.start and now.graph.allows(object) }
  claim every word: Int {
    if now.neglects(word) {
      before.neglects(word) or taken is some(object) and object == now.graph.object_of(word)
    }
  }
}

proof fn object_is_marked(before: Tracer, now: Tracer, object: Address) {
  spec end = before.graph.words.places.end_of(object)

  require before.is_sound(), object >= before.marks.start, before.graph.allows(object)
  require now == Tracer { ..before, marks: now.marks }
  require now.marks.start == before.marks.start, now.marks.end == before.marks.end
  require every word: Int {
    now.marks.is_marked(word) == (object <= word < end or before.marks.is_marked(word))
  }

  require if now.marks.start == first_address {
    every stretch, straddler in now.marks.straddlers {
      straddler
        == if object < stretch * stretch_words < end {
          object
        } else {
          before.marks.straddlers[stretch]
        }
    }
  }

  claim now.is_sound()
  claim every word: Int {
    if now.neglects(word) { before.neglects(word) or object <= word < end }
  }

  words_of_object(before.graph.words.places, object)
  prove before.marks.knows_straddlers(now.graph.words.places)
  prove now.marks.knows_straddlers(now.graph.words.places)
}

proof fn crowd_can_grow(before: Tracer, now: Tracer) {
  require before.is_sound(),
    before.marks.start == first_address,
    now.crowd.size == now.marks.blocks.size
  require now == Tracer { ..before, crowd: now.crowd, is_sweep_due: true }
  require every word: Int {
    if is_set(before.crowd, word) {
      is_set(now.crowd, word)
    } else {
      not is_set(now.crowd, word) or before.graph.allows(word)
    }
  }

  claim now.follows(before)

  prove every object: Int { now.is_waiting(object) == before.is_waiting(object) }
}

proof fn pending_can_join_crowd(before: Tracer, now: Tracer) {
  require before.is_sound(),
    before.marks.start == first_address,
    now.crowd.size == now.marks.blocks.size
  require now
    == Tracer { ..before, marks: now.marks, pending: [], crowd: now.crowd, is_sweep_due: true }
  require now.marks.start == before.marks.start,
    now.marks.end == before.marks.end,
    now.marks.straddlers == before.marks.straddlers
  require every word: Int {
    now.marks.is_marked(word) == (before.marks.is_marked(word) and not before.is_pending(word))
      and is_set(now.crowd, word) == (is_set(before.crowd, word) or before.is_pending(word))
  }

  claim now.follows(before)

  prove every object: Int {
    before.is_waiting(object) == (now.is_waiting(object) or before.is_pending(object))
  }
}

// A sweep's seeds are the crowd's unmarked objects, which it marks first.
spec fn Tracer.leads_to(self, sweep: Sweep) -> Bool {
  @is_sound()
    and @is_sweep_due
    and sweep.graph == @graph
    and sweep.marks.start == @marks.start
    and sweep.marks.end == @marks.end
    and every word: Int {
      is_set(sweep.seeds, word) == (is_set(@crowd, word) and not @marks.is_marked(word))
        and sweep.marks.is_marked(word) == @has_found(word)
    }
}

proof fn sweep_can_start(tracer: Tracer, sweep: Sweep) {
  require tracer.leads_to(sweep)
  claim sweep.is_valid()
}

proof fn only_leftovers_remain(before: Tracer, now: Tracer, sweep: Sweep, leftovers: [Leftover]) {
  require before.leads_to(sweep), sweep.is_valid()
  require now == Tracer { ..before, marks: now.marks, crowd: now.crowd, is_sweep_due: false }
  require now.marks.start == before.marks.start,
    now.marks.end == before.marks.end,
    now.marks.straddlers == before.marks.straddlers
  require every word: Int {
    now.marks.is_marked(word) == (is_set(now.crowd, word) or sweep.marks.is_marked(word))
  }

  require leftovers.size == now.marks.stretches(),
    now.crowd.size == before.crowd.size,
    sweep.seeds.size == now.crowd.size
  require every stretch, leftover in leftovers {
    sweep.has_finished(stretch, now.crowd, 0, leftover)
  }

  require every block, bits in now.crowd {
    block < leftovers.size * stretch_blocks or bits == sweep.seeds[block]
  }

  claim now.is_sound()
  claim every leftover in leftovers { now.can_take(leftover) }
  claim every word: Int {
    if now.neglects(word) { before.neglects(word) or now.is_left_over(word, leftovers) }
  }

  graph = now.graph
  prove every object: Int { now.is_waiting(object) == before.is_waiting(object) }
  prove every word: Int {
    if now.marks.is_marked(word) and not before.has_found(word) {
      object = graph.object_of(word)
      graph.allows(object)
        and now.marks.is_marked(object)
        and word / stretch_words * stretch_words <= object <= word
    }
  } by {
    stretch = word / stretch_words
    prove sweep.has_finished(stretch, now.crowd, 0, leftovers[stretch])
  }

  prove now.marks.knows_straddlers(graph.words.places)
  prove every word: Int {
    if now.neglects(word) and not before.neglects(word) { now.is_left_over(word, leftovers) }
  }
}

proof fn leftovers_were_all(before: Tracer, swept: Tracer, now: Tracer, leftovers: [Leftover]) {
  require now.follows(swept),
    now.keeps_marks(swept),
    every leftover in leftovers { now.has_taken(leftover) }
  require every word: Int {
    if swept.neglects(word) { before.neglects(word) or swept.is_left_over(word, leftovers) }
  }

  claim every word: Int {
    if now.neglects(word) { before.neglects(word) }
  }
}

proof fn marking_is_complete(tracer: Tracer, marks: Marks) {
  require tracer.is_on_track(),
    not tracer.is_sweep_due,
    tracer.pending.size == 0,
    tracer.left == tracer.entered
  require marks.is_planned(),
    marks.start == tracer.marks.start,
    marks.end == tracer.marks.end,
    marks.straddlers == tracer.marks.straddlers
  require every word: Int { marks.is_marked(word) == tracer.marks.is_marked(word) }
  claim tracer.ends_with(marks)

  places = tracer.graph.words.places
  prove every object: Int { not tracer.is_waiting(object) }
  prove every word in 0..marks.end {
    marks.is_marked(word) == marks.is_marked(places.object_of(word))
      and if word >= marks.start and marks.is_marked(word) and tracer.graph.is_followed(word) {
        marks.is_marked(tracer.graph.target(word))
      }
  }
}
