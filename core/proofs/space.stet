// Why memory still holds the ideal objects after each kind of change.
part of space

proof fn object_is_added(before: Space, words: Words, shape: Shape) {
  require words.places == before.places().with_object(shape.links, shape.numbers)
  require every word in 0..before.top {
    words.low_at(word) == before.words.low_at(word)
      and words.number_at(word) == before.words.number_at(word)
  }

  require every word in before.top + 1..words.places.top() {
    words.low_at(word) == 0 and if words.places.is_number(word) { words.number_at(word) == 0 }
  }

  claim has_sound_links(words, before.weak)
  claim holds_objects(words, before.weak, before.objects.with_new(shape.links, shape.numbers))
  claim before.remembered.know_young(words, before.young_start)
}

proof fn number_is_set(before: Space, words: Words, object: Int, index: Int, value: Int) {
  require before.places().is_object(object), 0 <= index < before.places().at(object).numbers
  require words.places == before.places()
  require words.has_written(before.words, words.places.number_slot(object, index), value)
  claim has_sound_links(words, before.weak)
  claim holds_objects(
    words,
    before.weak,
    before.objects.with_number(before.id(object), index, value),
  )
  claim before.remembered.know_young(words, before.young_start)

  words_of_object(words.places, object)
}

proof fn link_is_set(
  before: Space,
  words: Words,
  weak: WeakLinks,
  slot: Int,
  target: Address,
  is_weak: Bool,
) {
  spec place = before.places().at(slot)
  spec link = Link { target: before.id(target), is_weak }

  require before.places().is_link(slot),
    before.places().is_object(target),
    words.has_only_new_lows(before.words)
  require every word: Int {
    words.low_at(word) == if word == slot { target } else { before.words.low_at(word) }
  }

  require every word: Int {
    weak.is_weak(word) == if word == slot { is_weak } else { before.weak.is_weak(word) }
  }

  claim words.is_valid() and has_sound_links(words, weak)
  claim holds_objects(words, weak, before.objects.with_link(place.id, place.offset - 1, link))

  only_links_changed(before.words, words)
}

proof fn dead_links_are_cleared(
  before: Space,
  words: Words,
  weak: WeakLinks,
  marks: Marks,
  alive: IdSet,
) {
  require before.has_marked(alive, marks), words.has_only_new_lows(before.words)
  require every word: Int {
    is_dead = before.weak.is_dead(before.words.low, marks, word)
    words.low_at(word) == (if is_dead { 0 } else { before.words.low_at(word) })
      and weak.is_weak(word) == (before.weak.is_weak(word) and not is_dead)
  }

  claim words.is_valid() and has_sound_links(words, weak)
  claim holds_objects(words, weak, before.objects.without_dead_links(alive))
  claim before.remembered.know_young(words, before.young_start)

  only_links_changed(before.words, words)
}

// `words` is this memory, with each link of an old object pointing to its target's destination.
spec fn Space.has_old_links_updated(self, words: Words, marks: Marks) -> Bool {
  words.is_valid() and words.places == @places() and every word: Int {
    low = @words.low_at(word)
    (if @places().is_link(word) {
      words.low_at(word) == if word < marks.start { marks.rank(low) } else { low }
    }) and if @places().is_number(word) { words.number_at(word) == @words.number_at(word) }
  }
}

proof fn old_links_are_updated(before: Space, words: Words, marks: Marks) {
  require marks.start == first_address or marks.start == before.young_start
  require words.has_only_new_lows(before.words)
  require every word: Address {
    low = before.words.low_at(word)
    words.low_at(word)
      == if word < marks.start and before.remembered.slots.has(word) {
        marks.rank(low)
      } else {
        low
      }
  }

  claim before.has_old_links_updated(words, marks)

  only_links_changed(before.words, words)
}

proof fn survivors_are_intact(
  before: Space,
  relinked: Words,
  words: Words,
  weak: WeakLinks,
  marks: Marks,
) {
  require before.is_closed(marks, true)
  require before.has_old_links_updated(relinked, marks),
    words.places == marks.moved(before.places())
  require every word in 0..words.places.top() {
    words.low_at(word) == relinked.relinked(marks.source(word), marks)
      and if words.places.is_number(word) {
        words.number_at(word) == relinked.number_at(marks.source(word))
      }
  }

  require every word: Int {
    weak.is_weak(word)
      == (0 <= word < words.places.top() and before.weak.is_weak(marks.source(word)))
  }

  claim has_sound_links(words, weak) and holds_objects(words, weak, before.objects)
  claim before.has_links_moved(words, marks)

  source_undoes_rank(marks)
  prove every word: Int {
    if words.places.is_link(word) {
      target = before.words.low_at(marks.source(word))
      words.low_at(word) == marks.rank(target)
        and words.places.is_object(words.low_at(word))
        and words.places.id(words.low_at(word)) == before.id(target)
    }
  }
}

// `words` is this memory after a compaction, in which each link leads to its target's new place.
spec fn Space.has_links_moved(self, words: Words, marks: Marks) -> Bool {
  words.places == marks.moved(@places()) and every word: Int {
    if words.places.is_link(word) {
      words.low_at(word) == marks.rank(@words.low_at(marks.source(word)))
    }
  }
}

proof fn young_links_are_followed(
  before: Space,
  words: Words,
  remembered: RememberedLinks,
  marks: Marks,
) {
  spec young_start = marks.rank(before.young_start)

  require before.is_closed(marks, true), before.has_links_moved(words, marks)
  require if marks.covers_whole_heap() {
    are_survivors(remembered.slots, before.remembered.slots, marks)
  } else {
    remembered.slots == before.remembered.slots
  }

  claim remembered.know_young(words, young_start)
  claim first_address <= young_start <= words.places.top()
    and words.places.object_of(young_start) == young_start

  order_is_kept(marks)
  source_undoes_rank(marks)
  old_objects_stay(marks, before.places())
  edges_stay_edges(marks, before.places(), before.young_start)
}

pub proof fn link_is_ideal(space: Space, slot: Int) {
  spec place = space.places().at(slot)
  spec target = space.words.low_at(slot)

  require space.places().is_link(slot)

  claim space.places().is_object(target) and space.id(space.places().object_of(slot)) == place.id
  claim 0 <= place.id < space.objects.next_id()
    and place.offset <= space.objects.link_count(place.id)
  claim space.objects.link(place.id, place.offset - 1)
    == Link { target: space.id(target), is_weak: space.weak.is_weak(slot) }
}

pub proof fn ideal_link_is_held(space: Space, object: Int, index: Int) {
  spec slot = object + 1 + index
  spec target = space.words.low_at(slot)

  require space.places().is_object(object), 0 <= index < space.objects.link_count(space.id(object))

  claim space.places().is_link(slot)
    and space.places().object_of(slot) == object
    and space.places().is_object(target)
  claim space.objects.link(space.id(object), index)
    == Link { target: space.id(target), is_weak: space.weak.is_weak(slot) }

  words_of_object(space.places(), object)
}

// An object's size if it lies before `limit`, and otherwise 0.
spec fn Space.words_before(self, limit: Int, id: Int) -> Int {
  if @places().holds(id) and @places().address_of(id) < limit { @objects.words(id) } else { 0 }
}

proof fn words_add_up_to(space: Space, limit: Int) {
  spec ids = range_list(1, space.objects.next_id())

  require 1 <= limit <= space.top, space.places().object_of(limit) == limit
  decreases limit

  claim ids.sum(id => space.words_before(limit, id)) == limit - 1

  addresses_are_found(space.places())
  if limit > 1 {
    last = space.places().object_of(limit - 1)
    words_add_up_to(space, last)
    sum_differs_at(
      ids,
      space.id(last) - 1,
      id => space.words_before(limit, id),
      id => space.words_before(last, id),
    )
  }
}

pub proof fn words_add_up(space: Space, ids: IdSet) {
  require space.holds_all(ids)
  claim space.objects.words_in(ids) <= space.used_words()
  claim if space.holds_just(ids) { space.objects.words_in(ids) == space.used_words() }

  words_add_up_to(space, space.top)
  born = range_list(1, space.objects.next_id())
  if space.holds_just(ids) {
    // The two sums have the same terms, since memory holds just these objects.
    sum_same(
      born,
      id => if ids.has(id) { space.objects.words(id) } else { 0 },
      id => space.words_before(space.top, id),
    )
  }
}
