// Why the marks in memory are those of the objects that the ideal heap reaches.
part of lockstep

// A full marking may only keep what the ideal heap reaches. One of the young objects may keep any.
spec fn ScriptHeap.graph(self, start: Int, follows_weak: Bool) -> Graph {
  opaque

  claim result.is_of(@space.words, @space.weak, follows_weak)
  claim every object: Int {
    result.allows(object)
      == (@space.places().is_object(object) and @may_keep(object, start, follows_weak))
  }

  allowed = range_list(0, @space.top).map(word => @may_keep(word, start, follows_weak))
  Graph { words: @space.words, weak: @space.weak, follows_weak, allowed }
}

spec fn ScriptHeap.may_keep(self, word: Int, start: Int, follows_weak: Bool) -> Bool {
  start != first_address or @ideal().reaches(@space.id(word), follows_weak)
}

// The marks have all that's reached. If they cover the whole heap, they have nothing else.
spec fn ScriptHeap.is_marked_by(self, marks: Marks, follows_weak: Bool) -> Bool {
  reached = @ideal().reached(follows_weak)
  @space.is_closed(marks, follows_weak)
    and @roots.are_marked(marks)
    and if marks.start == first_address {
      @space.has_marked(reached, marks) and @space.holds_all(reached)
    }
}

proof fn graph_is_valid(heap: ScriptHeap, start: Int, follows_weak: Bool) {
  spec graph = heap.graph(start, follows_weak)

  claim graph.is_valid() and heap.roots.are_allowed(graph)

  prove every word: Int {
    if graph.is_followed(word) and graph.allows(graph.object_of(word)) {
      graph.allows(graph.target(word))
    }
  } by {
    link_is_ideal(heap.space, word)
  }
}

// If some whole objects in memory have the roots and their own targets, they have all that's
// reached.
proof fn closed_words_have_all(heap: ScriptHeap, follows_weak: Bool, is_kept: fn(Int) -> Bool) {
  spec places = heap.space.places()

  require is_kept(0), heap.roots.all_satisfy(is_kept)
  require every word in 0..places.top() { is_kept(word) == is_kept(places.object_of(word)) }
  require every slot: Int {
    if places.is_link(slot)
        and is_kept(slot)
        and (follows_weak or not heap.space.weak.is_weak(slot)) {
      is_kept(heap.space.words.low_at(slot))
    }
  }

  claim every id in 0..places.next_id {
    if heap.ideal().reaches(id, follows_weak) {
      places.holds(id) and is_kept(places.address_of(id))
    }
  }

  addresses_are_found(places)
  objects = heap.space.objects
  kept = IdSet {
    flags: range_list(0, places.next_id)
      .map(id => places.holds(id) and is_kept(places.address_of(id))),
  }

  prove every object: Int {
    if places.is_object(object) and is_kept(object) { kept.has(places.id(object)) }
  }

  prove every id in 0..objects.next_id() {
    every index in 0..objects.link_count(id) {
      link = objects.link(id, index)
      if kept.has(id) and (follows_weak or not link.is_weak) { kept.has(link.target) }
    }
  } by {
    if kept.has(id) { ideal_link_is_held(heap.space, places.address_of(id), index) }
  }
}

proof fn marks_are_exact(heap: ScriptHeap, marks: Marks, follows_weak: Bool) {
  require heap.graph(marks.start, follows_weak).is_traced_by(marks), heap.roots.are_marked(marks)
  require marks.start == first_address or marks.start == heap.space.young_start
  require every slot in 0..marks.start {
    if heap.space.places().is_link(slot) { marks.is_marked(heap.space.words.low_at(slot)) }
  }

  claim heap.is_marked_by(marks, follows_weak)

  prove heap.space.is_closed(marks, follows_weak)

  closed_words_have_all(heap, follows_weak, word => marks.is_marked(word))
}

proof fn nothing_observable_is_missing(heap: ScriptHeap) {
  claim heap.ideal().needed_words() <= heap.space.used_words()

  closed_words_have_all(heap, true, _ => true)
  words_add_up(heap.space, heap.ideal().observable())
}

proof fn survivors_are_kept(space: Space, marks: Marks, kept: IdSet) {
  spec places = space.places()

  require marks.is_finished(places), space.has_marked(kept, marks), space.holds_all(kept)

  claim every id in 0..places.next_id { marks.moved(places).holds(id) == kept.has(id) } by {
    unmarked_objects_go(marks, places)
  }
}

proof fn closed_ids_are_closed_in_save(heap: ScriptHeap, save: Save, ids: IdSet) {
  require heap.is_loaded_from(save), heap.ideal().is_closed(ids, true)
  claim every object in first_address..heap.space.top {
    if save.objects.is_object(object) { ids.has(heap.space.id(object)) }
  }

  addresses = IdSet {
    flags: range_list(0, heap.space.top).map(word => ids.has(heap.space.id(word))),
  }

  prove every word in 0..heap.space.top { addresses.has(word) == ids.has(heap.space.id(word)) }
  prove every at, root in save.roots.entries {
    heap.ideal().holds.all[at].object == heap.space.id(root.object) and addresses.has(root.object)
  }

  prove save.objects.is_closed(addresses, save.roots.entries)
}

proof fn nothing_loaded_is_garbage(heap: ScriptHeap, save: Save) {
  require heap.is_loaded_from(save)
  claim heap.space.used_words() == heap.ideal().needed_words()

  prove every ids: IdSet {
    if heap.ideal().is_closed(ids, true) {
      every object in 0..heap.space.top {
        if save.objects.is_object(object) { ids.has(heap.space.id(object)) }
      }
    }
  } by {
    closed_ids_are_closed_in_save(heap, save, ids)
  }

  prove every object in 0..heap.space.top {
    if save.objects.is_object(object) { heap.ideal().reaches(heap.space.id(object), true) }
  }

  addresses_are_found(heap.space.places())
  closed_words_have_all(heap, true, _ => true)
  prove heap.space.holds_just(heap.ideal().observable())
  words_add_up(heap.space, heap.ideal().observable())
}
