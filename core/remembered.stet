// The links of old objects that lead to young ones, whether they're strong or weak. A young
// collection starts from these, so it needn't read the old objects.
import ./layout { Address }
import ./marks { Marks }
import ./places { words_of_object }
import ./tracer { Tracer }
import ./words { Words }

const smallest_tidy_size = 16_384

pub type RememberedLinks {
  // A link that has been emptied and set again is here twice, until the list is next tidied.
  pub readonly slots: List<Address> = [],
  tidy_size: Size = smallest_tidy_size,
}

// Only old objects' links are listed, and each one that leads to a young object is.
pub spec fn RememberedLinks.know_young(self, words: Words, young_start: Int) -> Bool {
  opaque
  (every slot in @slots { slot < young_start and words.places.is_link(slot) })
    and every slot: Address {
      if words.places.is_link(slot) and slot < young_start <= words.low_at(slot) {
        @slots.has(slot)
      }
    }
}

pub fn RememberedLinks.new() -> RememberedLinks { RememberedLinks {} }

pub fn RememberedLinks.add(edit self, slot: Address) {
  claim every other: Address {
    @slots.has(other) == (other == slot or (old @slots).has(other))
  }

  @slots.push(slot)
  if @slots.size >= @tidy_size { @tidy() }
}

fn RememberedLinks.tidy(edit self) {
  claim every slot: Address { @slots.has(slot) == (old @slots).has(slot) }

  @slots.sort_by_int(at => at)
  @slots.dedup()
  @tidy_size = max(2 * @slots.size, smallest_tidy_size)
}

pub fn RememberedLinks.clear(edit self) {
  @slots.clear()
  @tidy_size = smallest_tidy_size
}

// For the objects that start in `start..end`, as they become old. Adds their links that lead to
// `end` or beyond, and returns where the next object starts.
pub fn RememberedLinks.add_links_past(
  edit self,
  words: Words,
  start: Address,
  end: Address,
) -> Address {
  proved require words.is_valid() and words.places.object_of(start) == start
  proved require max(start, end) <= words.places.top()
  claim max(start, end) <= result <= words.places.top() and words.places.object_of(result) == result
  claim has_links_added(@slots, old @slots, words, start, result, end)

  var object = start
  while object < end {
    invariant start <= object <= words.places.top() and words.places.object_of(object) == object
    invariant has_links_added(@slots, old @slots, words, start, object, end)

    proof words_of_object(words.places, object)
    shape = words.shape(object)
    first = Int(object) + 1
    for index, target in words.low[first..first + shape.links] {
      invariant has_links_added(@slots, old @slots, words, start, first + index, end)

      if target >= end { @slots.push(u32(first + index)) }
    }

    object = u32(object + shape.words())
  }

  object
}

// `slots` is `before` and the links in `from..to` that lead to `end` or beyond.
spec fn has_links_added(
  slots: [Address],
  before: [Address],
  words: Words,
  from: Int,
  to: Int,
  end: Int,
) -> Bool {
  every slot: Address {
    slots.has(slot)
      == (before.has(slot)
        or from <= slot < to and words.places.is_link(slot) and words.low_at(slot) >= end)
  }
}

pub fn RememberedLinks.backlog(self) -> Int { @slots.size }

// Forgets the links that no longer lead to a young object. Repeats are only worth sorting out once
// they could outweigh the young objects.
pub fn RememberedLinks.trim_backlog(edit self, words: Words, young_start: Address, top: Address) {
  @slots.retain(slot => words.low[slot] >= young_start)
  if @slots.size > top - young_start { @tidy() }
}

pub fn RememberedLinks.offer_to(self, edit tracer: Tracer, words: Words) {
  proved require tracer.is_sound()
  proved require every slot in @slots { tracer.graph.allows(words.low_at(slot)) }
  claim tracer.follows(old tracer) and every slot in @slots { tracer.has_found(words.low_at(slot)) }

  for slot in @slots { tracer.reach(words.low[slot]) }
}

// For a young collection, in which the links stay and their targets move. Every link is read before
// any is written, so one that's listed twice only moves once.
pub simd fn RememberedLinks.relink(self, edit words: Words, marks: Marks) {
  proved require marks.is_planned()
  claim every word: Address {
    low = (old words).low_at(word)
    words.low_at(word) == if @slots.has(word) { marks.rank(low) } else { low }
  }

  targets = @slots.map(slot => marks.destination(words.low[slot]))
  for at, slot in @slots { words.low[slot] = targets[at] }
}

// For a full collection. Follows the links that move, and forgets those that are freed.
pub fn RememberedLinks.relocate(edit self, marks: Marks) {
  proved require marks.is_planned()
  claim are_survivors(@slots, old @slots, marks)

  @slots.retain(slot => marks.has(slot))
  spec kept = @slots
  for at in 0..@slots.size {
    invariant every other, slot in @slots {
      slot == if other < at { marks.rank(kept[other]) } else { kept[other] }
    }

    @slots[at] = marks.destination(@slots[at])
  }
}

// `moved` has the new places of just those slots that are marked.
pub spec fn are_survivors(moved: [Address], slots: [Address], marks: Marks) -> Bool {
  (every place in moved {
    any slot in slots { marks.is_marked(slot) and marks.rank(slot) == place }
  })
    and every slot in slots {
      if marks.is_marked(slot) {
        any place in moved { marks.rank(slot) == place }
      }
    }
}
