// The memory that objects live in. They lie end to end in the order of their birth, and all the
// free words are after them:
//
//     first_address      young_start        top        nursery_end
//     | old objects      | young objects    | nursery  | other free words |
//
// loading.stet fills one from a save, and remembered.stet lists its links from old to young.
import ../ideal/objects { IdSet, Link, Objects }
import ./graph { Graph }
import ./layout { Address, Shape, first_address, nowhere }
import ./marks {
  Marks, Scope, edges_stay_edges, old_objects_stay, order_is_kept, source_undoes_rank,
}
import ./places { Places, addresses_are_found, earlier_objects_differ, freed_id, words_of_object }
import ./remembered { RememberedLinks, are_survivors }
import ./saved/objects as saved_objects { SavedObjects }
import ./tracer { Tracer }
import ./weak { WeakLinks }
import ./words { Words, only_links_changed }

part loading, proofs/space

pub type Space {
  pub readonly words: Words,
  pub readonly weak: WeakLinks,
  // How many words the objects may take. `words` may not have room for them all yet.
  pub readonly capacity: Size,
  pub readonly young_start: Address = first_address,
  pub readonly top: Address = first_address,
  nursery_end: Address = first_address,
  remembered: RememberedLinks = RememberedLinks.new(),
  // Every object that there has ever been. Memory holds some of them.
  pub readonly objects: ProofOnly<Objects> = proof_only(Objects {}),
}
  claim @words.is_valid() and @top == @words.places.top()
  claim first_address <= @young_start <= @top <= @nursery_end <= @words.low.size
  claim @words.low.size <= first_address + @capacity and @nursery_end < @weak.room()
  claim @words.places.object_of(@young_start) == @young_start
  claim has_sound_links(@words, @weak)
  claim holds_objects(@words, @weak, @objects)
  claim @remembered.know_young(@words, @young_start)

// No link dangles, and only a link can be weak.
spec fn has_sound_links(words: Words, weak: WeakLinks) -> Bool {
  opaque
  every word: Int {
    if words.places.is_link(word) {
      words.places.is_object(words.low_at(word))
    } else {
      not weak.is_weak(word)
    }
  }
}

// Each object in memory has the shape, the links and the numbers of the ideal one with its id.
spec fn holds_objects(words: Words, weak: WeakLinks, objects: Objects) -> Bool {
  opaque
  objects.next_id() == words.places.next_id and every word in 0..words.places.top() {
    place = words.places.at(word)
    objects.link_count(place.id) == place.links
      and objects.number_count(place.id) == place.numbers
      and (if words.places.is_link(word) {
        objects.link(place.id, place.offset - 1)
          == Link { target: words.places.id(words.low_at(word)), is_weak: weak.is_weak(word) }
      })
      and if words.places.is_number(word) {
        objects.number(place.id, place.offset - 1 - place.links) == words.number_at(word)
      }
  }
}

pub spec fn Space.places(self) -> Places { @words.places }
pub spec fn Space.id(self, object: Int) -> Int { @words.places.id(object) }

// 4 MB. The memory for twice this takes a millisecond or two to copy.
const most_copied_words = 512 * 1024

pub fn Space.new(capacity: Size) -> Space {
  claim result.objects == Objects {} and result.places() == Places {}
  claim result.capacity == capacity

  Space { words: Words.new(first_address + capacity), weak: WeakLinks.new(), capacity }
}

pub fn Space.used_words(self) -> Int { Int(@top) - first_address }
pub fn Space.free_words(self) -> Int { @capacity - @used_words() }

// The words that can be allocated without calling `prepare` again.
pub fn Space.ready_words(self) -> Int { Int(@nursery_end) - @top }

pub fn Space.prepare(edit self, words: Size) {
  require words <= @free_words()
  claim @places() == (old self).places() and @nursery_end == @top + words

  if @top + words > @words.low.size { @enlarge(@used_words() + words) }
  @nursery_end = u32(@top + words)
  @weak.cover(@nursery_end)
}

// Memory that the process has used before has to be cleared, which takes a time that goes by its
// size. So a loaded heap only takes its whole size once it needs too much to copy quickly.
fn Space.enlarge(edit self, needed: Size) {
  proved require @words.low.size <= needed <= @capacity
  claim @words.low.size > needed and @places() == (old self).places()

  words = if needed <= most_copied_words { min(2 * needed, @capacity) } else { @capacity }
  @words.enlarge(first_address + words)
}

pub inline fn Space.allocate(edit self, shape: Shape) -> Address {
  require shape.words() <= @ready_words()
  claim result == old @top
    and @places() == (old self).places().with_object(shape.links, shape.numbers)
  claim @objects == (old @objects).with_new(shape.links, shape.numbers)

  object = @top
  @words.start_object(object, shape)
  @top = u32(object + shape.words())
  @objects = proof_only(@objects.with_new(shape.links, shape.numbers))
  proof object_is_added(old self, @words, shape)
  object
}

pub inline fn Space.set_number(edit self, object: Address, index: Int, value: Int) {
  proved require @places().is_object(object)
  claim succeeds == (0 <= index < (old @objects).number_count(@id(object)))
  claim @objects == (old @objects).with_number(@id(object), index, value)

  @words.set_number(object, index, value)
  @objects = proof_only(@objects.with_number(@words.places.id(object), index, value))
  proof number_is_set(old self, @words, object, index, value)
}

pub inline fn Space.target(self, object: Address, index: Int) -> Address {
  proved require @places().is_object(object)
  claim succeeds == (0 <= index < @objects.link_count(@id(object)))
  claim if succeeds {
    @places().is_object(result) and @id(result) == @objects.link(@id(object), index).target
  }

  target = @words.low[@words.link_slot(object, index)]

  // The target is about to be read. If it runs into a second cache line, both are fetched at once.
  @words.low.prefetch(Int(target) + 7)
  target
}

pub inline fn Space.set_link(
  edit self,
  object: Address,
  index: Int,
  target: Address,
  is_weak: Bool,
) {
  proved require @places().is_object(object) and @places().is_object(target)
  claim succeeds == (0 <= index < (old @objects).link_count(@id(object)))
  claim @objects
    == (old @objects).with_link(@id(object), index, Link { target: @id(target), is_weak })

  slot = @words.link_slot(object, index)
  if object < @young_start <= target and @words.low[slot] < @young_start {
    @remembered.add(u32(slot))
  }

  @words.low[slot] = target
  @weak.set(slot, is_weak)

  spec link = Link { target: @words.places.id(target), is_weak }
  @objects = proof_only(@objects.with_link(@words.places.id(object), index, link))
  proof link_is_set(old self, @words, @weak, slot, target, is_weak)
}

pub fn Space.start_of(self, scope: Scope) -> Address {
  if scope == :full { first_address } else { @young_start }
}

// A collection of the young objects assumes that all the old ones are observable, so it may keep
// any object.
pub spec fn Space.can_start(self, graph: Graph, start: Int) -> Bool {
  start == first_address
    or start == @young_start and every object: Int {
      if @places().is_object(object) { graph.allows(object) }
    }
}

pub fn Space.offer_to(self, edit tracer: Tracer) {
  proved require tracer.is_sound() and @can_start(tracer.graph, tracer.marks.start)
  claim tracer.follows(old tracer)
  claim every slot in 0..tracer.marks.start {
    if @places().is_link(slot) { tracer.has_found(@words.low_at(slot)) }
  }

  if not tracer.marks.covers_whole_heap() { @remembered.offer_to(edit tracer, @words) }
}

// How many words the next collection of the young objects will look at, if it comes now.
pub fn Space.backlog(self) -> Int { Int(@top) - @young_start + @remembered.backlog() }

pub fn Space.trim_backlog(edit self) { @remembered.trim_backlog(@words, @young_start, @top) }

// Makes the objects that start before `end` old.
pub fn Space.promote(edit self, end: Address) {
  claim @young_start >= old @young_start and if end >= @top { @young_start == @top }

  if end < @top {
    @young_start = @remembered.add_links_past(@words, @young_start, end)
  } else {
    @young_start = @top
    @remembered.clear()
  }
}

// No link of a marked object leads to an unmarked one, unless it's weak and those aren't followed.
pub spec fn Space.is_closed(self, marks: Marks, follows_weak: Bool) -> Bool {
  marks.is_finished(@places())
    and (marks.start == first_address or marks.start == @young_start)
    and every slot: Int {
      if @places().is_link(slot)
          and marks.is_marked(slot)
          and (follows_weak or not @weak.is_weak(slot)) {
        marks.is_marked(@words.low_at(slot))
      }
    }
}

pub spec fn Space.has_marked(self, ids: IdSet, marks: Marks) -> Bool {
  every word in 0..@top { marks.is_marked(word) == ids.has(@id(word)) }
}

pub spec fn Space.holds_all(self, ids: IdSet) -> Bool {
  every id in 0..@places().next_id {
    if ids.has(id) { @places().holds(id) }
  }
}

pub spec fn Space.holds_just(self, ids: IdSet) -> Bool {
  every id in 0..@places().next_id { @places().holds(id) == ids.has(id) }
}

// Empties each weak link in a marked object whose target isn't marked.
pub fn Space.clear_weak_links(edit self, marks: Marks, alive: ProofOnly<IdSet>) {
  proved require marks.start == first_address
    and @is_closed(marks, false)
    and @has_marked(alive, marks)
  claim @objects == (old @objects).without_dead_links(alive) and @is_closed(marks, true)

  @weak.clear_dead(edit @words.low, marks)
  @objects = proof_only(@objects.without_dead_links(alive))
  proof dead_links_are_cleared(old self, @words, @weak, marks, alive)
}

// Frees the words that aren't marked, by sliding the marked objects down over them. Each keeps its
// generation.
pub fn Space.compact(edit self, marks: Marks) {
  proved require @is_closed(marks, true)
  claim @places() == marks.moved((old self).places())
    and @young_start == marks.rank(old @young_start)

  spec before = self
  if marks.covers_whole_heap() {
    @remembered.relocate(marks)
  } else {
    @remembered.relink(edit @words, marks)
  }

  spec relinked = @words
  proof old_links_are_updated(before, relinked, marks)
  @weak.relocate(marks)

  @words.compact(marks)
  proof survivors_are_intact(before, relinked, @words, @weak, marks)
  proof young_links_are_followed(before, @words, @remembered, marks)
  @young_start = marks.destination(@young_start)
  @top = marks.destination(marks.end)
  @nursery_end = @top
}
