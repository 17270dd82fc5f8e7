// A garbage-collected heap for scripts that have to run in step on machines with different amounts
// of memory.
//
// It collects in two ways. A private collection happens whenever one console needs it, and keeps
// everything that a script could still observe, even through weak links. A checkpoint happens at a
// point that all consoles agree on, and is the only time when a script can see an object die.
//
// This file has the public calls and their claims. core/collector.stet has the collections' steps.

pub module

import ./core/digest { Digest }
import ./core/graph { Graph }
import ./core/layout { Address, Shape, first_address, nowhere }
import ./core/marks { Marks, Scope, unmarked_objects_go }
import ./core/pace { Pace, default_nursery_words }
import ./core/places { addresses_are_found }
import ./core/roots { Roots, ticket_of }
import ./core/saved/row
import ./core/saves { Save }
import ./core/series
import ./core/space { Space, ideal_link_is_held, link_is_ideal, words_add_up }
import ./core/tracer { Tracer }
import ./core/watches { Watches, are_due, serial_of }
import ./core/words
import ./ideal/heap { IdealHeap }
import ./ideal/objects { IdSet, Link }

part core/collector, proofs/laws, proofs/lockstep

pub type Root = roots.Root
pub type Watch = watches.Watch
pub type Notice = watches.Notice
pub type Released = roots.Released
pub type NoSuchSlot = words.NoSuchSlot
pub type BadSave = row.BadSave

// An object takes one word, and one more for each link and each number.
pub const word_bytes = 8

// A heap's size in bytes. The limit, just under 32 GiB, comes from addresses having 32 bits.
pub type Memory = Int where 0 <= it <= ((1 << 32) - 2) * word_bytes

// How many bytes a heap's objects may take before it has a checkpoint. It may be more than the
// heap's size.
pub type Limit = Int where it >= 0

// The new object doesn't fit beside those that a script could still observe, or a save's objects
// don't fit. This is the only answer that depends on the console.
pub data OutOfMemory {}

OutOfMemory is Shown {
  fn text(self) -> Text { "the script heap is out of memory" }
}

// This is 512 KB.
pub const default_nursery = default_nursery_words * word_bytes

pub type ScriptHeap {
  space: Space,
  roots: Roots,
  watches: Watches,
  pace: Pace,
  // These differ between consoles, so a script must never see them.
  pub readonly young_collections: Int = 0,
  pub readonly full_collections: Int = 0,
}
  claim @roots.point_into(@space.places()) and @roots.know_young(@space.young_start)
  claim @watches.point_into(@space.places()) and @watches.know_young(@space.young_start)
  claim every method { @capacity() == (old self).capacity() }

// All that a script can see of the heap. Each call below claims what it answers and what it changes
// in terms of this alone, apart from `OutOfMemory`, the statistics, the checksum and the save.
spec fn ScriptHeap.ideal(self) -> IdealHeap {
  IdealHeap { objects: @space.objects, holds: @roots.holds, requests: @watches.requests }
}

// The id of a root's object in the ideal heap, or 0 if the root has been released.
spec fn ScriptHeap.id(self, root: Root) -> Int { @ideal().holds.object_of(ticket_of(root)) }

// The heap's size in words.
spec fn ScriptHeap.capacity(self) -> Int { @space.capacity }

// `nursery` is how many bytes are allocated between collections of the young objects, if there's
// room. A heap that has been full may wait for up to sixteen times that. Consoles needn't agree on
// either size.
pub fn ScriptHeap.new(memory: Memory, nursery: Memory = default_nursery) -> ScriptHeap {
  claim result.ideal() == IdealHeap {} and result.capacity() == memory / word_bytes

  space = Space.new(memory / word_bytes)
  pace = Pace.new(nursery / word_bytes, space.free_words())
  ScriptHeap { space, roots: Roots.new(), watches: Watches.new(), pace }
}

// Makes an object whose links are empty and whose numbers are 0. It collects first if it has to.
pub inline fn ScriptHeap.allocate(edit self, links: Size = 0, numbers: Size = 0) -> Root
    fails OutOfMemory {
  spec before = (old self).ideal()

  // Garbage never makes it fail.
  claim fails == (before.needed_words() + 1 + links + numbers > @capacity())
  claim if succeeds { ticket_of(result) == before.holds.next_ticket() }
  claim @ideal() == if succeeds { before.with_object(links, numbers) } else { before }
  claim Space.clear_weak_links never called and Watches.take_notices never called

  size = 1 + links + numbers
  if size > @space.ready_words() { @make_room(size) }
  proof nothing_observable_is_missing(self)
  object = @space.allocate(Shape { links: u32(links), numbers: u32(numbers) })
  @roots.add(object, @space.words.places)
}

// Gives up a root. Each one that a call returns has to be released, or its object never dies.
pub inline fn ScriptHeap.release(edit self, root: Root) fails Released {
  spec before = (old self).ideal()

  claim fails == ((old self).id(root) == 0)
  claim @ideal() == IdealHeap { ..before, holds: before.holds.without(ticket_of(root)) }

  @roots.release(root)
}

// Returns a second root for the same object, which is released separately.
pub inline fn ScriptHeap.duplicate(edit self, root: Root) -> Root fails Released {
  spec before = (old self).ideal()

  claim fails == ((old self).id(root) == 0)
  claim if succeeds { ticket_of(result) == before.holds.next_ticket() }
  claim @ideal() == if succeeds { before.with_root((old self).id(root)) } else { before }

  @roots.add(@roots.address_of(root), @space.words.places)
}

pub fn ScriptHeap.is_same_object(self, a: Root, b: Root) -> Bool fails Released {
  claim fails == (@id(a) == 0 or @id(b) == 0)
  claim if succeeds { result == (@id(a) == @id(b)) }

  @roots.address_of(a) == @roots.address_of(b)
}

pub fn ScriptHeap.link_count(self, object: Root) -> Size fails Released {
  claim fails == (@id(object) == 0)
  claim if succeeds { result == @ideal().objects.link_count(@id(object)) }

  @space.words.shape(@roots.address_of(object)).links
}

pub fn ScriptHeap.number_count(self, object: Root) -> Size fails Released {
  claim fails == (@id(object) == 0)
  claim if succeeds { result == @ideal().objects.number_count(@id(object)) }

  @space.words.shape(@roots.address_of(object)).numbers
}

pub inline fn ScriptHeap.number(self, object: Root, index: Int) -> Int fails Released | NoSuchSlot {
  claim (fails Released) == (@id(object) == 0)
  claim succeeds or fails Released or fails NoSuchSlot.number(index)
  claim succeeds == (0 <= index < @ideal().objects.number_count(@id(object)))
  claim if succeeds { result == @ideal().objects.number(@id(object), index) }

  @space.words.number(@roots.address_of(object), index)
}

pub inline fn ScriptHeap.set_number(edit self, object: Root, index: Int, value: Int)
    fails Released | NoSuchSlot {
  spec before = (old self).ideal()
  spec id = (old self).id(object)

  claim (fails Released) == (id == 0)
  claim succeeds or fails Released or fails NoSuchSlot.number(index)
  claim succeeds == (0 <= index < before.objects.number_count(id))
  claim @ideal() == IdealHeap { ..before, objects: before.objects.with_number(id, index, value) }

  @space.set_number(@roots.address_of(object), index, value)
}

// Returns a new root for a link's target, or none if the link is empty or has been cleared.
pub inline fn ScriptHeap.follow(edit self, object: Root, index: Int) -> Root?
    fails Released | NoSuchSlot {
  spec before = (old self).ideal()
  spec id = (old self).id(object)
  spec found = before.objects.link(id, index).target

  claim (fails Released) == (id == 0)
  claim succeeds or fails Released or fails NoSuchSlot.link(index)
  claim succeeds == (0 <= index < before.objects.link_count(id))
  claim if succeeds {
    if result is some(root) {
      found != 0 and ticket_of(root) == before.holds.next_ticket()
    } else {
      found == 0
    }
  }

  claim @ideal() == if found == 0 { before } else { before.with_root(found) }

  target = @space.target(@roots.address_of(object), index)
  if target == nowhere { none } else { @roots.add(target, @space.words.places) }
}

// Makes a link keep `target` alive, or empties the link if that's none.
pub inline fn ScriptHeap.set_link(edit self, object: Root, index: Int, target: Root?)
    fails Released | NoSuchSlot {
  spec before = (old self).ideal()
  spec id = (old self).id(object)
  spec target_id = if target is some(held) { (old self).id(held) } else { 0 }

  claim (fails Released) == (id == 0 or target is not none and target_id == 0)
  claim succeeds or fails Released or fails NoSuchSlot.link(index)
  claim if not fails Released(_) { succeeds == (0 <= index < before.objects.link_count(id)) }
  claim @ideal()
    == if succeeds { before.with_link(id, index, target_id, is_weak: false) } else { before }

  holder = @roots.address_of(object)
  address = if target is some(root) { @roots.address_of(root) } else { nowhere }
  @space.set_link(holder, index, address, is_weak: false)
}

// Makes a link lead to `target` until a checkpoint finds that object dead, and clears the link.
pub inline fn ScriptHeap.set_weak_link(edit self, object: Root, index: Int, target: Root)
    fails Released | NoSuchSlot {
  spec before = (old self).ideal()
  spec id = (old self).id(object)
  spec target_id = (old self).id(target)

  claim (fails Released) == (id == 0 or target_id == 0)
  claim succeeds or fails Released or fails NoSuchSlot.link(index)
  claim succeeds == (target_id != 0 and 0 <= index < before.objects.link_count(id))
  claim @ideal()
    == if succeeds { before.with_link(id, index, target_id, is_weak: true) } else { before }

  @space.set_link(@roots.address_of(object), index, @roots.address_of(target), is_weak: true)
}

// Asks for a notice with this tag, from the checkpoint that finds the object dead. A watch doesn't
// keep its object alive, and an object can have any number of them.
pub fn ScriptHeap.watch(edit self, object: Root, tag: Int) -> Watch fails Released {
  spec before = (old self).ideal()
  spec id = (old self).id(object)

  claim fails == (id == 0)
  claim if succeeds { serial_of(result) == before.requests.next_serial() }
  claim @ideal()
    == if succeeds {
      IdealHeap { ..before, requests: before.requests.with_watch(id, tag) }
    } else {
      before
    }

  @watches.add(@roots.address_of(object), tag, @space.words.places)
}

// Withdraws a watch. Returns false if it was already withdrawn, or its notice has been delivered.
pub fn ScriptHeap.cancel(edit self, watch: Watch) -> Bool {
  spec before = (old self).ideal()

  claim result == before.requests.at(serial_of(watch)).is_waiting
  claim @ideal() == IdealHeap { ..before, requests: before.requests.without(serial_of(watch)) }

  @watches.cancel(watch)
}

// Frees the recent garbage, in a time that doesn't depend on how many old objects there are. A
// console may call this whenever it likes.
pub fn ScriptHeap.collect_young(edit self) {
  claim @ideal() == (old self).ideal()
  claim Space.clear_weak_links never called and Watches.take_notices never called

  @pace.count_call()
  @run_young_collection()
  @promote_if_due(spare_words: @space.free_words())
}

// Frees every object that no script could observe again. A console may call this whenever it likes.
pub fn ScriptHeap.collect(edit self) {
  claim @ideal() == (old self).ideal() and @space.used_words() == @ideal().needed_words()
  claim Space.clear_weak_links never called and Watches.take_notices never called

  @run_full_collection()
  @promote_all()
}

// Frees every object that strong links don't lead to from a root, and clears the weak links to
// them. Returns the notices for all the objects that have died since the last checkpoint, oldest
// watch first. Every console has to call this at the same point in its sequence of calls.
pub fn ScriptHeap.checkpoint(edit self) -> List<Notice> {
  spec before = (old self).ideal()

  claim @ideal() == before.after_checkpoint()
  claim are_due(result, before.requests, before.alive())
  claim @space.holds_just(before.alive())

  alive: ProofOnly<IdSet> = proof_only(before.alive())
  marks = @mark_alive()
  @space.clear_weak_links(marks, alive)
  proof survivors_are_kept(@space, marks, alive)
  @compact(marks, :full)
  @promote_all()
  @watches.take_notices(alive)
}

// Makes a checkpoint if the objects that a script could still observe take more than `limit` bytes,
// and returns its notices. Otherwise it returns none. Every console has to call this at the same
// point and with the same limit, such as at the end of each frame.
pub fn ScriptHeap.checkpoint_if_over(edit self, limit: Limit) -> List<Notice>? {
  spec before = (old self).ideal()

  claim (result is not none) == (before.needed_words() * word_bytes > limit)
  claim if result is some(notices) {
    @ideal() == before.after_checkpoint() and are_due(notices, before.requests, before.alive())
  } else {
    @ideal() == before
  }

  // Garbage differs between consoles, so it must never be what tips a heap over the limit.
  @collect_down_to(limit)
  proof nothing_observable_is_missing(self)
  if @used_bytes() > limit { @checkpoint() } else { none }
}

// A hash of all that a script could observe: the roots, the objects that any links lead to from
// them, and the waiting watches. Consoles that were given the same calls get the same checksum.
pub fn ScriptHeap.checksum(self) -> u64 {
  var digest = Digest.new()
  series.each_item(@roots, @watches, @space, @mark_observable(:full), :scrambled, item => {
    match item {
      :table_word(word) => digest.add_int(word)
      :object_words(_) => {}
      :piece(words) => digest.add_scrambled(words)
    }
  })

  digest.finish()
}

// All that decides later answers, as bytes that any console can load. Consoles that were given the
// same calls get the same bytes.
pub fn ScriptHeap.save(self) -> List<u8> {
  var bytes = saves.start()
  series.each_item(@roots, @watches, @space, @mark_observable(:full), :plain, item => {
    match item {
      :table_word(word) => bytes.put_le_i64(word)
      :object_words(count) => {
        bytes.put_le_i64(count)
        bytes.reserve_exact((count + 1) * word_bytes)  // The seal takes one word.
      }
      :piece(words) => bytes.put_le64s(words, word => word)
    }
  })

  saves.seal(edit bytes)
  bytes
}

// Makes a heap that answers as the saved one would, with this console's own sizes. The bytes may
// come from anyone. A bad save is refused as such, even by a console that it wouldn't fit.
pub fn ScriptHeap.load(bytes: [u8], memory: Memory, nursery: Memory = default_nursery) -> ScriptHeap
    fails BadSave | OutOfMemory {
  claim never panics
  claim terminates
  claim if Save.read(bytes) returns save {
    if save.objects.size() > memory / word_bytes {
      fails OutOfMemory
    } else {
      succeeds and result.is_loaded_from(save)
    }
  } else {
    fails BadSave
  }

  // A save has no garbage, so it only fails to fit when its observable objects don't.
  claim if succeeds { result.space.used_words() == result.ideal().needed_words() }
  claim if succeeds {
    result.capacity() == memory / word_bytes
      and result.young_collections == 0
      and result.full_collections == 0
  }

  save = Save.read(bytes)
  if save.objects.size() > memory / word_bytes { fail OutOfMemory {} }

  space = Space.load(save.objects, memory / word_bytes)
  roots = Roots.load(save.roots, space.words.places)
  watches = Watches.load(save.watches, space.words.places)
  pace = Pace.new(nursery / word_bytes, space.free_words())
  heap = ScriptHeap { space, roots, watches, pace }
  proof nothing_loaded_is_garbage(heap, save)
  heap
}

// The heap has just the objects, the roots and the watches that the save describes.
spec fn ScriptHeap.is_loaded_from(self, save: Save) -> Bool {
  @space.is_loaded_from(save.objects)
    and @ideal().holds == save.roots.holds(@space.places())
    and @ideal().requests == save.watches.requests(@space.places())
}

// Undoes `Root.to_numbers`. Made-up numbers give none, a root that's held or a released one.
pub fn ScriptHeap.root_from(self, numbers: (Int, Int)) -> Root? {
  claim (result is not none) == (0 < numbers.1 <= @ideal().holds.made)
  claim if result is some(root) { root.to_numbers() == numbers }

  @roots.root_from(numbers)
}

// Undoes `Watch.to_number`. It gives none if this heap hasn't made such a watch.
pub fn ScriptHeap.watch_from(self, number: Int) -> Watch? {
  claim (result is not none) == (0 < number < @ideal().requests.next_serial())
  claim if result is some(watch) { watch.to_number() == number }

  @watches.watch_from(number)
}

// How much of the heap's size objects take up, including garbage. This differs between consoles, so
// a script must never see it.
pub fn ScriptHeap.used_bytes(self) -> Int { @space.used_words() * word_bytes }
