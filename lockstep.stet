// A garbage-collected heap for scripts that have to run in step on machines with different amounts
// of memory.
//
// It collects in two ways. A private collection happens whenever one console needs it, and keeps
// everything that a script could still observe, even through weak links. A checkpoint happens at a
// point that all consoles agree on, and is the only time when a script can see an object die.

pub module

import ./core/digest { Digest }
import ./core/graph { Graph }
import ./core/layout { Address, Shape, first_address, nowhere }
import ./core/marks { Marks }
import ./core/roots { Roots }
import ./core/series
import ./core/space { Space }
import ./core/tracer { Tracer }
import ./core/watches { Watches }
import ./core/words
import ./ideal/objects { IdSet }

pub type Root = roots.Root
pub type Watch = watches.Watch
pub type Notice = watches.Notice
pub type Released = roots.Released
pub type NoSuchSlot = words.NoSuchSlot

// An object takes one word, and one more for each link and each number.
pub const word_bytes = 8

// A heap's size in bytes. The limit, just under 32 GiB, comes from addresses having 32 bits.
pub type Memory = Int where 0 <= it <= ((1 << 32) - 2) * word_bytes

// The new object doesn't fit beside those that a script could still observe. This is the only
// answer that depends on the console.
pub data OutOfMemory {}

OutOfMemory is Shown {
  fn text(self) -> Text { "the script heap is out of memory" }
}

// Small enough to stay in a processor's cache.
pub const default_nursery = 512 * 1024

pub type ScriptHeap {
  space: Space,
  roots: Roots,
  watches: Watches,
  nursery_words: Size,
  // If collecting the young objects leaves less than this free, the old ones are collected too.
  low_words: Size = 0,
  // These differ between consoles, so a script must never see them.
  pub readonly young_collections: Int = 0,
  pub readonly full_collections: Int = 0,
}

// `nursery` is how many bytes are allocated between collections of the young objects, if there's
// room. Consoles needn't agree on either size.
pub fn ScriptHeap.new(memory: Memory, nursery: Memory = default_nursery) -> ScriptHeap {
  var heap = ScriptHeap {
    space: Space.new(memory / word_bytes),
    roots: Roots.new(),
    watches: Watches.new(),
    nursery_words: nursery / word_bytes,
  }

  heap.reset_low_words()
  heap
}

// Makes an object whose links are empty and whose numbers are 0. It collects first if it has to.
pub inline fn ScriptHeap.allocate(edit self, links: Size = 0, numbers: Size = 0) -> Root
    fails OutOfMemory {
  claim Space.clear_weak_links never called and Watches.take_notices never called

  size = 1 + links + numbers
  if size > @space.ready_words() { @make_room(size) }
  object = @space.allocate(Shape { links: u32(links), numbers: u32(numbers) })
  @roots.add(object, @space.words.places)
}

fn ScriptHeap.make_room(edit self, size: Int) {
  if @space.top > @space.young_start { @collect_young() }
  if @space.free_words() < max(size, @low_words) { @collect() }
  if @space.free_words() < size { fail OutOfMemory {} }
  @space.prepare(min(size + @nursery_words, @space.free_words()))
}

// A heap that's nearly full of live objects waits until half of its spare room has gone, or it
// would be collected in full every time.
fn ScriptHeap.reset_low_words(edit self) {
  @low_words = min(@nursery_words, @space.free_words() / 2)
}

// Gives up a root. Each one that a call returns has to be released, or its object never dies.
pub inline fn ScriptHeap.release(edit self, root: Root) fails Released { @roots.release(root) }

// Returns a second root for the same object, which is released separately.
pub inline fn ScriptHeap.duplicate(edit self, root: Root) -> Root fails Released {
  @roots.add(@roots.address_of(root), @space.words.places)
}

pub fn ScriptHeap.is_same_object(self, a: Root, b: Root) -> Bool fails Released {
  @roots.address_of(a) == @roots.address_of(b)
}

pub fn ScriptHeap.link_count(self, object: Root) -> Size fails Released {
  @space.words.shape(@roots.address_of(object)).links
}

pub fn ScriptHeap.number_count(self, object: Root) -> Size fails Released {
  @space.words.shape(@roots.address_of(object)).numbers
}

pub inline fn ScriptHeap.number(self, object: Root, index: Int) -> Int fails Released | NoSuchSlot {
  @space.words.number(@roots.address_of(object), index)
}

pub inline fn ScriptHeap.set_number(edit self, object: Root, index: Int, value: Int)
    fails Released | NoSuchSlot {
  @space.set_number(@roots.address_of(object), index, value)
}

// Returns a new root for a link's target, or none if the link is empty or has been cleared.
pub inline fn ScriptHeap.follow(edit self, object: Root, index: Int) -> Root?
    fails Released | NoSuchSlot {
  target = @space.target(@roots.address_of(object), index)
  if target == nowhere { none } else { @roots.add(target, @space.words.places) }
}

// Makes a link keep `target` alive, or empties the link if that's none.
pub inline fn ScriptHeap.set_link(edit self, object: Root, index: Int, target: Root?)
    fails Released | NoSuchSlot {
  holder = @roots.address_of(object)
  address = if target is some(root) { @roots.address_of(root) } else { nowhere }
  @space.set_link(holder, index, address, is_weak: false)
}

// Makes a link lead to `target` until a checkpoint finds that object dead, and clears the link.
pub inline fn ScriptHeap.set_weak_link(edit self, object: Root, index: Int, target: Root)
    fails Released | NoSuchSlot {
  @space.set_link(@roots.address_of(object), index, @roots.address_of(target), is_weak: true)
}

// Asks for a notice with this tag, from the checkpoint that finds the object dead. A watch doesn't
// keep its object alive, and an object can have any number of them.
pub fn ScriptHeap.watch(edit self, object: Root, tag: Int) -> Watch fails Released {
  @watches.add(@roots.address_of(object), tag, @space.words.places)
}

// Withdraws a watch. Returns false if it was already withdrawn, or its notice has been delivered.
pub fn ScriptHeap.cancel(edit self, watch: Watch) -> Bool { @watches.cancel(watch) }

// Frees the recent garbage, in a time that doesn't depend on how many old objects there are. A
// console may call this whenever it likes.
pub fn ScriptHeap.collect_young(edit self) {
  claim Space.clear_weak_links never called and Watches.take_notices never called

  @free_unmarked(@mark_observable(@space.young_start))
  @young_collections += 1

  // A few survivors are probably temporaries that happened to be in use, and only a full collection
  // could free them if they became old. So they stay young for as long as looking at them again is
  // cheap beside the allocation that comes in between.
  backlog = @space.backlog() + @roots.backlog() + @watches.backlog()
  if backlog > min(@nursery_words, @space.free_words()) / 8 { @promote() }
}

// Frees every object that no script could observe again. A console may call this whenever it likes.
pub fn ScriptHeap.collect(edit self) {
  claim Space.clear_weak_links never called and Watches.take_notices never called

  @finish_full_collection(@mark_observable(first_address))
  @full_collections += 1
}

// Frees every object that strong links don't lead to from a root, and clears the weak links to
// them. Returns the notices for all the objects that have died since the last checkpoint, oldest
// watch first. Every console has to call this at the same point in its sequence of calls.
pub fn ScriptHeap.checkpoint(edit self) -> List<Notice> {
  marks = @tracer_from(first_address).mark_reachable(@space.words, @space.weak)
  @space.clear_weak_links(marks, proof_only(IdSet { flags: [] }))
  @finish_full_collection(marks)
  @watches.take_notices(proof_only(IdSet { flags: [] }))
}

fn ScriptHeap.tracer_from(self, start: Address) -> Tracer {
  var tracer = Tracer.new(
    start,
    @space.top,
    proof_only(Graph { words: @space.words, weak: @space.weak, follows_weak: true, allowed: [] }),
  )
  @roots.offer_to(edit tracer)
  @space.offer_to(edit tracer)
  tracer
}

fn ScriptHeap.mark_observable(self, start: Address) -> Marks {
  @tracer_from(start).mark_observable(@space.words, @space.weak)
}

fn ScriptHeap.free_unmarked(edit self, marks: Marks) {
  @roots.relocate(marks, @space.words.places)
  @watches.relocate(marks, @space.words.places)
  @space.compact(marks)
}

fn ScriptHeap.finish_full_collection(edit self, marks: Marks) {
  @free_unmarked(marks)
  @promote()
  @reset_low_words()
}

fn ScriptHeap.promote(edit self) {
  @space.promote()
  @roots.promote()
  @watches.promote()
}

// A hash of all that a script could observe: the roots, the objects that any links lead to from
// them, and the waiting watches. Consoles that were given the same calls get the same checksum.
pub fn ScriptHeap.checksum(self) -> u64 {
  // An object is named by where a collection would put it, which is just the total size of the
  // observable objects that were born before it. Its real address and the garbage play no part.
  marks = @mark_observable(first_address)
  var digest = Digest.new()
  @roots.add_to(edit digest, marks)
  @watches.add_to(edit digest, marks)
  series.add_objects(edit digest, @space.words, @space.weak, marks)
  digest.finish()
}

// How much of the heap's size objects take up, including garbage. This differs between consoles, so
// a script must never see it.
pub fn ScriptHeap.used_bytes(self) -> Int { @space.used_words() * word_bytes }
