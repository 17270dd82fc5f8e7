// The memory that objects live in. They lie end to end in the order of their birth, and all the
// free words are after them:
//
//     first_address      young_start        top        limit
//     | old objects      | young objects    | nursery  | other free words |
import ./layout { Address, Shape, first_address }
import ./marks { Marks }
import ./tracer { Tracer }
import ./weak { WeakLinks }
import ./words { Words }

pub type Space {
  pub readonly words: Words,
  pub readonly weak: WeakLinks,
  pub readonly young_start: Address = first_address,
  pub readonly top: Address = first_address,
  limit: Address = first_address,
  // Has each link of an old object that leads to a young one, whether it's strong or weak. A link
  // that has been emptied and set again is here twice, until the list is next tidied.
  remembered: List<Address> = [],
  tidy_size: Size = smallest_tidy_size,
}

const smallest_tidy_size = 16_384

pub fn Space.new(capacity: Size) -> Space {
  Space { words: Words.new(first_address + capacity), weak: WeakLinks.new() }
}

pub fn Space.used_words(self) -> Int { Int(@top) - first_address }
pub fn Space.free_words(self) -> Int { @words.low.size - @top }

// The words that can be allocated without calling `prepare` again.
pub fn Space.ready_words(self) -> Int { Int(@limit) - @top }

pub fn Space.prepare(edit self, words: Size) {
  require words <= @free_words()

  @limit = u32(@top + words)
  @weak.cover(@limit)
}

pub inline fn Space.allocate(edit self, shape: Shape) -> Address {
  require shape.words() <= @ready_words()

  object = @top
  @words.start_object(object, shape)
  @top = u32(object + shape.words())
  object
}

pub inline fn Space.set_number(edit self, object: Address, index: Int, value: Int) {
  @words.set_number(object, index, value)
}

pub inline fn Space.target(self, object: Address, index: Int) -> Address {
  target = @words.low[@words.link_slot(object, index)]

  // The target is about to be read. If it runs into a second cache line, both are fetched at once.
  @words.low.prefetch(Int(target) + 7)
  target
}

pub inline fn Space.set_link(
  edit self,
  object: Address,
  index: Int,
  target: Address,
  is_weak: Bool,
) {
  slot = @words.link_slot(object, index)
  if object < @young_start <= target and @words.low[slot] < @young_start { @remember(u32(slot)) }
  @words.low[slot] = target
  @weak.set(slot, is_weak)
}

fn Space.remember(edit self, slot: Address) {
  @remembered.push(slot)
  if @remembered.size < @tidy_size { return }
  @remembered.sort_by_int(at => at)
  @remembered.dedup()
  @tidy_size = max(2 * @remembered.size, smallest_tidy_size)
}

fn Space.forget_remembered(edit self) {
  @remembered.clear()
  @tidy_size = smallest_tidy_size
}

// A collection of the young objects assumes that all the old ones are observable.
pub fn Space.offer_to(self, edit tracer: Tracer) {
  if tracer.marks.covers_whole_heap() { return }
  for slot in @remembered { tracer.reach(@words.low[slot]) }
}

// How many words the next collection of the young objects will look at, if it comes now.
pub fn Space.backlog(self) -> Int { Int(@top) - @young_start + @remembered.size }

// Makes all the young objects old.
pub fn Space.promote(edit self) {
  @forget_remembered()
  @young_start = @top
}

// Empties each weak link in a marked object whose target isn't marked.
pub fn Space.clear_weak_links(edit self, marks: Marks) { @weak.clear_dead(edit @words.low, marks) }

// Frees the words that aren't marked, by sliding the marked objects down over them.
pub fn Space.compact(edit self, marks: Marks) {
  if marks.covers_whole_heap() {
    @forget_remembered()
    @young_start = first_address
  }

  // Every link is read before any is written, so one that's listed twice only moves once.
  targets = @remembered.map(slot => marks.destination(@words.low[slot]))
  for at, slot in @remembered { @words.low[slot] = targets[at] }
  @weak.relocate(marks)

  @words.compact(marks)
  @top = marks.destination(marks.end)
  @limit = @top
}
