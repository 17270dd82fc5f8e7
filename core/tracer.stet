// Finds the objects that can be reached from a set of starting points. It doesn't recurse, so a
// chain can be as long as the heap.
import ./layout { Address }
import ./marks { Marks }
import ./weak { WeakLinks }
import ./words { Words }

// A pending object has only its header marked, and its links haven't been followed yet.
pub type Tracer {
  pub marks: Marks,
  pending: List<Address> = [],
  // Pending objects go through this ring while they're fetched from memory, so that the waits
  // overlap. The two counts say how many have gone in and come out.
  fetching: [Address; ring_size] = [0; ring_size],
  entered: Size = 0,
  left: Size = 0,
}

const ring_size = 16

pub fn Tracer.new(start: Address, end: Address) -> Tracer {
  Tracer { marks: Marks.new(start, end) }
}

// Adds a starting point. An address before the marks' start is ignored, as `nowhere` always is.
pub inline fn Tracer.reach(edit self, object: Address) {
  if not @marks.has(object) {
    @marks.add(object)
    @pending.push(object)
  }
}

inline fn Tracer.next(edit self, words: [u32]) -> Address? {
  while @entered - @left < ring_size and @pending.pop() is some(object) {
    words.prefetch(object)
    words.prefetch(Int(object) + 4)  // A small object often straddles two cache lines.
    @fetching[@entered % ring_size] = object
    @entered += 1
  }

  if @left == @entered { return none }
  @left += 1
  @fetching[(@left - 1) % ring_size]
}

// Marks all that a script could come to from the starting points. It can follow a weak link until a
// checkpoint clears it, so here a weak link is as good as a strong one.
pub fn Tracer.mark_observable(take self, words: Words) -> Marks { @mark(words, _ => true) }

// Marks all that strong links lead to from the starting points.
pub fn Tracer.mark_reachable(take self, words: Words, weak: WeakLinks) -> Marks {
  @mark(words, slot => not weak.has(slot))
}

inline fn Tracer.mark(take self, words: Words, is_followed: fn(Address) -> Bool) -> Marks {
  while @next(words.low) is some(object) {
    shape = words.shape(object)
    @marks.add_range(object, shape.words())
    for slot in object + 1..object + 1 + shape.links {
      if is_followed(slot) { @reach(words.low[slot]) }
    }
  }

  @marks.plan()
  @marks
}
