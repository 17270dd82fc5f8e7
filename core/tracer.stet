// Finds the objects that can be reached from a set of starting points. It doesn't recurse, so a
// chain can be as long as the heap.
//
// It usually follows links one object at a time. But when a crowd of objects is waiting, as it is
// after a large table, it has several cores sweep the heap for them.
import parallel
import ./bits { set_bit }
import ./layout { Address }
import ./marks { Marks, stretch_blocks }
import ./stretch { Leftover, mark_stretch }
import ./weak { WeakLinks }
import ./words { Words }

pub type Tracer {
  pub marks: Marks,
  // A pending object has only its header marked, and its links haven't been followed yet.
  pending: List<Address> = [],
  // Pending objects go through this ring while they're fetched from memory, so that the waits
  // overlap. The two counts say how many have gone in and come out.
  fetching: [Address; ring_size] = [0; ring_size],
  entered: Size = 0,
  left: Size = 0,
  // How many objects make a sweep worth its cost.
  crowd_size: Int,
  // A bitmap of the objects that the next sweep starts from, apart from any that are marked by
  // then.
  crowd: List<u64> = [],
  is_sweep_due: Bool = false,
}

const ring_size = 16

// Waking other cores takes about as long as marking this many objects.
const smallest_crowd = 8192

pub fn Tracer.new(start: Address, end: Address) -> Tracer {
  marks = Marks.new(start, end)
  crowd_size = if marks.covers_whole_heap() {
    max(smallest_crowd, marks.blocks.size / 8)
  } else {
    Int.max_value()
  }

  Tracer { marks, crowd_size }
}

// Adds a starting point. An address before the marks' start is ignored, as `nowhere` always is.
pub inline fn Tracer.reach(edit self, object: Address) {
  if not @marks.has(object) {
    @marks.add(object)
    @pending.push(object)
  }
}

inline fn Tracer.next(edit self, words: [u32]) -> Address? {
  while @entered - @left < ring_size and @pending.pop() is some(object) {
    words.prefetch(object)
    @fetching[@entered % ring_size] = object
    @entered += 1
  }

  if @left == @entered { return none }
  @left += 1
  @fetching[(@left - 1) % ring_size]
}

// Marks all that a script could come to from the starting points. It can follow a weak link until a
// checkpoint clears it, so here a weak link is as good as a strong one.
pub simd fn Tracer.mark_observable(take self, words: Words) -> Marks { @mark(words, _ => true) }

// Marks all that strong links lead to from the starting points.
pub simd fn Tracer.mark_reachable(take self, words: Words, weak: WeakLinks) -> Marks {
  @mark(words, slot => not weak.has(slot))
}

inline fn Tracer.mark(take self, words: Words, is_followed: pure fn(Size) -> Bool) -> Marks {
  loop {
    while @pending.size < @crowd_size and @next(words.low) is some(object) {
      @mark_object(object, words, is_followed)
    }

    if not @pending.is_empty() { @move_pending_to_crowd() }
    if not @is_sweep_due { break }
    @sweep(words, is_followed)
  }

  @crowd = []
  @marks.plan()
  @marks
}

inline fn Tracer.mark_object(
  edit self,
  object: Address,
  words: Words,
  is_followed: fn(Size) -> Bool,
) {
  shape = words.shape(object)
  @marks.add_object(object, shape.words())
  first = Int(object) + 1
  targets = words.low[first..first + shape.links]
  if targets.size < @crowd_size {
    for index, target in targets {
      if is_followed(first + index) { @reach(target) }
    }
  } else {
    @open_crowd()
    edit crowd = @crowd[..]
    for index, target in targets {
      if is_followed(first + index) { set_bit(edit crowd, target) }
    }
  }
}

fn Tracer.open_crowd(edit self) {
  if @crowd.is_empty() { @crowd = List.filled(@marks.blocks.size, u64(0)) }
  @is_sweep_due = true
}

fn Tracer.move_pending_to_crowd(edit self) {
  @open_crowd()
  for object in @pending {
    @marks.remove(object)
    set_bit(edit @crowd, object)
  }

  @pending.clear()
}

inline fn Tracer.sweep(edit self, words: Words, is_followed: pure fn(Size) -> Bool) {
  @is_sweep_due = false
  edit crowd = @crowd[..]
  for block, marked in @marks.blocks { crowd[block] &= ~marked }
  @marks.add_all(crowd)

  // The lists are made here because the other cores' allocators would each keep megabytes.
  var leftovers = List.filled_by(@marks.stretches(), _ => Leftover.new())
  parallel.each_index(leftovers.size, stretch => {
    mark_stretch(
      stretch,
      edit crowd.chunk_up_to(stretch, stretch_blocks),
      edit leftovers[stretch],
      @marks,
      words,
      is_followed,
    )
  })

  // What's left in the crowd's bitmap is marked, so the next sweep will ignore it.
  @marks.add_all(crowd)
  for leftover in leftovers {
    for object in leftover.outside { @reach(object) }
    if leftover.straddler is some(object) { @mark_object(object, words, is_followed) }
  }
}
