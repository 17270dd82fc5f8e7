// Finds the objects that can be reached from a set of starting points. It doesn't recurse, so a
// chain can be as long as the heap.
import parallel
import ./layout { Address }
import ./marks { Marks, stretch_words }
import ./stretch { MarkedStretch, mark_stretch }
import ./weak { WeakLinks }
import ./words { Words }

// An object that has been reached has only its header marked, until its links are followed.
pub type Tracer {
  pub marks: Marks,
  // A large heap is gone through in waves. An object from here on waits for its wave to come, and
  // an earlier one goes in `pending`.
  next_wave: Address,
  pending: List<Address> = [],
  // Pending objects go through this ring while they're fetched from memory, so that the waits
  // overlap. The two counts say how many have gone in and come out.
  fetching: [Address; ring_size] = [0; ring_size],
  entered: Size = 0,
  left: Size = 0,
}

const ring_size = 16

// Enough work to be worth waking other cores for. Whatever a wave finds in later stretches of its
// own is marked the slow way, so it shouldn't be much larger.
const wave_stretches = 32

pub fn Tracer.new(start: Address, end: Address) -> Tracer {
  marks = Marks.new(start, end)
  has_waves = marks.covers_whole_heap() and end > wave_stretches * stretch_words
  Tracer { marks, next_wave: if has_waves { start } else { end } }
}

// Adds a starting point. An address before the marks' start is ignored, as `nowhere` always is.
pub inline fn Tracer.reach(edit self, object: Address) {
  if object >= @next_wave {
    @marks.add(object)
  } else if not @marks.has(object) {
    @marks.add(object)
    @pending.push(object)
  }
}

inline fn Tracer.next(edit self, words: [u32]) -> Address? {
  while @entered - @left < ring_size and @pending.pop() is some(object) {
    words.prefetch(object)
    @fetching[@entered % ring_size] = object
    @entered += 1
  }

  if @left == @entered { return none }
  @left += 1
  @fetching[(@left - 1) % ring_size]
}

// Marks all that a script could come to from the starting points. It can follow a weak link until a
// checkpoint clears it, so here a weak link is as good as a strong one.
pub simd fn Tracer.mark_observable(take self, words: Words) -> Marks { @mark(words, _ => true) }

// Marks all that strong links lead to from the starting points.
pub simd fn Tracer.mark_reachable(take self, words: Words, weak: WeakLinks) -> Marks {
  @mark(words, slot => not weak.has(slot))
}

inline fn Tracer.mark(take self, words: Words, is_followed: pure fn(Size) -> Bool) -> Marks {
  loop {
    @mark_pending(words, is_followed)
    if @next_wave == @marks.end { break }

    first = @next_wave / stretch_words
    count = min(wave_stretches, @marks.stretches() - first)
    @add_wave(
      first,
      parallel.filled_by(
        count,
        at => mark_stretch(first + at, @next_wave, @marks, words, is_followed),
      ),
    )
  }

  @marks.plan()
  @marks
}

inline fn Tracer.mark_pending(edit self, words: Words, is_followed: fn(Size) -> Bool) {
  while @next(words.low) is some(object) {
    shape = words.shape(object)
    @marks.add_object(object, shape.words())

    // No wave may start inside an object that's marked in full.
    @next_wave = max(@next_wave, u32(object + shape.words()))
    for index, target in words.low[object + 1..object + 1 + shape.links] {
      if is_followed(Int(object) + 1 + index) { @reach(target) }
    }
  }
}

fn Tracer.add_wave(edit self, first: Size, stretches: [MarkedStretch]) {
  @next_wave = u32(min((first + stretches.size) * stretch_words, @marks.end))
  for at, stretch in stretches { @marks.add_stretch(first + at, stretch.blocks) }
  for stretch in stretches {
    for object in stretch.outside { @reach(object) }
    if stretch.straddler is some(object) { @pending.push(object) }
  }
}
