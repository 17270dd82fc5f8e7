// Finds the objects that can be reached from a set of starting points. It doesn't recurse, so a
// chain can be as long as the heap.
//
// It usually follows links one object at a time. But when a crowd of objects is waiting, as it is
// after a large table, it has several cores sweep the heap for them.
import ./bits { clear_all, is_set, set_bit }
import ./graph { Graph }
import ./layout { Address, first_address }
import ./marks { Marks, stretch_blocks, stretch_words }
import ./places { words_of_object }
import ./stretch { Leftover, Sweep, mark_stretches }
import ./weak { WeakLinks }
import ./words { Words }

part proofs/tracer

pub type Tracer {
  pub readonly marks: Marks,
  pub readonly graph: ProofOnly<Graph>,
  // A pending object has only its header marked, and its links haven't been followed yet.
  pending: List<Address> = [],
  // Pending objects go through this ring while they're fetched from memory, so that the waits
  // overlap. The two counts say how many have gone in and come out.
  fetching: [Address; ring_size] = [0; ring_size],
  entered: Size = 0,
  left: Size = 0,
  // How many objects make a sweep worth its cost.
  crowd_size: Int,
  // A bitmap of the objects that the next sweep starts from, apart from any that are marked by
  // then.
  crowd: List<u64> = [],
  is_sweep_due: Bool = false,
}

const ring_size = 16

// Waking other cores takes about as long as marking this many objects.
const smallest_crowd = 8192

pub fn Tracer.new(start: Address, end: Address, graph: ProofOnly<Graph>) -> Tracer {
  proved require graph.is_valid() and end == graph.top() and graph.object_of(start) == start
  claim result.is_on_track() and result.graph == graph and result.marks.start == start

  marks = Marks.new(start, end)
  crowd_size = if marks.covers_whole_heap() {
    max(smallest_crowd, marks.blocks.size / 8)
  } else {
    Int.max_value()
  }

  Tracer { marks, graph, crowd_size }
}

// Adds a starting point. An address before the marks' start is ignored, as `nowhere` always is.
pub inline fn Tracer.reach(edit self, object: Address) {
  proved require @is_sound() and @graph.allows(object)
  claim @follows(old self) and @keeps_marks(old self) and @has_found(object)

  if not @marks.has(object) {
    @marks.add(object)
    @pending.push(object)
    prove every other: Int {
      @is_waiting(other) == (other == object or (old self).is_waiting(other))
    }
  }
}

inline fn Tracer.next(edit self, words: [u32]) -> Address? {
  proved require @left <= @entered <= @left + ring_size
  claim @left <= @entered <= @left + ring_size
  claim if result is some(taken) {
    (old self).is_waiting(taken)
  } else {
    @pending.size == 0 and @left == @entered
  }

  claim every other: Int {
    (old self).is_waiting(other) == (@is_waiting(other) or result is some(taken) and taken == other)
  }

  while @entered - @left < ring_size and not @pending.is_empty() { @start_fetching(words) }

  if @left == @entered { return none }
  @left += 1
  @fetching[(@left - 1) % ring_size]
}

inline fn Tracer.start_fetching(edit self, words: [u32]) {
  proved require @left <= @entered < @left + ring_size
  claim @left <= @entered <= @left + ring_size
  claim every other: Int { @is_waiting(other) == (old self).is_waiting(other) }

  object = @pending.pop() else return
  words.prefetch(object)
  @fetching[@entered % ring_size] = object
  @entered += 1
}

// Marks all that a script could come to from the starting points. It can follow a weak link until a
// checkpoint clears it, so here a weak link is as good as a strong one.
pub simd fn Tracer.mark_observable(take self, words: Words, weak: WeakLinks) -> Marks {
  proved require @is_on_track() and @graph.is_of(words, weak, true)
  claim @ends_with(result)

  @mark(words, weak, follows_weak: true)
}

// Marks all that strong links lead to from the starting points.
pub simd fn Tracer.mark_reachable(take self, words: Words, weak: WeakLinks) -> Marks {
  proved require @is_on_track() and @graph.is_of(words, weak, false)
  claim @ends_with(result)

  @mark(words, weak, follows_weak: false)
}

// The marks have the starting points and all that they lead to, and nothing that isn't allowed.
pub spec fn Tracer.ends_with(self, marks: Marks) -> Bool {
  marks.start == @marks.start and @graph.is_traced_by(marks) and every word: Int {
    if @has_found(word) { marks.is_marked(word) }
  }
}

inline fn Tracer.mark(take self, words: Words, weak: WeakLinks, follows_weak: Bool) -> Marks {
  proved require @is_on_track() and @graph.is_of(words, weak, follows_weak)
  claim @ends_with(result)

  spec first = self
  loop {
    invariant @follows(first)

    @drain(words, weak, follows_weak)
    if not @pending.is_empty() { @move_pending_to_crowd() }
    if not @is_sweep_due { break }
    @sweep(words, weak, follows_weak)
  }

  spec last = self
  @crowd = []
  @marks.plan()
  proof marking_is_complete(last, @marks)
  @marks
}

// Marks the waiting objects one at a time, until there are none or a crowd of them.
inline fn Tracer.drain(edit self, words: Words, weak: WeakLinks, follows_weak: Bool) {
  proved require @is_sound() and @graph.is_of(words, weak, follows_weak)
  claim @follows(old self)
  claim @pending.size >= @crowd_size or @pending.size == 0 and @left == @entered

  while @pending.size < @crowd_size {
    invariant @follows(old self)

    spec before = self
    next = @next(words.low)
    proof taking_neglects_one(before, self, next)
    object = next else return
    @mark_object(object, words, weak, follows_weak)
  }
}

inline fn Tracer.mark_object(
  edit self,
  object: Address,
  words: Words,
  weak: WeakLinks,
  follows_weak: Bool,
) {
  proved require @is_sound() and @graph.is_of(words, weak, follows_weak)
  proved require object >= @marks.start and @graph.allows(object)
  claim @follows(old self) and @keeps_marks(old self)
  claim every word: Int {
    if @neglects(word) { @graph.object_of(word) != object }
  }

  proof words_of_object(words.places, object)
  shape = words.shape(object)
  @marks.add_object(object, shape.words())
  proof object_is_marked(old self, self, object)
  spec marked = self
  first = Int(object) + 1
  targets = words.low[first..first + shape.links]
  prove every word in object..object + shape.words() {
    @graph.is_followed(word)
        == (first <= word < first + shape.links and (follows_weak or not weak.is_weak(word)))
      and if @graph.is_followed(word) { @graph.allows(@graph.target(word)) }
  }

  if targets.size < @crowd_size {
    for index, target in targets {
      if follows_weak or not weak.has(first + index) { @reach(target) }
    }
  } else {
    @open_crowd()
    edit crowd = @crowd[..]
    for index, target in targets {
      invariant every word in first..first + index {
        if marked.graph.is_followed(word) { is_set(crowd, marked.graph.target(word)) }
      }

      if follows_weak or not weak.has(first + index) { set_bit(edit crowd, target) }
    }

    proof crowd_can_grow(marked, self)
  }

  prove @follows(marked) and @keeps_marks(marked) and @has_followed(first, first + shape.links)
  prove every word in object..object + shape.words() { not @neglects(word) }
}

fn Tracer.open_crowd(edit self) {
  claim @is_sweep_due
    and @crowd.size == if old @crowd.size == 0 { @marks.blocks.size } else { old @crowd.size }
  claim every word: Int { is_set(@crowd, word) == is_set(old @crowd, word) }

  if @crowd.is_empty() { @crowd = List.filled(@marks.blocks.size, u64(0)) }
  @is_sweep_due = true
}

fn Tracer.move_pending_to_crowd(edit self) {
  proved require @is_sound() and @pending.size >= @crowd_size
  claim @follows(old self) and @is_sweep_due

  @open_crowd()
  for object in @pending {
    @marks.remove(object)
    set_bit(edit @crowd, object)
  }

  @pending.clear()
  proof pending_can_join_crowd(old self, self)
}

inline fn Tracer.sweep(edit self, words: Words, weak: WeakLinks, follows_weak: Bool) {
  proved require @is_sound() and @is_sweep_due and @graph.is_of(words, weak, follows_weak)
  claim @follows(old self)

  @is_sweep_due = false
  clear_all(edit @crowd, @marks.blocks)
  @marks.add_all(@crowd)
  sweep: ProofOnly<Sweep> = proof_only(Sweep { graph: @graph, marks: @marks, seeds: @crowd })
  proof sweep_can_start(old self, sweep)
  leftovers = mark_stretches(edit @crowd, @marks, words, weak, follows_weak, sweep)

  // What's left in the crowd's bitmap is marked, so the next sweep will ignore it.
  @marks.add_all(@crowd)
  proof only_leftovers_remain(old self, self, sweep, leftovers)
  spec swept = self
  for stretch, leftover in leftovers {
    // The sweep only neglected what it left over, which is made good a stretch at a time.
    invariant @follows(swept)
      and @keeps_marks(swept)
      and every earlier in 0..stretch { @has_taken(leftovers[earlier]) }

    @take_leftover(leftover, words, weak, follows_weak)
  }

  proof leftovers_were_all(old self, swept, self, leftovers)
}

inline fn Tracer.take_leftover(
  edit self,
  leftover: Leftover,
  words: Words,
  weak: WeakLinks,
  follows_weak: Bool,
) {
  proved require @is_sound() and @graph.is_of(words, weak, follows_weak) and @can_take(leftover)
  claim @follows(old self) and @keeps_marks(old self) and @has_taken(leftover)

  for object in leftover.outside { @reach(object) }

  if leftover.straddler is some(object) { @mark_object(object, words, weak, follows_weak) }
}
