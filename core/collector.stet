// When a ScriptHeap collects, and the steps that a collection takes.
//
// A collection marks its survivors and then compacts them, which leaves each in its generation.
// Whoever ran it then decides which of them become old, with the help of pace.stet.
part of lockstep

// Collects as much as it has to for an object of `size` words, and gets the next nursery ready.
fn ScriptHeap.make_room(edit self, size: Int) {
  claim @ideal() == (old self).ideal()
  claim if fails {
    @ideal().needed_words() + size > @capacity()
  } else {
    size <= @space.ready_words()
  }

  if @space.top > @space.young_start {
    @run_young_collection()
    @promote_if_due(spare_words: @space.free_words())
  }

  // This promotes nothing. If it made a temporary old, then once that had died it would keep all
  // that it led to, which for a queue is every later event, and cause the next full collection.
  if @space.free_words() < max(size, @pace.low_words) {
    @run_full_collection()
    @pace.start_waiting(spare_words: @space.free_words(), free_words: @space.free_words())
  }

  if @space.free_words() < size { fail OutOfMemory {} }
  @space.prepare(min(size + @pace.window_words(), @space.free_words()))
}

// Collects until the heap is within the limit, or has no garbage left. As in `make_room`, the young
// garbage goes first, since that's cheap, and the full collection promotes nothing.
fn ScriptHeap.collect_down_to(edit self, limit: Limit) {
  claim @ideal() == (old self).ideal()
  claim @used_bytes() <= limit or @space.used_words() == @ideal().needed_words()

  if @used_bytes() > limit {
    @pace.count_call()
    @run_young_collection()
    @promote_if_due(spare_words: @spare_words_under(limit))
  }

  if @used_bytes() > limit {
    @run_full_collection()
    @pace.start_waiting(spare_words: @spare_words_under(limit), free_words: @space.free_words())
  }
}

// A limit bounds the spare room, as the heap's size does.
fn ScriptHeap.spare_words_under(self, limit: Limit) -> Size {
  min(@space.free_words(), max(limit / word_bytes - @space.used_words(), 0))
}

// The two private collections. `young_collections` and `full_collections` count these.

fn ScriptHeap.run_young_collection(edit self) {
  claim @ideal() == (old self).ideal()

  @compact(@mark_observable(:young), :young)
  @young_collections += 1
}

fn ScriptHeap.run_full_collection(edit self) {
  claim @ideal() == (old self).ideal() and @space.used_words() == @ideal().needed_words()
  claim @space.holds_just(@ideal().observable())

  marks = @mark_observable(:full)
  proof survivors_are_kept(@space, marks, @ideal().observable())
  @compact(marks, :full)
  proof words_add_up(@space, @ideal().observable())
  @full_collections += 1
}

// Marking and compacting, which a checkpoint does too.

fn ScriptHeap.mark_observable(self, scope: Scope) -> Marks {
  claim result.start == @space.start_of(scope) and @is_marked_by(result, follows_weak: true)

  marks =
    @tracer_for(scope, follows_weak: proof_only(true)).mark_observable(@space.words, @space.weak)
  proof marks_are_exact(self, marks, true)
  marks
}

fn ScriptHeap.mark_alive(self) -> Marks {
  claim result.start == first_address and @is_marked_by(result, follows_weak: false)

  tracer = @tracer_for(:full, follows_weak: proof_only(false))
  marks = tracer.mark_reachable(@space.words, @space.weak)
  proof marks_are_exact(self, marks, false)
  marks
}

fn ScriptHeap.tracer_for(self, scope: Scope, follows_weak: ProofOnly<Bool>) -> Tracer {
  spec start = @space.start_of(scope)

  claim result.is_on_track() and result.graph == @graph(start, follows_weak)
  claim result.marks.start == start and @roots.are_found(result)
  claim every slot in 0..start {
    if @space.places().is_link(slot) { result.has_found(@space.words.low_at(slot)) }
  }

  proof graph_is_valid(self, start, follows_weak)
  var tracer =
    Tracer.new(@space.start_of(scope), @space.top, proof_only(@graph(start, follows_weak)))
  @roots.offer_to(edit tracer, scope)
  @space.offer_to(edit tracer)
  tracer
}

// Frees the objects that aren't marked, and points the roots and watches to the others' new places.
fn ScriptHeap.compact(edit self, marks: Marks, scope: Scope) {
  proved require @space.is_closed(marks, true) and @roots.are_marked(marks)
  proved require marks.start == @space.start_of(scope)
  claim @ideal() == (old self).ideal() and @space.places() == marks.moved((old @space).places())

  @roots.relocate(marks, scope, @space.words.places)
  @watches.relocate(marks, scope, @space.words.places)
  @pace.age_survivors(marks)
  @space.compact(marks)

  // Otherwise the next allocation would find no room ready, and look at the same survivors again.
  @space.prepare(min(@pace.window_words(), @space.free_words()))
}

// Making survivors old.

// Follows each young collection.
fn ScriptHeap.promote_if_due(edit self, spare_words: Size) {
  claim @ideal() == (old self).ideal()

  @trim_backlog()
  backlog = @backlog()
  promotion_end = @pace.promotion_end(backlog, spare_words)
  @pace.update_round(backlog, @space.top)
  if promotion_end is some(end) { @promote(end) }
}

// Follows `collect` and `checkpoint`.
fn ScriptHeap.promote_all(edit self) {
  claim @ideal() == (old self).ideal() and @space.places() == (old @space).places()

  @promote(@space.top)
  @pace.reset_low_words(@space.free_words())
}

// Makes the objects that start before `end` old.
fn ScriptHeap.promote(edit self, end: Address) {
  claim @ideal() == (old self).ideal() and @space.places() == (old @space).places()

  @space.promote(end)
  @trim_backlog()
}

// How much the next young collection will look at, if it comes now.
fn ScriptHeap.backlog(self) -> Int { @space.backlog() + @roots.backlog() + @watches.backlog() }

// Spares later young collections the links, roots and watches that lead to no young object.
fn ScriptHeap.trim_backlog(edit self) {
  claim @ideal() == (old self).ideal() and @space.places() == (old @space).places()

  @space.trim_backlog()
  @roots.trim_backlog(@space.young_start)
  @watches.trim_backlog(@space.young_start)
}
