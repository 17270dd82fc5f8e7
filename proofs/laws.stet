// Harms that must never happen, put in a player's terms and not the ideal heap's. They'd catch a
// mistake that the ideal heap shared with the code, or a call whose claims left its answer open.
part of lockstep

// A console that collects before a weak read and a checkpoint sees what any other does.
fn stay_in_step(edit a: ScriptHeap, edit b: ScriptHeap, holder: Root, index: Int) -> Bool {
  proved require a.ideal() == b.ideal()
  claim if succeeds { result and a.ideal() == b.ideal() }

  a.collect_young()
  a.collect()
  reads_agree = a.follow(holder, index) == b.follow(holder, index)
  (ours, theirs) = (a.checkpoint(), b.checkpoint())
  reads_agree and ours == theirs
}

// A console that has freed its garbage has a checkpoint at the same limits as one that hasn't.
fn agree_at_a_limit(edit a: ScriptHeap, edit b: ScriptHeap, limit: Limit) -> Bool {
  proved require a.ideal() == b.ideal()
  claim result and a.ideal() == b.ideal()

  a.collect()
  a.checkpoint_if_over(limit) == b.checkpoint_if_over(limit)
}

// If a limit made no checkpoint, the rest of the heap is there for the next frame.
fn leaves_room(edit heap: ScriptHeap, limit: Limit, numbers: Size) {
  proved require limit + (1 + numbers) * word_bytes <= heap.capacity() * word_bytes
  claim succeeds

  if heap.checkpoint_if_over(limit) is none { _ = heap.allocate(numbers: numbers) }
}

// An object that only a weak link leads to is still there after a collection, with its number.
fn outlasts_collection(edit heap: ScriptHeap, holder: Root, target: Root, value: Int) -> Bool {
  claim if succeeds { result }

  heap.set_number(target, 0, value)
  heap.set_weak_link(holder, 0, target)
  heap.release(target)
  heap.collect()
  heap.follow(holder, 0) is some(found) and heap.number(found, 0) == value
}

// A checkpoint never reports the death of an object that a root has a strong link to, or clears a
// weak link to it.
fn spares_the_living(edit heap: ScriptHeap, holder: Root, target: Root) -> Bool {
  claim if succeeds { result }

  spec (holder_id, target_id) = (heap.id(holder), heap.id(target))
  heap.set_link(holder, 0, target)
  heap.set_weak_link(holder, 1, target)
  watch = heap.watch(target, tag: 0)
  heap.release(target)
  _ = heap.link_count(holder)  // This fails if the two were the same root.
  prove 0 < holder_id < heap.ideal().objects.next_id()
    and 0 < target_id < heap.ideal().objects.next_id()
  prove heap.ideal().objects.link(holder_id, 0) == Link { target: target_id }
  prove heap.ideal().objects.link(holder_id, 1).target == target_id
  prove heap.ideal().reaches(target_id, false)
  notices = heap.checkpoint()
  heap.follow(holder, 1) is not none and notices.all(notice => notice.watch != watch)
}

// An object that only links to itself dies at the next checkpoint, even if it has been freed by
// then.
fn reports_a_dead_cycle(memory: Memory, tag: Int, collects: Bool) -> Bool {
  claim if succeeds { result }

  var heap = ScriptHeap.new(memory)
  object = heap.allocate(links: 1)
  heap.set_link(object, 0, object)
  _ = heap.watch(object, tag)
  heap.release(object)
  if collects { heap.collect() }
  prove heap.ideal().is_closed(IdSet { flags: [true] }, false)
  prove not heap.ideal().reaches(1, false)
  notices = heap.checkpoint()
  notices.size == 1 and notices[0].tag == tag
}

// A root and a watch come back from their numbers as themselves.
fn survive_as_numbers(edit heap: ScriptHeap) -> Bool {
  claim if succeeds { result }

  root = heap.allocate()
  watch = heap.watch(root, tag: 0)
  heap.root_from(root.to_numbers()) == root and heap.watch_from(watch.to_number()) == watch
}

// Made-up numbers that reach no object don't come to reach the next one that's made.
fn stays_released(edit heap: ScriptHeap, numbers: (Int, Int)) -> Bool {
  claim if succeeds { result }

  root = heap.root_from(numbers) else return true
  was_held = heap.is_same_object(root, root) catch _ { false }
  _ = heap.allocate()
  was_held or not (heap.is_same_object(root, root) catch _ { false })
}
