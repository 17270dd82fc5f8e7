import lockstep { OutOfMemory, Root, ScriptHeap }
import ./helpers { labeled, labels_after, make_garbage }

// Returns a holder with a weak link to object 1, which has a strong link to 2, which has a weak
// link to 3. Only the holder has a root.
fn weak_chain(edit heap: ScriptHeap) -> Root {
  make_garbage(edit heap, 1)
  objects = List.filled_by(4, label => labeled(edit heap, label))
  heap.set_weak_link(objects[0], 0, objects[1])
  heap.set_link(objects[1], 0, objects[2])
  heap.set_weak_link(objects[2], 0, objects[3])
  for object in objects[1..] { heap.release(object) }
  objects[0]
}

test "private collections keep all that weak links lead to, until a checkpoint" {
  var heap = ScriptHeap.new(each(120, 1000, 1 << 20))
  holder = weak_chain(edit heap)
  make_garbage(edit heap, 100)
  heap.collect()
  expect labels_after(edit heap, holder) == [1, 2, 3]

  _ = heap.checkpoint()
  expect heap.follow(holder, 0) is none
  expect heap.used_bytes() == 24
}

test "a weak read before the checkpoint saves its object, and what that holds strongly" {
  var heap = ScriptHeap.new(1000)
  holder = weak_chain(edit heap)
  heap.collect()
  expect heap.follow(holder, 0) is not none
  _ = heap.checkpoint()
  expect labels_after(edit heap, holder) == [1, 2]
}

test "a weak link that has outlasted one checkpoint is still weak" {
  var heap = ScriptHeap.new(1000)
  make_garbage(edit heap, 1)
  (holder, target) = (labeled(edit heap, 0), labeled(edit heap, 1))
  heap.set_weak_link(holder, 0, target)
  _ = heap.checkpoint()
  expect labels_after(edit heap, holder) == [1]

  heap.release(target)
  _ = heap.checkpoint()
  expect heap.follow(holder, 0) is none
}

test "a weak link that no script can come to keeps nothing" {
  var heap = ScriptHeap.new(1000)
  heap.release(weak_chain(edit heap))
  heap.collect()
  expect heap.used_bytes() == 0
}

test "a console runs out of memory rather than clear a weak link" {
  var heap = ScriptHeap.new(120)
  holder = weak_chain(edit heap)
  expect heap.allocate(numbers: 3) fails OutOfMemory {}
  expect labels_after(edit heap, holder) == [1, 2, 3]

  _ = heap.checkpoint()
  _ = heap.allocate(numbers: 3)
}

test "an old object's link is as strong as it was last set" {
  var heap = ScriptHeap.new(each(40, 1 << 20))
  holder = heap.allocate(links: 2)
  heap.collect()
  (a, b) = (heap.allocate(), heap.allocate())
  heap.set_weak_link(holder, 0, a)
  heap.set_link(holder, 0, a)
  heap.set_link(holder, 1, b)
  heap.set_weak_link(holder, 1, b)
  for (object, tag) in [(a, 1), (b, 2)] { _ = heap.watch(object, tag) }
  for object in [a, b] { heap.release(object) }
  heap.collect_young()
  expect heap.used_bytes() == 40

  expect heap.checkpoint().map(notice => notice.tag) == [2]
  expect heap.follow(holder, 0) is not none and heap.follow(holder, 1) is none
  expect heap.used_bytes() == 32
}
