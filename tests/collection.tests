import lockstep { OutOfMemory, ScriptHeap }
import ./helpers { labeled, labels_after, make_garbage }

test "a collection frees garbage, including cycles, and keeps the rest" {
  var heap = ScriptHeap.new(1024)
  (a, b) = (labeled(edit heap, 1), labeled(edit heap, 2))
  (holder, held) = (labeled(edit heap, 3), labeled(edit heap, 4))
  heap.set_link(a, 0, b)
  heap.set_link(b, 0, a)
  heap.set_link(holder, 0, held)
  for root in [a, b, held] { heap.release(root) }

  heap.collect()
  expect heap.used_bytes() == 48
  expect heap.number(holder, 0) == 3 and labels_after(edit heap, holder) == [4]
}

test "garbage never fills the heap, even with room for just one more object" {
  var heap = ScriptHeap.new(48)
  kept = labeled(edit heap, 7)
  make_garbage(edit heap, 1000)
  expect heap.number(kept, 0) == 7
}

test "an object in reused memory starts empty" {
  var heap = ScriptHeap.new(48)
  make_garbage(edit heap, 2)
  object = heap.allocate(links: 3, numbers: 2)
  expect heap.follow(object, each(0..3)) is none and heap.number(object, each(0..2)) == 0
}

test "a number that looks like a link keeps nothing alive, and isn't moved" {
  var heap = ScriptHeap.new(1024)
  make_garbage(edit heap, 3)
  value = each(0..64)
  kept = labeled(edit heap, value)
  heap.collect()
  expect heap.used_bytes() == 24 and heap.number(kept, 0) == value
}

test "the heap works again once there's room" {
  var heap = ScriptHeap.new(48)
  (first, second) = (labeled(edit heap, 1), labeled(edit heap, 2))
  expect heap.allocate() fails OutOfMemory {}
  heap.release(first)
  third = labeled(edit heap, 3)
  expect heap.number(second, 0) == 2 and heap.number(third, 0) == 3
}

test "a long chain survives" {
  var heap = ScriptHeap.new(100_002 * 24)
  var head = labeled(edit heap, 100_000)
  for label in reverse 0..100_000 {
    make_garbage(edit heap, 1)
    next = labeled(edit heap, label)
    heap.set_link(next, 0, head)
    heap.release(head)
    head = next
  }

  heap.collect()
  expect labels_after(edit heap, head) == List.filled_by(100_000, i => i + 1)
}

test "a young object survives if only an old one links to it" {
  var heap = ScriptHeap.new(1000)
  holder = labeled(edit heap, 0)
  heap.collect()

  // The link is set several times, and must still be moved only once.
  is_weak = each(false, true)
  for label in 1..=3 {
    make_garbage(edit heap, 1)
    target = labeled(edit heap, label)
    heap.set_link(holder, 0, none)
    if is_weak { heap.set_weak_link(holder, 0, target) } else { heap.set_link(holder, 0, target) }
    heap.release(target)
  }

  heap.collect_young()
  expect heap.used_bytes() == 48
  expect labels_after(edit heap, holder) == [3]
}

test "an old object that has died keeps nothing from a full collection" {
  var heap = ScriptHeap.new(1000)
  holder = labeled(edit heap, 0)
  heap.collect()
  target = labeled(edit heap, 1)
  heap.set_link(holder, 0, target)
  heap.release(target)
  heap.release(holder)
  heap.collect()
  expect heap.used_bytes() == 0
}
