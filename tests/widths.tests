// Objects are stored in half the space while they're small enough, which no script can tell.
import lockstep { NoSuchSlot, ScriptHeap }
import ./helpers { labeled, make_garbage }

const edges: List<Int> = [
  0,
  -1,
  (1 << 31) - 1,
  1 << 31,
  -(1 << 31),
  -(1 << 31) - 1,
  1 << 32,
  Int.max_value(),
  Int.min_value(),
]

test "writing a number of any width leaves the others alone, even when the object moves" {
  (first, second) = (each(edges), each(edges))
  var heap = ScriptHeap.new(1000)
  make_garbage(edit heap, 1)
  object = heap.allocate(links: 1, numbers: 3)
  heap.set_number(object, 0, first)
  heap.set_number(object, 1, second)
  heap.collect()
  expect [0, 1, 2].map(index => heap.number(object, index)) == [first, second, 0]

  heap.set_number(object, 0, 5)
  expect heap.number(object, 0) == 5
}

test "an object doesn't inherit the high halves of the one that was there before" {
  count = each(2, 254, 255, 256)
  var heap = ScriptHeap.new(8 * (1 + count))
  earlier = heap.allocate(numbers: count)
  for index in 0..count { heap.set_number(earlier, index, Int.min_value()) }
  heap.release(earlier)

  object = heap.allocate(numbers: count)
  heap.set_number(object, 0, each(1, 1 << 40))
  for index in 1..count { expect heap.number(object, index) == 0 }
}

test "a strong link doesn't inherit the weakness of the one that was there before" {
  var heap = ScriptHeap.new(1000)
  earlier = labeled(edit heap, 0)
  heap.set_weak_link(earlier, 0, earlier)
  (holder, target) = (labeled(edit heap, 1), labeled(edit heap, 2))
  heap.set_link(holder, 0, target)
  heap.release(earlier)
  heap.release(target)
  heap.collect()
  _ = heap.checkpoint()
  expect heap.follow(holder, 0) is not none
}

test "counts that are too large for a header are exact, even when the object moves" {
  set_time_limit(120s)
  (links, numbers) = each((1, 254), (1, 255), (1, 256), ((1 << 23) - 1, 1), (1 << 23, 300))
  var heap = ScriptHeap.new(8 * (links + numbers + 10))
  make_garbage(edit heap, 1)
  (object, target) = (heap.allocate(links, numbers), labeled(edit heap, 7))
  heap.set_link(object, links - 1, target)
  heap.set_number(object, numbers - 1, -9)
  heap.release(target)
  heap.collect()

  expect heap.link_count(object) == links and heap.number_count(object) == numbers
  expect heap.number(object, numbers - 1) == -9
  expect heap.number(heap.follow(object, links - 1) else panic("the link was lost"), 0) == 7
  expect heap.follow(object, links) fails NoSuchSlot.link(_)
  expect heap.number(object, numbers) fails NoSuchSlot.number(_)
}
