import lockstep { Notice, ScriptHeap }
import ./helpers { labeled, make_garbage }

fn tags_at_checkpoint(edit heap: ScriptHeap) -> List<Int> {
  heap.checkpoint().map(notice => notice.tag)
}

test "a watched object is freed at once, and its notice waits for the checkpoint" {
  var heap = ScriptHeap.new(1000)
  object = labeled(edit heap, 0)
  watch = heap.watch(object, 42)
  expect heap.checkpoint() == []

  heap.release(object)
  heap.collect()
  expect heap.used_bytes() == 0

  // This takes the dead object's address.
  _ = labeled(edit heap, 1)
  expect heap.checkpoint() == [Notice { watch, tag: 42 }]
  expect heap.checkpoint() == []
}

test "notices come in the order of their watches, whenever their objects were freed" {
  var heap = ScriptHeap.new(1000)
  objects = List.filled_by(3, label => labeled(edit heap, label))
  for (object, tag) in [(1, 30), (2, 10), (0, 40), (1, 20)] { _ = heap.watch(objects[object], tag) }
  for object in reverse objects {
    heap.release(object)
    if each(false, true) { heap.collect() }
  }

  expect tags_at_checkpoint(edit heap) == [30, 10, 40, 20]
}

test "a watch can be canceled until its notice is delivered, even if its object has been freed" {
  var heap = ScriptHeap.new(1000)
  object = labeled(edit heap, 0)
  (canceled, delivered) = (heap.watch(object, 1), heap.watch(object, 2))
  heap.release(object)
  if each(false, true) { heap.collect() }

  expect heap.cancel(canceled)
  expect not heap.cancel(canceled)
  expect tags_at_checkpoint(edit heap) == [2]
  expect not heap.cancel(delivered)
}

test "the checkpoint that clears a weak link delivers its object's notice" {
  var heap = ScriptHeap.new(72)
  make_garbage(edit heap, 1)
  (holder, target) = (labeled(edit heap, 0), labeled(edit heap, 1))
  heap.set_weak_link(holder, 0, target)
  _ = heap.watch(target, 5)
  heap.release(target)
  make_garbage(edit heap, 10)

  revived = heap.follow(holder, 0) else panic("there hasn't been a checkpoint")
  expect heap.checkpoint() == []
  heap.release(revived)
  expect tags_at_checkpoint(edit heap) == [5] and heap.follow(holder, 0) is none
}

test "a loaded heap's notices stay in order after most of its watches are canceled" {
  memory = each(16, 1 << 20)
  var heap = ScriptHeap.new(memory)
  first = heap.allocate()
  var watches = List.filled_by(5, at => heap.watch(first, tag: at + 1))
  heap = ScriptHeap.load(heap.save(), memory)
  for at in [0, 2, 3] { expect heap.cancel(watches[at]) }
  second = heap.allocate()
  watches.push(heap.watch(second, tag: 6))
  for object in [first, second] { heap.release(object) }
  heap.collect_young()

  notices = heap.checkpoint().map(notice => (notice.watch.to_number(), notice.tag))
  expect notices == [(2, 2), (5, 5), (6, 6)]
  expect not heap.cancel(watches[1]) and not heap.cancel(watches[5])
}
