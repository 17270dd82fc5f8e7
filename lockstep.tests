// These test when the heap collects, which only affects its speed. What scripts see is in tests/.

test "long-lived objects, roots and watches aren't looked at by every young collection" {
  var heap = ScriptHeap.new(1 << 20, nursery: 800)
  for tag in 0..10_000 { _ = heap.watch(heap.allocate(numbers: 1), tag) }
  heap.collect_young()
  expect heap.full_collections == 0
  expect heap.backlog() <= 100 / 8
}

test "old garbage is freed before it squeezes the nursery" {
  var heap = ScriptHeap.new(10_000, nursery: 1000)
  large = heap.allocate(numbers: 1240)
  heap.collect_young()
  heap.release(large)
  for _ in 0..1000 { heap.release(heap.allocate()) }
  expect heap.full_collections == 1 and heap.young_collections <= 12
}

test "a link that's set and emptied over and over doesn't pile up work" {
  var heap = ScriptHeap.new(1000)
  holder = heap.allocate(links: 2)
  heap.collect()
  heap.release(heap.allocate())
  (first, second) = (heap.allocate(), heap.allocate())
  heap.set_link(holder, 1, second)
  heap.release(second)
  for _ in 0..100_000 {
    heap.set_link(holder, 0, none)
    heap.set_link(holder, 0, first)
  }

  expect heap.space.backlog() < 20_000
  heap.collect_young()
  expect heap.used_bytes() == 40
  expect heap.is_same_object(heap.follow(holder, 0) else panic("the link was lost"), first)
}

test "a limit that even the garbage is under costs no collection" {
  var heap = ScriptHeap.new(1 << 20)
  for _ in 0..100 { heap.release(heap.allocate()) }
  expect heap.checkpoint_if_over(800) is none
  expect heap.young_collections == 0 and heap.full_collections == 0
}

test "temporaries that pass a limit in every frame only cost young collections" {
  var heap = ScriptHeap.new(1 << 20, nursery: each(8000, 1 << 20))
  holder = heap.allocate(links: 1, numbers: 1000)
  for _ in 0..200 {
    for _ in 0..500 {
      latest = heap.allocate(numbers: 3)
      heap.set_link(holder, 0, latest)
      heap.release(latest)
    }

    expect heap.checkpoint_if_over(12_000) is none
  }

  expect heap.full_collections == 0
}

test "a large nursery doesn't have a limit look at the same objects in every frame" {
  var heap = ScriptHeap.new(1 << 20, nursery: 1 << 20)
  _ = heap.allocate(numbers: 1000)
  heap.release(heap.allocate(numbers: 2000))
  expect heap.checkpoint_if_over(16_000) is none
  expect heap.space.backlog() == 0 and heap.full_collections == 0
}

test "old garbage costs a full collection each time that it fills the room under a limit" {
  var heap = ScriptHeap.new(1 << 20, nursery: 0)
  for _ in 0..1000 {
    object = heap.allocate(numbers: 9)
    heap.collect_young()
    heap.release(object)
    expect heap.checkpoint_if_over(7999) is none
  }

  expect heap.full_collections == 10
}

// Makes the heap need a full collection, by asking for more than it has.
fn run_short(edit heap: ScriptHeap) {
  before = heap.full_collections
  expect heap.allocate(numbers: heap.space.capacity) fails OutOfMemory {}
  expect heap.full_collections == before + 1
}

test "a full collection that the heap needs leaves young objects young, with their links" {
  var heap = ScriptHeap.new(2000)
  (garbage, holder) = (heap.allocate(links: 100), heap.allocate(links: 1))
  heap.collect()
  young = heap.allocate()
  for object in [garbage, holder] { heap.set_link(object, 0, young) }
  for object in [garbage, young] { heap.release(object) }
  run_short(edit heap)

  heap.collect_young()
  expect heap.used_bytes() == 24
  heap.set_link(holder, 0, none)
  heap.collect_young()
  expect heap.used_bytes() == 16
}

test "an object that becomes old keeps the young one that it links to" {
  var heap = ScriptHeap.new(1000)
  holder = heap.allocate(links: 1)
  heap.release(heap.allocate())
  young = heap.allocate(numbers: 1)
  heap.set_number(young, 0, 7)
  if each(false, true) {
    heap.set_weak_link(holder, 0, young)
  } else {
    heap.set_link(holder, 0, young)
  }

  heap.release(young)
  heap.promote(first_address + each(1, 2))

  heap.collect_young()
  expect heap.used_bytes() == 32
  expect heap.number(heap.follow(holder, 0) else panic("the link was lost"), 0) == 7
}

// What there's a great deal of, that lasts.
type Lasting = objects | roots | links | watches
type Nursery = Int where 0 <= it <= 1 << 23

test "after ten frames, what lasts costs a young collection little, whatever the nursery" (
  lasting: Lasting,
  nursery: Nursery,
  has_been_full: Bool,
  has_limit: Bool,
) {
  var heap = ScriptHeap.new(1 << 23, nursery)
  if has_been_full { run_short(edit heap) }
  holder = heap.allocate(links: 10_000)
  if lasting != :objects { heap.collect() }
  object = heap.allocate()
  for at in 0..10_000 {
    match lasting {
      :objects => {}
      :roots => _ = heap.duplicate(object)
      :links => heap.set_link(holder, at, object)
      :watches => _ = heap.watch(object, at)
    }
  }

  limit = heap.used_bytes() + (1 << 19)
  for _ in 0..10 {
    heap.release(heap.allocate(numbers: 1 << 16))
    if has_limit { expect heap.checkpoint_if_over(limit) is none } else { heap.collect_young() }
  }

  expect heap.backlog() < 100
}

test "a young collection that's asked for isn't repeated by the next allocation" {
  var heap = ScriptHeap.new(1 << 20)
  _ = heap.allocate()
  heap.collect_young()
  _ = heap.allocate()
  expect heap.young_collections == 1
}

test "a heap that has been full still collects within sixteen nurseries, to keep pauses short" {
  var heap = ScriptHeap.new(1 << 20, nursery: 800)
  run_short(edit heap)
  for _ in 0..100_000 {
    _ = heap.allocate()
    expect heap.space.backlog() <= (16 + 8) * 100 + 1
  }
}
