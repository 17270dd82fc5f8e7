// These test when the heap collects and how much work that takes, which only affects its speed.
// They can look inside it. What scripts see is in tests/, and test/garbage.stet plays larger games.
import ./tests/helpers { labeled, labels_after, make_garbage }
import ./tests/temporaries { FrameEnd, Plan, Upset, Use, full_collections_in }

// Makes the heap need a full collection, by asking for more than it has.
fn run_short(edit heap: ScriptHeap) {
  before = heap.full_collections
  expect heap.allocate(numbers: heap.space.capacity) fails OutOfMemory {}
  expect heap.full_collections == before + 1
}

// When each kind of collection comes.

test "short-lived garbage is recovered without collecting the old objects" {
  var heap = ScriptHeap.new(each(8_100, 1 << 20), nursery: 1000)
  _ = heap.allocate(numbers: 1000)
  make_garbage(edit heap, 10_000)
  expect heap.full_collections <= 1
  expect heap.used_bytes() <= 8008 + 1024
}

test "old garbage is freed before it squeezes the nursery" {
  var heap = ScriptHeap.new(10_000, nursery: 1000)
  large = heap.allocate(numbers: 1240)
  heap.collect_young()
  heap.release(large)
  for _ in 0..1000 { heap.release(heap.allocate()) }
  expect heap.full_collections == 1 and heap.young_collections <= 12
}

test "a young collection that's asked for isn't repeated by the next allocation" {
  var heap = ScriptHeap.new(1 << 20)
  _ = heap.allocate()
  heap.collect_young()
  _ = heap.allocate()
  expect heap.young_collections == 1
}

test "a heap that has been full still collects within sixteen nurseries, to keep pauses short" {
  var heap = ScriptHeap.new(1 << 20, nursery: 800)
  run_short(edit heap)
  for _ in 0..100_000 {
    _ = heap.allocate()
    expect heap.space.backlog() <= (16 + 8) * 100 + 1
  }
}

// Which collections a limit costs.

test "a limit that even the garbage is under costs no collection" {
  var heap = ScriptHeap.new(1 << 20)
  for _ in 0..100 { heap.release(heap.allocate()) }
  expect heap.checkpoint_if_over(800) is none
  expect heap.young_collections == 0 and heap.full_collections == 0
}

test "temporaries that pass a limit in every frame only cost young collections" {
  var heap = ScriptHeap.new(1 << 20, nursery: each(8000, 1 << 20))
  holder = heap.allocate(links: 1, numbers: 1000)
  for _ in 0..200 {
    for _ in 0..500 {
      latest = heap.allocate(numbers: 3)
      heap.set_link(holder, 0, latest)
      heap.release(latest)
    }

    expect heap.checkpoint_if_over(12_000) is none
  }

  expect heap.full_collections == 0
}

test "a large nursery doesn't have a limit look at the same objects in every frame" {
  var heap = ScriptHeap.new(1 << 20, nursery: 1 << 20)
  _ = heap.allocate(numbers: 1000)
  heap.release(heap.allocate(numbers: 2000))
  expect heap.checkpoint_if_over(16_000) is none
  expect heap.space.backlog() == 0 and heap.full_collections == 0
}

test "old garbage costs a full collection each time that it fills the room under a limit" {
  var heap = ScriptHeap.new(1 << 20, nursery: 0)
  for _ in 0..1000 {
    object = heap.allocate(numbers: 9)
    heap.collect_young()
    heap.release(object)
    expect heap.checkpoint_if_over(7999) is none
  }

  expect heap.full_collections == 10
}

// What stays young, and what becomes old.

test "temporaries that are in use during a collection don't become old" {
  var heap = ScriptHeap.new(12_000, nursery: 1000)
  holder = heap.allocate(links: 1, numbers: 1000)
  heap.collect()
  for label in 0..10_000 {
    latest = labeled(edit heap, label)
    heap.set_link(holder, 0, latest)
    heap.release(latest)
    make_garbage(edit heap, label % 3)
    expect labels_after(edit heap, holder) == [label]
  }

  expect heap.young_collections > 100 and heap.full_collections == 1
}

test "a full collection that the heap needs leaves young objects young, with their links" {
  var heap = ScriptHeap.new(2000)
  (garbage, holder) = (heap.allocate(links: 100), heap.allocate(links: 1))
  heap.collect()
  young = heap.allocate()
  for object in [garbage, holder] { heap.set_link(object, 0, young) }
  for object in [garbage, young] { heap.release(object) }
  run_short(edit heap)

  heap.collect_young()
  expect heap.used_bytes() == 24
  heap.set_link(holder, 0, none)
  heap.collect_young()
  expect heap.used_bytes() == 16
}

test "an object that becomes old keeps the young one that it links to" {
  var heap = ScriptHeap.new(1000)
  holder = heap.allocate(links: 1)
  heap.release(heap.allocate())
  young = heap.allocate(numbers: 1)
  heap.set_number(young, 0, 7)
  if each(false, true) {
    heap.set_weak_link(holder, 0, young)
  } else {
    heap.set_link(holder, 0, young)
  }

  heap.release(young)
  heap.promote(first_address + each(1, 2))

  heap.collect_young()
  expect heap.used_bytes() == 32
  expect heap.number(heap.follow(holder, 0) else panic("the link was lost"), 0) == 7
}

test "long-lived objects, roots and watches aren't looked at by every young collection" {
  var heap = ScriptHeap.new(1 << 20, nursery: 800)
  for tag in 0..10_000 { _ = heap.watch(heap.allocate(numbers: 1), tag) }
  heap.collect_young()
  expect heap.full_collections == 0
  expect heap.backlog() <= 100 / 8
}

test "a link that's set and emptied over and over doesn't pile up work" {
  var heap = ScriptHeap.new(1000)
  holder = heap.allocate(links: 2)
  heap.collect()
  heap.release(heap.allocate())
  (first, second) = (heap.allocate(), heap.allocate())
  heap.set_link(holder, 1, second)
  heap.release(second)
  for _ in 0..100_000 {
    heap.set_link(holder, 0, none)
    heap.set_link(holder, 0, first)
  }

  expect heap.space.backlog() < 20_000
  heap.collect_young()
  expect heap.used_bytes() == 40
  expect heap.is_same_object(heap.follow(holder, 0) else panic("the link was lost"), first)
}

// What there's a great deal of, that lasts.
type Lasting = objects | roots | links | watches
type Nursery = Int where 0 <= it <= 1 << 23

test "after ten frames, what lasts costs a young collection little, whatever the nursery" (
  lasting: Lasting,
  nursery: Nursery,
  has_been_full: Bool,
  has_limit: Bool,
) {
  var heap = ScriptHeap.new(1 << 23, nursery)
  if has_been_full { run_short(edit heap) }
  holder = heap.allocate(links: 10_000)
  if lasting != :objects { heap.collect() }
  object = heap.allocate()
  for at in 0..10_000 {
    match lasting {
      :objects => {}
      :roots => _ = heap.duplicate(object)
      :links => heap.set_link(holder, at, object)
      :watches => _ = heap.watch(object, at)
    }
  }

  limit = heap.used_bytes() + (1 << 19)
  for _ in 0..10 {
    heap.release(heap.allocate(numbers: 1 << 16))
    if has_limit { expect heap.checkpoint_if_over(limit) is none } else { heap.collect_young() }
  }

  expect heap.backlog() < 100
}

// Short-lived garbage mustn't keep causing full collections, however a script uses it.

type Lifetime = Int where 1 <= it <= 30
type Room = Int where 20 <= it <= 40
type Uses = List<Use> where it.size <= 9
type Upsets = List<Upset> where it.size <= 2

test "a few temporaries that are never made old cause no full collection" (
  uses: Uses,
  lifetime: Lifetime,
  is_in_batches: Bool,
  room: Room,
  frame_end: FrameEnd,
) {
  expect full_collections_in(Plan { uses, lifetime, is_in_batches, room, frame_end }) == [0]
}

test "short-lived garbage causes at most two full collections after each upset" (
  uses: Uses,
  lifetime: Lifetime,
  is_in_batches: Bool,
  room: Room,
  frame_end: FrameEnd,
  upsets: Upsets,
) {
  // The first is just enough for eight of them to cover a temporary's life.
  nursery = each(8 * (lifetime / 2 + 1), default_nursery)
  plan = Plan { uses, lifetime, is_in_batches, room, nursery, frame_end, upsets }
  expect full_collections_in(plan).all(count => count <= 2)
}

// What a game did earlier mustn't slow down the recovery of its garbage. A test is stopped after 60
// billion steps, which these reach if each collection looks at all that a past has left behind. So
// don't give them a time limit, which would lift that.

const past_size = 100_000
const collections = 100_000

// Something that a game has done `past_size` times.
type Past =
  | kept_objects
  | kept_roots
  | released_roots
  | linked_to_young_objects
  | watched_living_objects
  | watched_garbage
  | watched_old_garbage
  | canceled_watches
  | canceled_some_watches
  | received_notices

fn live_through(edit heap: ScriptHeap, past: Past) {
  match past {
    :kept_objects => for _ in 0..past_size { _ = heap.allocate() }
    :kept_roots => {
      object = heap.allocate()
      for _ in 0..past_size { _ = heap.duplicate(object) }
    }
    :released_roots => for root in List.filled_by(past_size, _ => heap.allocate()) {
      heap.release(root)
    }
    :linked_to_young_objects => {
      holder = heap.allocate(links: past_size)
      heap.collect()
      target = heap.allocate()
      for index in 0..past_size { heap.set_weak_link(holder, index, target) }
    }
    :watched_living_objects => for tag in 0..past_size { _ = heap.watch(heap.allocate(), tag) }
    :watched_garbage => watch_garbage(edit heap)
    :watched_old_garbage => {
      object = heap.allocate()
      for tag in 0..past_size { _ = heap.watch(object, tag) }
      heap.collect()
      heap.release(object)
    }
    :canceled_watches => {
      object = heap.allocate()
      for watch in List.filled_by(past_size, tag => heap.watch(object, tag)) {
        _ = heap.cancel(watch)
      }

      heap.release(object)
    }
    :canceled_some_watches => {
      watch_garbage(edit heap)
      object = heap.allocate()
      for tag in 0..past_size { _ = heap.cancel(heap.watch(object, tag)) }
    }
    :received_notices => {
      watch_garbage(edit heap)
      _ = heap.checkpoint()
    }
  }
}

fn watch_garbage(edit heap: ScriptHeap) {
  for tag in 0..past_size {
    object = heap.allocate()
    _ = heap.watch(object, tag)
    heap.release(object)
  }
}

fn heap_after(past: Past, has_old_object: Bool) -> ScriptHeap {
  var heap = ScriptHeap.new(1 << 20)
  if has_old_object { _ = heap.watch(heap.allocate(), tag: 0) }
  live_through(edit heap, past)
  heap.collect()
  heap
}

test "a young collection's time doesn't depend on the game's past" {
  var heap = heap_after(each(Past.all), has_old_object: each(false, true))
  used = heap.used_bytes()
  for _ in 0..collections {
    heap.release(heap.allocate())
    heap.collect_young()
  }

  expect heap.used_bytes() == used
}

// It does look at each living object and its watches, and at the whole table of roots.
test "a full collection's time doesn't depend on canceled watches, or those on freed objects" {
  past = each(
    Past.watched_garbage, :watched_old_garbage, :canceled_watches, :canceled_some_watches,
    :received_notices,
  )
  var heap = heap_after(past, has_old_object: each(false, true))
  used = heap.used_bytes()
  for _ in 0..collections {
    heap.release(heap.allocate())
    heap.collect()
  }

  expect heap.used_bytes() == used
}

// Both would take billions of steps, and exceed a test's limit, if each collection read the table.
test "garbage is recovered quickly after a level's objects have all been released" {
  var heap = ScriptHeap.new(1 << 20, nursery: 0)
  for root in List.filled_by(100_000, _ => heap.allocate()) { heap.release(root) }
  heap.collect()
  make_garbage(edit heap, 100_000)
  expect heap.full_collections == 1
}

test "watched garbage is recovered quickly when no object is old" {
  var heap = ScriptHeap.new(8)
  for tag in 0..300_000 {
    object = heap.allocate()
    _ = heap.watch(object, tag)
    heap.release(object)
  }

  expect heap.checkpoint().size == 300_000
}

// This would exceed a test's limit on steps, if each collection looked at the earlier watches.
test "a small console keeps up with watched objects that outlive a young collection" {
  var heap = ScriptHeap.new(16), previous = heap.allocate()
  for tag in 0..300_000 {
    object = heap.allocate()
    _ = heap.watch(previous, tag)
    heap.release(previous)
    previous = object
  }

  expect heap.full_collections > 100_000
  expect heap.checkpoint().size == 300_000
}
